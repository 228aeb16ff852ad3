# Footnote Tidier

Footnote Tidier is a command for writers who stitch an essay together from several Markdown drafts. It
joins the drafts into one document, renumbers their footnotes in reading order, and puts the notes where
you want them. Each file's labels are its own, so two drafts can both have a `[^1]`.

It also lists what you should look at, such as missing notes, unused ones and likely duplicates. It never
changes a file that it's given as a source.

## An example
The file example/opening.md has a labeled note, an inline note, and a note that nothing cites:

    # The river

    The ferry ran until 1911.[^2] Nobody missed it.^[Except the ferryman.]

    [^1]: Cut from this draft.
    [^2]: Parish records, vol. 3.

The file example/ending.md uses the same labels for other notes, and cites one that doesn't exist:

    # The bridge

    It opened that spring,[^1] and flooded twice.[^floods]

    [^1]: The date is disputed.[^2]
    [^2]: *Parish Records*, vol 3

From the top of the project, build the program and run it on both files:

    stet release -o out/footnote-tidier
    out/footnote-tidier --place section example/opening.md example/ending.md

It prints the document on standard output:

    # The river

    The ferry ran until 1911.[^1] Nobody missed it.[^2]

    [^1]: Parish records, vol. 3.

    [^2]: Except the ferryman.

    # The bridge

    It opened that spring,[^3] and flooded twice.[^missing-floods]

    [^3]: The date is disputed.[^4]

    [^4]: *Parish Records*, vol 3

    <!-- Unused notes -->

    [^unused-1]: Cut from this draft.

It prints this list on standard error, and exits with 1 because a note is missing:

    example/opening.md:5: unused note: [^1] (now [^unused-1]) is set aside
    example/ending.md:3: missing note: [^floods] (now [^missing-floods]) has no note in this file
    example/ending.md:6: likely duplicate: [^2] (now [^4]) reads like [^2] (now [^1]) at example/opening.md:6

An unused note keeps its text, and its label gains `unused-`. A reference that has no note gains
`missing-`, so that it can't lead to another note.

## Using it

    footnote-tidier [--place end|section|inline] [--section-level N] [--mentions]
                    [-o OUT] [--unused FILE] FILE...

Name your drafts in reading order, and use `-` for standard input.

| Option | What it does |
|-|-|
| `--place end` | The notes go at the end of the document. This is the default. |
| `--place section` | Each note goes at the end of the section that first cites it. Any heading ends a section, or with `--section-level 2`, only `#` and `##` do. |
| `--place inline` | A note goes in the text, as `^[…]`, if it has one paragraph and one reference. The rest go to the end, and are listed with the reason. |
| `--mentions` | The numbers in prose such as "see note 2" are renumbered too. |
| `-o OUT` | The document is saved as OUT, and isn't printed. |
| `--unused FILE` | The unused notes are saved as FILE, and are left out of the document. |

**`-o` replaces any file that isn't a source.** If you forget OUT and type `-o *.md`, your first draft
is taken for OUT, and is lost.

| Exit code | Meaning |
|-|-|
| 0 | The document was written. There may be unused notes or duplicates. |
| 1 | It was written, but a note is missing, a file repeats a label, a link has two addresses, a mention is lost, or a code block or comment is never closed. |
| 2 | The command line is wrong, an output is a source, the two outputs are one file, the file for `--unused` holds something else, or a source can't be read as UTF-8. Nothing was written. |
| 3 | The document or the unused notes couldn't be saved, or wouldn't have read the same as the sources. |

## What's proved, and what's only tested
The program reads each file's Markdown, joins the files into one essay, writes that out, and reads
the document back.
- **Reading Markdown is only tested.** That covers what's a reference, a mention, a link or code, and
  where a note ends. The proofs and the check take it on trust. So a reference that's overlooked can lead
  to another note, and text that's mistaken for a note can move, without a warning. The
  [limits](#limits) give examples.
- **Matching references with notes is proved.** In the joined essay, each `[^label]` leads to the note
  with that label in its own file, if there is one, and no labeled note is lost or repeated. It's also
  proved that numbers are given out without gaps, and that a note is only chosen to go inline if it has
  one paragraph and one reference.
- **Writing the document is checked on every run.** The program reads its own document back, and writes
  nothing unless every reference leads to the same note, the numbers are in reading order, and the text
  and the notes have only changed in the small ways that tidying needs.
- **Where the notes are placed and what's listed are only tested.**

[The guarantees in full](#the-guarantees-in-full) has the exact statements. The rest of this page gives
the fine points, and NOTES.md has the rarer rules.

## Unused notes in a file of their own
`--unused FILE` writes the unused notes to FILE, just as they'd stand below `<!-- Unused notes -->`.
The document has neither them nor that comment, and is otherwise the same. The list says where they
went:

    example/opening.md:5: unused note: [^1] (now [^unused-1]) is set aside in cut.md

FILE is written empty if no note is unused. It can't be `-`, a source or the document's own file. It's
saved first, and if it can't be, the document isn't written.

An existing FILE is replaced only if it's empty or begins with `[^unused-`, as the last run's does.
Otherwise, or if it can't be read, nothing is written and the exit code is 2. So `--unused *.md` doesn't
cost you a draft. A device or a pipe is just written to.

Nothing is written, and the exit code is 3, if the document can't do without its unused notes. The
message quotes the link or the mention:
- It uses a link that only an unused note defines. Move the definition out of that note.
- With `--place inline --mentions`, a note keeps its number only because an unused note cites or
  mentions it, and tidying the document again would put it inline and change a mention. Take that
  reference or mention out of the unused note, or choose another placement.

## What it reads
`[^label]` is a reference, a line that begins `[^label]:` is a note, and `^[text]` is an inline note.
A label has no spaces or brackets. A note's later paragraphs are indented by four spaces or a tab.
Notes can cite other notes.

Code, HTML tags and comments, links' addresses and titles, and `\[^escapes]` are left alone. Text
that's indented by four spaces is code, as in CommonMark, unless it continues a paragraph, a list or
a note. A note ends at a line such as `</div>` or `:::`, unless that's indented with it. A line that
begins `: ` starts a definition, as in Pandoc, but a note of either kind can be wrapped there.

In a block of HTML, such as a `<div>` or a `<table>`, everything from `<pre>` or `<code>` to its closing
tag is left alone, or else to the block's end. References elsewhere in the block count.

In any draft's YAML front matter, the indentation that a value's lines share is YAML's, so it doesn't
make code or continue a note. A note there ends before any line that's indented less than its label,
and before the closing `---` or `...`.

Links' names, unlike labels, are shared by all the files. Links are left as written, and a definition
whose address isn't that of the first of its name is listed:

    two.md:5: repeated link: [1] has another address at one.md:5

So that the essay reads the same, `[Smith]: Yes^[a note]` becomes `[Smith]\: Yes[^1]`, which doesn't
define a link. Where two numbered lists would become one and the second begins at 1, `<!-- -->` goes
between them. `Text^[a note][name]` is refused if the note would move and any source defines `[name]`.

## Mentions
`--mentions` renumbers the notes that your prose mentions, as in "see note 2" or "Smith (n 1)". A
mention is a whole word, a space and a number. It counts wherever a reference does, even in an unused
note, but not in a defined link's name.
- The words are `note`, `notes`, `footnote` and `footnotes` in any case, and `n.`, `nn.`, `fn.` and `(n`
  in lower case.
- A space is any run of spaces, no-break spaces and line breaks within a paragraph. After a full stop
  it's optional.
- A number is a run of digits that isn't followed by a letter, or by a full stop and a digit.
- Two numbers joined by `–`, `-`, `--` or `to` are a range, and `21–3` ends at 23.
- After `notes`, `footnotes` or `nn.`, more numbers and ranges may follow, each after a comma, `and`,
  `or`, `, and` or `, or`. So "note 1, 44" names only 1.

A number names the note that a reference with that label would lead to from the same spot, and becomes
that note's new number. A mention isn't a use of the note. A range stays one if its new numbers have no
gap, with its end in full if either end changed, and otherwise becomes a list. A new number that
would begin a Markdown list is written as `1\.` or `1\)`. Likely duplicates are judged with the new
numbers. With `--place inline`, a note that a mention names keeps a number and goes to the end.

    two.md:3: renumbered mention: nn. 1–3 is now nn. 4, 5, 7
    two.md:4: skipped mention: n. 2 follows a number
    two.md:5: lost mention: note 7 can't be renumbered
    two.md:8: not inline: [^2] (now [^1]) is mentioned by number

Skipped and lost mentions are left as written, and name no note. One is skipped if its word follows a
digit and a space, with or without a comma, since "Smith, 12 n. 2" cites another book. `(n` never is.
One is lost if a number leads to no note or an unused one, if a range doesn't rise, or if a range after
a singular word would need commas.

## Limits
The Markdown is CommonMark with GitHub's tables.

### Files that can be lost
- `-o` replaces any file that isn't a source, and a file behind a pipe can't be known for one. So
  `cat a.md | footnote-tidier - -o a.md` replaces a.md.
- Tidying a document that has no unused notes left empties the file for `--unused`, so give it another
  name if you still want the last run's.
- OUT and that file are each saved whole, but not as one. A crash or a full disk can leave the new
  unused notes beside the old document, and two runs at once can leave one file from each.

### Text that can be mistaken for a note
- Math gets no special treatment, so `$a^[i]$` has a note in it. The link in `x^2^[link](/u)` becomes a
  note too, and so does `pattern: "^[a-z]"` in front matter.
- In an ordinary paragraph, what's between `<code>` or `<pre>` and its closing tag is still prose, so
  `Type <code>^[0-9]</code>` has a note in it. Use backticks there.
- A tag with spaces around `=`, such as `<input pattern = "^[0-9]">`, is read as prose.
- A blank line ends a block of HTML, so what follows it is Markdown again, even inside `<div><pre>`.
  A `<pre>` that begins its line runs on over blank lines, if it has a closing tag.

### Text that can change when a note moves
- An unmatched `]`, as in `(0, 1]`, ends an inline note early.
- A lone CR ends no line, and a line of only a no-break space ends no note. The paragraph below can then
  move with the note.
- A note in front matter takes the whole of its last line, even a quotation mark that closes the value.
  Write such a value with `|`.
- A table right below a note, with no blank line, is only text until it's indented with the note.
- A paragraph that's indented with a tab can move to another list item when the note above it leaves.
- A note that holds a `:::` box, with no blank line, can go inline.
- `[name]^[a note]` becomes `[name][^1]`, in which CommonMark no longer takes `[name]` for a link.
  `[name][]^[a note]` is safe.

### Mentions that can come out wrong
- `--mentions` changes `n.2` in a bare web address, and another book's `xii n. 2`.
- "Please note 3 things" is taken for a mention, unless a comment parts it: `note <!-- -->3 things`.
- Only the first number of `notes 1 & 2` or `notes 1 through 3` is renumbered.
- A mention's numbers are matched to labels. If your draft's second note is `[^smith]`, "note 2" doesn't
  name it.
- Pandoc counts inline notes when it shows numbers, so with `--place inline` the number that it shows
  for a note may not be the one that's mentioned.
- Mend lost mentions before you tidy the document again, since their numbers may now be other notes'.

### References, notes and links that can be overlooked
- Text that's indented under MkDocs's `!!! note` is code. A reference there keeps its old label, which
  may now be another note's, and its own note is listed as unused.
- Front matter needs a key right below its `---`, or below comments there. Further down a file, as a
  later draft's is when you tidy the document again, it's harder to tell from a rule and some prose.
  Unless it has a `key: |` or `key: >`, it's read as Markdown if its first key has a space, a key has a
  mark such as `(` or `/`, a line is just `]`, or it has an indented line and a blank one after every
  key. A reference that's indented in it may then be taken for code.
- `- [^x]: text` isn't a note. It's a reference and a colon, so a list of such notes is reported as
  missing.
- A line right below `:::` goes on with its paragraph, so a link's definition counts only after a
  blank line.

### Limits that change no text
- Some likely duplicates aren't listed: those with their numbers in another order, those that begin
  "ID", and one that resembles only another duplicate.
- The references and links in the file for `--unused` may lead to notes and definitions that are in the
  document.
- With `--mentions` and `--section-level`, a sound document can be refused if joining the drafts makes
  something that looks like front matter.
- Three unusual inputs take quadratic time: thousands of notes with no numbers that all draw on the
  same few hundred words, thousands of nested lists, and one missing label in thousands of mixtures
  of case. A range takes time and memory for each number in it, so hundreds of ranges that each name
  50,000 notes take seconds.

## The guarantees in full
These rules are **proved** for every input on which the program doesn't crash. Apart from the last three,
they're about the joined essay and the choices made for it. Writing those out is checked on every run.
- Each reference leads to the note with its label in its own file, or failing that to one whose label
  differs only in case or in how an accent is encoded. It's missing its note only if none fits.
- If several notes fit, a reference gets the first one below it, or else the last. A reference in a
  note looks from the top of its run of notes, so it may get one above it.
- Joining loses or repeats no `[^label]` reference and no labeled note, and each of those notes keeps
  its text. That it keeps the running text and inline notes is only tested.
- Numbers are given out from 1, without gaps. A note keeps its number, and no two share one. That
  they're in reading order is checked on every run.
- A note goes inline only if it has one paragraph and exactly one reference, counting those in notes.
  That a note which can go inline does is only tested.
- A mention never names another file's note, or one that counts as unused. Which of its own file's
  notes it names is only tested.
- A mention's new range or list takes in all of its new numbers, and no others.
- A note that's marked as mentioned doesn't go inline. Marking the right notes isn't proved.
- No `missing-` or `unused-` label is given out twice.
- If two definitions of a link have one name and different addresses, at least one is picked for the
  list, and any that's picked differs from the first of its name. Deciding which names are the same,
  and printing the list, are only tested.
- Only the document and the unused notes are saved, and only if neither file was a source when the run
  began. That covers `- < FILE` and `>> FILE`, but not a source behind a pipe, a terminal or other
  device, or a file that you send the list to, as with `2>> FILE`. That the two outputs aren't one
  file is only tested.
- A regular file is only replaced with unused notes if the run found it empty, or beginning with
  `[^unused-`. Another program could still change it between that look and the save. That the last
  run's file is accepted is only tested.
- Nothing is saved until a document has passed the check below, against all the sources. That the
  text which is saved is the one that passed is only tested.

Writing the document isn't proved, so it's **checked on every run.** The finished text is read back and
compared with the joined essay, and nothing is written unless:
- every reference leads to the same note, or still to none, and no note is lost, added or merged;
- the numbers run from 1, without gaps, in order of first use from the top of the document;
- a note is inline only if that was asked for, and it had one paragraph and one reference;
- each note has the same text, byte for byte, apart from labels and mentions' numbers. One that is or
  was inline may have its lines joined and its ends trimmed, and a backslash where a line would begin a
  block;
- the running text is the same too, apart from blank lines before a heading with `--place section`;
- the same links are defined, with the same addresses;
- no reference to a note has become a link's text, as `[^1][name]` does if `[name]` is defined;
- each mention, quoted on one line, reads as it did or as the list is to say that it now does, and it
  names the same notes unless it's to be listed as skipped or lost;
- with `--place inline`, tidying the document again would change no mention.

With `--unused`, the document and that file are read back as one text. Then they're read apart, and
nothing is written unless the file has just the unused notes, the document has none, no link in it has
lost its definition, and with `--place inline`, tidying it again would change no mention.

The document is read with its front matter just where the sources had it. The check allows for the
backslashes that the program adds: `\:` and `\(` after a reference, `]\:` before one in its paragraph,
and `\.` and `\)` after a mention. Its test of whether a series of numbers is in order is proved. The
rest of it is tested, on documents that are wrong in each of these ways.

Everything else is **only tested,** including where notes are placed, which ones count as unused, the
list of findings, that a saved document is whole after a crash, and that its unused notes are saved
before it is.
- Generated essays are compared with a plain model's exact document and findings. They have lists,
  quotes, tables, code, headings, mentions, repeated labels and labels that differ in case, in every
  layout.
- Jumbled Markdown is judged without the reader: text and notes have to come through unchanged, and
  tags show where each reference leads, what each mention names and how the numbers run.
- Tables, HTML, links, lists, front matter and escapes are tried against CommonMark's and GitHub's
  rules. Repeated links, boxes, dialogue and lists that meet are tried in quotes, lists and notes too.
- Drawn front matter, in every style of value and at any indentation, is compared with its exact
  document. Wrapped notes have to move as unwrapped ones do, and drawn code in HTML has to come through
  unchanged.
- Tidying again is tested to add no backslash or `<!-- -->`, and to change no mention.
- With `--unused`, the document and that file are tested to be the two parts of the document without it.
- The built program is run on 50,000 notes, with as many mentions and unused notes.

The reader hasn't been compared with Pandoc's or GitHub's.

## Finding your way in the code
Start with src/tidy.stet, which does the whole job on plain text. The tests are in the `.tests` files
beside the code, each named for its module or its subject, and `stet test` runs them all. The scripts in
test/ try the built program.

| Step | Modules in src/ |
|-|-|
| Read the options, and read and save the files | main, failures |
| Find each line's place among Markdown's blocks | blocks and its parts, lines, containers, columns, markers, front_matter, html_blocks |
| Find the references, links and mentions in prose | spans, links, mentions |
| Separate each file's text from its notes, and join the files | draft, lists, labels, essay |
| Number the notes and the mentions, and write the document | renumbering, inlining, numbering, prose, writer |
| Check the document, and list the findings | read_back, report, duplicates |
