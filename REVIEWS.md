# Reviews

## 2027-01-07, at 1d20064
Tried on the built program:
- About 60 handwritten drafts, with front matter, HTML, tables, wrapped notes, links and mentions. I
  compared the Markdown in bugs 3 and 4 with rustdoc's reading. Pandoc and GitHub's reader aren't here.
- 40,000 random sets of drafts, in every placement, with and without `--mentions` and `--unused`, each
  tidied again. None crashed, the only refusals were README.md's over links, and `--unused` gave the
  two parts of the document without it. No second run changed a mention or added a backslash.
- Outputs that are sources, links, folders, pipes, a full disk or each other, the same source twice,
  and the program piped into itself. They went as README.md says, apart from standard error (below).
- 13 large shapes, with up to 60,000 notes, 5,000 files or 20 MB. None took more than 3.3 seconds.

### Bugs, worst first
Each is a file given with no options, unless some are shown. Each run exits with 0.

**1. A note in the front matter takes the lines below it along.**

    ---
    title: The ferry
    abstract: |
      It ran until 1911.[^1]

      [^1]: Parish records.
    author: Ann Smith
    date: 2026-03-01
    ---

    Text.

The note is `Parish records.`, and the author and the date should stay, since front matter stays where
it is and no line moves into a note (NOTES.md, rule 8). They leave the front matter, and nothing is
listed. If `...` closes the front matter, that line goes too. The document ends:

    [^1]: Parish records.
        author: Ann Smith
        date: 2026-03-01

**2. A reference in an abstract's second paragraph leads to another note.**

    ---
    abstract: |
        It ran.[^2]

        It sank.[^1]
    ---

    [^1]: On sinking.

    [^2]: On running.

It should give `It ran.[^1]` and `It sank.[^2]`, as it does if the abstract is indented by two spaces.
NOTES.md says that references in front matter count, and the indentation is YAML's, not code's. Both
references become `[^1]`, which is "On running." The note "On sinking." is listed as unused, and
`--unused` takes it out of the document.

**3. A wrapped note is cut in two where a line begins with a colon,** as can happen with French
punctuation or a library catalog's "Paris : Colin".

    The ferry ran.[^1]

    [^1]: Braudel, La Méditerranée, Paris
    : Colin, 1949.

    Nobody missed it.

In CommonMark, which README.md says this is, both lines are the note, and they should move together
(rules 1 and 5). The note becomes `Braudel, La Méditerranée, Paris`, and `: Colin, 1949.` becomes a
paragraph of the essay. Nothing is listed. If the note is unused, `--unused` leaves that half of it for
the editor to see. An inline note that's wrapped there isn't found, and stays inline.

**4. Code in a block of HTML is rewritten, unless `<pre>` begins its line.**

    <div class="highlight"><pre><code>grep "^[0-9]" log
    </code></pre></div>

This should come through unchanged. It's raw HTML in CommonMark, and README.md says that code is left
alone (rule 6). It becomes `grep "[^1]" log`, with a new note `[^1]: 0-9`, and nothing is listed. The
same happens below `<figure><pre>`, and to `<td><code>^[a-z]+$</code></td>` in a `<table>`.

**5. Notes are put inside front matter whose first key has a space.** Run
`--place section a.md b.md`, where a.md is `One.[^1]` with its note, and b.md is:

    ---
    date created: 2026-03-01
    title: Two
    ---

    Two.

The front matter should stay whole, as it does if the first key is one word (NOTES.md). a.md's note is
written between the first `---` and `date created:`, and nothing is listed.

**6. `--mentions` changes a bare web address.**

    A[^2] B[^1]

    [^1]: See https://example.org/revista/v.12/n.2/art

    [^2]: x

The address should stay, as it would between `<` and `>`. It names a journal's issue and no note, and
the rest of a note is to read as it was written (rule 11). It becomes `…/v.12/n.1/art`. The list says
only `renumbered mention: n.2 is now n.1`, which looks right.

**7. Some likely duplicates aren't listed.** NOTES.md says that two notes are, if they have the same
numbers and share four words in five. All of these notes are cited:
- Of `Smith, History of Rivers, Oxford`, `Smith, History of Rivers, London` and
  `Smith, History of Ferries, London`, the third should be listed as reading like the second. It is if
  the first is taken away, but otherwise it's never named.
- `Smith, The River, 1990, vol. 2` and `Smith, The River, vol. 2, 1990` have all the same words and
  numbers, and aren't listed.

### For the owner to decide
These follow README.md or NOTES.md, or neither rules them out. I saw each, and each could hurt.

Work can be lost:
- `--unused one.md two.md`, with FILE forgotten, as in `--unused *.md`, replaces the draft one.md and
  exits with 0. So does `cat a.md | footnote-tidier - --unused a.md`. Should a file be replaced if it
  holds more than unused notes?
- Tidying the tidied document with the same `--unused cut.md` empties cut.md, with nothing listed. That
  may be the notes' only copy. A full disk also replaces cut.md, though no document is written.
- `2>> a.md` adds the list to the source a.md, though `>> a.md` is refused.
- A table, a link's definition or a line of prose right below an unused note is part of that note. So
  `--unused` takes it out of the document, and the list names only the note.

A reference can lead to another note, and the only sign is that its own is listed as unused:
- One that's indented under `!!! note`, or indented by four spaces after a blank line in a `<div>`.
- One between backticks in two cells of a table's row, though GitHub parts the cells first.

Text can change, with nothing listed:
- `$a^[i]$`, `<code>^[0-9]+</code>` in a paragraph and the raised link `^[1](#r1)^` each become a note.
- `[name]^[a note]` loses its link.
- A note's second paragraph stays in the essay if it's indented by only two spaces. So does a wrapped
  line that begins `1949. `, as in CommonMark.
- A link's definition right below `:::` isn't compared with another draft's.

A mention can be wrong, with exit code 0:
- In "see note 1, note 2", the second is skipped for following a number, and keeps its old one.
- In "notes 1 through 3", "notes 1 & 2", "notes 1—3" and "note 1 and 2", only the first number changes,
  and the other isn't listed. "note *1*" and `note\ 1` aren't changed or listed.
- "Please note 2 things" becomes "Please note 1 things".
- If a draft's first note is `[^2]` and its second is `[^smith]`, "note 2" names the first.

Also:
- The two refusals in NOTES.md's open question happen as it says. Their message blames "moving the
  notes", and doesn't name `--unused`, a file or a line.
- 10,000 notes with no numbers, each with 30 of the same 200 words, take 21 seconds.

## 2027-01-07, second review, at 0b774ae
The code is the same as above, so those seven bugs are still there. This looks where that review didn't:
- About 110 handwritten drafts, with other kinds of front matter, HTML tags, line endings, citation
  styles and stitched files. I checked the Markdown below with rustdoc, and the YAML with PyYAML.
- 26,000 random drafts of lists, quotes, tables and notes, rendered by rustdoc before and after tidying.
  I only sampled the first 11,000, where harmless differences, such as rustdoc's own numbering, hid any
  others. One of those, with a note in a quote in a list in a note, was refused. In the rest, I filtered
  out repeated references, tables and indented text near a quoted note, which left only bug 12.
- 60,000 random drafts with non-ASCII spaces, labels and digits and control characters, each tidied
  again if it had no fault. None crashed, and the only refusal was the one for `^[a note][name]`. A
  second run changed only documents that began with a stray byte-order mark.
- About 40 odd command lines and outputs, and 23 more large shapes. The slowest, 20,000 notes of 60
  words with no numbers, took 7 seconds.

### Bugs, worst first
Each is a file given with no options, unless some are shown. All but bug 11 exit with 0.

**8. An HTML tag is rewritten if it has spaces around `=`, or a value such as `#top` without quotes.**

    Type it in <input pattern = "^[0-9]+">.

That's a tag in CommonMark, and README.md says that tags are left alone (rule 6). It becomes
`<input pattern = "[^1]+">`, with a new note `[^1]: 0-9`, and nothing is listed. So too with
`<input form=#a pattern="^[0-9]+">`. With `--mentions`, in a draft whose note 2 becomes note 1:
- `<a href = "https://example.org/v.12/n.2/art">` gets the address `…/n.1/art`, and the link
  `<ann.n.2@example.org>` becomes `<ann.n.1@example.org>`. Each is listed as an ordinary mention.
- `<see note 2>` and `<<see note 2>>` aren't tags, so they should be renumbered or listed (rule 10).
  They're neither, and now name another note.

**9. Front matter is broken if it has a line such as `]` or `rating (1-5): 4`.** Run `--place inline` on:

    ---
    title: The ferry[^1]
    tags: [
      rivers, boats
    ]
    ---

    Text.

    [^1]: London: Penguin, 1990.

The note should go to the end and be listed as not inline, as it is when the other line is `rating: 4`.
The title becomes `The ferry^[London: Penguin, 1990.]`, so the YAML no longer parses, and nothing is
listed. In a second draft with `--place section`, such front matter gets the first draft's notes below
its opening `---`. So does one with a blank line there, or the key `dc/type`. That's bug 5's harm,
though here the first key is one word.

**10. Front matter that ends with `...` runs on into the essay.**

    ---
    tags:
      - rivers
    ...

        grep "^[0-9]" log

The last line is code, and should stay, as it does after `---`. It becomes `grep "[^1]" log`, with a new
note `[^1]: 0-9`, and nothing is listed. Or run `--place section a.md b.md`, where a.md is `One.[^1]`
with its note, and b.md is:

    ---
    title: Two
    ...
    The bridge
    ==========

The note should go above `The bridge`, as it does with a blank line after `...`. It's written inside the
front matter, between `---` and `title:`.

**11. A lone CR doesn't end a line,** though it does in CommonMark, and in old Mac files. Take
`printf 'The ferry ran.[^1]\r\r[^1]: Parish records.\r'`. The reference has its note, and should keep
the label `[^1]`. Both labels become `[^missing-1]`, and the note is listed twice as missing, with exit
code 1. Where line endings are mixed, as in `A.[^1]\n\n[^1]: One.\r\rThe essay goes on.\n`, the last
paragraph is taken for part of the note, with exit code 0.

**12. A paragraph that's indented by a tab moves into another list item** when a note above it is cut out.
The last line here begins with a tab:

    - Ferry[^1]
      - Tolls

      [^1]: Daily.

    	More on the ferry.

It's the second paragraph of "Ferry", and `<!-- -->` should keep it so (NOTES.md), as it does if the tab
is four spaces. None is added, so it becomes part of "Tolls", and nothing is listed.

**13. Identical notes that begin with the word "ID" aren't listed.** Two cited notes that both read
`ID cards came in 1915.` are likely duplicates, since NOTES.md excepts only "Ibid." and "Id." Nothing is
listed, though it is for `Pay cards came in 1915.`

### For the owner to decide
These follow README.md, NOTES.md or CommonMark. I saw each, and each could hurt.

Work can be lost:
- `-o *.md`, with OUT forgotten, replaces the first draft and exits with 0, as `--unused *.md` does.
- `-o out.md 2> out.md` loses the list, and so does the same with `--unused`.

Text can move or change, with nothing listed:
- A half-open interval upsets an inline note. `^[That is, (0, 1], as Smith says.]` ends at `1`, and the
  rest stays in the essay. In `^[That is, [0, 1).] The toll rose.^[To (0, 1].]`, the essay's sentence
  moves into a note. `^[That is, [0, 1).]` alone stays inline, as does one with two paragraphs.
- A line with only a no-break space looks blank, but doesn't end a note, so the next paragraph joins it.
  If the note is unused, `--unused` takes that paragraph out of the document.
- With `cat a.md b.md | footnote-tidier -`, b.md's byte-order mark hides its first heading, which moves
  into a.md's last note.
- `pattern: "^[a-z]+$"` in front matter becomes a note. An inline note in a quoted title takes YAML's
  `\"` or `''` along. With `--mentions`, `image: figs/n.2/a.png` changes, and is listed as a mention.
- A label with a space, as in `[^my note]`, is only text. So two drafts' notes clash, and aren't listed.
- A comment that opens partway along a line and spans paragraphs isn't one. The notes cited in it get
  numbers, and `--unused` leaves them for the editor.
- With `--place section`, a heading just inside `<details>`, `<div hidden>` or `::: box` draws the
  section before's notes into that box.
- A new label of another length shifts the columns of one of Pandoc's grid tables.

A reference can lead to another note, and the only sign is that its own is listed as unused:
- One between two quotations typed as ``` ``yes'' ```, which CommonMark takes for code.
- One in the indented second paragraph of an item of Pandoc's `a.` lists.

A link can change, with nothing listed (rule 7 covers only definitions):
- If two drafts have the heading "Sources", the second's `[above](#sources)` leads to the first's.
- One draft's plain `[1]` becomes a link if another draft defines `[1]`.

With `--mentions`, these are renumbered and listed as ordinary mentions, with exit code 0:
- Another book's notes, in "410 U.S. at 153 & n.2", "xii n. 2", "12f. n. 2", "12 (n. 2)" and the second
  half of "12 n. 1 and n. 2".
- The wiki link `[[Note 2]]`, and the heading "On note 2", though a link to `#on-note-2` isn't.

Also, a missing note that only an unused note cites gives exit code 1, even with `--unused`, when the
document has no fault.
