# Reviews

## 2027-01-07, at 1d20064
Tried on the built program:
- About 60 handwritten drafts, with front matter, HTML, tables, wrapped notes, links and mentions. I
  compared the Markdown in bugs 3 and 4 with rustdoc's reading. Pandoc and GitHub's reader aren't here.
- 40,000 random sets of drafts, in every placement, with and without `--mentions` and `--unused`, each
  tidied again. None crashed, the only refusals were README.md's over links, and `--unused` gave the
  two parts of the document without it. No second run changed a mention or added a backslash.
- Outputs that are sources, links, folders, pipes, a full disk or each other, the same source twice,
  and the program piped into itself. They went as README.md says, apart from standard error (below).
- 13 large shapes, with up to 60,000 notes, 5,000 files or 20 MB. None took more than 3.3 seconds.

### Bugs, worst first
Each is a file given with no options, unless some are shown. Each run exits with 0.

**1. A note in the front matter takes the lines below it along.**

    ---
    title: The ferry
    abstract: |
      It ran until 1911.[^1]

      [^1]: Parish records.
    author: Ann Smith
    date: 2026-03-01
    ---

    Text.

The note is `Parish records.`, and the author and the date should stay, since front matter stays where
it is and no line moves into a note (NOTES.md, rule 8). They leave the front matter, and nothing is
listed. If `...` closes the front matter, that line goes too. The document ends:

    [^1]: Parish records.
        author: Ann Smith
        date: 2026-03-01

**2. A reference in an abstract's second paragraph leads to another note.**

    ---
    abstract: |
        It ran.[^2]

        It sank.[^1]
    ---

    [^1]: On sinking.

    [^2]: On running.

It should give `It ran.[^1]` and `It sank.[^2]`, as it does if the abstract is indented by two spaces.
NOTES.md says that references in front matter count, and the indentation is YAML's, not code's. Both
references become `[^1]`, which is "On running." The note "On sinking." is listed as unused, and
`--unused` takes it out of the document.

**3. A wrapped note is cut in two where a line begins with a colon,** as can happen with French
punctuation or a library catalog's "Paris : Colin".

    The ferry ran.[^1]

    [^1]: Braudel, La Méditerranée, Paris
    : Colin, 1949.

    Nobody missed it.

In CommonMark, which README.md says this is, both lines are the note, and they should move together
(rules 1 and 5). The note becomes `Braudel, La Méditerranée, Paris`, and `: Colin, 1949.` becomes a
paragraph of the essay. Nothing is listed. If the note is unused, `--unused` leaves that half of it for
the editor to see. An inline note that's wrapped there isn't found, and stays inline.

**4. Code in a block of HTML is rewritten, unless `<pre>` begins its line.**

    <div class="highlight"><pre><code>grep "^[0-9]" log
    </code></pre></div>

This should come through unchanged. It's raw HTML in CommonMark, and README.md says that code is left
alone (rule 6). It becomes `grep "[^1]" log`, with a new note `[^1]: 0-9`, and nothing is listed. The
same happens below `<figure><pre>`, and to `<td><code>^[a-z]+$</code></td>` in a `<table>`.

**5. Notes are put inside front matter whose first key has a space.** Run
`--place section a.md b.md`, where a.md is `One.[^1]` with its note, and b.md is:

    ---
    date created: 2026-03-01
    title: Two
    ---

    Two.

The front matter should stay whole, as it does if the first key is one word (NOTES.md). a.md's note is
written between the first `---` and `date created:`, and nothing is listed.

**6. `--mentions` changes a bare web address.**

    A[^2] B[^1]

    [^1]: See https://example.org/revista/v.12/n.2/art

    [^2]: x

The address should stay, as it would between `<` and `>`. It names a journal's issue and no note, and
the rest of a note is to read as it was written (rule 11). It becomes `…/v.12/n.1/art`. The list says
only `renumbered mention: n.2 is now n.1`, which looks right.

**7. Some likely duplicates aren't listed.** NOTES.md says that two notes are, if they have the same
numbers and share four words in five. All of these notes are cited:
- Of `Smith, History of Rivers, Oxford`, `Smith, History of Rivers, London` and
  `Smith, History of Ferries, London`, the third should be listed as reading like the second. It is if
  the first is taken away, but otherwise it's never named.
- `Smith, The River, 1990, vol. 2` and `Smith, The River, vol. 2, 1990` have all the same words and
  numbers, and aren't listed.

### For the owner to decide
These follow README.md or NOTES.md, or neither rules them out. I saw each, and each could hurt.

Work can be lost:
- `--unused one.md two.md`, with FILE forgotten, as in `--unused *.md`, replaces the draft one.md and
  exits with 0. So does `cat a.md | footnote-tidier - --unused a.md`. Should a file be replaced if it
  holds more than unused notes?
- Tidying the tidied document with the same `--unused cut.md` empties cut.md, with nothing listed. That
  may be the notes' only copy. A full disk also replaces cut.md, though no document is written.
- `2>> a.md` adds the list to the source a.md, though `>> a.md` is refused.
- A table, a link's definition or a line of prose right below an unused note is part of that note. So
  `--unused` takes it out of the document, and the list names only the note.

A reference can lead to another note, and the only sign is that its own is listed as unused:
- One that's indented under `!!! note`, or indented by four spaces after a blank line in a `<div>`.
- One between backticks in two cells of a table's row, though GitHub parts the cells first.

Text can change, with nothing listed:
- `$a^[i]$`, `<code>^[0-9]+</code>` in a paragraph and the raised link `^[1](#r1)^` each become a note.
- `[name]^[a note]` loses its link.
- A note's second paragraph stays in the essay if it's indented by only two spaces. So does a wrapped
  line that begins `1949. `, as in CommonMark.
- A link's definition right below `:::` isn't compared with another draft's.

A mention can be wrong, with exit code 0:
- In "see note 1, note 2", the second is skipped for following a number, and keeps its old one.
- In "notes 1 through 3", "notes 1 & 2", "notes 1—3" and "note 1 and 2", only the first number changes,
  and the other isn't listed. "note *1*" and `note\ 1` aren't changed or listed.
- "Please note 2 things" becomes "Please note 1 things".
- If a draft's first note is `[^2]` and its second is `[^smith]`, "note 2" names the first.

Also:
- The two refusals in NOTES.md's open question happen as it says. Their message blames "moving the
  notes", and doesn't name `--unused`, a file or a line.
- 10,000 notes with no numbers, each with 30 of the same 200 words, take 21 seconds.
