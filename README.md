# Footnote Tidier

Joins Markdown drafts into one document, renumbers their footnotes in reading order, and puts the
notes where you want them. Each file's labels are its own, so two drafts can both have a `[^1]`.
It also lists missing notes, unused ones and likely duplicates. It never changes a source file.

Build it with `stet release -o out/footnote-tidier`.

## Using it

    footnote-tidier [--place end|section|inline] [--section-level N] [-o OUT] FILE...

| `--place` | Where the notes go |
|-|-|
| `end` (the default) | At the end of the document. |
| `section` | At the end of the section that first cites them. Any heading ends a section, or with `--section-level 2`, only `#` and `##` do. |
| `inline` | In the text, as `^[…]`, if they have one paragraph and one reference. The rest go to the end, and are listed with the reason. |

The document goes to standard output or to OUT, and the list to standard error. `-` reads standard
input. In the folder example/, `../out/footnote-tidier --place section opening.md ending.md` prints:

    # The river

    The ferry ran until 1911.[^1] Nobody missed it.[^2]

    [^1]: Parish records, vol. 3.

    [^2]: Except the ferryman.

    # The bridge

    It opened that spring,[^3] and flooded twice.[^missing-floods]

    [^3]: The date is disputed.[^4]

    [^4]: *Parish Records*, vol 3

    <!-- Unused notes -->

    [^unused-1]: Cut from this draft.

and lists:

    opening.md:5: unused note: [^1] (now [^unused-1]) is set aside
    ending.md:3: missing note: [^floods] (now [^missing-floods]) has no note in this file
    ending.md:6: likely duplicate: [^2] (now [^4]) reads like [^2] (now [^1]) at opening.md:6

| Exit code | Meaning |
|-|-|
| 0 | The document was written. There may be unused notes or duplicates. |
| 1 | It was written, but a note is missing, a file repeats a label, or a code block or comment is never closed. |
| 2 | The command line is wrong, or a source can't be read as UTF-8. Nothing was written. |
| 3 | The document couldn't be saved, or wouldn't have read the same as the sources. |

## What it reads
`[^label]` is a reference, a line that begins `[^label]:` is a note, and `^[text]` is an inline note.
A label has no spaces or brackets. A note's later paragraphs are indented by four spaces or a tab.
Notes can cite other notes.

Code, HTML tags and comments, link addresses and `\[^escapes]` are left alone. Text that's indented
by four spaces is code, as in CommonMark, unless it continues a paragraph, a list or a note. `$math$`
gets no special treatment.

## What's proved, checked and tested
**Proved,** for every input:
- Numbers are given out from 1, without gaps, in the order that notes are first cited. A note keeps
  its number, and no two share one. That the writer cites them in reading order is only tested.
- A note is chosen to go inline only if it was read as one paragraph, and exactly one reference to it
  was found. Reading paragraphs and finding references are only tested.
- Looking up a label gives a note with that label, or failing that one that differs only in case, and
  gives nothing only if there's neither. That it looks only in the reference's file is only tested.
- The same `missing-` or `unused-` label is never given out twice.

**Checked on every run:** the document is read back before it's written. It has to have the same text
and notes, apart from white space, `>` and backslashes, and every reference has to lead to the same
note. This uses the program's own Markdown reader, so it can't catch that reader's mistakes.

**Only tested:** everything else, including the placing of notes, that unused ones are intact, the
list of findings, and that a saved document is whole after a crash. Generated essays are compared
with a plain model, and the built program is run on 50,000 notes. The reader hasn't been compared
with Pandoc's or GitHub's.
