# Notes

## Rules that must always hold
1. Every reference leads to the same note text afterwards, even from front matter. One that had no note
   still has none, and a label in one file never leads to a note in another.
2. Numbers run from 1, without gaps, in order of first use.
3. A note goes inline only if it has one paragraph and one reference.
4. No note is lost or written twice, and no line of one is left behind. Unused notes are set aside intact.
5. The rest of my essay and its notes is left as I wrote it, so no line of the essay or its front matter
   vanishes or moves into a note. My source files are never changed.
6. With `--mentions`, every mention names the same notes afterwards, or is left as written and listed.
   None changes without being listed.
7. Joining my drafts never sends a link from its own file's address to another without telling me.
8. Tidying a tidied document again adds no further backslash or `<!-- -->`, and with the same options it
   changes no mention.
9. With `--unused`, the running text, the numbered notes and every label are just as they'd be without
   it, and the unused notes are in its file and not in the document.
10. `--unused` never replaces a file that isn't empty and doesn't begin as a file of unused notes, and it
    accepts any file that it wrote itself.

## Other rules
These are the ones that neither SPEC.md nor README.md gives.

### Numbers, labels and the list
- A note is first used where its reference stands in the document as written, even if another note cites
  it. So the running text never skips a number, and a note's number can depend on where the notes are
  placed. An inline note takes no number.
- A note that only unused notes cite is unused too. The references in an unused note are renumbered.
- If a `missing-` or `unused-` label is taken, it gains `-2`, `-3` and so on. A label that already has
  its prefix doesn't get another.
- Two notes are likely duplicates if they have the same numbers and share four words in five, whatever
  the case and punctuation. Notes that begin "Ibid." or "Id." never are. Duplicates aren't merged.

### Where notes go
- The end of a file doesn't end a section, and nor does a heading in a quote, a list or a note.
- A note isn't one paragraph if it holds a table, a block of HTML, a link's definition or a later line
  that begins `: `, indented or not.
- A note isn't put inline if it's empty, if another note cites it, even an unused one, or where its text
  would be misread, as with an unmatched bracket, a hard line break, a `|` in a table, or a reference in
  `<code>` in a block of HTML.

### Reading Markdown
- A line that begins with three or more colons is read as prose, but an underline doesn't make it a heading.
- If a note is in a definition, a line that begins `: ` at the list's own margin is the next definition,
  and stays.
- An inline note can't run from one cell of a table into another. Code can, within a row.
- A block of HTML begins as in CommonMark, and also ends at a note's label or the end of its quote, list
  item or note. `<script>`, `<style>` and `<textarea>` hide what's in them there, as `<pre>` and `<code>`
  do. A tag doesn't if backticks quote it, or it's in an attribute or in a one-line comment.

### Front matter
- Each file's front matter stays where it is. Each value is Markdown of its own, however it's nested or
  quoted, so no note, code or comment runs on into the next key. A note at the left margin ends at the
  next key, dash or comment.
- A value's shared indentation is the least of its lines', and a note's later paragraphs are indented
  by four spaces more than that.
- Code stays code if joining files or cutting out a note makes it look like front matter.

### Links
- Names match whatever their case and runs of spaces. Addresses are compared exactly, apart from
  enclosing `<` and `>`, and titles aren't. Definitions in notes, quotes and lists count.
- In `[name]: word[^1]`, the reference counts, unless a `/` before it shows that it's in an address.

### What changes in the text
- A note's lines are joined when it moves into or out of the text. Otherwise they're kept, and
  indented by four spaces. Tabs among the list markers on a label's line become spaces, and so
  do those that indent a note's lines, if leaving a quote or a list would change their width.
- A backslash is added only where moved text or a new number would become markup in the document as
  written, as in `[^1]: 1990\. A year`, or `[^1]\(1990)` for `^[…](1990)`. `[Smith]: Yes[^a]` gains none,
  since Markdown readers already took it for a definition.
- Files are joined by one blank line, and one is left where notes were, even between a list's items. None
  is left where an item began with a note and goes on, since it would end the item.
- `<!-- -->` is also added there if a list would otherwise swallow the next line. Lists that meet become
  one, unless both are numbered and the second begins at 1. Blocks of indented code become one too.
- A line that's just `<!-- Unused notes -->` is dropped, and written again if the document has any.
- A code block or a comment that's open at the end of a file is closed there.
- Line breaks are CR LF if the first file's first line has one, and otherwise LF. Extra CRs at the end
  of a line are dropped, and so is a byte-order mark at the start of a file.

### Mentions
- A mention's word isn't whole if it follows a letter or a digit, even with an apostrophe or underscores
  between, as in `Ass'n. 2`. `_note 2_` and `Smith(n 2)` are mentions.
- A tab, `&nbsp;` and a hard line break are spaces too. `to`, `and` and `or` are in lower case with a
  space after them, and a comma needs none.
- A number is matched as it's spelled, so `note 01` names `[^01]`, and `08–10` has `09` in it.
- A link's name hides a mention if any source defines it. A link's text doesn't, as in `[note 2](/u)`
  or `[note 2][name]`.
- A range that becomes a list loses any line break in it, except that a hard one follows the first comma.
  It's lost if its commas would run on into what follows, as when `nn. 1–3 to 9` would become
  `nn. 2, 4, 6 to 9`.
- With `--place inline`, a range after a singular word is judged as if its own notes kept numbers. If
  two such ranges would each part the other, the one with the smaller gap is kept, or else the first,
  counting a file's running text before its notes.

### When the document is refused
Besides the cases in README.md, nothing is written, the exit code is 3 and the message quotes the text, if:
- moving a note would complete some half-written markup around it, such as a link's address or an HTML
  tag with an open quote;
- a labeled reference would become a link's text, as in `[^1][name]`, where only another file defines
  `[name]`. If its own file does, it was a link already;
- code would leave its block of HTML and be read as a note or a reference, as when it's in an inline
  note that moves, or below a heading that a section's notes would go above;
- cutting a note out of front matter would take away its value's least indented line, and so turn code
  in that value into a reference or a note;
- a mention's new numbers would make markup, as when `[note 2]` would become the defined link `[note 1]`;
- with `--mentions`, tidying again would change a mention because some code now looks like front matter.

### The output files
- `> FILE` is refused if FILE is a source, but by then the shell has emptied it.
- The file for `--unused` can't be the pipe that the document goes to, though they can share a device
  such as a terminal. If they only prove to be one file once it exists, as with a link that led nowhere,
  it gets the unused notes, the document isn't written, and the exit code is 3.
- Nothing may come before `[^unused-` in that file, not even a blank line or a byte-order mark. It's
  judged once the sources are read. A link is judged by the file behind it, and if it can't be followed,
  the exit code is 3. `/dev/stdout` and `/dev/stderr` count as devices, wherever they're sent.
- That file is left alone if the document is refused or OUT can't be opened, but not if writing the
  document fails later.
