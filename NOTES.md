# Notes

## Rules that must always hold
1. Every reference leads to the same note text afterwards, even from front matter. One that had no note
   still has none.
2. A label in one file never leads to a note in another.
3. Numbers run from 1, without gaps, in order of first use.
4. A note goes inline only if it has one paragraph and one reference.
5. No note is lost or written twice. Unused notes are set aside intact.
6. The rest of my essay is left as I wrote it, and my source files are never changed.
7. Joining my drafts never sends a link from its own file's address to another without telling me.
8. No line of my essay or its front matter vanishes or moves into a note, and no line of a note is left
   behind.
9. Tidying a tidied document again adds no further backslash or `<!-- -->`.
10. With `--mentions`, every mention names the same notes afterwards, or is left as written and listed.
11. No mention changes without being listed, and the rest of my essay and its notes still reads as I
    wrote it.
12. Tidying a tidied document again with the same options changes no mention.
13. With `--unused`, the running text, the numbered notes and every label are just as they'd be without
    it, and the unused notes are in its file and not in the document.
14. `--unused` never replaces a file that isn't empty and doesn't begin as a file of unused notes, and it
    accepts any file that it wrote itself.

## Other rules
- The files are CommonMark with GitHub's tables, and README.md gives the limits of that.
- A note is first used where its reference stands in the document as written, from top to bottom, even
  if another note cites it. So the running text never skips a number, and a note's number can depend
  on where the notes are placed.
- An inline note takes no number. The notes that have labels run 1, 2, 3.
- An unused note keeps its text. Its label gains `unused-`, and the references in it are renumbered.
  With `--mentions`, so are the mentions.
- If one file has two notes with the same label, a reference gets the first such note below it, or else
  the last one, and the clash is reported. A reference in a note looks from the top of its run of notes.
- A label matches exactly if it can, and otherwise without regard to case.
- A note that only unused notes cite is unused too.
- A reference in an unused note counts against its note going inline.
- A note that holds a table, a block of HTML or a link's definition isn't one paragraph.
- A line that begins with three or more colons ends the note above it and stays where it is, unless
  it's indented as part of the note. It's read as prose, but an underline doesn't make it a heading.
- A labeled note with a later line that begins `: ` holds a definition list, whether or not that line
  is indented, so it isn't one paragraph. If the note is itself in a definition, such a line at the
  list's own margin is the next definition, and stays.
- A block of HTML begins as in CommonMark, and ends at a blank line, a note's label or the end of its
  quote, list item or note. `<script>`, `<style>` and `<textarea>` hide what's in them there, as `<pre>`
  and `<code>` do. A tag doesn't if backticks quote it, or it's in an attribute or in a one-line comment.
- Nothing is written if such code would leave its block and be read as a note or a reference, as when
  it's in an inline note that moves, or below a heading that a section's notes would go above.
- An inline note can't run from one cell of a table into another. Code can, within a row.
- A note isn't put inline inside another note, or where its text would be misread, as with an
  unmatched bracket, a hard line break, a `|` in a table, or a reference in `<code>` in a block of
  HTML. An empty note isn't either.
- In `[name]: word[^1]`, the reference counts, unless a `/` before it shows that it's in an address.
- Links' names are shared by all the files, and links are left as written. A definition is listed as a
  repeated link if its address isn't that of the first definition of its name, in the sources' order.
  Names match whatever their case and runs of spaces. Addresses are compared exactly, apart from
  enclosing `<` and `>`, and titles aren't. Definitions in notes, quotes and lists count.
- The end of a file doesn't end a section, and nor does a heading in a quote, a list or a note.
- Two notes are likely duplicates if they have the same numbers and share four words in five, whatever
  the case and punctuation. Notes that begin "Ibid." or "Id." never are. Duplicates aren't merged.
- If a `missing-` or `unused-` label is taken, it gains `-2`, `-3` and so on. A label that already has
  its prefix doesn't get another.
- A note's lines are joined when it moves into or out of the text. Otherwise they're kept, and
  indented by four spaces. Tabs among the list markers on a label's line become spaces, and so
  do those that indent a note's lines, if leaving a quote or a list would change their width.
- A backslash is added where moved text would become markup, as in `[^1]: 1990\. A year`, or
  `[^1]\(1990)` for `^[…](1990)`. A line that would become a link's definition gains one before its
  colon, as in `[Smith]\: Yes[^1]` for `[Smith]: Yes^[a note]`. One that stays prose doesn't, and nor
  does `[Smith]: Yes[^a]`, which Markdown readers already took for a definition.
- Files are joined by one blank line, and one is left where notes were. `<!-- -->` is added there if a
  list would otherwise swallow the next line, or if two numbered lists would become one and the second
  begins at 1. Other lists, and blocks of indented code, become one. A list with a note between its
  items gains that blank line. None is left where an item began with a note and goes on, since it
  would end the item.
- A line that's just the comment `<!-- Unused notes -->` is dropped, and written again if the document
  has any.
- A code block or a comment that's open at the end of a file is closed there.
- Line breaks are CR LF if the first file's first line has one, and otherwise LF. Extra CRs at the end
  of a line are dropped, and so is a byte-order mark at the start of a file.
- The output can't be a source, even by way of `- < FILE` or `>> FILE`. `> FILE` is refused too, but
  by then the shell has emptied the file.
- The file for `--unused` can't be the file or pipe that the document goes to, though they can share a
  device such as a terminal. If that only shows once the file exists, as with a link that led nowhere,
  the file gets the unused notes, the document isn't written, and the exit code is 3.
- Nothing may come before `[^unused-` in that file, not even a blank line or a byte-order mark. It's
  judged once the sources are read. A link is judged by the file behind it. `/dev/stdout` and
  `/dev/stderr` count as devices, wherever they're sent.
- If that file's path can't be followed, as with a loop of links, the exit code is 3.
- That file is left alone if the document is refused or OUT can't be opened, but not if writing the
  document fails later.
- With `--unused`, nothing is written, and the exit code is 3, if the document uses a link that only an
  unused note defines, since the link would be dead.
- So too with `--unused --place inline --mentions`, if only an unused note keeps some note from going
  inline, and tidying the document again would put it inline and change a mention.
- Each file's YAML front matter stays where it is, and references in it count. Each value is Markdown
  of its own, however it's nested or quoted, so no note, code or comment runs on into the next key.
- A value's shared indentation is the least of its lines', and a note's later paragraphs are indented
  by four spaces more than that. Nothing is written if cutting out its least indented line, a note,
  would turn code in it into a reference or a note.
- A note at the left margin of a draft's front matter ends at the next key, dash or comment.
- Code stays code if joining files or cutting out a note makes it look like front matter. With
  `--mentions`, nothing is written if tidying again would then change a mention.
- If moving a note would complete some half-written markup around it, such as a link's address or an
  HTML tag with an open quote, nothing is written, and the message quotes the text.
- So too if a reference would become a link's text, as in `[^1][name]` when any source defines
  `[name]`. That goes for a labeled reference as well, unless its own file defines the name, and so it
  was a link already.
- A mention's word isn't whole if it follows a letter or a digit, even with an apostrophe or underscores
  between, as in `Ass'n. 2`. `_note 2_` and `Smith(n 2)` are mentions.
- In a mention, a tab, `&nbsp;` and a hard line break are spaces too. `to`, `and` and `or` are in lower
  case with a space after them, and a comma needs none.
- A mention's number is matched as it's spelled, so `note 01` names `[^01]`, and `08–10` has `09` in it.
- A link's name hides a mention if any source defines it. A link's text doesn't, as in `[note 2](/u)`
  or `[note 2][name]`.
- A range that becomes a list loses any line break in it, except that a hard one follows the first comma.
- A new number gains a backslash only if its line would begin a list in the document as written.
- With `--place inline`, a range after a singular word is judged as if its own notes kept numbers. If
  two such ranges would each part the other, the one with the smaller gap is kept, or else the first,
  counting a file's running text before its notes.
- A mention is also lost if commas would run on into what follows it, as when `nn. 1–3 to 9` would
  become `nn. 2, 4, 6 to 9`.
- Nothing is written if new numbers would make markup, as when `[note 2]` would become the defined link
  `[note 1]`. So too if tidying again would put another note inline, and so change a mention.
