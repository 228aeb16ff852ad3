# Notes

## Open questions about the spec
- **Which format?** The spec names none. The files are Markdown, with `[^label]` references,
  `[^label]: text` notes and `^[text]` inline notes.
- **When is a note first used, if another note cites it?** Where its reference stands in the
  document as written, from top to bottom. So the running text never skips a number, and a note's
  number can depend on where the notes are placed.
- **Does an inline note take a number?** No. It has no label, and the notes that do run 1, 2, 3.
- **How intact is an unused note?** Its text is kept. Its label gains `unused-`, and the references
  in it are renumbered, since otherwise they would lead to other notes.
- **What if one file has two notes with the same label?** Markdown readers disagree. A reference
  gets the first such note below it, or else the last one, and the clash is reported.

## Rules that must always hold
1. Every reference leads to the same note text afterwards. One that had no note still has none.
2. A label in one file never leads to a note in another.
3. Numbers run from 1, without gaps, in order of first use.
4. A note goes inline only if it has one paragraph and one reference.
5. No note is lost or written twice. Unused notes are set aside intact.
6. The rest of my essay is left as I wrote it, and my source files are never changed.
