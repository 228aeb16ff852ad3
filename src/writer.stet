// Writes the essay as one Markdown document. Notes get their numbers as their references are
// written, so the numbers are in the order that a reader meets them.
import ./draft
import ./essay { Essay, NoteId, Piece }
import ./inlining { Obstacle }
import ./markers
import ./numbering { Numbering, SpareLabels }
import ./prose

pub const unused_prefix = "unused-"
const missing_prefix = "missing-"

pub type Placement = end | section | inline
pub type HeadingLevel = Int where 1 <= it <= 6

pub data Layout {
  placement: Placement = :end,
  section_level: HeadingLevel = 6,  // Deeper headings don't end a section.
  unused_file: Text? = none,        // the name of the unused notes' own file, if they have one
}

pub data Document {
  text: Text,
  unused_notes: Text?,               // the text of their own file, if they have one
  labels: Map<NoteId, Text>,         // each note's new label, unless it's inline
  obstacles: Map<NoteId, Obstacle>,  // why a note isn't inline, if the layout asked for that
}

type Writer {
  essay: read Essay,
  inline_notes: Set<NoteId>,
  numbering: Numbering,
  labels: Map<NoteId, Text>,
  out: Text = "",
}

fn spare_labels(essay: Essay) -> Map<NoteId, Text> {
  var spare = SpareLabels(), labels = Map<NoteId, Text>()
  for id, note in essay.notes {
    match note.kind {
      :unused => labels[id] = spare.make(unused_prefix, note.label)
      :missing => labels[id] = spare.make(missing_prefix, note.label)
      :labeled | :inline => {}
    }
  }

  labels
}

fn Writer.reference(edit self, id: NoteId) -> Text {
  if @essay.notes[id].kind is :labeled | :inline { @labels[id] = "{@numbering.cite(id)}" }
  "[^{@labels[id]}]"
}

fn could_begin_block(before: Str) -> Bool {
  last = before.bytes.last_where(byte => byte != '\t' and not markers.marker_bytes.has(byte))
  last is none | some('\n')
}

// Whether a reference between these texts would be read as the link `[^1](b)` or the note
// `[^1]: b`.
fn would_be_markup(before: Str, after: Str) -> Bool {
  after.starts_with("(") or (after.starts_with(":") and could_begin_block(before))
}

fn Writer.render(edit self, pieces: [Piece]) -> Text {
  var text = ""
  for index, piece in pieces {
    match piece {
      :text(part) => text.add(part)
      :mention(_) => {}
      // An inline note is never in another note, so this recursion is only one level deep.
      :reference(id) if @inline_notes.has(id) => {
        note_text = @render(@essay.notes[id].text)
        text.add("^[{prose.unwrapped(note_text)}]")
      }
      :reference(id) => {
        needs_escape = @essay.notes[id].kind is :inline
          and pieces.get(index + 1) is some(:text(next))
          and would_be_markup(text, next)
        text.add(@reference(id))
        if needs_escape { text.add("\\") }
      }
    }
  }

  text
}

// Whether writing the note can take away spaces, which may be all that kept its line from defining
// a link. A word that's written inline had none.
fn Writer.may_lose_spaces(self, id: NoteId) -> Bool {
  note = @essay.notes[id]
  if not @inline_notes.has(id) { return note.kind is :inline }
  note.text.any(piece => match piece {
    :text(part) => part.bytes.any(byte => byte.is_space())
    :reference(inner) => @essay.notes[inner].kind is :inline
    :mention(_) => false
  })
}

// Renders the text of a section or of a labeled note.
fn Writer.render_blocks(edit self, pieces: [Piece]) -> Text {
  var prose_lines = Set<Int>(), line = 0
  for piece in pieces {
    match piece {
      :text(part) => line += part.count("\n")
      :reference(id) => if @may_lose_spaces(id) { prose_lines.add(line) }
      :mention(_) => {}
    }
  }

  prose.escape_definitions(@render(pieces), prose_lines)
}

// Leaves exactly one blank line after what has been written.
fn Writer.begin_block(edit self) {
  if @out.is_empty() { return }
  text_end = @out.trim_end_chars(ascii_set(" \t\n")).size
  @out.truncate(text_end + @out.bytes[text_end..].find_or_end('\n'))
  @out.add("\n\n")
}

// On the label's line, indentation is ignored, and a tab after a list marker has another width.
fn needs_own_line(text: Str) -> Bool {
  text.starts_with(" ") or text.trim_start_chars(markers.marker_bytes).starts_with("\t")
}

fn Writer.write_note(edit self, label: Str, id: NoteId) {
  note = @essay.notes[id]
  var text = if note.kind is :inline {
    prose.standalone(@render(note.text))
  } else {
    @render_blocks(note.text)
  }

  if needs_own_line(text) { text = "\n{text}" }
  @begin_block()
  @out.add("[^{label}]:")
  for index, line in text.split('\n').list() {
    indent = if line.is_empty() { "" } else if index == 0 { " " } else { "    " }
    @out.add("{indent}{line}\n")
  }
}

// Writes the notes that have been cited so far, and then those that they cite. Returns whether
// there were any.
fn Writer.write_cited_notes(edit self) -> Bool {
  var has_written = false
  while @numbering.next_to_write() is some((number, id)) {
    @write_note("{number}", id)
    has_written = true
  }

  has_written
}

fn Writer.end_section(edit self) {
  if @write_cited_notes() { @begin_block() }
}

fn Writer.write_unused_notes(edit self) {
  for id, note in @essay.notes {
    if note.kind is :unused { @write_note(@labels[id], id) }
  }
}

// Returns the text of their own file, if they have one. Otherwise they end the document.
fn Writer.set_aside_unused_notes(edit self, layout: Layout) -> Text? {
  if layout.unused_file is not none {
    document = replace(edit @out, "")
    @write_unused_notes()
    return replace(edit @out, document)
  }

  if @essay.notes.any(note => note.kind is :unused) {
    @begin_block()
    @out.add("{draft.unused_marker}\n")
    @write_unused_notes()
  }

  none
}

// The mentioned notes don't go inline.
pub fn write(essay: Essay, layout: Layout, mentioned: Set<NoteId> = Set()) -> Document {
  choice = if layout.placement is :inline {
    inlining.choose(essay, mentioned)
  } else {
    inlining.Choice {}
  }

  var writer = Writer {
    essay,
    inline_notes: choice.inline_notes,
    numbering: Numbering(),
    labels: spare_labels(essay),
  }

  for section in essay.sections {
    if layout.placement is :section and section.level <= layout.section_level {
      writer.end_section()
    }

    text = writer.render_blocks(section.text)
    writer.out.add(text)
  }

  _ = writer.write_cited_notes()
  unused_notes = writer.set_aside_unused_notes(layout)
  Document {
    text: take writer.out,
    unused_notes,
    labels: take writer.labels,
    obstacles: choice.obstacles,
  }
}
