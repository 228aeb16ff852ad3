// Reads a line that begins `: ` right below a paragraph. That begins a definition, as in Pandoc,
// unless a note is only wrapped there. For an inline note, telling which takes a look ahead, since
// `^[` is only a note if its `]` comes before the paragraph ends.
part of blocks

// What the last look ahead found, so that a paragraph with many colons is only read ahead once.
type LookAhead {
  first_line: Size = 0,
  begins_in_note: List<Bool> = [],  // for that line, and each later one of its paragraph
}

fn LookAhead.answer(self, line: Size) -> Bool? { @begins_in_note.get(line - @first_line) }

// For each line, whether it begins inside an inline note.
fn lines_in_inline_notes(paragraph: [Line]) -> List<Bool> {
  marks = spans.scan(joined_prose(paragraph)).marks
  var found = List<Bool>(), unread = marks[..], line_start = 0, note_end = 0
  for line in paragraph {
    while unread is [mark, ..] and mark.start < line_start {
      note_end = max(note_end, mark.note_end else 0)
      unread = unread[1..]
    }

    found.push(line_start < note_end)
    line_start += line.content.size + 1
  }

  found
}

fn Scanner.is_colon_line(self, state: LineState) -> Bool {
  @open is :paragraph(_)
    and markers.list_marker(state.cursor.content()) == ":"
    and state.cursor.indent() < code_indent
}

// A labeled note that's wrapped before a colon reads as if that line were indented with it, unless
// the line is the next definition of a list that the note is in.
fn Scanner.enter_wrapped_note(self, edit state: LineState) {
  left_out = @containers[state.depth..]
  if left_out.first() is some(:item(_, ':')) { return }
  state.depth += 1 + (left_out.find_last_where(container => container is :note(_)) else return)
  state.continued_depth = state.depth
  state.cursor.advance(state.cursor.indent())
  state.origin = state.cursor
}

// The open paragraph, as far as it would go if no colon ended it. Only a scanner knows what else
// ends one, so a copy of this one reads on, and is thrown away.
fn Scanner.longest_paragraph(self, first_line: Size, rest: [Str]) -> List<Line> {
  var trial = Scanner {
    lines: copy @lines[first_line..],
    containers: copy @containers,
    open: :paragraph(0),
    html: copy @html,
  }

  for at in 0..rest.size {
    var state = trial.enter_containers(rest[at])
    is_colon_line = trial.is_colon_line(state)
    if is_colon_line and not trial.has_open_code() {
      trial.continue_paragraph(state)
    } else {
      if is_colon_line { trial.enter_wrapped_note(edit state) }
      trial.read_content(state, rest[at..])
    }

    if trial.lines[trial.lines.size - 1].kind is not :continuation { break }
  }

  trial.lines.truncate(first_block(trial.lines).size)
  take trial.lines
}

// Whether the first of these lines begins inside an inline note.
fn Scanner.is_in_inline_note(edit self, rest: [Str]) -> Bool {
  if @look_ahead.answer(@lines.size) is some(known) { return known }
  :paragraph(first_line) = @open else panic("a colon's line is below a paragraph")
  could_be = @lines[@lines.size - 1].kind is not :row
    and @lines[first_line..].any(line => line.content.contains("^["))
  if not could_be { return false }
  begins_in_note = lines_in_inline_notes(@longest_paragraph(first_line, rest))
  @look_ahead = LookAhead { first_line, begins_in_note }
  @look_ahead.answer(@lines.size) == true
}

// A colon with nothing after it can't interrupt its own paragraph, or a labeled note's.
fn Scanner.is_stray_colon(self, state: LineState) -> Bool {
  not markers.can_interrupt_paragraph(state.cursor.content(), ":")
    and (@is_in_paragraph(state) or innermost_note(@containers) is not none)
}

fn Scanner.read_colon_line(edit self, take state: LineState, rest: [Str]) {
  if not @has_open_code() and (@is_stray_colon(state) or @is_in_inline_note(rest)) {
    return @continue_paragraph(state)
  }

  @enter_wrapped_note(edit state)
  @read_content(state, rest)
}
