// Reads the front matter that front_matter.stet finds, one value at a time.
part of blocks

// How many lines of front matter the `---` that these begin with opens, if any.
fn Scanner.front_matter_size(self, rest: [Str], known_openers: List<Bool>?) -> Int? {
  if @open is not :nothing { return none }
  known = known_openers else return front_matter.size(rest, is_top_of_file: @lines.is_empty())
  if known.get(@openers.size) == true { front_matter.closed_size(rest) } else { none }
}

// A value is a container, much like a list item whose marker is its key.
fn Scanner.read_value(edit self, value: front_matter.Value) {
  var state = LineState(value.lines[0])
  @open_container(edit state, :value(value.indent))
  if value.first_column is some(column) {
    state.cursor.advance(column)
    state.can_start_note = not value.has_dash
    @read_content(state, value.lines)
  } else {
    @add(state, :single, state.cursor.content_at())
  }

  for at in 1..value.lines.size {
    line = value.lines[at]

    // A note ends before any line that's indented less than its label.
    ended = @containers.find_where(container => {
      container is :note(index) and indentation(line) < @label_indents[index]
    })

    if ended is some(depth) and not line.is_blank() { @close_blocks(depth) }
    @read_line(value.lines[at..])
  }
}

fn Scanner.add_delimiter(edit self, line: Str) {
  @close_blocks(0)
  @html = none
  @add(LineState(line), :verbatim, 0)
}

fn Scanner.read_front_matter(edit self, lines: [Str]) {
  start = @lines.size
  @add_delimiter(lines[0])
  for value in front_matter.values(lines[1..lines.size - 1]) { @read_value(value) }
  @add_delimiter(lines[lines.size - 1])
  for edit line in @lines[start..] { line.is_metadata = true }
}

// Reads the `---` that these lines begin with, and any front matter that it opens.
fn Scanner.read_opener(edit self, rest: [Str], known_openers: List<Bool>?) {
  size = @front_matter_size(rest, known_openers)
  @openers.push(size is not none)
  if size is some(count) { @read_front_matter(rest[..count]) } else { @read_line(rest) }
}
