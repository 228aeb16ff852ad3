// Finds Markdown's block structure, as far as notes need it: which lines are prose and which are
// code, where the headings are, and which lines belong to a note. A scanner reads a line at a
// time: it enters the containers that are open, opens any new ones, and then reads what's left.
import ./columns { Cursor, code_indent, indentation }
import ./containers { Container, Nesting, innermost_note, marks_of, stays_out_of }
import ./front_matter
import ./html_blocks
import ./lines {
  Kind, Line, ListRisk, ListStart, NoteStart, first_block, joined_contents, joined_prose,
}
import ./links
import ./markers
import ./spans

part blocks_colons, blocks_front_matter, blocks_html

// A code block or a comment that's still open at the end of the file.
pub data Unclosed { line_number: Int, closer: Text }

pub data Blocks {
  lines: List<Line>,
  unclosed: Unclosed?,
  openers: List<Bool>,  // for each `---` that could open front matter, whether it does
}

// The block that the next line may continue.
type Open =
  | nothing
  | paragraph(first_line: Size)
  | fence(Unclosed)
  // A comment, or an element such as `<pre>` that begins its line. It's read like a fence, whether
  // or not it's in a block of HTML: all is verbatim up to its closer, even over blank lines.
  | raw_text(Unclosed)

type Scanner {
  lines: List<Line> = [],
  containers: List<Container> = [],
  open: Open = :nothing,
  html: HtmlBlock? = none,  // the block of HTML that the last line was in
  look_ahead: LookAhead = LookAhead {},
  label_indents: List<Int> = [],  // for each note, the indentation of its label's line
  openers: List<Bool> = [],       // as in `Blocks`
  prose_lines: Set<Int> = Set(),  // as in `scan_before_escapes`
}

// What's known of the line that's being read.
type LineState {
  cursor: Cursor,
  origin: Cursor,                // where the text of its note begins, or else the line
  depth: Size = 0,               // how many of the open containers it's in
  continued_depth: Size = 0,     // how many of those an earlier line began
  begins_in_code: Bool = false,  // as in `Line`
  // After a list marker, YAML's dash or a label, `[^a]:` is a reference and a colon.
  can_start_note: Bool = true,
  note_start: NoteStart? = none,
  list_start: Box<ListStart>? = none,
}

fn LineState.new(line: Str) -> LineState {
  LineState { cursor: Cursor { line }, origin: Cursor { line } }
}

// A tab's width depends on its column. That changes after a new label, and when a note leaves a
// quote or a list, which could turn prose into code. So there, tabs become the spaces they stand
// for.
fn Scanner.margin(self, state: LineState, content_at: Int) -> Text {
  origin = state.origin
  if state.note_start is none and origin.column % 4 == 0 { return origin.text_until(content_at) }
  is_in_code = state.begins_in_code and @open is not :nothing
  end = if is_in_code { state.cursor.at } else { state.cursor.content_at() }
  origin.columns_until(end) + origin.line[end..content_at]
}

// Lines share these until they change, since many short ones can be deep in the same containers.
fn Scanner.marks(self, state: LineState) -> Frozen<Text> {
  if @lines.last() is some(above)
      and state.depth == state.continued_depth
      and above.nesting.marks.size == @containers.size {
    return above.nesting.marks
  }

  Frozen.of(marks_of(@containers))
}

fn Scanner.nesting(self, state: LineState, is_bare: Bool) -> Nesting {
  is_empty_item = is_bare and @containers.last() is some(:item(_, _))
  lasting = @containers[..@containers.size - if is_empty_item { 1 } else { 0 }]
  Nesting {
    marks: @marks(state),
    continued_depth: state.continued_depth,
    is_empty_item,
    list_indent: if lasting.first() is some(:item(indent, _)) { indent } else { none },
  }
}

fn Scanner.add(edit self, state: LineState, kind: Kind, content_at: Int) {
  content = state.cursor.line[content_at..]
  @lines.push(Line {
    kind,
    margin: @margin(state, content_at),
    content,
    nesting: @nesting(state, is_bare: kind is :verbatim and content.is_empty()),
    note: innermost_note(@containers),
    note_start: state.note_start,
    list_start: state.list_start,
    begins_in_code: state.begins_in_code,
  })

  @follow_html(state)
}

fn Scanner.close_blocks(edit self, depth: Size) {
  @containers.truncate(depth)
  @open = :nothing
}

fn Scanner.open_container(edit self, edit state: LineState, container: Container) {
  @close_blocks(state.depth)
  @containers.push(container)
  state.depth += 1
}

fn Scanner.is_in_paragraph(self, state: LineState) -> Bool {
  @open is :paragraph(_) and state.depth == @containers.size
}

fn Scanner.list_start(self, state: LineState, marker: Str) -> Box<ListStart>? {
  (number, mark) = (marker[..marker.size - 1], marker[marker.size - 1..])
  is_later_item = @containers.get(state.depth) is some(:item(_, _))
  if number.to_int() != 1 or is_later_item { return none }
  Box.of(ListStart {
    marks: marks_of(@containers[..state.depth]) + mark,
    margin: state.origin.columns_until(state.cursor.at),
  })
}

fn Scanner.open_note(edit self, edit state: LineState, label: Str) {
  state.note_start = NoteStart {
    label,
    parent: innermost_note(@containers[..state.depth]),
    margin: state.origin.text_until(state.cursor.at),
  }

  state.cursor.advance(state.cursor.indent() + label.size + "[^]:".size)
  state.cursor.advance(state.cursor.indent())
  state.origin = state.cursor
  state.can_start_note = false
  @open_container(edit state, :note(@label_indents.size))
  @label_indents.push(indentation(state.cursor.line))
}

fn Scanner.open_item(edit self, edit state: LineState, marker: Str) {
  if state.depth == state.continued_depth { state.list_start = @list_start(state, marker) }
  width = state.cursor.indent() + marker.size
  state.cursor.advance(width)
  gap = state.cursor.indent()
  padding = if gap > code_indent or state.cursor.content().is_empty() { 1 } else { gap }
  state.cursor.advance(padding)
  state.can_start_note = false
  @open_container(edit state, :item(width + padding, marker[marker.size - 1]))
}

// Opens the quotes, list items and note that begin on this line.
fn Scanner.open_containers(edit self, edit state: LineState) {
  while state.cursor.indent() < code_indent {
    content = state.cursor.content()
    if Container.quote.enter(edit state.cursor) {
      @open_container(edit state, :quote)
    } else if state.can_start_note and markers.note_label(content) is some(label) {
      @open_note(edit state, label)
    } else if markers.list_marker(content) is some(marker)
        and not markers.is_rule(content)
        and (not @is_in_paragraph(state) or markers.can_interrupt_paragraph(content, marker)) {
      @open_item(edit state, marker)
    } else {
      return
    }
  }
}

// Whatever follows the closer is prose again.
fn Scanner.add_raw_text(edit self, state: LineState, closer: Str) {
  at = state.cursor.content_at()
  offset = state.cursor.content().lower_ascii().bytes.find_bytes(closer)
    else return @add(state, :verbatim, at)
  @open = :nothing
  @add(state, :single, at + offset + closer.size)

  // Outside a block of HTML, the rest of the line is read as a block of its own.
  var open_code: Text? = none
  if @html is none { mark_as_html(edit @lines[@lines.size - 1], edit open_code) }
}

// These are read like a paragraph's lines, but an underline doesn't make a heading of them.
fn can_be_underlined(line: Line) -> Bool {
  line.kind is not :row
    and not html_blocks.starts_block(line.content)
    and not markers.is_box_fence(line.content)
}

// Whether the open paragraph is all definitions of links so far, so that it has nothing to
// underline.
fn Scanner.has_only_definitions(self, first_line: Size) -> Bool {
  text = joined_contents(@lines[first_line..])
  links.definitions_size(text) == text.size
    and every index in first_line..@lines.size { not @prose_lines.has(index) }
}

// Adds the line if it begins a block that's neither a paragraph nor indented code.
fn Scanner.start_block(edit self, state: LineState, rest: [Str]) -> Bool {
  content = state.cursor.content()
  at = state.cursor.content_at()
  line_number = @lines.size + 1
  if @is_in_paragraph(state)
      and @open is :paragraph(first)
      and markers.underline_level(content) is some(level)
      and not @has_only_definitions(first) {
    if @containers.is_empty() and can_be_underlined(@lines[@lines.size - 1]) {
      @lines[first].heading_level = level
    }

    @open = :nothing
    @add(state, :verbatim, at)
  } else if markers.hash_level(content) is some(level) {
    @close_blocks(state.depth)
    @add(state, :single, at)
    if @containers.is_empty() { @lines[line_number - 1].heading_level = level }
  } else if markers.is_rule(content) {
    @close_blocks(state.depth)
    @add(state, :verbatim, at)
  } else if markers.opening_fence(content) is some(fence) {
    @close_blocks(state.depth)
    @open = :fence(Unclosed { line_number, closer: fence })
    @add(state, :verbatim, at)
  } else if html_blocks.raw_closer(content) is some(closer) {
    // In a block of HTML, code that's never closed ends with that block.
    if @is_in_html(state) and closer != "-->" and not html_blocks.is_closed(rest, closer) {
      return false
    }

    @close_blocks(state.depth)
    @open = :raw_text(Unclosed { line_number, closer })
    @add_raw_text(state, closer)
  } else {
    return false
  }

  true
}

fn Scanner.list_risk(self, state: LineState) -> ListRisk {
  content = state.cursor.content()
  digit_count = content.bytes.skip(0, markers.digits)
  if digit_count == 0 or state.cursor.indent() >= code_indent { return :safe }
  item = "1{content[digit_count..]}"
  marker = markers.list_marker(item) else return :safe
  if not @is_in_paragraph(state) { return :if_any }  // Only its number's length kept it prose.
  if markers.can_interrupt_paragraph(item, marker) { :if_one } else { :safe }
}

// A paragraph's later lines may leave out the marks of its containers, and are still in them. A
// divider makes a table of the rest, from the line above it.
fn Scanner.continue_paragraph(edit self, state: LineState) {
  above = @lines.size - 1
  if markers.is_table_divider(state.cursor.content()) and not @has_open_code() {
    @lines[above].kind = :row
  }

  kind: Kind = if @lines[above].kind is :row { :row } else { :continuation }
  @add(state, kind, state.cursor.content_at())
  @lines[above + 1].list_risk = @list_risk(state)
  left_out = @containers[state.depth..]
  note_at = left_out.find_last_where(container => container is :note(_)) else return

  // The line will be indented with the rest of its note. If it could then start a block or
  // underline a heading, it needs a margin that's too deep for that.
  is_fragile = state.cursor.indent() >= code_indent
    or markers.underline_level(state.cursor.content()) is not none
  item_indents =
    left_out[note_at..].sum(container => if container is :item(indent, _) { indent } else { 0 })
  margin: Text = if is_fragile { " ".repeat(item_indents + code_indent) } else { "" }
  @lines[@lines.size - 1].margin = margin
}

// Begins on a line, by moving past the margins of the open containers that it stays in.
fn Scanner.enter_containers(self, line: Str) -> LineState {
  from line

  var state = LineState(line)
  for container in @containers {
    ends_empty_item = state.depth == @containers.size - 1
      and @lines[@lines.size - 1].nesting.is_empty_item
      and state.cursor.content().is_empty()
    if ends_empty_item or not container.enter(edit state.cursor) { break }
    state.depth += 1
    if container is :note(_) { state.origin = state.cursor }
  }

  state.continued_depth = state.depth
  state
}

// Reads the first of these lines.
fn Scanner.read_line(edit self, rest: [Str]) {
  state = @enter_containers(rest[0])
  if @is_colon_line(state) { @read_colon_line(state, rest) } else { @read_content(state, rest) }
}

// Reads the rest of a line, from inside the containers that it's known to be in.
fn Scanner.read_content(edit self, take state: LineState, rest: [Str]) {
  line = state.cursor.line
  if @has_open_code() and @is_in_html(state) and not state.cursor.content().is_empty() {
    state.begins_in_code = true
    return @continue_paragraph(state)
  }

  is_verbatim = state.depth == @containers.size and @open is :fence(_) | :raw_text(_)
  state.begins_in_code = is_verbatim
  if not is_verbatim { @open_containers(edit state) }
  at = state.cursor.content_at()
  is_indented = state.cursor.indent() >= code_indent
  leaves_container = not is_indented and stays_out_of(@containers[state.depth..], line[at..])
  if at == line.size {
    if not is_verbatim { @close_blocks(state.depth) }
    is_bare_marker =
      state.depth > state.continued_depth and @containers.last() is some(:quote | :item(_, _))
    @add(state, if is_bare_marker { :verbatim } else { :blank }, at)
  } else if is_verbatim and @open is :fence(fence) {
    if not is_indented and markers.closes_fence(line[at..], fence.closer) { @open = :nothing }
    @add(state, :verbatim, at)
  } else if is_verbatim and @open is :raw_text(raw) {
    @add_raw_text(state, raw.closer)
  } else if not is_indented and @start_block(state, rest) {
    return
  } else if @open is :paragraph(_) and not leaves_container {
    @continue_paragraph(state)
  } else {
    is_code = is_indented and not @follows_raw_text_in_html(state)
    @close_blocks(state.depth)
    if not is_code { @open = :paragraph(@lines.size) }
    @add(state, if is_code { :verbatim } else { :paragraph }, at)
  }
}

fn Scanner.read_all(take self, text: Str, known_openers: List<Bool>?) -> Blocks {
  // This drops a byte-order mark. A file that was converted to CR LF twice has extra CRs.
  lines = text.lines().map(line => line.trim_end_chars("\r"))
  while @lines.size < lines.size {
    rest = lines[@lines.size..]
    if front_matter.is_opener(rest[0]) {
      @read_opener(rest, known_openers)
    } else {
      @read_line(rest)
    }
  }

  // Inside a container, a block ends when the container does, so it needs no closer.
  unclosed: Unclosed? = match @open {
    :fence(block) | :raw_text(block) if @containers.is_empty() => block
    else => none
  }

  Blocks { lines: take @lines, unclosed, openers: take @openers }
}

// `known_openers` says where the front matter is, if that isn't to be judged by its looks.
pub fn scan(text: Str, known_openers: List<Bool>? = none) -> Blocks {
  Scanner {}.read_all(text, known_openers)
}

// Scans the writer's text as it will read once it has its escapes. The `prose_lines`, which count
// from 0, may look like links' definitions now, but won't be. That matters because a `===` below
// prose ends its paragraph, while one below a definition doesn't.
pub fn scan_before_escapes(text: Str, prose_lines: Set<Int>) -> List<Line> {
  Scanner { prose_lines }.read_all(text, known_openers: none).lines
}
