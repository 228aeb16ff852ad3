// Follows a block of HTML, such as a `<div>` or a `<table>`. Its lines are read like any others, so
// references in them count, except that the code in it is hidden. `Scanner.html` is all its state.
part of blocks

type HtmlBlock {
  depth: Size,              // how many containers it's in
  open_code: Text? = none,  // the name of an element such as `<code>` that's open in it
}

fn Scanner.is_in_html(self, state: LineState) -> Bool {
  @html is some(block) and state.continued_depth >= block.depth
}

fn Scanner.has_open_code(self) -> Bool { @html is some(block) and block.open_code is not none }

// After a comment or a `</pre>` in the block, the next line isn't code, however it's indented.
fn Scanner.follows_raw_text_in_html(self, state: LineState) -> Bool {
  @is_in_html(state)
    and @lines.last() is some(above)
    and above.kind is :single
    and markers.hash_level(above.content) is none
}

fn begins_html(line: Line, state: LineState) -> Bool {
  if not line.content.starts_with("<") or line.kind is :single { return false }
  (line.kind is :paragraph and html_blocks.is_lone_tag(line.content))
    or (state.cursor.indent() < code_indent and html_blocks.starts_block(line.content))
}

// The block ends at a blank line or with its container. A note ends it too, since that leaves a
// blank line behind.
fn Scanner.ends_html(self, line: Line, state: LineState) -> Bool {
  is_inside = @is_in_html(state) or line.kind is :continuation | :row
  line.kind is :blank or line.note_start is not none or not is_inside
}

fn mark_as_html(edit line: Line, edit open_code: Text?) {
  line.is_html = true
  prose = html_blocks.hide_code(line.content, edit open_code)
  if prose != line.content { line.prose = Box.of(prose) }
}

// Ends, begins or goes on with the block, at the line that was just added.
fn Scanner.follow_html(edit self, state: LineState) {
  last = @lines.size - 1
  if @ends_html(@lines[last], state) { @html = none }
  if @lines[last].kind is :blank | :verbatim { return }
  if @html is none and begins_html(@lines[last], state) {
    @html = HtmlBlock { depth: @containers.size }
  }

  edit block = @html else return
  mark_as_html(edit @lines[last], edit block.open_code)

  // Code runs on into the next line, even from a heading.
  if block.open_code is not none and @open is :nothing { @open = :paragraph(last) }
}
