// The blocks that hold other blocks. A line is in a list of them, with the outermost first.
import ./columns { Cursor, code_indent, indentation }
import ./html_blocks
import ./markers

pub type Container =
  | quote
  | item(indent: Int, mark: u8)  // `mark` is the last character of its marker
  | note(index: Size)            // counting the file's notes from 0
  | value(indent: Int)           // in front matter

// Moves the cursor past what keeps its line in this container. Returns false if the line
// isn't in it.
pub fn Container.enter(self, edit cursor: Cursor) -> Bool {
  indent = match self {
    :quote => {
      if cursor.indent() >= code_indent or not cursor.content().starts_with(">") { return false }
      cursor.advance(cursor.indent() + 1)
      cursor.advance(min(cursor.indent(), 1))
      return true
    }
    :item(width, _) | :value(width) => width
    :note(_) => code_indent
  }

  if cursor.indent() < indent and not cursor.content().is_empty() { return false }
  cursor.advance(indent)
  true
}

pub fn innermost_note(containers: [Container]) -> Size? {
  for container in reverse containers {
    if container is :note(index) { return index }
  }

  none
}

// These lines are read as prose, but other HTML isn't drawn into a container above it, and a box's
// fence isn't drawn into a note.
pub fn stays_out_of(containers: [Container], content: Str) -> Bool {
  (not containers.is_empty() and html_blocks.starts_block(content))
    or (markers.is_box_fence(content) and innermost_note(containers) is not none)
}

// Spells the containers with a character each: `>` for a quote, `^` for a note, `|` for a value,
// and a list item's own mark.
pub fn marks_of(containers: [Container]) -> Text {
  var marks = ""
  for container in containers {
    marks.push_char(match container {
      :quote => '>'
      :item(_, mark) => Char(mark)
      :note(_) => '^'
      :value(_) => '|'
    })
  }

  marks
}

// What a line keeps of its containers. It says which lists are still open below the line.
pub data Nesting {
  marks: Frozen<Text>,    // as `marks_of` spells them
  continued_depth: Size,  // how many of them an earlier line began
  // The line ends with a list item's marker, so a blank line would end that item.
  is_empty_item: Bool,
  // If the outermost is a list item that outlasts a blank line, this indentation stays in it.
  list_indent: Int?,
}

// Whether it's in a quote or a list of its own note, or of the running text.
pub fn Nesting.is_in_quote_or_item(self) -> Bool {
  @marks.bytes.last() is not none | some('^' | '|')
}

// Whether it's in any list item that outlasts a blank line.
pub fn Nesting.is_in_list(self) -> Bool {
  lasting = @marks.bytes[..@marks.size - if @is_empty_item { 1 } else { 0 }]
  lasting.any(mark => mark is not '>' | '^' | '|')
}

// Whether a line with this margin would be in the outermost list item, after a blank line.
pub fn Nesting.would_take_in(self, margin: Str) -> Bool {
  @list_indent is some(indent) and indentation(margin) >= indent
}

// Whether it goes on in all of an earlier line's containers.
pub fn Nesting.is_inside(self, earlier: Nesting) -> Bool {
  @marks[..@continued_depth].starts_with(earlier.marks)
}
