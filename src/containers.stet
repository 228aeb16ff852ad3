// The blocks that hold other blocks. A line is in a list of them, with the outermost first.
import ./columns { Cursor, code_indent }
import ./html_blocks
import ./markers

pub type Container =
  | quote
  | item(indent: Int, mark: u8)  // `mark` is the last character of its marker
  | note(index: Size)            // counting the file's notes from 0
  | value(indent: Int)           // in front matter

pub fn nesting_of(containers: [Container]) -> Text {
  var marks = ""
  for container in containers {
    marks.push_char(match container {
      :quote => '>'
      :item(_, mark) => Char(mark)
      :note(_) => '^'
      :value(_) => '|'
    })
  }

  marks
}

// Moves the cursor past what keeps its line in this container. Returns false if the line
// isn't in it.
pub fn Container.enter(self, edit cursor: Cursor) -> Bool {
  indent = match self {
    :quote => {
      if cursor.indent() >= code_indent or not cursor.content().starts_with(">") { return false }
      cursor.advance(cursor.indent() + 1)
      cursor.advance(min(cursor.indent(), 1))
      return true
    }
    :item(width, _) | :value(width) => width
    :note(_) => code_indent
  }

  if cursor.indent() < indent and not cursor.content().is_empty() { return false }
  cursor.advance(indent)
  true
}

pub fn innermost_note(containers: [Container]) -> Size? {
  for container in reverse containers {
    if container is :note(index) { return index }
  }

  none
}

// These lines are read as prose, but other HTML isn't drawn into a container above it, and a box's
// fence isn't drawn into a note.
pub fn stays_out_of(containers: [Container], content: Str) -> Bool {
  (not containers.is_empty() and html_blocks.starts_block(content))
    or (markers.is_box_fence(content) and innermost_note(containers) is not none)
}
