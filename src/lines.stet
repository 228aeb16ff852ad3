// What's known of each line of a file, once blocks.stet has scanned it.
import ./containers { Nesting }

pub type Kind =
  | blank
  | verbatim      // code, a comment or a rule, where nothing is a reference
  | paragraph     // the first line of a paragraph
  | continuation  // a later line of one
  | row           // a line of a table
  | single        // prose that ends with its line, such as a `#` heading

// The `[^label]:` that begins a note.
pub data NoteStart {
  label: Text,
  parent: Size?,  // the note that it's nested in, if any
  margin: Text,   // the quote marks and indentation of the blocks around it
}

// The first item of a list that begins at 1, if no other marker comes before it on its line.
pub data ListStart {
  marks: Text,   // those of the line's nesting, as far as this item
  margin: Text,  // the quote marks and indentation of the blocks around it
}

// Whether a paragraph's later line, such as `2. It`, would begin a list if it had another number.
pub type ListRisk = safe | if_one | if_any

// Without its note's label and indentation, a line reads `margin + content`.
pub data Line {
  kind: Kind,
  margin: Text,  // indentation, quote marks and list markers
  content: Text,
  nesting: Nesting,
  note: Size?,  // the innermost note that it's in, counting the file's notes from 0
  note_start: NoteStart? = none,
  list_start: Box<ListStart>? = none,
  list_risk: ListRisk = :safe,
  heading_level: Int? = none,  // on the first line of a heading that's in no quote, list or note
  // An earlier line opened a fence, a comment or an element such as `<pre>` or `<code>`, which
  // hides the start of this one.
  begins_in_code: Bool,
  is_html: Bool = false,  // in a block of HTML
  prose: Box<Text>? = none,  // its content with spaces in place of that block's code, if it has any
  is_metadata: Bool = false,  // in YAML front matter
}

// The paragraph that these lines begin with, or else just the first of them.
pub fn first_block(lines: [Line]) -> [Line] {
  lines[..1 + (lines[1..].find_where(line => line.kind is not :continuation) else lines.size - 1)]
}

pub fn joined_contents(lines: [Line]) -> Text { lines.map(line => line.content[..]).join("\n") }

// The same, with spaces in place of any code that's in a block of HTML.
pub fn joined_prose(lines: [Line]) -> Text {
  lines.map(line => if line.prose is some(prose) { prose[..] } else { line.content[..] }).join("\n")
}
