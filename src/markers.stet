// Recognizes the marks that begin Markdown's blocks. Each function takes a line's text without its
// indentation, and knows nothing of the lines around it.
import ./columns { blanks }

pub const digits = ascii_set("0123456789")
const label_enders = ascii_set(" \t\r\n[]")

// Returns the label, if the text begins with `[^label]`.
pub fn leading_label(text: Str) -> Str? {
  rest = try text.strip_prefix("[^")
  end = try rest.bytes.find_in(label_enders)
  if end > 0 and rest[end] == ']' { rest[..end] } else { none }
}

pub fn note_label(text: Str) -> Str? {
  label = try leading_label(text)
  if text.get(label.size + 3) == ':' { label } else { none }
}

fn run_size(text: Str, mark: u8) -> Int {
  text.bytes.find_where(byte => byte != mark) else text.size
}

fn is_space_or_end(text: Str, at: Int) -> Bool { at == text.size or blanks.has(text[at]) }

pub fn hash_level(text: Str) -> Int? {
  level = run_size(text, '#')
  if 1 <= level <= 6 and is_space_or_end(text, level) { level } else { none }
}

pub fn underline_level(text: Str) -> Int? {
  marks = text.trim_end()
  mark = try marks.get(0)
  if run_size(marks, mark) < marks.size { return none }
  match mark {
    '=' => 1
    '-' => 2
    else => none
  }
}

pub fn is_rule(text: Str) -> Bool {
  mark = text.get(0) else return false
  mark is '-' | '*' | '_'
    and text.bytes.all(byte => byte == mark or blanks.has(byte))
    and text.bytes.count(byte => byte == mark) >= 3
}

// A line such as `|---|:-:|`, which divides a table's header from its other rows.
pub fn is_table_divider(text: Str) -> Bool {
  text.has('|') and text.has('-') and text.trim_chars(ascii_set("|-: \t")).is_empty()
}

pub fn opening_fence(text: Str) -> Str? {
  mark = try text.get(0)
  if mark is not '`' | '~' { return none }
  size = run_size(text, mark)
  if size < 3 or (mark == '`' and text[size..].has('`')) { none } else { text[..size] }
}

pub fn closes_fence(text: Str, fence: Str) -> Bool {
  text.starts_with(fence) and text[run_size(text, fence[0])..].is_blank()
}

// The line that opens or closes one of Pandoc's boxes.
pub fn is_box_fence(text: Str) -> Bool { text.starts_with(":::") }

// What list markers and quote marks are made of, with the spaces between them.
pub const marker_bytes = ascii_set("0123456789.)-+*:> ")

// A colon begins an item of one of Pandoc's definition lists.
pub fn list_marker(text: Str) -> Str? {
  digit_count = text.bytes.skip(0, digits)
  mark = try text.get(digit_count)
  is_marker = if digit_count == 0 {
    mark is '-' | '+' | '*' | ':'
  } else {
    digit_count <= 9 and mark is '.' | ')'
  }

  if is_marker and is_space_or_end(text, digit_count + 1) { text[..digit_count + 1] } else { none }
}

pub fn can_interrupt_paragraph(item: Str, marker: Str) -> Bool {
  not item[marker.size..].is_blank() and (marker.size == 1 or marker == "1." or marker == "1)")
}
