// Measures the addresses and titles of links, in which `[^a]` is only text. The functions whose
// names end in `_end` read what begins at `start`, and return where it ends.

const blanks = ascii_set(" \t")
const whitespace = ascii_set(" \t\n")

// Markdown readers stop at this depth too. Without a limit, `](](](…` would take quadratic time.
const max_parentheses = 32

// Where the next byte is, if a backslash and the mark that it escapes count as one.
fn step(text: [u8], at: Int) -> Int {
  is_escape = text[at] == '\\' and text.get(at + 1) is some(next) and not next.is_space()
  at + if is_escape { 2 } else { 1 }
}

fn enclosed_end(text: [u8], start: Int, closer: u8, banned: [u8]) -> Int? {
  var at = start + 1
  while text.get(at) is some(byte) {
    if byte == closer { return at + 1 }
    if banned.has(byte) { return none }
    at = step(text, at)
  }

  none
}

fn address_end(text: [u8], start: Int) -> Int? {
  if text.get(start) == '<' { return enclosed_end(text, start, '>', banned: "<\n") }
  var at = start, depth = 0
  while text.get(at) is some(byte) and not byte.is_space() and not (byte == ')' and depth == 0) {
    if byte == '(' { depth += 1 }
    if byte == ')' { depth -= 1 }
    if depth > max_parentheses { return none }
    at = step(text, at)
  }

  if depth == 0 { at } else { none }
}

// A title begins with the space that sets it off from its address.
fn title_end(text: [u8], start: Int) -> Int? {
  at = text.skip(start, whitespace)
  if at == start { return none }
  match try text.get(at) {
    '"' | '\'' => enclosed_end(text, at, text[at], banned: "")
    '(' => enclosed_end(text, at, ')', banned: "(")
    else => none
  }
}

// Returns the size of the `(address "title")` that the text begins with.
pub fn destination_size(text: [u8]) -> Int? {
  if text.get(0) != '(' { return none }
  end = try address_end(text, text.skip(1, whitespace))
  closer = text.skip(title_end(text, end) else end, whitespace)
  if text.get(closer) == ')' { closer + 1 } else { none }
}

// Returns none unless the rest of the line is blank.
fn line_end(text: [u8], start: Int) -> Int? {
  at = text.skip(start, blanks)
  if at == text.size { at } else if text[at] == '\n' { at + 1 } else { none }
}

// `[Smith]: Yes.[^1]` is far likelier to be a line of dialogue than a link's definition.
fn is_word_with_note(address: [u8]) -> Bool {
  word = address.cut('/').0
  word.contains("[^") or word.contains("^[")
}

// Reads a line such as `[name]: address "title"`.
fn definition_end(text: [u8], start: Int) -> Int? {
  if text.get(start) != '[' or text.get(start + 1) == '^' { return none }
  colon = try enclosed_end(text, start, ']', banned: "[")
  if text.get(colon) != ':' { return none }
  address = text.skip(colon + 1, whitespace)
  end = try address_end(text, address)
  if end == address or is_word_with_note(text[address..end]) { return none }
  if title_end(text, end) is some(title) and line_end(text, title) is some(next) { return next }
  line_end(text, end)
}

// Returns the size of the definitions of links that a paragraph begins with.
pub fn definitions_size(paragraph: [u8]) -> Int {
  var at = 0
  while definition_end(paragraph, at) is some(end) { at = end }
  at
}
