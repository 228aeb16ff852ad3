// Reads links' definitions, and measures the addresses and titles in which `[^a]` is only text. The
// functions whose names end in `_end` read what begins at `start`, and return where it ends.
import unicode
import ./columns { blanks }

// `[name]: address "title"`, and where it is in its paragraph.
pub data Definition { name: Str, address: Str, start: Int, colon: Int, end: Int }

// Markdown readers take a word with a note in it for an address. The program's own reader doesn't.
pub type Strictness = lenient | strict

const whitespace = ascii_set(" \t\n")

// Markdown readers stop at this depth too. Without a limit, `](](](…` would take quadratic time.
const max_parentheses = 32

// Where the next byte is, if a backslash and the mark that it escapes count as one.
fn step(text: [u8], at: Int) -> Int {
  is_escape = text[at] == '\\' and text.get(at + 1) is some(next) and not next.is_space()
  at + if is_escape { 2 } else { 1 }
}

fn enclosed_end(text: [u8], start: Int, closer: u8, banned: [u8]) -> Int? {
  var at = start + 1
  while text.get(at) is some(byte) {
    if byte == closer { return at + 1 }
    if banned.has(byte) { return none }
    at = step(text, at)
  }

  none
}

fn address_end(text: [u8], start: Int) -> Int? {
  if text.get(start) == '<' { return enclosed_end(text, start, '>', banned: "<\n") }
  var at = start, depth = 0
  while text.get(at) is some(byte) and not byte.is_space() and not (byte == ')' and depth == 0) {
    if byte == '(' { depth += 1 }
    if byte == ')' { depth -= 1 }
    if depth > max_parentheses { return none }
    at = step(text, at)
  }

  if depth == 0 { at } else { none }
}

// A title begins with the space that sets it off from its address.
fn title_end(text: [u8], start: Int) -> Int? {
  at = text.skip(start, whitespace)
  if at == start { return none }
  match try text.get(at) {
    '"' | '\'' => enclosed_end(text, at, text[at], banned: "")
    '(' => enclosed_end(text, at, ')', banned: "(")
    else => none
  }
}

// Returns the size of the `(address "title")` that the text begins with.
pub fn destination_size(text: [u8]) -> Int? {
  if text.get(0) != '(' { return none }
  end = try address_end(text, text.skip(1, whitespace))
  closer = text.skip(title_end(text, end) else end, whitespace)
  if text.get(closer) == ')' { closer + 1 } else { none }
}

// Returns none unless the rest of the line is blank.
fn line_end(text: [u8], start: Int) -> Int? {
  at = text.skip(start, blanks)
  if at == text.size { at } else if text[at] == '\n' { at + 1 } else { none }
}

// `[Smith]: Yes.[^1]` is far likelier to be a line of dialogue than a link's definition.
fn is_word_with_note(address: [u8]) -> Bool {
  word = address.cut('/').0
  word.contains("[^") or word.contains("^[")
}

// Returns the name, if the text begins with `[name]`.
pub fn leading_name(text: Str) -> Str? {
  if not text.starts_with("[") or text.starts_with("[^") { return none }
  name = text[1..(try enclosed_end(text, 0, ']', banned: "[")) - 1]
  if name.is_blank() { none } else { name }
}

// Names match whatever their case and runs of spaces.
pub fn name_key(name: Str) -> Text { unicode.fold_full(name.words().list().join(" ")) }

fn definition_at(text: Str, start: Int, strictness: Strictness) -> Definition? {
  name = try leading_name(text[start..])
  colon = start + name.size + "[]".size
  if text.get(colon) != ':' { return none }
  from = text.bytes.skip(colon + 1, whitespace)
  to = try address_end(text, from)
  if to == from or (strictness is :lenient and is_word_with_note(text[from..to])) { return none }
  end = try (line_end(text, title_end(text, to) else to) else line_end(text, to))
  address = if text[from] == '<' { text[from + 1..to - 1] } else { text[from..to] }
  Definition { name, address, start, colon, end }
}

// The definitions that a paragraph begins with.
pub fn definitions(paragraph: Str, strictness: Strictness = :lenient) -> List<Definition> {
  var found = List<Definition>()
  while definition_at(paragraph, found.last()?.end else 0, strictness) is some(next) {
    found.push(next)
  }

  found
}

pub fn definitions_size(paragraph: Str) -> Int { definitions(paragraph).last()?.end else 0 }
