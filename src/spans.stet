// Finds the references and inline notes in one paragraph or row. It passes over escapes, code
// spans, HTML and link addresses, where `[^a]` is only text.
import ./blocks
import ./links

// `[^label]`, `^[`, and the `]` that ends an inline note.
pub type MarkKind = reference | open | close

pub data Mark {
  kind: MarkKind,
  start: Int,
  end: Int,
  note_end: Int? = none,  // for an `open`, where its `close` ends
}

pub data Spans {
  marks: List<Mark>,  // in order, and each `open` has its `close`
  awaited: Text,      // characters that could end a code span or a comment that's left open
}

const special = ascii_set("\\`<[]^|")
const address_enders = ascii_set(" \t\n<>")

const scheme_bytes =
  ascii_set_where(byte => byte.is_letter() or byte.is_digit() or byte is '+' | '-' | '.')

const tag_bytes = ascii_set_where(byte => {
  byte.is_letter()
    or byte.is_digit()
    or byte.is_space()
    or byte is '-' | '_' | ':' | '.' | '/' | '='
})

// Returns the size of the `<scheme:address>` that the text begins with.
fn autolink_size(text: [u8]) -> Int? {
  colon = text.skip(1, scheme_bytes)
  if colon < 3 or text.get(colon) != ':' { return none }
  end = colon + try text[colon..].find_in(address_enders)
  if text[end] == '>' { end + 1 } else { none }
}

// Returns the size of the `<name attribute="value">` that the text begins with.
fn tag_size(text: [u8]) -> Int? {
  if not (try text.get(1)).is_letter() { return none }
  var at = 1
  loop {
    at = text.skip(at, tag_bytes)
    byte = try text.get(at)
    if byte == '>' { return at + 1 }
    if byte is not '"' | '\'' or text[at - 1] != '=' { return none }
    at += 2 + try text[at + 1..].find(byte)
  }
}

type Bracket = plain | note(start: Int)

type Scanner {
  text: Str,
  is_row: Bool,
  marks: List<Mark> = [],
  brackets: List<Bracket> = [],  // those that aren't closed yet
  // These remember the searches that reached the end, so that they aren't repeated.
  unmatched_runs: Set<Int> = Set(),
  has_open_comment: Bool = false,
}

// Each of the `after_` methods reads what begins at `start`, and returns where it ends.
fn Scanner.after_backticks(edit self, start: Int) -> Int {
  bytes = @text.bytes
  opener_end = bytes.skip(start, "`")
  size = opener_end - start
  if @unmatched_runs.has(size) { return opener_end }
  var at = opener_end
  while bytes[at..].find('`') is some(offset) {
    run_start = at + offset
    at = bytes.skip(run_start, "`")
    if at - run_start == size { return at }
  }

  @unmatched_runs.add(size)
  opener_end
}

fn Scanner.after_angle(edit self, start: Int) -> Int {
  rest = @text.bytes[start..]
  if rest.starts_with("<!--") and not @has_open_comment {
    if rest.find_bytes("-->") is some(offset) { return start + offset + "-->".size }
    @has_open_comment = true
  }

  start + (autolink_size(rest) else tag_size(rest) else 1)
}

fn Scanner.after_opening_bracket(edit self, start: Int) -> Int {
  label = blocks.leading_label(@text[start..]) else {
    @brackets.push(:plain)
    return start + 1
  }

  end = start + label.size + "[^]".size
  @marks.push(Mark { kind: :reference, start, end })
  end
}

// In `x^[^a]`, the caret is only text.
fn Scanner.after_caret(edit self, start: Int) -> Int {
  rest = @text[start + 1..]
  if not rest.starts_with("[") or blocks.leading_label(rest) is not none { return start + 1 }
  @brackets.push(:note(start))
  start + 2
}

fn Scanner.after_closing_bracket(edit self, start: Int) -> Int {
  end = start + 1
  match @brackets.pop() {
    none => end
    some(:plain) => end + (links.destination_size(@text.bytes[end..]) else 0)
    some(:note(opener)) => {
      @marks.push(Mark { kind: :open, start: opener, end: opener + 2, note_end: end })
      @marks.push(Mark { kind: :close, start, end })
      end
    }
  }
}

// In a table's row, a bracket can't be closed in a later cell.
fn Scanner.after_bar(edit self, start: Int) -> Int {
  if @is_row { @brackets.clear() }
  start + 1
}

pub fn scan(text: Str, is_row: Bool = false) -> Spans {
  var scanner = Scanner { text, is_row }, at = links.definitions_size(text)
  while at < text.size and text.bytes[at..].find_in(special) is some(offset) {
    start = at + offset
    at = match text[start] {
      '\\' => start + 2
      '`' => scanner.after_backticks(start)
      '<' => scanner.after_angle(start)
      '[' => scanner.after_opening_bracket(start)
      '^' => scanner.after_caret(start)
      '|' => scanner.after_bar(start)
      else => scanner.after_closing_bracket(start)
    }
  }

  scanner.marks.sort_by_int(mark => mark.start)
  var awaited = ""
  if not scanner.unmatched_runs.is_empty() { awaited.add("`") }
  if scanner.has_open_comment { awaited.add(">") }
  Spans { marks: take scanner.marks, awaited }
}
