// Finds YAML front matter, and parts it into values, each of which is Markdown of its own.
import ./columns { blanks, code_indent, indentation }
import ./markers

// A key or a list's dash, and the lines below it that hold its text.
pub data Value {
  lines: [Str],
  first_column: Int?,  // where to read its first line from, unless its text begins below that
  indent: Int,         // the indentation that its other lines share
  has_dash: Bool,      // Its first line begins an item of a list.
}

pub fn is_opener(line: Str) -> Bool { line.trim_end() == "---" }

// How many lines there are from this opener to its closing line.
pub fn closed_size(lines: [Str]) -> Int? {
  2 + try lines[1..].find_where(line => line.trim_end() is "---" | "...")
}

// Splits `key: value` or `key:`. A colon doesn't end a key if it's in quotes or after a bracket.
fn cut_key(text: Str) -> (Text, Text)? {
  spaced = "{text} ".replace("\t", " ")
  from = if spaced[0] is '"' | '\'' { 1 + try spaced.bytes[1..].find(spaced[0]) } else { 0 }
  colon = from + try spaced.bytes[from..].find_bytes(": ")
  if colon == 0 or spaced[from..colon].has('[') or spaced[0] is '\{' | '#' { return none }
  (spaced[..colon], spaced[colon + 1..])
}

fn is_plain(key: Str) -> Bool {
  key.bytes.all(byte => byte.is_letter() or byte.is_digit() or byte >= 128 or "_-.: \"'".has(byte))
}

// How a value begins on its first line, after any anchor or tag: not at all, with the `|` or `>`
// of a block, or with its text.
type Start = nothing | block | text

fn start_of(value: Str) -> Start {
  word = value.words().first_where(word => word[0] is not '&' | '!') else return :nothing
  is_block = word[0] is '|' | '>' and word[1..].trim_chars(ascii_set("+-123456789")).is_empty()
  if is_block { :block } else if word[0] == '#' { :nothing } else { :text }
}

// Whether each key could be a line of prose such as `Example:`, and something below is its code.
fn could_be_prose_and_code(lines: [Str]) -> Bool {
  for index, line in lines {
    if line.get(0) is none | some(' ' | '-') { continue }
    if cut_key(line) is not none and not (lines.get(index + 1) else "").is_blank() { return false }
  }

  lines.any(line => not line.is_blank() and indentation(line) >= code_indent)
}

// To tell front matter from a rule and some prose, its keys have to be plain, and the first has to
// be one word.
fn is_clearly_yaml(lines: [Str], first_key: Str) -> Bool {
  not first_key.has(' ')
    and is_plain(first_key)
    and lines.all(line => {
      line.is_blank()
        or line[0] is ' ' | '-' | '#'
        or (cut_key(line) is some((key, _)) and is_plain(key))
    })
    and not could_be_prose_and_code(lines)
}

// Whether the only lines at the left margin are keys, dashes, comments, closing brackets and notes.
fn could_be_yaml(lines: [Str]) -> Bool {
  values(lines).all(value => {
    line = value.lines[0]
    line[0] is ' ' | '\t' | '-' | '#' | ']' | '}'
      or cut_key(line) is not none
      or markers.note_label(line) is not none
  })
}

// Returns how many lines the front matter has, if this opener begins some. Only comments can come
// above its first key.
pub fn size(lines: [Str], is_top_of_file: Bool) -> Int? {
  whole = try closed_size(lines)
  inner = lines[1..whole - 1]
  (first_key, _) = try cut_key(try inner.first_where(line => not line.starts_with("#")))

  // Less is asked at the top of a file, or if there's a `key: |`, which prose doesn't have.
  is_likely = is_top_of_file
    or inner.any(line => cut_key(line) is some((_, value)) and start_of(value) is :block)
  is_yaml = if is_likely { could_be_yaml(inner) } else { is_clearly_yaml(inner, first_key) }
  if is_yaml { whole } else { none }
}

// What a line is to YAML, if it isn't part of a value above it.
type Entry {
  column: Int,   // past its indentation and its lists' dashes
  holder: Int?,  // the column of its key, or else of its last dash
  has_dash: Bool,
  start: Start,
}

fn entry(line: Str) -> Entry {
  var at = line.bytes.skip(0, blanks), dash: Int? = none
  while line.get(at) == '-' and line.get(at + 1) is none | some(' ' | '\t') {
    dash = at
    at = line.bytes.skip(at + 1, blanks)
  }

  lead = line[..at].replace("-", " ")
  column = indentation(lead)
  has_dash = dash is not none
  match cut_key(line[at..]) {
    some((_, value)) => Entry { column, holder: column, has_dash, start: start_of(value) }
    none => Entry {
      column,
      holder: dash.map(end => indentation(lead[..end])),
      has_dash,
      start: start_of(line[at..]),
    }
  }
}

// A value's lines are indented further than its key. A note that's written among the keys also
// keeps the lines that it's wrapped on to.
fn is_in_value(line: Str, first: Entry, holder: Int) -> Bool {
  if line.is_blank() { return true }
  if first.start is :nothing { return false }
  indentation(line) > holder
    or (indentation(line) == holder
      and first.holder is none
      and entry(line) is Entry { holder: none, start: :text, .. })
}

// Parts the lines that are between the opener and the closing line.
pub fn values(lines: [Str]) -> List<Value> {
  var found = List<Value>(), rest = lines, holder = 0
  while rest is [line, ..] {
    first = entry(line)
    holder = first.holder else min(holder, first.column)
    count =
      1 + (rest[1..].find_where(next => not is_in_value(next, first, holder)) else rest.size - 1)
    has_own_line = first.holder is none and first.start is :text
    shared = rest[if has_own_line { 0 } else { 1 }..count].filter(next => not next.is_blank())
    found.push(Value {
      lines: rest[..count],
      first_column: if first.start is :text { first.column } else { none },
      indent: shared.map(next => indentation(next)).min() else first.column,
      has_dash: first.has_dash,
    })

    rest = rest[count..]
  }

  found
}
