// Recognizes the lines that begin a block of HTML, by CommonMark's lists of elements, and the
// code that's in such a block.
import ./columns { blanks }

// What's in these isn't Markdown.
const raw_elements = "pre script style textarea"

const block_elements = """
  address article aside base basefont blockquote body caption center col colgroup dd details dialog
  dir div dl dt fieldset figcaption figure footer form frame frameset h1 h2 h3 h4 h5 h6 head header
  hr html iframe legend li link main menu menuitem nav noframes ol optgroup option p param search
  section summary table tbody td tfoot th thead title tr track ul
  """

const name_bytes = ascii_set_where(byte => byte.is_letter() or byte.is_digit() or byte == '-')

// If the text begins with this opener of a tag, such as `</`, returns the name after it, in lower
// case, and the rest of the text.
fn cut_name(text: Str, opener: Str) -> (Text, Str)? {
  rest = try text.strip_prefix(opener)
  end = rest.bytes.skip(0, name_bytes)
  (rest[..end].lower_ascii(), rest[end..])
}

// Whether this text can follow a name. The three functions below differ over a slash there, since
// each follows its own rule of CommonMark or HTML.
fn ends_name(rest: Str) -> Bool { rest.get(0) is none | some(' ' | '\t' | '>') }

// Returns what ends the raw text, if this begins a comment or an element that isn't Markdown
// inside. CommonMark allows no slash here, so `<pre/>` doesn't hide the lines below it.
pub fn raw_closer(text: Str) -> Text? {
  if text.starts_with("<!--") { return "-->" }
  (name, rest) = try cut_name(text, "<")
  if ends_name(rest) and raw_elements.words().has(name) { "</{name}>" } else { none }
}

// Whether the text begins any other HTML that can't be part of a paragraph. CommonMark allows a
// slash here, as in `<hr/>`.
pub fn starts_block(text: Str) -> Bool {
  (name, rest) = cut_name(text, "</") else cut_name(text, "<") else return false
  (ends_name(rest.trim_prefix("/")) and block_elements.words().has(name))
    or text.starts_with("<?")
    or text.starts_with("<![CDATA[")
    or (text.starts_with("<!") and text.get(2) is some(byte) and byte.is_letter())
}

// The tag's name as a browser reads it, which any slash ends.
fn tag_name(text: Str, opener: Str) -> Text? {
  (name, rest) = try cut_name(text, opener)
  if ends_name(rest) or rest.starts_with("/") { name } else { none }
}

const tag_bytes = ascii_set_where(byte => {
  byte.is_letter()
    or byte.is_digit()
    or byte.is_space()
    or byte is '-' | '_' | ':' | '.' | '/' | '='
})

// Returns the size of the `<name attribute="value">` that the text begins with.
pub fn tag_size(text: [u8]) -> Int? {
  if not (try text.get(1)).is_letter() { return none }
  var at = 1
  loop {
    at = text.skip(at, tag_bytes)
    byte = try text.get(at)
    if byte == '>' { return at + 1 }
    if byte is not '"' | '\'' or text[at - 1] != '=' { return none }
    at += 2 + try text[at + 1..].find(byte)
  }
}

// Whether the line is just one tag. That begins a block of HTML too, if no paragraph is open.
pub fn is_lone_tag(line: Str) -> Bool {
  if not line.starts_with("<") { return false }
  tag = "<{line[1..].trim_prefix("/").trim_end()}"
  tag_name(tag, "<") is not none and tag_size(tag) == tag.size
}

// Where the text that these backticks quote ends. A stray one mustn't hide a tag further on.
fn quotation_end(line: Str, start: Int) -> Int {
  inside = line.bytes.skip(start, "`")
  (quoted, some(_)) = line[inside..].cut('`') else return inside
  if quoted.has('<') and not quoted.starts_with("<") { return inside }
  line.bytes.skip(inside + quoted.size, "`")
}

// Finds the next tag that opens code, and its name. One that's in a comment or in another tag, or
// that's quoted with backticks, is only text.
fn next_code_tag(line: Str, from: Int) -> (Int, Text)? {
  var at = from, has_open_comment = false
  loop {
    start = at + try line.bytes[at..].find_in(ascii_set("<`"))
    rest = line[start..]
    if rest.starts_with("`") {
      at = quotation_end(line, start)
    } else if rest.starts_with("<!--") and not has_open_comment {
      end = rest.bytes.find_bytes("-->")
      has_open_comment = end is none
      at = start + (end else 1)
    } else if tag_name(rest, "<") is some(name)
        and (name == "code" or raw_elements.words().has(name)) {
      return (start, name)
    } else {
      at = start + (tag_size(rest) else 1)
    }
  }
}

fn closing_tag_end(line: Str, from: Int, name: Text) -> Int? {
  var at = from
  loop {
    at += try line.bytes[at..].find_bytes("</")
    if tag_name(line[at..], "</") == name {
      end = line.bytes.skip(at + "</".size + name.size, blanks)
      return if line.get(end) == '>' { end + 1 } else { end }
    }

    at += 1
  }
}

// Whether the element that these lines begin with is closed, before another of its name opens.
pub fn is_closed(lines: [Str], closer: Str) -> Bool {
  opener = closer.replace("</", "<").trim_suffix(">")
  for index, line in lines {
    lower = line.lower_ascii()
    (before, after) = lower.cut_text(closer)
    if index > 0 and before.contains(opener) { return false }
    if after is not none { return true }
  }

  false
}

// Returns a line of HTML with a space for each byte of its code. The code's first `<` is left, so
// that the words around it stay apart. `element` is the code that's open, before and afterwards.
pub fn hide_code(line: Str, edit element: Text?) -> Text {
  var shown = ""
  loop {
    if element is some(name) {
      end = closing_tag_end(line, shown.size, name)
      shown.add(" ".repeat((end else line.size) - shown.size))
      if end is none { return shown }
      element = none
    }

    (start, name) = next_code_tag(line, shown.size) else return shown + line[shown.size..]
    shown.add(line[shown.size..=start])
    element = name
  }
}
