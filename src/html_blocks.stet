// Recognizes the lines that begin a block of HTML, by CommonMark's lists of elements.

// What's in these isn't Markdown.
const raw_elements = "pre script style textarea"

const block_elements = """
  address article aside base basefont blockquote body caption center col colgroup dd details dialog
  dir div dl dt fieldset figcaption figure footer form frame frameset h1 h2 h3 h4 h5 h6 head header
  hr html iframe legend li link main menu menuitem nav noframes ol optgroup option p param search
  section summary table tbody td tfoot th thead title tr track ul
  """

const name_enders = ascii_set(" \t>")

// The element's name, if the text begins with this opener of a tag.
fn element_name(text: Str, opener: Str) -> Text? {
  rest = try text.strip_prefix(opener)
  rest[..rest.bytes.find_in(name_enders) else rest.size].lower_ascii()
}

// Returns what ends the HTML, if the text begins a comment or an element that isn't Markdown
// inside.
pub fn raw_closer(text: Str) -> Text? {
  if text.starts_with("<!--") { return "-->" }
  name = try element_name(text, "<")
  if raw_elements.words().has(name) { "</{name}>" } else { none }
}

// Whether the text begins any other HTML that can't be part of a paragraph.
pub fn starts_block(text: Str) -> Bool {
  name = element_name(text, "</") else element_name(text, "<") else return false
  block_elements.words().has(name.trim_suffix("/"))
    or text.starts_with("<?")
    or text.starts_with("<![CDATA[")
    or (text.starts_with("<!") and text.get(2) is some(byte) and byte.is_letter())
}
