// Finds YAML front matter.

// Returns the key, if the line is `key: value` or `key:`.
fn yaml_key(line: Str) -> Text? {
  spaced = "{line} ".replace("\t", " ")
  (key, some(_)) = spaced.cut_text(": ") else return none
  is_plain = key.bytes.all(byte => {
    byte.is_letter() or byte.is_digit() or byte >= 128 or "_-.: \"'".has(byte)
  })

  if is_plain and not key.is_empty() { key } else { none }
}

// Returns how many lines the YAML front matter has, if these lines begin with some. To tell it from
// a rule and some prose, its first key has to be one word, with only comments above it.
pub fn size(lines: [Str]) -> Int? {
  if lines[0].trim_end() != "---" { return none }
  first = 1 + try lines[1..].find_where(line => not line.starts_with("#"))
  if (try yaml_key(lines[first])).has(' ') { return none }
  for index in first + 1..lines.size {
    line = lines[index].trim_end()
    if line == "---" or line == "..." { return index + 1 }
    if not (line.is_empty() or line[0] is ' ' | '-' | '#' or yaml_key(line) is not none) {
      return none
    }
  }

  none
}
