// Reshapes a paragraph for its new place, without changing how it reads.
import ./blocks
import ./html_blocks
import ./lines { first_block, joined_contents }
import ./links
import ./markers

fn ends_with_hard_break(line: Str) -> Bool {
  backslashes = line.size - line.trim_end_chars("\\").size
  line.ends_with("  ") or backslashes % 2 == 1
}

// Joins the lines, apart from those that end with a hard line break.
pub fn unwrapped(paragraph: Str) -> Text {
  var joined = ""
  for line in paragraph.trim().split_inclusive('\n') {
    content = line.trim_start().strip_suffix("\n") else {
      joined.add(line.trim_start())
      continue
    }

    joined.add(if ends_with_hard_break(content) { "{content}\n" } else { "{content.trim_end()} " })
  }

  joined
}

// Puts a backslash before the colon of any link's definition that would take in one of these lines,
// as `[Smith]: Yes[^1]` would. The lines are counted from 0.
pub fn escape_definitions(text: Str, prose_lines: Set<Int>) -> Text {
  if prose_lines.is_empty() or not text.contains("]:") { return text }
  lines = blocks.scan_before_escapes(text, prose_lines)
  var escaped = text.split('\n').map(line => "{line}")
  for first, line in lines {
    if line.kind is not :paragraph { continue }
    paragraph = joined_contents(first_block(lines[first..]))
    var start = first
    for found in links.definitions(paragraph, :strict) {
      end = start + paragraph[found.start..found.end].lines().size
      if any index in start..end { prose_lines.has(index) } {
        edit with_colon = escaped[start + found.name.count("\n")]
        with_colon.insert(with_colon.size - paragraph.bytes[found.colon..].find_or_end('\n'), "\\")
        break  // The rest of the paragraph is prose now.
      }

      start = end
    }
  }

  escaped.join("\n")
}

// The size of the `[name]` before a colon, with which a note or a link's definition begins.
fn defined_name_size(text: Str) -> Int? {
  rest = try text.strip_prefix("[")
  end = try rest.bytes.find_in(ascii_set("[]`"))
  if rest.bytes[end..].starts_with("]:") { end + "[]".size } else { none }
}

// Adds a backslash to a line of prose, if it would otherwise begin a list, a heading or the like.
fn escape_block_start(line: Str) -> Text {
  is_block = line.starts_with(">")
    or markers.hash_level(line) is not none
    or markers.is_rule(line)
    or markers.underline_level(line) is not none
    or markers.is_table_divider(line)
    or markers.opening_fence(line) is not none
    or (html_blocks.raw_closer(line) is some(closer) and not line.lower_ascii().contains(closer))
  at = if defined_name_size(line) is some(size) {
    size
  } else if markers.list_marker(line) is some(marker) {
    marker.size - 1
  } else if is_block {
    0
  } else {
    return line
  }

  "{line[..at]}\\{line[at..]}"
}

// Gives an inline note's text a paragraph of its own, where `1990. A year` would begin a list.
pub fn standalone(inline_text: Str) -> Text {
  lines = unwrapped(inline_text).split('\n').map(line => escape_block_start(line))
  escape_definitions(lines.join("\n"), Set.of([0]))
}
