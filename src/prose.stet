// Reshapes a paragraph for its new place, without changing how it reads.
import ./blocks
import ./links

fn ends_with_hard_break(line: Str) -> Bool {
  backslashes = line.size - line.trim_end_chars("\\").size
  line.ends_with("  ") or backslashes % 2 == 1
}

// Joins the lines, apart from those that end with a hard line break.
pub fn unwrapped(paragraph: Str) -> Text {
  var joined = ""
  for line in paragraph.trim().split_inclusive('\n') {
    content = line.trim_start().strip_suffix("\n") else {
      joined.add(line.trim_start())
      continue
    }

    joined.add(if ends_with_hard_break(content) { "{content}\n" } else { "{content.trim_end()} " })
  }

  joined
}

// Puts a backslash before the colon of any link's definition that would take in one of these lines,
// as `[Smith]: Yes[^1]` would. The lines are counted from 0.
pub fn escape_definitions(text: Str, prose_lines: Set<Int>) -> Text {
  if prose_lines.is_empty() or not text.contains("]:") { return text }
  lines = blocks.scan(text, prose_lines).lines
  var escaped = text.split('\n').map(line => "{line}")
  for first, line in lines {
    if line.kind is not :paragraph { continue }
    paragraph = blocks.joined_contents(blocks.first_block(lines[first..]))
    var start = first
    for found in links.definitions(paragraph, :strict) {
      end = start + paragraph[found.start..found.end].lines().size
      if any index in start..end { prose_lines.has(index) } {
        edit with_colon = escaped[start + found.name.count("\n")]
        with_colon.insert(with_colon.size - paragraph.bytes[found.colon..].find_or_end('\n'), "\\")
        break  // The rest of the paragraph is prose now.
      }

      start = end
    }
  }

  escaped.join("\n")
}

// Gives an inline note's text a paragraph of its own, where `1990. A year` would begin a list.
pub fn standalone(inline_text: Str) -> Text {
  lines = unwrapped(inline_text).split('\n').map(line => blocks.escape_block_start(line))
  escape_definitions(lines.join("\n"), Set.of([0]))
}
