// Reshapes a paragraph for its new place, without changing how it reads.
import ./blocks

fn ends_with_hard_break(line: Str) -> Bool {
  backslashes = line.size - line.trim_end_chars("\\").size
  line.ends_with("  ") or backslashes % 2 == 1
}

// Joins the lines, apart from those that end with a hard line break.
pub fn unwrapped(paragraph: Str) -> Text {
  var joined = ""
  for line in paragraph.trim().split_inclusive('\n') {
    content = line.trim_start().strip_suffix("\n") else {
      joined.add(line.trim_start())
      continue
    }

    joined.add(if ends_with_hard_break(content) { "{content}\n" } else { "{content.trim_end()} " })
  }

  joined
}

// Gives an inline note's text a paragraph of its own, where `1990. A year` would begin a list.
pub fn standalone(inline_text: Str) -> Text {
  unwrapped(inline_text).split('\n').map(line => blocks.escape_block_start(line)).join("\n")
}
