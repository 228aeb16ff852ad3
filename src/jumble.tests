// Tries the rules on jumbled Markdown. The document is judged by plain searches and comparisons, so
// these tests can catch a mistake in the program's reader, which the read-back check would share.
import ./tidy { Source }
import ./writer { Layout, Placement }

// None of these can make a note or a reference.
const markup: List<Text> = [
  "\n", "\n", "\n\n", "x", " ", "  ", "    ", "\t", ">", "> ", "\n>", "- ", "2. ", ": ", "# ",
  "---", "===", "\n~~~\n", "~~~", "`x`", "\\", "[", "]", "|", "-|-", "\n<!--\n", "-->", "é", "k: v",
]

fn jumbled(picks: [u8], scraps: [Text]) -> Text {
  picks.map(pick => scraps[Int(pick) % scraps.size][..]).join("")
}

// The lines from the first that isn't blank to the last, each with its indentation and line break.
fn inner_lines(text: Str, indent: Str = "") -> Text {
  lines = text.lines()
  first = lines.find_where(line => not line.is_blank()) else return ""
  last = lines.find_last_where(line => not line.is_blank()) else panic("the first isn't blank")
  lines[first..=last].map(line => if line.is_empty() { "\n" } else { "{indent}{line}\n" }).join("")
}

fn tidied(text: Str, placement: Placement) -> tidy.Outcome {
  tidy.tidy([Source { name: "in.md", text }], Layout { placement })
}

test "text that has no notes is left as it is" (picks: List<u8>, placement: Placement) {
  text = jumbled(picks, markup)
  outcome = tidied(text, placement)
  closer = if outcome.has_faults { outcome.document.lines().last() else "" } else { "" }
  expect outcome.document == inner_lines(text) + inner_lines(closer)
  expect closer == "" or closer == "-->" or closer.trim_chars("~").is_empty()
}

test "a note that moves keeps its exact text" (picks: List<u8>, placement: Placement) {
  rest = inner_lines("b{jumbled(picks, markup)}", indent: "    ").trim_start()
  expect tidied("[^n]: {rest}\na[^n][^n]", placement).document == "a[^1][^1]\n\n[^1]: {rest}"
}

test "an unused note is intact" (picks: List<u8>, placement: Placement) {
  scraps = markup + ["^[c", "^[d]"]
  rest = inner_lines("b{jumbled(picks, scraps)}", indent: "    ").trim_start()
  expect tidied("[^n]: {rest}\na", placement).document
    == "a\n\n<!-- Unused notes -->\n\n[^unused-n]: {rest}"
}
