import random
import tasks
import ./helpers { jumbled, outcome_of, tidied, tidied_files }
import ./model { Block, Model }
import ./read_back { Misread }
import ./writer { HeadingLevel, Layout, Placement }

fn compare_with_model(essay: Model, layout: Layout) {
  if essay.is_refused(layout) {
    expect tidy(essay.sources, layout) fails Misread { .. }
    return
  }

  outcome = tidy(essay.sources, layout)
  expect outcome.document == essay.document(layout)
  expect outcome.unused_notes == essay.unused_notes(layout)
  expect outcome.report == essay.findings(layout)
  expect outcome.has_faults == essay.has_faults(layout)
}

test "matches a plain model" (first: List<Block>, second: List<Block>, layout: Layout) {
  compare_with_model(Model.of([first, second]), layout)
}

test "busy essays match the model in every placement" (seed: u32, section_level: HeadingLevel) {
  var rng = random.new(seed)
  essay = Model.of(List.filled_by(3, _ => model.draw_file(edit rng)))
  for placement in Placement.all {
    for renumbers_mentions in [false, true] {
      layout = Layout { placement, section_level, renumbers_mentions }
      compare_with_model(essay, layout)
      compare_with_model(essay, Layout { ..layout, unused_file: "cut.md" })
    }
  }
}

fn without_mentions(layout: Layout) -> Layout { Layout { ..layout, renumbers_mentions: false } }

test "going by way of another placement loses nothing" (
  first: List<Block>,
  second: List<Block>,
  by_way_of: Layout,
  layout: Layout,
) {
  // A note that has been inline keeps its lines joined.
  essay = Model.of([first, second], can_wrap: by_way_of.placement is not :inline)

  // A lost mention may find a note once the files are joined, so this leaves mentions alone.
  (outward, onward) = (without_mentions(by_way_of), without_mentions(layout))
  first_run = tidy(essay.sources, outward)
  second_run = outcome_of(["{first_run.document}\n{first_run.unused_notes else ""}"], onward)
  expect second_run.document == essay.document(onward)
  expect second_run.unused_notes == essay.unused_notes(onward)
}

const scraps: List<Text> = [
  "\n",
  "\n\n",
  "\n[^a]: ",
  "\n\n[^1]:",
  "[^a]",
  "[^1]",
  "^[",
  "]",
  "^[n m]",
  "x",
  " ",
  "    ",
  "\t",
  "> ",
  "- ",
  "2. ",
  "# ",
  "---",
  "===",
  "\n~~~\n",
  "`x`",
  "\\",
  "[",
  ":",
  "|",
  "-|-",
  "\n<!--\n",
  "-->",
  "^",
  "é",
  "k: v",
  "\n<!-- Unused notes -->\n",
]

// `tidy` fails unless its document reads back as the same essay.
test "jumbled Markdown is tidied without loss" (
  first: List<u8>,
  second: List<u8>,
  placement: Placement,
) {
  _ = tidied_files([jumbled(first, scraps), jumbled(second, scraps)], placement)
}

test "a file for the unused notes only takes the end off a jumbled document" (
  first: List<u8>,
  second: List<u8>,
  placement: Placement,
) {
  texts = [first, second].map(picks => jumbled(picks, scraps + ["\r\n"]))
  whole = outcome_of(texts, Layout { placement })
  parted = outcome_of(texts, Layout { placement, unused_file: "cut.md" })
  notes = parted.unused_notes else panic("a file was asked for")
  line_break = if whole.document.ends_with("\r\n") { "\r\n" } else { "\n" }
  marker: Text = if notes.is_empty() { "" } else { "<!-- Unused notes -->{line_break}" }
  parts = [parted.document, marker, notes].filter(part => not part.is_empty())
  expect parts.join(line_break) == whole.document
  expect parted.report == whole.report.map(line => line.replace("set aside", "set aside in cut.md"))
  expect parted.has_faults == whole.has_faults
}

test "the unused notes can't be taken away if tidying again would then change a mention" {
  cut = each("See[^1].", "See note 1.")
  text = "a[^1] b[^2] note %\n\n[^1]: A\n\n[^2]: B\n\n[^x]: {cut}\n"
  layout = Layout { placement: :inline, renumbers_mentions: true, unused_file: "cut.md" }
  (later, earlier) = (text.replace("%", "2"), text.replace("%", "1"))
  expect outcome_of([later], layout) fails Misread { near: "note 2" }
  expect outcome_of([earlier], layout).document == "a[^1] b^[B] note 1\n\n[^1]: A\n"
}

test "a document is cut where its unused notes begin, whatever else looks like their marker" {
  code = "~~~\n<!-- Unused notes -->\n\n[^unused-1]: a\n~~~\n"
  note = "b\n\n    <!-- Unused notes -->\n\n    c\n"
  outcome = outcome_of(["[^x]: {note}\n{code}"], Layout { unused_file: "cut.md" })
  expect outcome.document == code and outcome.unused_notes == "[^unused-x]: {note}"
}

test "tidying jumbled Markdown again adds no backslash or comment" (
  first: List<u8>,
  second: List<u8>,
  placement: Placement,
) {
  more: List<Text> = ["\n1. ", "\n\n1. x\n", "\n-\n", "\n\n[S]: x", "\n:::"]
  texts = [first, second].map(picks => jumbled(picks, scraps + more))
  once = tidied_files(texts, placement)
  again = tidied(once, placement)
  expect again.count("\\") == once.count("\\") and again.count("<!-- -->") == once.count("<!-- -->")
}

test "notes can go between a list and a heading that's indented, but not enough to be in it" {
  expect tidied("^[a]\n\n- \n # ", :section) == "[^1]\n\n- \n\n[^1]: a\n\n # \n"
  expect tidied("1. a^[b]\n  # C", :section) == "1. a[^1]\n\n[^1]: b\n\n  # C\n"
}

test "code stays code, though the joined files look like front matter" {
  expect tidied_files(["---\nk: v", "    [^a]\n---"]) == "---\nk: v\n\n    [^a]\n---\n"
}

test "a note's unindented line doesn't become an underline" {
  expect tidied("[^a]\n\n[^a]: b\n===\n        [^a]", :end)
    == "[^1]\n\n[^1]: b\n        ===\n        [^1]\n"
}

test "a byte-order mark that isn't at the start of its file is text" {
  expect tidied("\u{feff}\n\u{feff}a", :end) == "\u{feff}a\n"
}

test "a line break with two CRs is still one line break" {
  expect tidied("a[^x]\n\n[^x]: b\n\nc\n".replace("\n", "\r\r\n"), :end)
    == "a[^1]\r\n\r\nc\r\n\r\n[^1]: b\r\n"
}

test "a table's rows aren't joined into a note" {
  keys = "| Key | Name |\n|-|-|\n| ^[ | ESC |\n| ^] | GS |\n"
  expect tidied(keys, :end) == keys
}

test "backticks in two rows don't hide the reference between them" {
  expect tidied("| ` | a[^2] |\n|-|-|\n| ` | b |\n\nc[^1][^3]\n\n[^1]: C\n[^2]: A\n[^3]: D", :end)
    == "| ` | a[^1] |\n|-|-|\n| ` | b |\n\nc[^2][^3]\n\n[^1]: A\n\n[^2]: C\n\n[^3]: D\n"
}

test "a note doesn't take along the closing tag below it" {
  expect tidied("<details>\n\na[^x]\n\n[^x]: b\n</details>\n\nc", :end)
    == "<details>\n\na[^1]\n\n</details>\n\nc\n\n[^1]: b\n"
}

test "a note doesn't take along the colons that close a box" {
  boxed = "Boxed.\n\n    ::: small\n    Inside.\n    :::\n"
  expect tidied("::: box\nHidden[^b]\n\n[^b]: hb\n:::\n\nAfter.[^c]\n\n[^c]: {boxed}", :end)
    == "::: box\nHidden[^1]\n\n:::\n\nAfter.[^2]\n\n[^1]: hb\n\n[^2]: {boxed}"
}

test "a note isn't cut in two where it's wrapped before a colon" {
  text = "The ferry ran.[^b] It sank.^[Febvre, Paris\n: Michel, 1942.]\n\n"
    + "[^b]: Braudel, La Méditerranée, Paris\n: Colin, 1949.\n\n"
    + "Ferry\n: A flat boat.\n\n    It had one oar.[^oar]\n\n[^oar]: Or a pole.\n"
  expect tidied(text, :end)
    == "The ferry ran.[^1] It sank.[^2]\n\nFerry\n: A flat boat.\n\n    It had one oar.[^3]\n\n"
      + "[^1]: Braudel, La Méditerranée, Paris\n    : Colin, 1949.\n\n"
      + "[^2]: Febvre, Paris : Michel, 1942.\n\n[^3]: Or a pole.\n"
}

test "code in a block of HTML is left alone" {
  text = "<div class=\"highlight\"><pre><code>grep \"^[0-9]\" log\ngrep \"[^b]\" log\n"
    + "</code></pre></div>\n\n"
    + "<table>\n<tr><td><code>^[a-z]+$</code></td><td>Letters%</td></tr>\n</table>\n\n"
    + "%: Lower case only.\n"
  expect tidied(text.replace("%", "[^b]"), :end) == text.replace("%", "[^1]")
}

test "a note with two paragraphs of HTML doesn't go inline" {
  expect tidied("a[^x]\n\n[^x]: <p>b</p>\n    <p>c</p>", :inline)
    == "a[^1]\n\n[^1]: <p>b</p>\n    <p>c</p>\n"
}

test "an inline note that begins a list item doesn't become a second note" {
  expect tidied("* ^[a]: b", :end) == "* [^1]\\: b\n\n[^1]: a\n"
}

test "an inline note before a parenthesis doesn't become a link" {
  expect tidied("a^[b](1990)", :end) == "a[^1]\\(1990)\n\n[^1]: b\n"
}

test "an inline note's text doesn't become a link's definition" {
  expect tidied("a^[[Smith]: 1990]", :end) == "a[^1]\n\n[^1]: [Smith]\\: 1990\n"
}

test "a line of dialogue doesn't become a link's definition" {
  expect tidied(
    "[Smith]: Yes^[a note]\n\n[Jones]: No, never.^[with feeling][sic]\n\n[r]: /u^[one more]\n",
    :end,
  )
    == "[Smith]\\: Yes[^1]\n\n[Jones]: No, never.[^2][sic]\n\n[r]\\: /u[^3]\n\n"
      + "[^1]: a note\n\n[^2]: with feeling\n\n[^3]: one more\n"
}

test "the address of a link with a title, or of a link's definition, is left alone" {
  text = "[a](https://example.org/?q=[^a-z] \"Search\")\n\n[b]: https://example.org/?q=[^0-9]\n"
  expect tidied(text, :end) == text
}

test "a section's notes aren't put inside front matter that begins with a comment" {
  expect tidied("a^[b]\n\n---\n# draft 2\ntitle: c\n---\n\nd", :section)
    == "a[^1]\n\n---\n# draft 2\ntitle: c\n---\n\nd\n\n[^1]: b\n"
}

test "a rule right below a table doesn't make the table a heading" {
  expect tidied("a^[b]\n\nc | d\n-|-\n---\n\ne", :section)
    == "a[^1]\n\nc | d\n-|-\n---\n\ne\n\n[^1]: b\n"
}

test "a line of `===` below a link's definition doesn't make code of the next line" {
  expect tidied("[a]: /u\n===\n    prose[^x]\n\nB[^y]\n\n[^x]: X\n[^y]: Y\n", :end)
    == "[a]: /u\n===\n    prose[^1]\n\nB[^2]\n\n[^1]: X\n\n[^2]: Y\n"
}

test "code below an empty list item is left alone" {
  expect tidied("-\n\n    code[^x]\n\nA[^x]\n\n[^x]: X\n", :end)
    == "-\n\n    code[^x]\n\nA[^1]\n\n[^1]: X\n"
}

test "numbered lists stay apart when a note or the end of a file was between them" {
  first = "1. Row[^x]\n\n[^x]: By oar.\n\n2. Land[^y]\n\n[^y]: At dusk.\n\n1. Again\n"
  expect tidied_files([first, "1. Last\n"])
    == "1. Row[^1]\n\n2. Land[^2]\n\n<!-- -->\n\n1. Again\n\n<!-- -->\n\n1. Last\n\n"
      + "[^1]: By oar.\n\n[^2]: At dusk.\n"
}

test "the marker of unused notes is kept if it closes the author's own comment" {
  text = "<!--\nold\n<!-- Unused notes -->\n\na\n"
  expect tidied(text, :end) == text
}

fn tidy_in_little_memory(text: Str) {
  _ = tasks.isolated(limits: tasks.Limits { memory: 50_000_000 }, () => tidied(text, :end))
}

fn numbered(count: Int, template: Str) -> Text {
  List.filled_by(count, index => template.replace("%", "{index}")).join("")
}

test "a note with a long table of figures needs little memory" {
  tidy_in_little_memory("a[^x]\n\n[^x]: b | c\n    -|-\n{numbered(5000, "    %.5 | %00\n")}")
}

test "many short lines in deeply nested lists need little memory" {
  tidy_in_little_memory("{"- ".repeat(3000)}a | b\n-|-\n{"c\n".repeat(20_000)}")
}

test "memory stays in proportion, whatever is repeated and wherever it is" {
  set_time_limit(120s)
  start = each("", "a[^x]\n\n[^x]: ", "[^unused]: ", "a^[")
  part = each("% ", "w%x ", "[^%]", "^[%]", "%\n    ", "%\n\n    ", "%\n\n[^%]: ")
  tidy_in_little_memory("{start}{numbered(8000, part)}]")
}
