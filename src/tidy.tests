import random
import tasks
import ./helpers { jumbled, outcome_of, tidied, tidied_files }
import ./model { Block, Model }
import ./read_back { Misread }
import ./writer { HeadingLevel, Layout, Placement }

fn compare_with_model(essay: Model, settings: Settings) {
  if essay.is_refused(settings) {
    expect tidy(essay.sources, settings) fails Misread { .. }
    return
  }

  outcome = tidy(essay.sources, settings)
  expect outcome.document == essay.document(settings)
  expect outcome.unused_notes == essay.unused_notes(settings)
  expect outcome.report == essay.findings(settings)
  expect outcome.has_faults == essay.has_faults(settings)
}

test "matches a plain model" (first: List<Block>, second: List<Block>, settings: Settings) {
  compare_with_model(Model.of([first, second]), settings)
}

test "busy essays match the model in every placement" (seed: u32, section_level: HeadingLevel) {
  var rng = random.new(seed)
  essay = Model.of(List.filled_by(3, _ => model.draw_file(edit rng)))
  for placement in Placement.all {
    for renumbers_mentions in [false, true] {
      var settings = Settings { layout: Layout { placement, section_level }, renumbers_mentions }
      compare_with_model(essay, settings)
      settings.layout.unused_file = "cut.md"
      compare_with_model(essay, settings)
    }
  }
}

test "going by way of another placement loses nothing" (
  first: List<Block>,
  second: List<Block>,
  by_way_of: Layout,
  layout: Layout,
) {
  // A note that has been inline keeps its lines joined.
  essay = Model.of([first, second], can_wrap: by_way_of.placement is not :inline)

  // A lost mention may find a note once the files are joined, so this leaves mentions alone.
  (outward, onward) = (Settings { layout: by_way_of }, Settings { layout })
  first_run = tidy(essay.sources, outward)
  second_run = outcome_of(["{first_run.document}\n{first_run.unused_notes else ""}"], layout)
  expect second_run.document == essay.document(onward)
  expect second_run.unused_notes == essay.unused_notes(onward)
}

const scraps: List<Text> = [
  "\n",
  "\n\n",
  "\n[^a]: ",
  "\n\n[^1]:",
  "[^a]",
  "[^1]",
  "^[",
  "]",
  "^[n m]",
  "x",
  " ",
  "    ",
  "\t",
  "> ",
  "- ",
  "2. ",
  "# ",
  "---",
  "===",
  "\n~~~\n",
  "`x`",
  "\\",
  "[",
  ":",
  "|",
  "-|-",
  "\n<!--\n",
  "-->",
  "^",
  "é",
  "k: v",
  "\n<!-- Unused notes -->\n",
]

// `tidy` fails unless its document reads back as the same essay.
test "jumbled Markdown is tidied without loss" (
  first: List<u8>,
  second: List<u8>,
  placement: Placement,
) {
  _ = tidied_files([jumbled(first, scraps), jumbled(second, scraps)], placement)
}

test "a file for the unused notes only takes the end off a jumbled document" (
  first: List<u8>,
  second: List<u8>,
  placement: Placement,
) {
  texts = [first, second].map(picks => jumbled(picks, scraps + ["\r\n"]))
  whole = outcome_of(texts, Layout { placement })
  parted = outcome_of(texts, Layout { placement, unused_file: "cut.md" })
  notes = parted.unused_notes else panic("a file was asked for")
  line_break = if whole.document.ends_with("\r\n") { "\r\n" } else { "\n" }
  marker: Text = if notes.is_empty() { "" } else { "<!-- Unused notes -->{line_break}" }
  parts = [parted.document, marker, notes].filter(part => not part.is_empty())
  expect parts.join(line_break) == whole.document
  expect parted.report == whole.report.map(line => line.replace("set aside", "set aside in cut.md"))
  expect parted.has_faults == whole.has_faults
}

test "the unused notes can't be taken away if tidying again would then change a mention" {
  cut = each("See[^1].", "See note 1.")
  text = "a[^1] b[^2] note %\n\n[^1]: A\n\n[^2]: B\n\n[^x]: {cut}\n"
  layout = Layout { placement: :inline, unused_file: "cut.md" }
  (later, earlier) = (text.replace("%", "2"), text.replace("%", "1"))
  expect outcome_of([later], layout, renumbers_mentions: true) fails Misread { near: "note 2" }
  expect outcome_of([earlier], layout, renumbers_mentions: true).document
    == "a[^1] b^[B] note 1\n\n[^1]: A\n"
}

test "a document is cut where its unused notes begin, whatever else looks like their marker" {
  code = "~~~\n<!-- Unused notes -->\n\n[^unused-1]: a\n~~~\n"
  note = "b\n\n    <!-- Unused notes -->\n\n    c\n"
  outcome = outcome_of(["[^x]: {note}\n{code}"], Layout { unused_file: "cut.md" })
  expect outcome.document == code and outcome.unused_notes == "[^unused-x]: {note}"
}

test "tidying jumbled Markdown again adds no backslash or comment" (
  first: List<u8>,
  second: List<u8>,
  placement: Placement,
) {
  more: List<Text> = ["\n1. ", "\n\n1. x\n", "\n-\n", "\n\n[S]: x", "\n:::"]
  texts = [first, second].map(picks => jumbled(picks, scraps + more))
  once = tidied_files(texts, placement)
  again = tidied(once, placement)
  expect again.count("\\") == once.count("\\") and again.count("<!-- -->") == once.count("<!-- -->")
}

fn tidy_in_little_memory(text: Str) {
  _ = tasks.isolated(limits: tasks.Limits { memory: 50_000_000 }, () => tidied(text, :end))
}

fn numbered(count: Int, template: Str) -> Text {
  List.filled_by(count, index => template.replace("%", "{index}")).join("")
}

test "a note with a long table of figures needs little memory" {
  tidy_in_little_memory("a[^x]\n\n[^x]: b | c\n    -|-\n{numbered(5000, "    %.5 | %00\n")}")
}

test "many short lines in deeply nested lists need little memory" {
  tidy_in_little_memory("{"- ".repeat(3000)}a | b\n-|-\n{"c\n".repeat(20_000)}")
}

test "memory stays in proportion, whatever is repeated and wherever it is" {
  set_time_limit(120s)
  start = each("", "a[^x]\n\n[^x]: ", "[^unused]: ", "a^[")
  part = each("% ", "w%x ", "[^%]", "^[%]", "%\n    ", "%\n\n    ", "%\n\n[^%]: ")
  tidy_in_little_memory("{start}{numbered(8000, part)}]")
}
