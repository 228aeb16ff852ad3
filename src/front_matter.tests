import random
import ./helpers { indented, outcome_of, pick, tidied, tidied_files }
import ./read_back
import ./writer { Layout, Placement }

test "a reference in an abstract's second paragraph keeps its note, in any draft" {
  first = "---\nabstract: |\n    It ran.[^2]\n\n    It sank.[^1]\n---\n\n"
    + "[^1]: On sinking.\n\n[^2]: On running.\n"
  second = "---\nabstract: |\n    The bridge opened.\n\n    It flooded.[^1]\n---\n\n"
    + "    code[^1]\n\nText.\n\n[^1]: On floods.\n"
  expect tidied_files([first, second])
    == "---\nabstract: |\n    It ran.[^1]\n\n    It sank.[^2]\n---\n\n"
      + "---\nabstract: |\n    The bridge opened.\n\n    It flooded.[^3]\n---\n\n"
      + "    code[^1]\n\nText.\n\n[^1]: On running.\n\n[^2]: On sinking.\n\n[^3]: On floods.\n"
}

test "a note in front matter doesn't take the keys below it" {
  above = "---\ntitle: The ferry\nabstract: |\n  It ran until 1911.[^1]\n\n"
  below = "author: Ann Smith\ndate: 2026-03-01\n---\n\nText.\n"
  expect tidied_files(["{above}  [^1]: Parish records.\n{below}"])
    == "{above}{below}\n[^1]: Parish records.\n"
}

test "nor does it take the abstract's next paragraph, or the closing line" {
  text = "---\nabstract: |\n    It ran.[^a]\n\n    [^a]: Parish records,\n    vol. 3.\n\n"
    + "    It sank.[^b]\n\n    [^b]: In a storm.\n...\n\nText.\n"
  expect tidied_files([text])
    == "---\nabstract: |\n    It ran.[^1]\n\n    It sank.[^2]\n\n...\n\nText.\n\n"
      + "[^1]: Parish records,\n    vol. 3.\n\n[^2]: In a storm.\n"
}

// How a value begins, how far its lines are indented at least, and a key that can come next.
table Opening | start: Str                       | indent: Int | next_key: Str {
  literal     | "a: |"                           | 1           | "b: c"
  folded      | "a: >- # b"                      | 1           | "# b"
  anchored    | "a: &b !!str |+"                 | 1           | "b:"
  plain       | "a: b"                           | 1           | "b: c"
  below_key   | "a:\n % b"                       | 1           | "b: c"
  quoted      | "a:\n % \"b: c"                  | 1           | "b: c"
  item        | "a:\n- |"                        | 1           | "- b"
  plain_item  | "a:\n    - b"                    | 5           | "    -"
  nested      | "a:\n    b:\n        c: |"       | 9           | "        d: e"
  in_item     | "a:\n  - b: c\n\n    d e (f): >" | 5           | "    g: h"
}

// A value's blocks. Each `%` is a reference to the next note, and nothing else is one.
const value_blocks: List<Text> = [
  "b%",
  "b: c%\nd%",
  "# b%",
  "> b\n> c%",
  "- b\n\n    c%\n\nd",
  "b\n\n    [^x] ^[c]",
  "~~~\n[^x]\n\n[^x]: b\n~~~",
  "b%\n---",
]

// A note as it's written in a value, and as it's written at the end of the document.
const value_notes: List<(Text, Text)> = [
  ("n", "n"),
  ("n\no: p", "n\n    o: p"),
  ("n\n\n    o", "n\n\n    o"),
  ("n\n\n        [^x]", "n\n\n        [^x]"),
]

// Drafts, and the document that they should give. A draft's labels count down from 99.
type Drawn { source: Text = "", running_text: Text = "", notes: Text = "", note_count: Int = 0 }

fn Drawn.add(edit self, text: Str) {
  @source.add(text)
  @running_text.add(text)
}

// Returns the block's notes, as the source has them.
fn Drawn.add_block(edit self, edit rng: random.Rng, block: Str) -> List<Text> {
  var notes = List<Text>()
  for index, part in block.split('%').list() {
    if index > 0 {
      @note_count += 1
      (written, moved) = value_notes[rng.below(value_notes.size)]
      @source.add("[^{100 - @note_count}]")
      @running_text.add("[^{@note_count}]")
      @notes.add("\n[^{@note_count}]: {@note_count} {moved}\n")
      notes.push("[^{100 - @note_count}]: {@note_count} {written}")
    }

    @add(part)
  }

  notes
}

fn Drawn.add_draft(edit self, edit rng: random.Rng) {
  var later_notes = List<Text>()
  @add("---\ntitle: a\n")
  for _ in 0..=rng.below(2) {
    opening = Opening.all[rng.below(Opening.all.size)]
    margin = " ".repeat(opening.indent + rng.below(8))
    @add("{opening.start.replace(" % ", margin)}\n")
    var gap = if opening.start.ends_with("|") { "" } else { "\n" }
    for _ in 0..=rng.below(3) {
      @add(gap)
      notes = @add_block(edit rng, indented(value_blocks[rng.below(value_blocks.size)], margin))
      gap = "\n"
      if notes.is_empty() or rng.below(2) == 0 {
        later_notes += notes
      } else {
        @add("\n")
        @source.add(indented(notes.join("\n"), margin))
        if rng.below(2) == 0 { break }
        @source.add("\n")
        gap = ""
      }
    }

    if rng.below(2) == 0 { @add("{opening.next_key}\n") }
  }

  @add("{["---", "..."][rng.below(2)]}\n    [^x] ^[code]\n")
  @source.add("\n{later_notes.join("\n")}")
}

test "however a value is indented, it's Markdown, and just its notes leave it" (seed: u32) {
  var rng = random.new(seed), drawn = Drawn {}, sources = List<Text>()
  for file in 0..2 {
    if file > 0 { drawn.running_text.add("\n") }
    drawn.add_draft(edit rng)
    sources.push(replace(edit drawn.source, ""))
  }

  document = drawn.running_text + drawn.notes
  placement: Placement = each(:end, :section)
  expect tidied_files(sources, placement) == document
  expect tidied_files([document], placement) == document
}

test "a note ends before any line that's indented less than its label" {
  margin = " ".repeat(each(1..=5))
  extra = " ".repeat(each(1..=3))
  above = "---\na: |\n{margin}b[^1]\n\n"
  below = "{margin}{extra[1..]}c\n---\n"
  expect tidied_files(["{above}{margin}{extra}[^1]: n\n{margin}{extra}o\n{below}"])
    == "{above}{below}\n[^1]: n\n    o\n"
}

test "no markup runs on from one key into the next" {
  (opener, closer) = each(("^[", "]"), ("`", "`"), ("|\n  ~~~", ""), ("|\n  <!--", "-->"))
  text = "---\na: {opener}\nb: c%{closer}\n---\n\nd%\n\n%: n\n"
  expect tidied_files([text.replace("%", "[^x]")]) == text.replace("%", "[^1]")
}

test "what follows a list's dash is Markdown too" {
  text = "---\na:\n- <script>/^[b]/\n  [^x]</script>\n- %: c\n-\n---\n\n%: n\n"
  expect tidied_files([text.replace("%", "[^x]")]) == text.replace("%", "[^1]")
}

test "a comment that ends a list stays inside the value" {
  (list, next) = each(("- b[^1]", "  c"), ("1. b[^1]", "1. c"))
  expect tidied_files(["---\na: |\n{indented("{list}\n\n[^1]: n\n\n{next}", "    ")}---"])
    == "---\na: |\n{indented("{list}\n\n<!-- -->\n\n{next}", "    ")}---\n\n[^1]: n\n"
}

test "a lone key and an indented line are YAML at the top of a draft, and prose and code below it" {
  text = "---\n{each("Example:", "Example: b")}\n\n    c^[n]\n\n---\n"
  expect tidied_files(["a", text]) == "a\n\n{text.replace("^[n]", "[^1]")}\n[^1]: n\n"
  expect tidied_files(["a\n\n{text}"]) == "a\n\n{text}"
}

test "a draft's front matter is still read if the draft before it ends like the start of some" {
  second = "---\nb: |\n    c\n\n    d%\n---\n\n%: n\n"
  expect tidied_files(["---\nk: v", second.replace("%", "[^x]")])
    == "---\nk: v\n\n{second.replace("%", "[^1]")}"
}

test "code stays code, though the joined files look like front matter" {
  expect tidied_files(["---\nk: v", "    [^a]\n---"]) == "---\nk: v\n\n    [^a]\n---\n"
}

test "code isn't made to look like front matter if tidying again would then change a mention" {
  texts: List<Text> = ["---\nk: v", "    [^2]\n---\n\na[^1] b[^2] note 2\n\n[^1]: A\n[^2]: B"]
  expect outcome_of(texts, Layout {}, renumbers_mentions: true) fails read_back.Misread { .. }
}

test "front matter is found though its first key has a space" {
  above = "---\ndate created: 2026-03-01\nabstract: |\n    It ran.\n\n    It sank.%\n\n"
  expect tidied_files(["{above.replace("%", "[^a]")}    [^a]: In a storm.\nauthor: Ann\n---\n"])
    == "{above.replace("%", "[^1]")}author: Ann\n---\n\n[^1]: In a storm.\n"
}

const entries: List<Text> = [
  "b c: d",
  "rating (1-5): 4",
  "dc/type:",
  "\"b: [c]\": d",
  "b: [\n  c, d\n]",
  "b: \{\n  c: d\n}",
  "b: |\n\tc\n\n\td",
  "# b\nc:\n- d",
]

test "a draft's front matter is read as such, whatever its keys are" (seed: u32) {
  var rng = random.new(seed)
  [first, last] = List.filled_by(2, _ => pick(edit rng, entries)) else panic("two")
  margin = ["    ", "\t", ""][rng.below(3)]
  note = "{margin}[^x]: n: o\n{margin}p\n"
  above = "---\n{first}\na: |\n    b\n\n    c%\n\n"
  below = "{["", "{last}\n"][rng.below(2)]}{["---", "..."][rng.below(2)]}\n"
  document = "z[^1]\n\n{above.replace("%", "[^2]")}{below}\n[^1]: m\n\n[^2]: n: o\n    p\n"
  placement: Placement = each(:end, :section)
  expect tidied_files(["z^[m]", "{above.replace("%", "[^x]")}{note}{below}"], placement) == document
  expect tidied_files([document], placement) == document
}

test "a section's notes go below a later draft's front matter, which `...` can close" {
  metadata = "---\ndate created: 2026-03-01\ntags: [\n  rivers\n]\nthanks:\n  - To Ann.[^2]\n...\n"
  heading = "Bridge\n======\n\n    code[^2]\n\n"
  first = "# River\n\nOne.[^1]\n\n[^1]: Ash.\n"
  second = "{metadata}{heading}Two.[^1]\n\n[^1]: Beech.\n\n[^2]: Cedar.\n"
  expect tidied_files([first, second], :section)
    == "# River\n\nOne.[^1]\n\n{metadata}\n[^1]: Ash.\n\n[^2]: Cedar.\n\n"
      + "{heading}Two.[^3]\n\n[^3]: Beech.\n"
}

test "a section's notes aren't put inside front matter that begins with a comment" {
  expect tidied("a^[b]\n\n---\n# draft 2\ntitle: c\n---\n\nd", :section)
    == "a[^1]\n\n---\n# draft 2\ntitle: c\n---\n\nd\n\n[^1]: b\n"
}
