// Tries the rules on jumbled Markdown. The document is judged by plain searches and comparisons, so
// these tests can catch a mistake in the program's reader, which the read-back check would share.
import random
import ./helpers { jumbled, outcome_of, pick, tidied, with_mentions }
import ./tidy { Settings, Source }
import ./writer { Layout, Placement }

// None of these can make a note or a reference.
const markup: List<Text> = [
  "\n", "\n", "\n\n", "x", " ", "  ", "    ", "\t", ">", "> ", "\n>", "- ", "2. ", ": ", "# ",
  "---", "===", "\n~~~\n", "~~~", "`x`", "\\", "[", "]", "|", "-|-", "\n<!--\n", "-->", "é", "k: v",
]

// The lines from the first that isn't blank to the last, each with its indentation and line break.
fn inner_lines(text: Str, indent: Str = "") -> Text {
  lines = text.lines()
  first = lines.find_where(line => not line.is_blank()) else return ""
  last = lines.find_last_where(line => not line.is_blank()) else panic("the first isn't blank")
  lines[first..=last].map(line => if line.is_empty() { "\n" } else { "{indent}{line}\n" }).join("")
}

test "text that has no notes is left as it is" (picks: List<u8>, placement: Placement) {
  text = jumbled(picks, markup)
  outcome = outcome_of([text], Layout { placement })
  closer = if outcome.has_faults { outcome.document.lines().last() else "" } else { "" }
  expect outcome.document == inner_lines(text) + inner_lines(closer)
  expect closer == "" or closer == "-->" or closer.trim_chars("~").is_empty()
}

test "a note that moves keeps its exact text" (picks: List<u8>, placement: Placement) {
  rest = inner_lines("b{jumbled(picks, markup)}", indent: "    ").trim_start()
  expect tidied("[^n]: {rest}\na[^n][^n]", placement) == "a[^1][^1]\n\n[^1]: {rest}"
}

test "an unused note is intact" (picks: List<u8>, placement: Placement) {
  scraps = markup + ["^[c", "^[d]"]
  rest = inner_lines("b{jumbled(picks, scraps)}", indent: "    ").trim_start()
  expect tidied("[^n]: {rest}\na", placement) == "a\n\n<!-- Unused notes -->\n\n[^unused-n]: {rest}"
}

// A word that follows a reference or begins a note, and says where that was written. As text, it
// looks like `@0a17r`. The label of an inline note is `i`.
data Tag { file: Int, label: u8, position: Int, role: Role }

table Role        | letter: u8 {
  reference       | 'r'
  escaped         | 'e'
  note            | 'n'
  later_paragraph | 'p'
}

fn Tag.text(self) -> Text { "@{@file}{Char(@label)}{@position}{Char(@role.letter)}" }

data Tagged { sources: List<Source> = [], tags: List<Tag> = [] }

fn Tagged.tag(edit self, label: u8, position: Int, role: Role) -> Text {
  tag = Tag { file: @sources.size, label, position, role }
  @tags.push(tag)
  tag.text()
}

// No label here is a number, so every number in the document is one that the program gave out.
fn Tagged.add_file(edit self, edit rng: random.Rng) {
  var text = ""
  for at in 0..rng.below(30) {
    label: u8 = "abc"[rng.below(3)]
    mark = "[^{Char(label)}]"
    is_escaped = (text.size - text.trim_end_chars("\\").size) % 2 == 1
    text.add(match rng.below(16) {
      0..=2 => "{mark}{@tag(label, at, if is_escaped { :escaped } else { :reference })}"
      3 => "\n{mark}: {@tag(label, at, :note)}"
      4 => "\n\n{mark}: {@tag(label, at, :note)}"
      5 => "\n\n{mark}: {@tag(label, at, :note)}\n\n    {@tag(label, at, :later_paragraph)}"
      6 => "^[{@tag('i', at, :note)}"
      7 => "]"
      8 => "\n\nx"
      else => pick(edit rng, markup)
    })
  }

  @sources.push(Source { name: "in.md", text })
}

fn tagged_essay(seed: u32) -> Tagged {
  var rng = random.new(seed), essay = Tagged {}
  for _ in 0..2 { essay.add_file(edit rng) }
  essay
}

// The label of the `[^label]` that the text ends with.
fn last_label(text: Str) -> Str? {
  bracketed = try (try text.strip_suffix("]")).cut_last('[').1
  if bracketed.has(']') { none } else { bracketed.strip_prefix("^") }
}

// The tag that begins the note with this label, if there's such a note.
fn Tagged.note_at(self, document: Str, label: Str) -> Tag? {
  @tags.first_where(tag => "\n{document}".contains("\n[^{label}]: {tag.text()}"))
}

// The last note in the text that had a label, and is now inline.
fn Tagged.last_inlined(self, text: Str) -> Tag? {
  @tags
    .filter(tag => tag.label != 'i' and text.contains("^[{tag.text()}"))
    .max_by(tag => text.cut_text(tag.text()).0.size)
}

test "jumbled references lead to their own file's note with that label" (
  seed: u32,
  placement: Placement,
) {
  essay = tagged_essay(seed)
  document = tidy.tidy(essay.sources, Settings { layout: Layout { placement } }).document
  for tag in essay.tags {
    if tag.role is not :reference { continue }
    before = document.cut_text(tag.text()).0
    label = last_label(before)

    // It wasn't read as a reference, as when it's in code.
    if label == "{Char(tag.label)}" { continue }
    found = if label is some(new) {
      essay.note_at(document, new)
    } else {
      essay.last_inlined(before)
    }

    match found {
      some(note) => expect note.file == tag.file and note.label == tag.label
      none => expect label is some(new) and new.starts_with("missing-{Char(tag.label)}")
    }
  }
}

test "jumbled notes are numbered in order of first use" (seed: u32, settings: Settings) {
  document = tidy.tidy(tagged_essay(seed).sources, settings).document
  var cited = List<Int>(), written = List<Int>()
  for part in document.split_text("[^") {
    (label, some(rest)) = part.cut(']') else continue
    number = label.to_int() else continue
    if rest.starts_with(": @") and cited.has(number) and document.contains("\n[^{part}") {
      written.push(number)
    } else {
      cited.push_unique(number)
    }
  }

  expect cited == List.filled_by(cited.size, index => index + 1)
  expect written == cited
}

test "no jumbled note is lost or written twice, or goes inline with two paragraphs" (
  seed: u32,
  placement: Placement,
) {
  essay = tagged_essay(seed)
  document = tidy.tidy(essay.sources, Settings { layout: Layout { placement } }).document
  for tag in essay.tags {
    expect document.count(tag.text()) == 1
    if tag.role is :later_paragraph {
      expect not document.contains("^[{Tag { ..tag, role: :note }.text()}")
    }
  }
}

// Each mention is between `?` and `!`, and then come its old labels as letters. The note with each
// of those labels is that letter in capitals. One with two lines begins a line, since a heading in
// a note would take only its first half along.
const sayings: List<Text> = [
  "?note 7!g",
  "\n?n.\n8!h",
  "?nn. 7–9!ghi",
  "\n?nn. 7 -\n8!gh",
  "\n?notes 9 and\n    7!ig",
  "?(n 8–9!hi",
]

fn mentioning_essay(seed: u32) -> Text {
  var rng = random.new(seed), text = ""

  // With a colon right after it, a reference could become a second note with its label.
  citing: List<Text> = ["[^7],", "[^8],", "[^9],", "[^x]", "^[", "]", "\n\n[^x]: ", " note\n8. a"]
  for _ in 0..rng.below(30) {
    scraps = match rng.below(3) {
      0 => sayings[..]
      1 => citing[..]
      else => markup[..]
    }

    text.add(pick(edit rng, scraps))
  }

  "{text}\n\n[^7]: G\n[^8]: H\n[^9]: I\n"
}

fn numbers_in(mention: Str) -> List<Int> {
  plain = mention.replace("–", "-")
  numbers = plain.split_in(ascii_set(" ,-")).filter_map(part => part.to_int())
  if not plain.has('-') { return numbers }
  List.filled_by(numbers[1] - numbers[0] + 1, index => numbers[0] + index)
}

fn is_listed_and_names(outcome: tidy.Outcome, quote: Str, letters: Str) -> Bool {
  if not outcome.report.any(line => line.ends_with(" is now {quote}")) { return false }
  named = numbers_in(quote).map(number => {
    note = outcome.document.cut_text("\n[^{number}]: ").1 else return "?"
    note[..1].lower_ascii()
  })

  named.size == letters.size and letters.chars.all(letter => named.has("{letter}"))
}

test "a jumbled mention is as it was written, or is listed and names the same notes" (
  seed: u32,
  placement: Placement,
) {
  outcome = with_mentions(mentioning_essay(seed), placement)
  for part in outcome.document.split('?').list()[1..] {
    (mention, some(rest)) = part.cut('!') else panic("a mention has its `!`")
    letters = rest[..rest.bytes.skip(0, ascii_set("ghi"))]
    words = mention.words().list()
    quote = words.join(" ")
    if sayings.any(saying => saying.words().list().join(" ") == "?{quote}!{letters}") { continue }

    // A table's row ends with its line, and so does a mention in it.
    is_cut_short = mention.has('\n')
      and (letters, words[words.size - 1]) is ("gh", "8") | ("ig", "7")
      and is_listed_and_names(outcome, words[..2].join(" "), letters[..1])
    expect is_cut_short or is_listed_and_names(outcome, quote, letters)
  }
}

// Leaves out the tagged mentions, and the number of any other.
fn outside_mentions(document: Str) -> Text {
  var text = document.split('?').map(part => part.cut('!').1 else part).join("?")
  for number in 1..=9 {
    text = text.replace("{number}\\. a", "#. a").replace("{number}. a", "#. a")
  }

  text
}

test "a jumbled document that's written without its unused notes keeps its mentions next time" (
  seed: u32,
  placement: Placement,
) {
  layout = Layout { placement, unused_file: "cut.md" }
  source = mentioning_essay(seed) + ["", "[^cut]: [^7]\n", "[^cut]: note 8\n"][Int(seed) % 3]
  whole = with_mentions(source, placement).document
  before = whole.cut_text("<!-- Unused notes -->\n")
  kept = if before.1 is none { before.0 } else { before.0.trim_suffix("\n") }
  is_stable =
    not with_mentions(kept, placement).report.any(line => line.contains("renumbered mention"))
  once = outcome_of([source], layout, renumbers_mentions: true) catch _ {
    expect not is_stable
    return
  }

  expect is_stable and once.document == kept
}

test "renumbering jumbled mentions changes only numbers, and only once" (
  seed: u32,
  placement: Placement,
) {
  source = mentioning_essay(seed)
  once = with_mentions(source, placement).document
  again = with_mentions(once, placement)
  expect not again.report.any(line => line.contains("renumbered mention"))
  expect again.document.count("\\") == once.count("\\")
  if placement is not :inline {
    expect outside_mentions(once) == outside_mentions(tidied(source, placement))
  }
}
