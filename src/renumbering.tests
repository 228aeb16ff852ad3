import ./helpers { outcome_of, with_mentions }
import ./read_back { Misread }
import ./writer { Placement }

// Cites notes with these labels in turn, so that's the order of their new numbers.
fn essay_with(prose: Str, labels: Str) -> Text {
  references = labels.words().map(label => "[^{label}]").join("")
  notes = labels.words().map(label => "\n[^{label}]: Text {label}").join("")
  "{references}\n\n{prose}\n\n***\n{notes}"
}

// What becomes of the prose.
fn renumbered(prose: Str, labels: Str, placement: Placement = :end) -> Text {
  rest = with_mentions(essay_with(prose, labels), placement).document.cut_text("\n\n").1
  (rest else panic("the prose is the second block")).cut_text("\n\n***").0
}

test "a range stays one if its notes are still together, in any order" {
  expect renumbered("nn. 21 to 3", "x 23 21 22") == "nn. 2 to 4"
  expect renumbered("note 9--10", "10 9") == "note 1--2"
}

test "a shortened end is only written out if an end changes" {
  labels = "1 2 3 4 5 6 7 8 9 10 12 11 13"
  expect renumbered("nn. 11–3, 10–1, 12–3, 10–2", labels) == "nn. 11–3, 10, 12, 11, 13, 10–2"
  expect renumbered("nn. 11–3", "x {labels}") == "nn. 12–14"
  expect with_mentions(essay_with("nn. 11–3", labels)).report.is_empty()
}

test "spaces, line breaks and margins stay, unless they're in a range that becomes a list" {
  expect renumbered("> Notes\u{a0} 5 –\n> 6,\n>and\n7 x", "7 5 6")
    == "> Notes\u{a0} 2 –\n> 3,\n>and\n1 x"
  expect renumbered("> nn. 5 –\n> 7 x", "5 6 x 7") == "> nn. 1, 2, 4 x"
  hard = each("  \n", "\\\n")
  expect renumbered("> nn. 5–{hard}> 7 x", "5 6 x 7") == "> nn. 1,{hard}> 2, 4 x"
}

test "a mention is quoted on one line, at the line where it begins" {
  expect with_mentions(
    essay_with("> a notes  \n> 5 and\\\n>   6; 3\n> n.\n> 5; (n\n> 9)", "5 6")
  ).report
    == [
      "in.md:3: renumbered mention: notes 5 and 6 is now notes 1 and 2",
      "in.md:6: skipped mention: n. 5 follows a number",
      "in.md:7: lost mention: (n 9 can't be renumbered",
    ]
}

test "only a lost mention is a fault" {
  expect not with_mentions(essay_with("note 5, and 12 n. 9", "5")).has_faults
  expect with_mentions(essay_with("note 9", "5")).has_faults
}

test "a mention in an inline note moves with it" {
  expect with_mentions("> a^[notes\n> 5–\n> 6]^[b](n 5)[^5][^6]\n\n[^5]: c\n[^6]: d").document
    == "> a[^1][^2]\\(n 3)[^3][^4]\n\n[^1]: notes 3– 4\n\n[^2]: b\n\n[^3]: c\n\n[^4]: d\n"
}

test "a link's name is shared by all the files" {
  texts: List<Text> = ["[note 2][^2] [a][note 2]\n\n[^2]: b", "[Note 2]: /u"]
  expect outcome_of(texts, Layout {}, renumbers_mentions: true).document
    == "[note 2][^1] [a][note 2]\n\n[Note 2]: /u\n\n[^1]: b\n"
}

test "likely duplicates are judged with the new numbers" {
  report = with_mentions(
    "[^5][^6]^[See n. 5]^[See n. 6]^[See 1 n. 5]^[See N. 2]\n\n[^5]: a\n[^6]: b"
  ).report
  expect report.filter(line => line.contains("duplicate")) == [
    "in.md:1: likely duplicate: the inline note (now [^6]) reads like the inline note (now [^4]) at in.md:1",
  ]

  text = "[^1]^[See note 1]\n\n[^1]: Ibid."
  expect outcome_of([text, text], Layout {}, renumbers_mentions: true).report
    == ["in.md:1: renumbered mention: note 1 is now note 3"]
}

// The new number goes at the `%`. There's a `~` where it needs a backslash, if it's 1.
const wrapped: List<Text> = [
  "note\n%~. a",
  "(n\n%~) a",
  "note\n   %~.\ta",
  "> notes\n> %~. a",
  "- a note\n  %~. a",
  "note\n%~. a\n---",
  "note\n%\\. a",
  "note\n%.\na",
  "note\n%, a",
  "note\n%.a",
  "note\n    %. a",
  "- a note\n      %. a",
  "a\n2. note %. a",
]

test "a backslash is added just where a new number would begin a list" {
  prose = wrapped[each(0..wrapped.size)]
  source = prose.replace("%", "5").replace("~", "")
  expect renumbered(source, "5") == prose.replace("%", "1").replace("~", "\\")
  expect renumbered(source, "x 5") == prose.replace("%", "2").replace("~", "")
}

test "a line that was only prose because its number is too long needs one for any number" {
  expect renumbered("> note\n2027010712. a", "x 2027010712") == "> note\n2\\. a"
  expect renumbered("note\n2027010712. a", "x 2027010712") == "note\n2. a"
}

test "a note's line needs one too, unless the note's lines are joined" {
  (source, placement, expected): (Str, Placement, Str) = each(
    ("[^a]\n\n[^a]: note\n    5. b", :end, "[^2]: note\n    1\\. b"),
    ("[^a]\n\n[^a]: note\n    5. b", :inline, "^[note 1. b]"),
    ("\n\n[^a]: ^[note\n    5. b]", :inline, "[^unused-a]: ^[note\n    1\\. b]"),
    ("^[note\n5. b]", :end, "[^2]: note 1. b"),
    ("^[note  \n5. b]", :end, "[^2]: note  \n    1\\. b"),
  )
  expect with_mentions("[^5][^5]{source}\n\n[^5]: c", placement).document.contains(expected)
}

fn first_line_inline(prose: Str, labels: Str) -> Text {
  with_mentions(essay_with(prose, labels), :inline).document.cut('\n').0.replace("Text ", "")
}

test "a mentioned note keeps a number, and those between may go inline" {
  expect first_line_inline("note 5–6", "4 5 x 6") == "^[4][^1]^[x][^2]"
  expect renumbered("note 5–6", "4 5 x 6", :inline) == "note 1–2"
  expect first_line_inline("[^u]: note 5", "4 5") == "^[4][^1]"
}

test "a skipped or lost mention keeps no note from going inline" {
  expect first_line_inline(each("3 n. 5", "nn. 5, 7", "nn. 6–5"), "5 6") == "^[5]^[6]"
  expect first_line_inline("note 5–6[^x]", "5 x 6") == "^[5][^1]^[6]"
  expect first_line_inline("note 5–6; note 7", "5 7 6") == "^[5][^1]^[6]"
}

test "being mentioned is only given as the reason if there's no other" {
  expect with_mentions("[^1][^1][^2] nn. 1–2\n\n[^1]: a\n[^2]: b", :inline).report == [
    "in.md:3: not inline: [^1] (now [^1]) has more than one reference",
    "in.md:4: not inline: [^2] (now [^2]) is mentioned by number",
  ]
}

test "a range is lost if a note that another lost range frees brings a number into it" {
  text = "[^1][^x][^x][^5][^2][^6] note 1–2; note 5–6\n\n"
    + "[^1]: a\n[^2]: b[^y]\n[^5]: c\n[^6]: d\n[^x]: e\n[^y]: f"
  expect with_mentions(text, :inline).document
    == "^[a][^1][^1]^[c]^[b[^2]]^[d] note 1–2; note 5–6\n\n[^1]: e\n\n[^2]: f\n"
}

test "a range that only a lost range's notes would part is kept" {
  prose = each("note 3–4; note 7–8[^x]", "note 7–8[^x]; note 3–4")
  expect first_line_inline(prose, "3 7 4 x 8") == "[^1]^[7][^2][^3]^[8]"
  expect renumbered(prose, "3 7 4 x 8", :inline) == prose.replace("3–4", "1–2").replace("x", "3")
}

test "a range that's whole in any case outranks one that it parts" {
  expect renumbered("note 7–8; note 3–4", "7 3 4 8", :inline) == "note 7–8; note 1–2"
  expect renumbered("note 3–4; note 4–6", "3 5 4 6", :inline) == "note 3–4; note 1–3"
}

test "of two ranges that would part each other, the one with the smaller gap or the first is kept" {
  expect renumbered("note 7–8; note 3–4", "3 7 4 8", :inline) == "note 1–2; note 3–4"
  expect renumbered("note 7–8; note 3–5", "3 7 4 5 8", :inline) == "note 7–8; note 1–3"
}

test "nothing is written if a new number would make a link's name" {
  expect with_mentions("See [note 2].[^2]\n\n[note 1]: /u\n\n[^2]: a") fails Misread {
    near: "See [note …].",
  }
}

test "a range is lost if its last number would begin another range in a list" {
  rest = each("–3", " to 9")
  expect with_mentions(essay_with("nn. 5–6{rest}", "5 x 6")).report
    == ["in.md:3: lost mention: nn. 5–6 can't be renumbered"]
  expect renumbered("nn. 5–6, 6–7{rest}", "5 x 6 7") == "nn. 1, 3, 3–4{rest}"
}

test "nothing is written if tidying again would change a mention" {
  text = "[^a]^[`][^2]\n\nnote 2\n\n[^a]: `b`\n[^2]: c"
  expect with_mentions(text).document.contains("note 3")
  expect with_mentions(text, :inline) fails Misread { near: "note 3" }
}

test "a mention ends with its heading or its row" {
  expect renumbered("# nn. 7 -\n8", "7 8") == "# nn. 1 -\n8"
  expect renumbered("a | b\n-|-\nnotes 8 and\n7", "7 8") == "a | b\n-|-\nnotes 2 and\n7"
  expect with_mentions("[^7]\n\n[^x]: # nn. 7 -\n8\n\n[^7]: a").document
    == "[^1]\n\n8\n\n[^1]: a\n\n<!-- Unused notes -->\n\n[^unused-x]: # nn. 1 -\n"
}
