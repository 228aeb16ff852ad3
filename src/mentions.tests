fn texts_in(text: Str) -> List<Text> { find(text).map(found => copy found.wording.text) }

fn only(text: Str) -> Wording {
  all = find(text)
  expect all.size == 1
  copy all[0].wording
}

// What the text's one mention names, as in "1 3..5".
fn named(text: Str) -> Text {
  only(text).items
    .map(item => if item.last is some(last) { "{item.first}..{last}" } else { "{item.first}" })
    .join(" ")
}

test "each word, with each kind of space" {
  word = each("note", "Notes", "FOOTNOTE", "footNotes", "n.", "nn.", "fn.", "(n")
  space = each(" ", "  ", "\t", "\u{a0}", "\u{202f}", "&nbsp;", "\n", "  \n", "\\\n", " \u{a0}\n")
  expect texts_in("é {word}{space}12.") == ["{word}{space}12"]
}

test "only a full stop makes the space optional" {
  expect texts_in("n.1; nn.2; fn.3; note4; (n5); (n.6)") == ["n.1", "nn.2", "fn.3", "n.6"]
}

test "the word is whole, and an abbreviation is in lower case" {
  text = each("keynote", "énote", "e\u{301}n.", "12n.", "Ass'n.", "Ass’n.", "key_note", "noted")
  other = each("N.", "Nn.", "FN.", "(N", "n", "fn", "(nn", "note.", "note,")
  expect find("{text} 2; {other} 3").is_empty()
}

test "punctuation and emphasis can come right before the word" {
  expect texts_in("{each("_", "a __", "*", "'", "a-", "a—", "“", "(")}note 2_") == ["note 2"]
  expect texts_in("Smith(n 2)") == ["(n 2"]
}

test "a number isn't followed by a letter, or by a full stop and a digit" {
  expect find("note 12{each("a", "é", ".5", "to 13")}").is_empty()
  expect named("note 12{each("", ".", ". 5", ".a", ",5", "'s", "–13a", " to 13.5")}") == "12"
}

test "ranges" {
  joiner = each("–", "-", "--", " – ", " -", "-- ", " to ", "\nto\u{a0}", "–\n")
  expect named("note 2{joiner}14") == "2..14"
  expect named("note 2{each("—", "---", " to", " too ", " ", "- -")}14") == "2"
}

test "a shortened end is completed" {
  expect named("nn. 21–3, 108–12, 99–100, 19–1, 08–9, 1–2–3")
    == "21..23 108..112 99..100 19..11 08..09 1..2"
}

test "only a plural word has a list" {
  joiner = each(", ", ",", " and ", " or ", ", and ", ", or ", ",\nand\n")
  rest = "1{joiner}3–4{joiner}6{joiner}more"
  expect named("{each("notes", "Footnotes", "nn.")} {rest}") == "1 3..4 6"
  expect named("{each("note", "footnote", "n.", "fn.", "(n")} {rest}") == "1"
}

test "a list ends at anything else" {
  expect texts_in("notes 1{each("; 2", " 2", ",, 2", " and or 2", " and2", " order 2", ", 2a")}")
    == ["notes 1"]
}

test "a word after a number cites another book" {
  expect only("Smith, 12{each(" ", ", ", "\n", ",\u{a0} ")}{each("n.", "Notes")} 2").follows_number
  expect not only(
    "12{each(". n.", "; n.", ",n.", " , n.", "a n.", " (n.", " (n", ", (n")} 2"
  ).follows_number
}

test "counting and comparing runs of digits agrees with arithmetic" (a: u16, b: u16) {
  expect next_number("{a}") == "{Int(a) + 1}"
  expect next_number(a.zero_pad(6)) == (Int(a) + 1).zero_pad(6)
  expect Item { first: "{a}", last: "{b}" }.is_single_or_rises() == (a < b)
}

test "a number can be of any size" { expect next_number("9".repeat(30)) == "1{"0".repeat(30)}" }
