import ./helpers { jumbled }

fn marks_in(text: Str) -> Text {
  scan(text).marks.map(mark => text[mark.start..mark.end]).join(" ")
}

test "references and inline notes are found in order" {
  expect marks_in("a[^1][^é] b^[c[^2] d^[e]] f") == "[^1] [^é] ^[ [^2] ^[ ] ]"
  expect marks_in("[a[^1]](b) [^2](c)") == "[^1] [^2]"
  expect marks_in("x^[^1]") == "[^1]"
}

test "an inline note ends at its own bracket" {
  expect scan("^[a [b](c) `]` \\] d] e]").marks[1] == Mark { kind: :close, start: 19, end: 20 }
  expect marks_in("^[never closed [^1]") == "[^1]"
}

test "escapes, code, HTML and addresses hide marks" {
  hidden = each(
    "\\[^1]",
    "\\^[a]",
    "`[^1]`",
    "``a ` [^1]``",
    "`a\n^[b]`",
    "<!-- [^1] -->",
    "<https://example.org/?q=[^1]>",
    "[a](b(c)?q=[^1])",
    "<input pattern=\"[^a-z]\">",
  )
  expect marks_in("{hidden} [^2]") == "[^2]"
}

test "what only looks like those hides nothing" {
  expect marks_in(
    each("\\\\[^1]", "`` [^1] `", "<!-- [^1]", "a <b [^1] > c", "<see:[^1] >", "[a](b [^1])")
  ) == "[^1]"
}

test "marks never overlap, and inline notes are balanced" (picks: List<u8>) {
  text = jumbled(picks, ["[", "]", "^", "[^a]", "`", "\\", "(", ")", "<", ">", "é", " "])
  var end = 0, depth = 0
  for mark in scan(text).marks {
    expect end <= mark.start < mark.end <= text.size
    end = mark.end
    depth += match mark.kind {
      :open => 1
      :close => -1
      :reference | :mention(_) => 0
    }

    expect depth >= 0
  }

  expect depth == 0
}

fn mentions_in(text: Str) -> List<Text> {
  scan(text, search: MentionSearch { link_names: Set.of(["see note 1", "map"]) }).marks
    .filter(mark => mark.kind is :mention(_))
    .map(mark => "{text[mark.start..mark.end]}")
}

test "mentions are only found if they're asked for" { expect marks_in("note 1[^a]") == "[^a]" }

test "mentions count wherever references do" {
  place = each("%", "a^[%]", "[^a]%[^b]", "`a`%", "<i>%</i>", "[%](/u)", "[%]", "\\é %", "a|%|b")
  expect mentions_in(place.replace("%", "n.1")) == ["n.1"]
  expect mentions_in("a\\(n 1) note\\\n2") == ["(n 1", "note\\\n2"]
}

test "what hides a reference hides a mention, and so does a label" {
  place = each("`%`", "<!-- % -->", "<a b=\"%\">", "<ab:%>", "[a](%)", "[a](/u \"%\")", "[^%]")
  expect mentions_in("[a]: /n.1\n{place.replace("%", "n.1")} n.2") == ["n.2"]
}

test "markup parts a mention" {
  expect mentions_in("note {each("<!-- -->", "[^a]", "^[", "| ", "`")}3").is_empty()
}

test "a defined link's name has no mentions" {
  link = each("[%]", "![%]", "[%][]", "[a][%]", "[a][%][map]", "[map][%]", "[%][^a]", "^[[%]]")
  name = each("see note 1", "See  NOTE\n1")
  expect mentions_in("n.2 {link.replace("%", name)} n.3") == ["n.2", "n.3"]
}

test "a link's text has, even if it reads like a name" {
  text = each("[%](/u)", "[%][map]", "[a][map][%][map]", "\\[%]", "^[%]", "[but %]", "[% [map]]")
  expect mentions_in(text.replace("%", "see note 1")) == ["note 1"]
}
