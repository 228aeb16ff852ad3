fn marks_in(text: Str) -> Text {
  scan(text).marks.map(mark => text[mark.start..mark.end]).join(" ")
}

test "references and inline notes are found in order" {
  expect marks_in("a[^1][^é] b^[c[^2] d^[e]] f") == "[^1] [^é] ^[ [^2] ^[ ] ]"
  expect marks_in("[a[^1]](b) [^2](c)") == "[^1] [^2]"
  expect marks_in("x^[^1]") == "[^1]"
}

test "an inline note ends at its own bracket" {
  expect scan("^[a [b](c) `]` \\] d] e]").marks[1] == Mark { kind: :close, start: 19, end: 20 }
  expect marks_in("^[never closed [^1]") == "[^1]"
}

test "escapes, code, HTML and addresses hide marks" {
  hidden = each(
    "\\[^1]",
    "\\^[a]",
    "`[^1]`",
    "``a ` [^1]``",
    "`a\n^[b]`",
    "<!-- [^1] -->",
    "<https://example.org/?q=[^1]>",
    "[a](b(c)?q=[^1])",
    "<input pattern=\"[^a-z]\">",
  )
  expect marks_in("{hidden} [^2]") == "[^2]"
}

test "what only looks like those hides nothing" {
  expect marks_in(
    each("\\\\[^1]", "`` [^1] `", "<!-- [^1]", "a <b [^1] > c", "<see:[^1] >", "[a](b [^1])")
  ) == "[^1]"
}

test "marks never overlap, and inline notes are balanced" (picks: List<u8>) {
  pieces = ["[", "]", "^", "[^a]", "`", "\\", "(", ")", "<", ">", "é", " "]
  text = picks.map(pick => pieces[Int(pick) % pieces.size]).join("")
  var end = 0, depth = 0
  for mark in scan(text).marks {
    expect end <= mark.start < mark.end <= text.size
    end = mark.end
    depth += match mark.kind {
      :open => 1
      :close => -1
      :reference => 0
    }

    expect depth >= 0
  }

  expect depth == 0
}
