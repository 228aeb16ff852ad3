test "lines are joined, and hard breaks are kept" {
  expect unwrapped(" a \n   b  \nc\\\nd\\\\\ne ") == "a b  \nc\\\nd\\\\ e"
}

test "an inline note stays one paragraph when it stands alone" {
  expect standalone("1990. A year") == "1990\\. A year"
  expect standalone("# of items  \n===") == "\\# of items  \n\\==="
  expect standalone("- 5\n- 6") == "\\- 5 - 6"
  expect standalone("<pre> is a tag") == "\\<pre> is a tag"
  expect standalone("<!-- a --> b") == "<!-- a --> b"
  expect standalone("*a* <!-- b -->") == "*a* <!-- b -->"
}
