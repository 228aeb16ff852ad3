import ./helpers { essay_of, tidied }

fn at_end(texts: [Str]) -> Text { write(essay_of(texts), Layout {}).text }

fn by_section(texts: [Str], section_level: HeadingLevel = 6) -> Text {
  write(essay_of(texts), Layout { placement: :section, section_level }).text
}

test "notes are renumbered across files" {
  expect at_end(["a[^z] b^[inline] c[^z]\n\n[^z]: Z", "[^z]: other\n\nd[^z]"])
    == "a[^1] b[^2] c[^1]\n\nd[^3]\n\n[^1]: Z\n\n[^2]: inline\n\n[^3]: other\n"
}

test "notes that only notes cite come after the others, even in a cycle" {
  expect at_end(["a[^x] b[^y]\n\n[^z]: Z[^x][^z]\n[^x]: X[^z]\n[^y]: Y"])
    == "a[^1] b[^2]\n\n[^1]: X[^3]\n\n[^2]: Y\n\n[^3]: Z[^1][^3]\n"
}

test "a reference with no note isn't captured by a new number, or by another file's note" {
  expect at_end(["a[^1] b[^x]\n\n[^x]: X", "c[^1]", "[^1]: U"])
    == "a[^missing-1] b[^1]\n\nc[^missing-1-2]\n\n[^1]: X\n\n<!-- Unused notes -->\n\n[^unused-1]: U\n"
}

test "an unused note is intact, and its references still lead to the same notes" {
  expect at_end(["[^u]: a[^x]  \n    b^[c\n    d]\n\n        code[^x]\n\ne[^x]\n\n[^x]: X"])
    == "e[^1]\n\n[^1]: X\n\n<!-- Unused notes -->\n\n"
      + "[^unused-u]: a[^1]  \n    b^[c\n    d]\n\n        code[^x]\n"
}

test "a note may be empty, or begin with code" {
  expect at_end(["[^a][^b]\n\n[^a]:\n\n[^b]:\n        code"])
    == "[^1][^2]\n\n[^1]:\n\n[^2]:\n        code\n"
}

test "moving a note doesn't make new Markdown" {
  expect at_end(["> ^[1990. a]: b"]) == "> [^1]\\: b\n\n[^1]: 1990\\. a\n"
}

test "an inline note that begins a list item doesn't become a second note" {
  expect tidied("* ^[a]: b") == "* [^1]\\: b\n\n[^1]: a\n"
}

test "an inline note before a parenthesis doesn't become a link" {
  expect tidied("a^[b](1990)") == "a[^1]\\(1990)\n\n[^1]: b\n"
}

test "nothing comes of nothing" { expect at_end(["", "\n"]) == "" }

test "a note ends the section that first cites it, with the notes that it cites" {
  expect by_section(["a[^x]\n# B[^y]\n\nb[^x]\n\nC\n-\nc\n# D\n\n[^x]: X[^z]\n[^y]: Y\n[^z]: Z"])
    == "a[^1]\n\n[^1]: X[^2]\n\n[^2]: Z\n\n# B[^3]\n\nb[^1]\n\n[^3]: Y\n\nC\n-\nc\n# D\n"
}

test "a section runs on through deeper headings, and into the next file" {
  expect by_section(["# A^[a]\n\n## B^[b]", "c^[c]\n\n# D^[d]"], section_level: 1)
    == "# A[^1]\n\n## B[^2]\n\nc[^3]\n\n[^1]: a\n\n[^2]: b\n\n[^3]: c\n\n# D[^4]\n\n[^4]: d\n"
}

test "inline notes take no number, and the others go to the end" {
  text = "> a[^x] b[^y] c[^y] d^[D]\n\n[^x]: X\n    again[^z]\n[^y]: Y\n[^z]: Z"
  expect write(essay_of([text]), Layout { placement: :inline }).text
    == "> a^[X again[^1]] b[^2] c[^2] d^[D]\n\n[^1]: Z\n\n[^2]: Y\n"
}

test "a tab after a label keeps its width" {
  expect at_end(["a[^xyz]\n\n[^xyz]: -\tb"]) == "a[^1]\n\n[^1]: -   b\n"
  expect at_end(["a[^xyz]\n\n[^xyz]:\n\t-\tb"]) == "a[^1]\n\n[^1]:\n    -\tb\n"
  expect at_end(["[^1]\n[^1]:\n    : \t[^1]"]) == "[^1]\n\n[^1]:\n    : \t[^1]\n"
}

test "a tab keeps its width when its note leaves a quote" {
  expect at_end(["a[^x]\n\n> [^x]: b\n>\n>     \tprose"]) == "a[^1]\n\n[^1]: b\n\n      prose\n"
}

test "a tab in a comment or in fenced code stays a tab" {
  expect at_end(["a[^x]\n\n[^x]: <!-- b\tc -->"]) == "a[^1]\n\n[^1]: <!-- b\tc -->\n"
  expect at_end(["a[^x]\n\n> [^x]: ~~~\n>     \tcode\n>     \t~~~"])
    == "a[^1]\n\n[^1]: ~~~\n    \tcode\n      ~~~\n"
}

test "one blank line comes before a section's notes" {
  expect by_section(["a^[b]  \n\n \n\n# C"]) == "a[^1]  \n\n[^1]: b\n\n# C\n"
}
