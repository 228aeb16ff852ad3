fn report_on(texts: [Str], placement: writer.Placement = :end) -> List<Text> {
  names: List<Text> = ["a", "b"]
  drafts = texts.map(text => draft.read(text))
  joined = essay.join(drafts)
  document = writer.write(joined, writer.Layout { placement })
  findings(names, drafts, joined, document).map(finding => finding.line(names))
}

test "a sound essay has no findings, though two files share a label" {
  expect report_on(["x[^1]\n\n[^1]: one", "y[^1]\n\n[^1]: two"]).is_empty()
}

test "missing and unused notes are listed in the sources' order" {
  expect report_on(["[^u]: one[^q]\n\nx\ny[^q][^v]", "[^V]: two"]) == [
    "a:1: missing note: [^q] (now [^missing-q]) has no note in this file",
    "a:1: unused note: [^u] (now [^unused-u]) is set aside",
    "a:4: missing note: [^q] (now [^missing-q]) has no note in this file",
    "a:4: missing note: [^v] (now [^missing-v]) has no note in this file, though an unused one at b:1 has that label",
    "b:1: unused note: [^V] (now [^unused-V]) is set aside",
  ]
}

test "a label that's repeated in one file" {
  expect report_on(["x[^1]\n\n[^1]: one\n\ny[^1]\n\n[^1]: two"])
    == ["a:7: repeated label: [^1] (now [^2]) has the same label as the note at a:3"]
}

test "a code block that hides the notes" {
  expect report_on(["x\n\n```\n\n[^1]: one"])
    == ["a:3: unclosed block: the rest of the file is in it, so ``` was added at the end"]
}

test "each note that couldn't go inline has its reason" {
  expect report_on(["x[^a][^a] y^[one^[two]]\n\n[^a]: three"], :inline) == [
    "a:1: not inline: the inline note (now [^2]) is cited by another note",
    "a:3: not inline: [^a] (now [^1]) has more than one reference",
  ]
}

test "a likely duplicate names the earlier note" {
  expect report_on(["x^[Smith, p. 4.]", "y[^s]\n\n[^s]: Smith p 4"])
    == ["b:3: likely duplicate: [^s] (now [^2]) reads like the inline note (now [^1]) at a:1"]
}
