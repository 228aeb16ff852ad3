test "notes are numbered at their first use, and written once" {
  var numbering = Numbering()
  expect [7, 3, 7, 0].map(note => numbering.cite(note)) == [1, 2, 1, 3]
  expect numbering.next_to_write() == (1, 7) and numbering.next_to_write() == (2, 3)
  expect numbering.cite(7) == 1 and numbering.cite(9) == 4
  expect numbering.next_to_write() == (3, 0) and numbering.next_to_write() == (4, 9)
  expect numbering.next_to_write() is none
}

test "spare labels differ, even if case is ignored" {
  var labels = SpareLabels()
  expect ["a", "a-2", "A", "unused-a", "unused-b"].map(label => labels.make("unused-", label))
    == ["unused-a", "unused-a-2", "unused-A-3", "unused-a-4", "unused-b"]
}
