fn notes_of(notes: [(Text, Int)]) -> List<LabeledNote> {
  notes.map(((label, stretch)) => {
    LabeledNote {
      label,
      spot: draft.Spot { line_number: 1, stretch },
      tokens: [],
      is_one_paragraph: false,
    }
  })
}

test "case only matters if both labels are there" {
  notes = notes_of([("Été", 0), ("a", 0), ("A", 0)])
  labels = Labels(notes)
  expect labels.find("été", 0) == 0
  expect labels.find("a", 0) == 1 and labels.find("A", 0) == 2
  expect labels.find("ete", 0) is none
}

test "a repeated label leads to the next note that has it, or else the last" {
  notes = notes_of([("1", 0), ("1", 2), ("1", 2), ("1", 3)])
  labels = Labels(notes)
  expect [0, 1, 2, 3, 4].map(stretch => labels.find("1", stretch) else -1) == [0, 1, 1, 3, 3]
}
