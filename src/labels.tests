fn labels_of(notes: [(Text, Int)]) -> Labels {
  var labels = Labels()
  for (label, stretch) in notes { labels.add(label, stretch) }
  labels
}

test "case only matters if both labels are there" {
  labels = labels_of([("Été", 0), ("a", 0), ("A", 0)])
  expect labels.find("été", 0) == 0
  expect labels.find("a", 0) == 1 and labels.find("A", 0) == 2
  expect labels.find("ete", 0) is none
}

test "a repeated label leads to the next note that has it, or else the last" {
  labels = labels_of([("1", 0), ("1", 2), ("1", 2), ("1", 3)])
  expect [0, 1, 2, 3, 4].map(stretch => labels.find("1", stretch) else -1) == [0, 1, 1, 3, 3]
}
