import ./helpers { essay_of }

fn duplicates_among(notes: [Text]) -> List<(Int, Int)> {
  var text = ""
  for index, note in notes { text.add("[^{index}]: {note}\n") }
  find(essay_of([text])).map(pair => (Int(pair.note), Int(pair.original)))
}

test "case, punctuation, spacing and a changed word don't hide a duplicate" {
  expect duplicates_among(["Émile, *Rivers*, p. 4.", "other", "ÉMILE “Rivers”\n    p 4"])
    == [(2, 0)]
  expect duplicates_among(["The tide turns at noon", "The tide turned at noon"]) == [(1, 0)]
}

test "these aren't duplicates" {
  expect duplicates_among(["Jo Smith, A Long History, p. 4", "Jo Smith, A Long History, p. 5"])
    .is_empty()
  expect duplicates_among(["Ibid.", "Ibid.", "", ""]).is_empty()
  expect duplicates_among(["See[^2]", "See[^3]", "one", "two"]).is_empty()
  expect duplicates_among(["The tide turns at noon", "The tide turned at dusk"]).is_empty()
}

// Each bit of a mask puts one word in a note.
test "the index finds what comparing every pair does" (masks: List<u16>) {
  words: List<Text> = ["a", "b", "c", "d", "e", "f", "g", "h", "i", "j", "7"]
  var notes = List<List<Text>>()
  for mask in masks {
    notes.push(words.filter(word => (Int(mask) >> (words.find(word) else 0)) % 2 == 0))
  }

  var originals = List<Int>(), expected = List<(Int, Int)>()
  for index, note in notes {
    alike = originals.filter(other => {
      shared_count = note.count(word => notes[other].has(word))
      shared_count > 0
        and note.has("7") == notes[other].has("7")
        and shared_count * 5 >= 4 * max(note.size, notes[other].size)
    })

    if alike.is_empty() { originals.push(index) } else { expected.push((index, alike[0])) }
  }

  expect duplicates_among(notes.map(note => note.join(" "))) == expected
}
