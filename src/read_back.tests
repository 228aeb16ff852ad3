fn original() -> Essay {
  essay.join([draft.read("a[^x] b[^y] c[^x] d[^m]\n\n[^x]: X\n[^y]: X\n[^u]: U[^y]")])
}

const sound = "a[^1] b[^2] c[^1] d[^gone]\n\n[^1]: X\n\n[^2]: X\n\n[^spare]: U[^2]\n"

test "new labels and spacing aren't a difference" { check(original(), sound) }

test "every other change is" {
  (part, by) = each(
    ("c[^1]", "c[^2]"),  // another note, though it has the same text
    ("[^2]", "[^1]"),    // two notes merged
    ("c[^1]", "c"),
    ("d[^gone]", "d[^gone][^1]"),
    ("[^gone]", "[^spare]"),
    ("[^gone]", "^[]"),
    ("[^1]: X", "[^1]: Y"),
    ("[^1]: X", ""),
    ("U[^2]", "U[^1]"),
    ("[^spare]: U[^2]", ""),
    ("[^1]: X", "[^1]: X\n[^extra]: E"),
    (" b", " B"),
  )
  expect check(original(), sound.replace(part, by)) fails Misread { .. }
}
