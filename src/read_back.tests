import ./helpers { essay_of }

fn check_against(essay: Essay, document: Str, placement: Placement, unused_text: Text? = none) {
  check(Expected { essay, placement }, document, unused_text)
}

fn original() -> Essay {
  essay_of(["a[^x] b[^y] c[^x] d[^m]\n\n[^x]: X\n[^y]: X\n[^u]: U[^y]"])
}

const sound = "a[^1] b[^2] c[^1] d[^missing-m]\n\n[^1]: X\n\n[^2]: X\n\n[^unused-u]: U[^2]\n"

test "new labels aren't a difference" { check_against(original(), sound, :end) }

test "every other change is" {
  (part, by) = each(
    ("c[^1]", "c[^2]"),  // another note, though it has the same text
    ("[^2]", "[^1]"),    // two notes merged
    ("c[^1]", "c"),
    ("d[^missing-m]", "d[^missing-m][^1]"),
    ("[^missing-m]", "[^unused-u]"),
    ("[^missing-m]", "^[]"),
    ("[^1]: X", "[^1]: Y"),
    ("[^1]: X", ""),
    ("U[^2]", "U[^1]"),
    ("[^unused-u]: U[^2]", ""),
    ("[^1]: X", "[^1]: X\n[^extra]: E"),
    ("U[^2]\n", "U[^2]\n[^unused-extra]: E"),
    ("d[^missing-m]\n", "d[^missing-m]\ne\n"),
    (" b", " B"),
    (" b", "b"),
    (" b", "\n\nb"),
    (" b", " \\b"),
    ("a[^1]", "> a[^1]"),
  )
  expect check_against(original(), sound.replace(part, by), :end) fails Misread { .. }
}

test "the unused notes' own file has all of them, intact, and nothing else" {
  (text, notes, unused) =
    ("a[^1] b[^2] c[^1] d[^missing-m]\n", "\n[^1]: X\n\n[^2]: X\n", "[^unused-u]: U[^2]\n")
  check_against(original(), text + notes, :end, unused_text: unused)
  (document, file): (Text, Text) = each(
    (text + notes, ""),
    (sound, ""),
    (sound, unused),
    (text, notes + unused),
    (text + notes, unused.replace("U", "V")),
    (text + notes, unused.replace("2", "1")),
  )
  expect check_against(original(), document, :end, unused_text: file) fails Misread { .. }
}

test "the running text doesn't go into the unused notes' file" {
  expect check_against(essay_of(["a\n\nb"]), "a\n", :end, unused_text: "b\n") fails Misread { .. }
}

test "labels that lead to the right notes, but aren't the right labels" {
  document = each(
    sound.replace("[^2]", "[^3]"),  // a gap
    sound.replace("[^2]", "[^02]"),
    sound.replace("[^1]", "[^0]").replace("[^2]", "[^1]"),
    sound.replace("[^1]", "[^x]"),
    sound.replace("a[^1] b[^2] c[^1]", "a[^2] b[^1] c[^2]").replace("U[^2]", "U[^1]"),
    sound.replace("[^1]: X\n\n[^2]: X", "[^2]: X\n\n[^1]: X"),
    sound.replace("missing-m", "3"),
    sound.replace("unused-u", "3"),
  )
  expect check_against(original(), document, :end) fails Misread { .. }
}

test "first use is by position in the document, even for a note that a note cites" {
  before = essay_of(["a[^x]\n\n# B[^y]\n\n[^x]: X[^z]\n[^y]: Y\n[^z]: Z"])
  check_against(before, "a[^1]\n\n[^1]: X[^2]\n\n[^2]: Z\n\n# B[^3]\n\n[^3]: Y\n", :section)
  expect check_against(
    before,
    "a[^1]\n\n[^1]: X[^3]\n\n# B[^2]\n\n[^2]: Y\n\n[^3]: Z\n",
    :section,
  ) fails Misread { .. }
}

test "a note is inline only if that was asked for, and it had one paragraph and one reference" {
  check_against(essay_of(["a[^x]\n\n[^x]: b"]), "a^[b]\n", :inline)
  (source, document, placement): (Str, Str, Placement) = each(
    ("a[^x]\n\n[^x]: b", "a^[b]\n", :end),
    ("a[^x]\n\n[^x]: - b", "a^[- b]\n", :inline),
    ("a[^x][^x]\n\n[^x]: b", "a^[b]^[b]\n", :inline),
    ("a[^x][^x]\n\n[^x]: b", "a^[b][^1]\n\n[^1]: b\n", :inline),
  )
  expect check_against(essay_of([source]), document, placement) fails Misread { .. }
}

test "a note that stays a note keeps every byte, whether or not it's used" {
  start = each("a[^1]\n\n[^1]: ", "a\n\n[^unused-1]: ")
  note = "b \\*  \n    c\n\n    > d\n\n        e\n          f\n"
  check_against(essay_of([start + note]), start + note, :end)
  (part, by) = each(
    ("c\n\n", "c\n"),  // a paragraph break
    ("> ", ""),
    ("        e", "    e"),
    ("  f", "f"),
    ("*  ", "*"),  // a hard line break
    ("\\", ""),
    ("b ", "b\n    "),
  )
  expect check_against(
    essay_of([start + note]),
    start + note.replace(part, by),
    :end,
  ) fails Misread { .. }
}

test "a note that goes inline only has its lines joined" {
  before = essay_of(["a[^x]\n\n[^x]: 1 \n      b  c"])
  check_against(before, "a^[1 b  c]\n", :inline)
  text = each("1b  c", "1 b c", "1\nb  c", "1 b  c\nd", "1 > b  c", "\\1 b  c")
  expect check_against(before, "a^[{text}]\n", :inline) fails Misread { .. }
}

test "going inline can't lose a paragraph break or a hard line break" {
  var before = essay_of(["a[^x]\n\n[^x]: b{each("\n\n", "  \n", "\\\n")}    c"])
  before.notes[0].is_one_paragraph = true  // even if the reader was wrong
  expect check_against(
    before,
    "a^[b{each(" c", "  c", "\\ c", "  ", "\\")}]\n",
    :inline,
  ) fails Misread { .. }
}

test "a note that comes out of the text may gain a backslash where a block would begin" {
  before = essay_of(["a^[1990.\nb  \nc.]"])
  check_against(before, "a[^1]\n\n[^1]: 1990\\. b  \n    c.\n", :end)
  text =
    each("1990\\. b c.", "\\1990. b  \n    c.", "1990\\. b  \n    \\c.", "1990\\. b  \n    c\\.")
  expect check_against(before, "a[^1]\n\n[^1]: {text}\n", :end) fails Misread { .. }
}

test "a backslash may keep a line with a reference from defining a link, and unmake no definition" {
  before = essay_of(["[a]: b c\n\n[d]: /e\n[f]: g^[h i]\n\n[j]: k l"])
  document = "[a]: b c\n\n[d]: /e\n[f]\\: g[^1]\n\n[j]: k l\n\n[^1]: h i\n"
  check_against(before, document, :end)
  name = each("[a]", "[d]", "[j]")
  expect check_against(before, document.replace(name, "{name}\\"), :end) fails Misread { .. }
}

test "blank lines only change where a section ends" {
  before = essay_of(["a^[b]\n\n\n# C\n\n\nd"])
  check_against(before, "a[^1]\n\n[^1]: b\n\n# C\n\n\nd\n", :section)
  (document, placement): (Str, Placement) = each(
    ("a[^1]\n\n[^1]: b\n\n# C\n\nd\n", :section),
    ("a[^1]\n# C\n\n\nd\n\n[^1]: b\n", :section),
    ("a[^1]\n\n# C\n\n\nd\n\n[^1]: b\n", :end),
    ("a[^1]\n\n\n# C\n\n\nd\n\ne\n\n[^1]: b\n", :end),
  )
  expect check_against(before, document, placement) fails Misread { .. }
}

test "a note that was wrongly taken to be used, and so was never written, is missed" {
  var before = essay_of(["a\n\n[^x]: b"])
  before.notes[0].kind = :labeled
  expect check_against(before, "a\n", :end) fails Misread { near: "[^x]" }
}

fn check_with_mentions(source: Str, document: Str, fates: [Fate]) {
  search = MentionSearch { link_names: Set() }
  essay = essay_of([source], search)
  check(Expected { essay, placement: :end, search, fates }, document)
}

const mentioning = "[^2][^1] note 1; 3 n. 1; note 9.\n\n[^1]: a\n[^2]: nn. 1–2"
const renumbered = "[^1][^2] note 2; 3 n. 1; note 9.\n\n[^1]: nn. 1–2\n\n[^2]: a\n"
const listed: List<Fate> = [:renumbered("note 2"), :skipped, :lost, :unchanged]

test "a mention only changes as it's listed, and nothing changes around it" {
  check_with_mentions(mentioning, renumbered, listed)
  (part, by) = each(
    ("note 2", "note 1"),
    ("note 2", "Note 2"),
    ("note 2", "note 2a"),
    ("note 2", "note …"),
    ("note 2;", "note 2"),
    ("note 2;", "note 2\\;"),
    ("3 n. 1", "3 n. 2"),
    ("note 9", "note 2"),
    ("1–2", "1, 2"),
    ("1–2", "1"),
    ("[^2]: a", "[^2]: a note 1"),
  )
  expect check_with_mentions(mentioning, renumbered.replace(part, by), listed) fails Misread { .. }
}

test "a mention that isn't listed as skipped or lost has to name the same notes" {
  (first, third): (Fate, Fate) =
    each((:unchanged, :lost), (:renumbered("note 1"), :lost), (:lost, :unchanged))
  document = renumbered.replace("note 2", "note 1")
  check_with_mentions(mentioning, document, [:lost, :skipped, :lost, :unchanged])
  expect check_with_mentions(mentioning, document, [
    first,
    :skipped,
    third,
    :unchanged,
  ]) fails Misread { .. }
}
