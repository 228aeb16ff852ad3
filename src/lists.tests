// Tests that a list still ends where it did, once a note is cut out or the files are joined.
import random
import ./helpers { indented, tidied, tidied_files }

test "an item that begins with a note keeps the rest of its text" {
  (start, margin) = each(("", ""), ("> ", "> "), ("- b\n\n  ", "  "))
  (rest, kept) =
    each(("  c[^x]", "\n  c[^1]"), ("    c[^x]", "\n    c[^1]"), ("c[^x]", "\n\nc[^1]"))
  source = "-\n  [^x]: n\n\n{rest}".replace("\n", "\n{margin}")
  lines = "-{kept}".lines().map(line => "{margin}{line}".trim_end() + "\n").join("")
  expect tidied("{start}{source}") == "{start}{lines[margin.size..]}\n[^1]: n\n"
}

test "nothing is added to end an empty item, since a blank line does" {
  expect tidied("a^[n]\n\n-\n\n  # b", :section) == "a[^1]\n\n-\n\n[^1]: n\n\n  # b\n"
  expect tidied("-\n[^x]: n\n\n  b[^x]") == "-\n\n  b[^1]\n\n[^1]: n\n"
}

test "notes can go between a list and a heading that's indented, but not enough to be in it" {
  expect tidied("^[a]\n\n- \n # ", :section) == "[^1]\n\n- \n\n[^1]: a\n\n # \n"
  expect tidied("1. a^[b]\n  # C", :section) == "1. a[^1]\n\n[^1]: b\n\n  # C\n"
}

const first_lists: List<Text> = [
  "1. a", "7. a\n8. a\na", "1. a\n   - a", "1. > a", "1. a\n2.", "1) a", "- a",
]

const second_lists: List<Text> = [
  "1. b", "01. b", "1. - b", "1.", "1) b", "2. b", "0. b", "11. b", "- b",
]

// Whether the second list begins at 1, and would go on from the first.
fn must_be_parted(first: Str, second: Str) -> Bool {
  (number, marker) = (second.trim_start_chars("0").first_bytes(2), first[1..2])
  number == "1{marker}" and marker is "." | ")"
}

test "a comment parts just the numbered lists that would lose their 1, wherever they are" (
  seed: u32,
) {
  var rng = random.new(seed)
  first = first_lists[rng.below(first_lists.size)]
  second = second_lists[rng.below(second_lists.size)]
  (start, margin) =
    [("", ""), ("> c\n", "> "), ("- c\n", "  "), ("[^1]: c\n", "    ")][rng.below(4)]
  note = ["\n[^x]: n\n", "\n\n[^x]: 1. n\n\n", "\n\n> [^x]: n\n\n"][rng.below(3)]
  ender = if must_be_parted(first, second) { "<!-- -->\n\n" } else { "" }
  head = "z[^1][^x]\n\n{if start.has('^') { "" } else { "[^1]: c\n\n" }}{start}"
  document = tidied(head + indented("\n{first}{note}{second}", margin))
  expect document.contains(start + indented("\n{first}\n\n{ender}{second}", margin))
  expect tidied(document) == document
}

test "a comment parts just those lists where two files join" {
  first = first_lists[each(0..first_lists.size)]
  second = each("", " ") + second_lists[each(0..second_lists.size)]
  ender = if must_be_parted(first, second.trim()) { "<!-- -->\n\n" } else { "" }
  document = tidied_files([first, "", "[^x]: n\n\n{second}"])
  expect document.starts_with("{first}\n\n{ender}{second}\n")
}

test "no comment goes into one list, or between lists that stay apart without it" {
  text = each(
    "1. a\n\n   [^x]: n\n\n1. b",
    "1. a\n\n1. b\n\n[^x]: n",
    "1. a\n\nc\n\n[^x]: n\n\n1. b",
    "- 1. a\n\n[^x]: n\n\n1. b",
    "- 1. a\n\n[^x]: n\n\n- 1. b",
    "1. a\n\n[^x]: n\n\n> 1. b",
    "> 1. a\n\n> [^x]: n\n>\n> 1. b",
  )
  expect not tidied("z[^x]\n\n{text}").contains("<!--")
}

test "lists stay apart when the marker of unused notes between them is dropped" {
  expect tidied("1. a\n\n<!-- Unused notes -->\n\n1. b") == "1. a\n\n<!-- -->\n\n1. b\n"
}

test "numbered lists stay apart when a note or the end of a file was between them" {
  first = "1. Row[^x]\n\n[^x]: By oar.\n\n2. Land[^y]\n\n[^y]: At dusk.\n\n1. Again\n"
  expect tidied_files([first, "1. Last\n"])
    == "1. Row[^1]\n\n2. Land[^2]\n\n<!-- -->\n\n1. Again\n\n<!-- -->\n\n1. Last\n\n"
      + "[^1]: By oar.\n\n[^2]: At dusk.\n"
}
