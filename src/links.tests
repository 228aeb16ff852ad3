import random
import ./helpers { outcome_of, pick, tidied, tidied_files }
import ./read_back
import ./tidy { Settings, Source }
import ./writer { Layout, Placement }

// Each row has the ways to write one name, or one address.
const names: List<List<Text>> = [
  ["1"],
  ["old map", "Old  MAP", " old\tmap ", "old\nmap"],
  ["oldmap"],
  ["Straße", "STRASSE"],
]

const addresses: List<List<Text>> = [["/a", "</a>"], ["/A"], ["/a/"], ["<>"], ["</a b>"]]

// Where a definition may be written, at the `%`, and the margin of its later lines.
table Setting  | template: Str        | margin: Str | defines: Bool {
  paragraph    | "%"                  | ""          | true
  indented     | "   %"               | " "         | true
  second       | "[other]:\n/u\n%"    | ""          | true
  above_prose  | "%\nprose"           | ""          | true
  below_title  | "# title\n%"         | ""          | true
  quote        | "> %"                | "> "        | true
  list         | "- a\n- %"           | "  "        | true
  note         | "[^n]: %"            | "    "      | true
  deep_in_note | "[^n]: a\n\n    > %" | "    > "    | true
  below_prose  | "prose\n%"           | ""          | false
  row          | "a | b\n-|-\n%"      | ""          | false
  fenced_code  | "~~~\n%\n~~~"        | ""          | false
  code         | "prose\n\n    %"     | "    "      | false
  code_span    | "`\n%\n`"            | ""          | false
  comment      | "<!--\n\n%\n\n-->"   | ""          | false
  on_comment   | "<!-- a -->%"        | ""          | false
}

test "just the definitions that differ from the first of their name are listed" (
  seed: u32,
  layout: Layout,
  renumbers_mentions: Bool,
) {
  var rng = random.new(seed), sources = List<Source>(), expected = List<Text>()
  var firsts = Map<Int, (Int, Text)>()
  for file in 0..3 {
    var text = ""
    for _ in 0..rng.below(5) {
      setting = Setting.all[rng.below(Setting.all.size)]
      name = rng.below(names.size)
      address = rng.below(addresses.size)
      spelled = pick(edit rng, names[name])
      gap = pick(edit rng, [" ", "", "\n"])
      written = pick(edit rng, addresses[address])
      title = pick(edit rng, ["", " \"a\"", "\n(b)"])
      line_number = "{text}{setting.template.cut('%').0}".count("\n") + 1
      definition = "[{spelled}]:{gap}{written}{title}".replace("\n", "\n{setting.margin}")
      text.add(setting.template.replace("%", definition).replace("^n", "^{line_number}") + "\n\n")
      if not setting.defines { continue }
      place = "{file}.md:{line_number}"
      (first_address, first_place) = copy firsts.get_or_insert(name, (address, place))
      if address == first_address { continue }
      shown = spelled.replace("\n", " ")
      expected.push("{place}: repeated link: [{shown}] has another address at {first_place}")
    }

    sources.push(Source { name: "{file}.md", text })
  }

  // A `[name]` that defines nothing may be a link, and then an unused note can't take its address.
  settings = Settings { layout: Layout { ..layout, unused_file: none }, renumbers_mentions }
  outcome = tidy.tidy(sources, settings)
  listed = outcome.report.filter(line => line.split_text(": ").get(1) == "repeated link")
  expect listed == expected
  expect outcome.has_faults == not expected.is_empty()
}

test "the address of a link with a title, or of a link's definition, is left alone" {
  text = "[a](https://example.org/?q=[^a-z] \"Search\")\n\n[b]: https://example.org/?q=[^0-9]\n"
  expect tidied(text) == text
}

test "a line of dialogue doesn't become a link's definition" {
  expect tidied(
    "[Smith]: Yes^[a note]\n\n[Jones]: No, never.^[with feeling][sic]\n\n[r]: /u^[one more]\n"
  )
    == "[Smith]\\: Yes[^1]\n\n[Jones]: No, never.[^2][sic]\n\n[r]\\: /u[^3]\n\n"
      + "[^1]: a note\n\n[^2]: with feeling\n\n[^3]: one more\n"
}

// Prose with an inline note at the `%`. There's a `~` where it needs a backslash, if the note
// leaves.
const dialogue: List<Text> = [
  "[S]~: Yes%",
  "[S]~:%",
  "[S]~: /u%.  ",
  "[S]~: Yes% \"title\"",
  "[S]~:\nYes%",
  "[S\nT]~: Yes%\nmore",
  "[S\\]]~: Yes%",
  "[`S`]~: Yes%",
  "[a]: /b\n[S]~: Yes%",
  "[S]~: Yes%\n[T]: No%",
  "[S]~: Yes%\n[a]: /b",
  "[S]~: /u%\n===\n[T]~: No%",
  "[S]: Yes indeed%",
  "[S]: Yes %",
  "[S]: Yes% no",
  "[S]: (Yes%",
  "[S]: <Yes%",
  "[S]: Yes% \"title\" no",
  "[S] : Yes%",
  "[ ]: Yes%",
  "[S[T]]: Yes%",
  "a\n[S]: Yes%",
  "[a]: /b\n===\n[S]: Yes%",
  "# [S]: Yes%",
]

test "a line gains a backslash just where it would become a link's definition" {
  template = dialogue[each(0..dialogue.size)]
  (start, margin) = each(("", ""), ("> ", "> "), ("1. ", "   "), ("z[^1][^1]\n\n[^1]: ", "    "))
  in_place = start + template.replace("\n", "\n{margin}")
  source = in_place.replace("~", "").replace("%", "^[a note]")
  var expected = ""
  number = if start.has('^') { 1 } else { 0 }
  for index, part in in_place.replace("~", "\\").split('%').list() {
    expected.add(if index == 0 { "{part}" } else { "[^{number + index}]{part}" })
  }

  document = tidied(source, each(:end, :section))
  expect document.starts_with("{expected}\n\n")
  expect tidied(document, :end) == document
  if not start.has('^') { expect tidied(source, :inline) == "{source}\n" }
}

test "so does a line whose note stays inline, and loses its spaces" {
  expect tidied("[S]: Yes^[ a ]", :inline) == "[S]\\: Yes^[a]\n"
  expect tidied("[S]: Yes^[a^[b c]]", :inline) == "[S]\\: Yes^[a[^1]]\n\n[^1]: b c\n"
  expect tidied("[S]: Yes^[a]", :inline) == "[S]: Yes^[a]\n"
}

test "so does an inline note's own text, whatever its name is made of" {
  expect tidied("a^[[`S`]: Yes]", :end) == "a[^1]\n\n[^1]: [`S`]\\: Yes\n"
}

test "an inline note's text doesn't become a link's definition" {
  expect tidied("a^[[Smith]: 1990]") == "a[^1]\n\n[^1]: [Smith]\\: 1990\n"
}

test "a line that would become the title of the definition above it is refused" {
  expect tidied("[a]: /b\n'Yes^[it's so]'", :end) fails read_back.Misread { .. }
}

// Whether the sources are refused. If they are, the message has to quote the name.
fn is_refused(texts: [Text], placement: Placement) -> Bool {
  _ = tidied_files(texts, placement) catch e {
    expect e.near.contains("][")
    return true
  }

  false
}

test "a note is refused just where its new reference would be the text of a link" (seed: u32) {
  var rng = random.new(seed)
  placement = Placement.all[rng.below(Placement.all.size)]
  (start, margin) =
    [("", ""), ("> ", "> "), ("- ", "  "), ("z[^1][^1]\n\n[^1]: ", "    ")][rng.below(4)]
  name = rng.below(names.size)
  gap = pick(edit rng, ["", "", "", " ", "\n", "\\"])
  cited = "a^[b]{gap}[{pick(edit rng, names[name])}]{pick(edit rng, ["", "(c)", "[c]"])}"
  text = start + cited.replace("\n", "\n{margin}")

  setting = Setting.all[rng.below(Setting.all.size)]
  defined = if rng.below(3) == 0 { rng.below(names.size) } else { name }
  definition = "[{pick(edit rng, names[defined])}]: /u".replace("\n", "\n{setting.margin}")
  other = setting.template.replace("%", definition)
  files: List<List<Text>> = [[text, other], [other, text], ["{text}\n\nz\n\n{other}"]]

  stays_inline = placement is :inline and not start.has('^')
  expect is_refused(files[rng.below(3)], placement)
    == (gap == "" and setting.defines and defined == name and not stays_inline)
}

test "a labeled reference is refused only if another file's definition would make it a link" {
  text = "a[^x][b]\n\n[^x]: n"
  expect is_refused([text, "[b]: /u"], :end)
  expect not is_refused([text, "[b]: /u"], :inline)
  expect not is_refused(["{text}\n\n[b]: /u", "[b]: /u"], :end)
}

test "an inline note in an unused note stays as it is, whatever follows it" {
  expect not is_refused(["[^x]: a^[n][b]\n\n[b]: /u"], each(Placement.all))
}

// The quote that the text is refused with, if its unused notes are to have their own file.
fn refusal_apart(text: Text, placement: Placement) -> Text? {
  _ = tidied(text, placement)
  _ = outcome_of([text], Layout { placement, unused_file: "cut.md" }) catch e { return e.near }
  none
}

const cut_definition = "\n\n[other]: /o\n\n[^cut]: See [old map].\n\n    [old map]: /u\n"

test "the unused notes can't take away the only definition of a link that the document uses" {
  link = each("[%]", "![%]", "[%][]", "[a][%]", "[other][%]")
  place = each("%", "# %", "> a\n> %", "a | b\n-|-\n% | c", "a^[%]", "a[^x]\n\n[^x]: %")
  text = place.replace("%", link.replace("%", "Old  Map")) + cut_definition
  placement = each(Placement.all)
  expect refusal_apart(text, placement) == "[Old  Map]"
  expect refusal_apart("[OLD MAP]: /u\n\n{text}", placement) is none
}

test "a line that only looks like another definition is such a link" {
  expect refusal_apart("a\n[old map]: /prose{cut_definition}", :end) == "[old map]"
}

test "they can take away a definition that the document doesn't use" {
  text =
    each("a", "[%s]", "[%](/u)", "[%][other]", "\\[%]", "^[%]", "`[%]`", "    [%]", "<!-- [%] -->")
  expect refusal_apart(text.replace("%", "old map") + cut_definition, each(Placement.all)) is none
}
