// Holds the reader and the writer to CommonMark's rules, one kind of markup at a time. The
// read-back can't, since it would misread the document just as the source was misread.
import random
import ./helpers { indented, outcome_of, pick, tidied, tidied_files }
import ./writer { Layout, Placement }

fn draw(edit rng: random.Rng, scraps: [Text], max_count: Int) -> Text {
  List.filled_by(rng.below(max_count + 1), _ => pick(edit rng, scraps)).join("")
}

test "a table's cells are tidied as if each were a paragraph" (seed: u32) {
  var rng = random.new(seed), cells = List<Text>()
  brackets: List<Text> = ["^[", "[", "]", "^[n]", "[^a]", " x", "\\|"]
  for index in 0..7 {
    // Readers disagree on whether code can hide a `|`, so a row has only one cell with code.
    scraps = if index % 2 == 0 { brackets + ["`", "<!--", "-->"] } else { copy brackets }
    cells.push("x {draw(edit rng, scraps, 3)}")
  }

  // The last is a line of prose just above the table.
  ordered = [copy cells[6]] + cells[..6]
  paragraphs = tidied("{ordered.join("\n\n")}\n\n[^a]: A").split_text("\n\n").map(text => "{text}")
  expect tidied(as_table(ordered + ["[^a]: A"])) == as_table(paragraphs)
}

// Makes a line of prose and a table of the first seven paragraphs.
fn as_table(paragraphs: [Text]) -> Text {
  rows = paragraphs[1..7].chunks(2).map(cells => "| {cells.join(" | ")} |")
  lines = [copy paragraphs[0], copy rows[0], "|-|-|"] + rows[1..]
  ([lines.join("\n")] + paragraphs[7..]).join("\n\n")
}

test "a table's rows aren't joined into a note" {
  keys = "| Key | Name |\n|-|-|\n| ^[ | ESC |\n| ^] | GS |\n"
  expect tidied(keys) == keys
}

test "backticks in two rows don't hide the reference between them" {
  expect tidied("| ` | a[^2] |\n|-|-|\n| ` | b |\n\nc[^1][^3]\n\n[^1]: C\n[^2]: A\n[^3]: D")
    == "| ` | a[^1] |\n|-|-|\n| ` | b |\n\nc[^2][^3]\n\n[^1]: A\n\n[^2]: C\n\n[^3]: D\n"
}

// Every kind of block that can interrupt a paragraph in CommonMark, with all six kinds of HTML.
const blocks: List<Text> = [
  "# b",
  "***",
  "> b",
  "- b",
  "1. b",
  "~~~\nb\n~~~",
  "<pre>b</pre>",
  "<textarea>\nb\n</textarea>",
  "<!-- b -->",
  "<?b?>",
  "<!DOCTYPE b>",
  "<![CDATA[b]]>",
  "<div>",
  "</DIV>",
  "<hr/>",
  "<p>b</p>",
  "<table class=\"b\">",
  "<figure\nid=\"b\">",
  "   <h2>b</h2>",
]

test "a block that ends a paragraph ends a note too, and stays where it is" {
  block = blocks[each(0..blocks.size)]
  (note, text) = each(("n", "n"), ("n\no", "n\n    o"), ("- n", "- n"), ("> n", "> n"))
  expect tidied("a[^x]\n\n[^x]: {note}\n{block}") == "a[^1]\n\n{block}\n\n[^1]: {text}\n"
}

test "a note that holds such a block doesn't go inline" {
  block = blocks[each(0..blocks.size)].trim_start().replace("\n", "\n    ")
  text = "a[^1]\n\n[^1]: {each("", "n\n    ")}{block}\n"
  expect tidied(text, :inline) == text
}

test "other HTML is part of the note's paragraph" {
  line = each("<i>b</i>", "<br>", "<divide>", "<p:b>", "<http://b>", "< div>", "<!>")
  expect tidied("a[^x]\n\n[^x]: n\n{line}", :inline) == "a^[n {line.trim()}]\n"
}

test "a note doesn't take along the colons that close a box" {
  boxed = "Boxed.\n\n    ::: small\n    Inside.\n    :::\n"
  expect tidied("::: box\nHidden[^b]\n\n[^b]: hb\n:::\n\nAfter.[^c]\n\n[^c]: {boxed}")
    == "::: box\nHidden[^1]\n\n:::\n\nAfter.[^2]\n\n[^1]: hb\n\n[^2]: {boxed}"
}

const box_fences: List<Text> = [":::", "::::::", "::: b", ":::b", "::: \{.b} :::", "::: "]

test "a box's fence ends a note and stays where it is, wherever the note is" {
  fence = each("", " ") + box_fences[each(0..box_fences.size)]
  (start, margin) = each(("", ""), ("> ", "> "), ("- ", "  "))
  note = each("n", "n\n    o", "- n", "> n", "n | o\n    -|-")
  in_place = "[^x]: {note}\n{fence}\nz".replace("\n", "\n{margin}")

  // In a list, any line with extra indentation is kept apart from what was above the note.
  ender = if start == "- " and fence.starts_with(" ") { "  <!-- -->\n\n" } else { "" }
  expect tidied("{start}a[^x]\n{margin}{in_place}")
    == "{start}a[^1]\n{margin.trim_end()}\n{ender}{margin}{fence}\n{margin}z\n\n[^1]: {note}\n"
}

test "a fence that's indented with a note belongs to it, and not to a note inside it" {
  fence = box_fences[each(0..box_fences.size)]
  expect tidied("a[^x]\n\n[^x]: n\n{each("    ", "\t")}{fence}")
    == "a[^1]\n\n[^1]: n\n    {fence}\n"
  expect tidied("a[^x]\n\n[^x]: n[^y]\n    [^y]: o\n    {fence}")
    == "a[^1]\n\n[^1]: n[^2]\n\n    {fence}\n\n[^2]: o\n"
}

test "other colons are part of the note's paragraph" {
  line = each("::", ":: :", "b :::", "\\:::")
  expect tidied("a[^x]\n\n[^x]: n\n{line}", :inline) == "a^[n {line}]\n"
}

test "a note isn't cut in two where it's wrapped before a colon" {
  text = "The ferry ran.[^b] It sank.^[Febvre, Paris\n: Michel, 1942.]\n\n"
    + "[^b]: Braudel, La Méditerranée, Paris\n: Colin, 1949.\n\n"
    + "Ferry\n: A flat boat.\n\n    It had one oar.[^oar]\n\n[^oar]: Or a pole.\n"
  expect tidied(text)
    == "The ferry ran.[^1] It sank.[^2]\n\nFerry\n: A flat boat.\n\n    It had one oar.[^3]\n\n"
      + "[^1]: Braudel, La Méditerranée, Paris\n    : Colin, 1949.\n\n"
      + "[^2]: Febvre, Paris : Michel, 1942.\n\n[^3]: Or a pole.\n"
}

// In CommonMark, none of these begins a block in the middle of a paragraph.
const wrapped_words: List<Text> = [
  ": b", ": b", ":\tb", ":  b", ":b", ":", "::", "; b", "~ b", "| b", "= b", "-b", "#b", "é",
]

// Where some text can be, and the margin of its later lines.
const places: List<(Text, Text)> = [
  ("", ""),
  ("> ", "> "),
  ("- ", "  "),
  ("t\n: ", "  "),
  ("---\nk: |\n    ", "    "),
]

fn in_place(text: Str, start: Str, margin: Str) -> Text {
  closer = if start.starts_with("---") { "---\n" } else { "" }
  start + indented(text, margin)[margin.size..] + closer
}

test "a wrapped note moves just as it does if its lines are indented" (
  seed: u32,
  layout: Layout,
  renumbers_mentions: Bool,
) {
  var rng = random.new(seed)
  (start, margin) = places[rng.below(places.size)]
  lines = draw(edit rng, wrapped_words.map(word => "\n%{word}"), 4)
  later = ["", "\n\n    c[^y]"][rng.below(2)]
  text = "a{["", "[^x]"][rng.below(2)]}\n\n[^x]: n{lines}{later}\n\nz\n\n[^y]: o"
  [wrapped, in_full] = ["", "    "].map(indent => {
    outcome_of([in_place(text.replace("%", indent), start, margin)], layout, renumbers_mentions)
  }) else panic("there are two")

  expect wrapped == in_full
}

test "a wrapped inline note moves just as it does if it's on one line" (
  seed: u32,
  placement: Placement,
) {
  var rng = random.new(seed)
  (start, margin) = (places + [("z[^1][^1]\n\n[^1]: ", "    ")])[rng.below(places.size + 1)]
  gap = ["\n", "\n", "\n "][rng.below(3)]
  var text = "a"
  for _ in 0..=rng.below(2) {
    text.add(" ^[n{draw(edit rng, wrapped_words.map(word => "%{word}") + [" [c]", " `]`"], 4)}]")
  }

  text.add(["", "\n\n    ^[code]", "\n: d\n\n    e^[f]"][rng.below(3)])
  expect tidied(in_place(text.replace("%", gap), start, margin), placement)
    == tidied(in_place(text.replace("%", " "), start, margin), placement)
}

test "a definition list keeps its lines and its references" {
  (start, margin) = places[each(0..places.size)]
  text = each(
    "b%\n: c%\n: d\n\n    e%",
    "b\n\n: c\n\n    e%",
    "`\n: c% `\n\n    e%",
    "^[\n: c%\n\n    e%",
    "^[\n: c\n- d]\n\n    e%",
    "[b\n: c]\n\n    e%",
  )
  expect tidied("{in_place(text.replace("%", "[^x]"), start, margin)}\n[^x]: n")
    == "{in_place(text.replace("%", "[^1]"), start, margin)}\n[^1]: n\n"
}

test "a note doesn't take a definition that's after a blank line, or the next of its own list" {
  expect tidied("a[^x]\n\n[^x]: n\n\n: c") == "a[^1]\n\n: c\n\n[^1]: n\n"
  expect tidied("a\n: b[^x]\n\n  [^x]: n\n: c") == "a\n: b[^1]\n\n: c\n\n[^1]: n\n"
}

test "a fence doesn't end a list, so it hides no reference there" {
  expect tidied("- a\n:::\n\n    b[^x]\n\n[^x]: n") == "- a\n:::\n\n    b[^1]\n\n[^1]: n\n"
}

test "an element that isn't Markdown inside is left alone" {
  name = each("pre", "script", "style", "textarea")
  text = "<{name}>\n[^a] ^[b]\n\n[^a]: c\n</{name}>\n"
  expect tidied(text) == text
}

test "the reference that replaces an inline note is never a note's label or a link" (seed: u32) {
  var rng = random.new(seed)
  start = ["", "a\n", "a[^n]\n\n[^n]: "][rng.below(3)]
  markers = draw(edit rng, ["- ", "+ ", "* ", "1. ", "1) ", ": ", "> ", ">", "-\t"], 3)
  after = [": c", ":", "(c)", "()", "(c(d))", "(c \"d\")", "(<c d>)"][rng.below(7)]
  document = tidied("{start}{markers}^[b]{after}")
  number = if start.has('^') { 2 } else { 1 }
  expect document.contains("[^{number}]\\{after}\n") and document.ends_with("[^{number}]: b\n")
}

test "no backslash is added after a reference that's safe without one" {
  (before, after) = each(("a", ": c"), ("- a ", ":"), ("a", " (c)"), ("", " c"))
  expect tidied("{before}^[b]{after}") == "{before}[^1]{after}\n\n[^1]: b\n"
}

test "an inline note's text is still prose when it stands alone" {
  escaped = each(
    "\\# b",
    "\\***",
    "\\> b",
    "\\- b",
    "\\: b",
    "1\\. b",
    "\\~~~",
    "\\<pre>",
    "\\===",
    "\\|-|-|",
    "[b]\\: c",
    "[b c]\\:d",
    "[b]\\: <c> \"d\"",
  )
  (first_line, indent) = each(("", ""), ("a  \n", "    "))

  // In the source, the margin keeps the second line from beginning a block.
  expect tidied("a^[{first_line}{indent}{escaped.replace("\\", "")}]")
    == "a[^1]\n\n[^1]: {first_line}{indent}{escaped}\n"
}

test "nothing in a link's address or title is a note" (seed: u32, placement: Placement) {
  var rng = random.new(seed)
  scraps: List<Text> = ["[^a]", "^[b]", "^[", "]", "c", "\\)", "\\\"", "\\'", "\\>"]
  plain = "/{draw(edit rng, scraps + ["([^a])"], 4)}"
  spaced = draw(edit rng, scraps + [" "], 4)
  address = [plain[..], "</{spaced}>"][rng.below(2)]
  gap = [" ", "  ", "\n"][rng.below(3)]
  title = ["", "{gap}\"{spaced}\"", "{gap}'{spaced}'", "{gap}({spaced})"][rng.below(4)]
  link = [
    "[d]({address}{title}) ",
    "![d]({gap}{address}{title}{gap}) ",
    "[d]:{gap}{address}{title}\n",
    "[e]: f\n[d]:{address}{title} \n",
  ][rng.below(4)]

  expect tidied("{link}g[^a][^a]\n\n[^a]: A", placement) == "{link}g[^1][^1]\n\n[^1]: A\n"
}

test "what only looks like a link hides no reference" {
  text = each(
    "[b](c %)",
    "[b](c \"%\" d)",
    "[b](c \"%)",
    "[b](<%\nc>)",
    "[b](<c>\"%\")",
    "[b](c (d(%)))",
    "[b]: /c %",
    "[b]: /c% d",
    "[b]: /c \"%\" d",
    "[b]: /c\n\"%\" d",
    "b\n[c]: /%",
    "[b]: Yes.%",
  )
  expect tidied("{text.replace("%", "[^a]")}\n\n[^a]: A")
    == "{text.replace("%", "[^1]")}\n\n[^1]: A\n"
}

test "a note that defines a link doesn't go inline, where it no longer would" {
  text = "a[^1] [b]\n\n[^1]: [b]: {each("/c", "c", "/c\n    d")}\n"
  expect tidied(text, :inline) == text
}

// The text has no heading, so the note has to come after all of it.
fn expect_one_section(text: Str) {
  expect tidied("a^[n]\n\n{text}\n\nz", :section) == "a[^1]\n\n{text}\n\nz\n\n[^1]: n\n"
}

test "no front matter ends a section" (seed: u32) {
  var rng = random.new(seed)
  keys: List<Text> = [
    "b:\tc\n", "b: c\n", "título: c\n", "og.title: c\n", "og:title: c\n", "\"b\": c\n",
  ]
  comments = draw(edit rng, ["# b\n", "#b\n"], 2)
  rest = draw(edit rng, keys + ["# b\n", "\n", "b:\n- c\n", "b: |\n  # c\n", "last edited: c\n"], 4)
  expect_one_section("---\n{comments}{keys[rng.below(keys.size)]}{rest}---")
}

test "only a paragraph can be underlined" {
  above = each(
    "b | c\n-|-",
    "b\n| c |\n|-|\n| d |",
    "[b]: /c",
    "[b]:\n/c\n'd'",
    ":::",
    "</div>",
    "<div>\nb\n</div>",
    "<!-- b -->",
    "- b",
    "> b",
    "    b",
    "~~~\nb\n~~~",
    "***",
  )
  expect_one_section("{above}\n{each("---", "===")}")
}

test "a rule right below a table doesn't make the table a heading" {
  expect tidied("a^[b]\n\nc | d\n-|-\n---\n\ne", :section)
    == "a[^1]\n\nc | d\n-|-\n---\n\ne\n\n[^1]: b\n"
}

test "a note's unindented line doesn't become an underline" {
  expect tidied("[^a]\n\n[^a]: b\n===\n        [^a]")
    == "[^1]\n\n[^1]: b\n        ===\n        [^1]\n"
}

// Puts an inline note at the end of these lines, which is left alone only if it's in code.
fn expect_last_line(lines: Str, is_code: Bool) {
  (start, margin) = each(("", ""), ("> ", "> "), ("1. a\n\n   ", "   "), ("[^1]: ", "    "))
  in_place = "{lines}^[n]".replace("\n", "\n{margin}")
  expect tidied("a[^1]\n\n{start}{in_place}").contains("^[n]") == is_code
}

test "an underline ends a paragraph unless that has only definitions of links" {
  definitions =
    each("[b]: /c", "[b]:\n/c", "[b]: /c\n'd\ne'", "[b\nc]: <d>", "[b]: /c \"d\"  \n[e]: /f")
  (underline, is_rule) = each(("=", false), ("===  ", false), ("--", false), ("---", true))
  (before, after) = each(("", ""), ("b\n", ""), ("", "\nb"), ("", "\n==="))
  is_heading = before != "" or after != ""
  expect_last_line(
    "{before}{definitions}{after}\n{underline}\n    ",
    is_code: is_heading or is_rule,
  )
}

test "a line of `===` below a link's definition doesn't make code of the next line" {
  expect tidied("[a]: /u\n===\n    prose[^x]\n\nB[^y]\n\n[^x]: X\n[^y]: Y\n")
    == "[a]: /u\n===\n    prose[^1]\n\nB[^2]\n\n[^1]: X\n\n[^2]: Y\n"
}

test "a blank line ends a list item only if it has nothing in it yet" {
  marker = each("-", "*  ", "1.", "10)")
  gap = each("\n\n", "\n     \n", "\n\n\n")
  (lines, is_code) = each(
    ("%{gap}", true),
    ("- a\n%{gap}", true),
    ("- %{gap}  ", true),
    ("- %{gap}", false),
    ("%\n", false),
    ("%\n    a{gap}", false),
    ("% >{gap}", false),
  )
  expect_last_line("{lines.replace("%", marker)}    ", is_code)
}

test "code below an empty list item is left alone" {
  expect tidied("-\n\n    code[^x]\n\nA[^x]\n\n[^x]: X\n")
    == "-\n\n    code[^x]\n\nA[^1]\n\n[^1]: X\n"
}

test "a heading ends a section though its last line looks like a link's definition" {
  text = "b\n[c]: /d\n{each("===", "---")}"
  expect tidied("a^[n]\n\n{text}", :section) == "a[^1]\n\n[^1]: n\n\n{text}\n"
}

test "a heading between two rules still ends a section" {
  text = each("# b\n\nNote: c\n\n---", "# b\n---", "# b\nAs I said: c\n\n---")
  expect tidied("a^[n]\n\n---\n{text}", :section) == "a[^1]\n\n---\n\n[^1]: n\n\n{text}\n"
}
