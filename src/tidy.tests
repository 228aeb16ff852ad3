// Compares the whole document with a plain model's. The model is built from the rules in NOTES.md,
// and works on the essay's structure, so it never has to read Markdown.
import ./writer { Layout, Placement }

// With so few labels, files clash, and notes cite each other. Two of them look like new numbers.
table Label | text: Str {
  one       | "1"
  two       | "2"
  word      | "w"
}

type Item = cite(Label) | aside | code

type Block = paragraph(List<Item>) | heading | note(Label, items: List<Item>, is_long: Bool)

// A note has a name that no other has, and that's also its first word.
data ModelNote { name: Text, label: Text = "", parts: List<Part> = [], is_long: Bool = false }
type Part = words(Text) | link(name: Text) | aside(name: Text)

data Model {
  sources: List<Source> = [],
  body: List<List<Part>?> = [],  // none is a heading
  notes: Map<Text, ModelNote> = Map(),
  missing: Map<Text, Text> = Map(),  // from name to label
}

// Returns the items as the source has them, and as the model does.
fn Model.add_items(edit self, file: Int, first_word: Str, items: [Item]) -> (Text, List<Part>) {
  var text = "{first_word}", parts: List<Part> = [:words(first_word)]
  for index, item in items {
    name = "{first_word}-aside{index}"
    (source, part): (Text, Part) = match item {
      :cite(label) => (" [^{label.text}]", :link("note{file}-{label.text}"))
      :aside => (" ^[{name}]", :aside(name))
      :code => (" `[^1]`", :words("`[^1]`"))
    }

    if item is :aside { @notes[name] = ModelNote { name, parts: [:words(name)] } }
    text.add(source)
    parts.extend([:words(" "), part])
  }

  (text, parts)
}

fn Model.add_file(edit self, contents: [Block]) {
  file = @sources.size
  var texts = List<Text>()
  for index, block in contents {
    match block {
      :heading => {
        texts.push("# Title")
        @body.push(none)
      }
      :paragraph(items) => {
        (text, parts) = @add_items(file, "text{file}-{index}", items)
        texts.push(text)
        @body.push(parts)
      }
      :note(label, items, is_long) => {
        name = "note{file}-{label.text}"
        if @notes.has(name) { continue }  // src/labels.tests covers a label that's repeated.
        (text, parts) = @add_items(file, name, items)
        texts.push("[^{label.text}]: {text}" + if is_long { "\n\n\tmore" } else { "" })
        @notes[name] = ModelNote { name, label: label.text, parts, is_long }
      }
    }
  }

  @sources.push(Source { name: "{file}.md", text: texts.join("\n\n") })
  for name in targets(@all_parts()) {
    if not @notes.has(name) {
      @missing[name] = name.cut('-').1 else panic("a name has a dash")
    }
  }
}

fn targets(parts: [Part]) -> List<Text> {
  parts.filter_map(part => if part is :link(name) | :aside(name) { copy name } else { none })
}

fn Model.body_parts(self) -> List<Part> { @body.flat_map(parts => parts else List<Part>()) }

fn Model.all_parts(self) -> List<Part> {
  @body_parts() + @notes.values().flat_map(note => copy note.parts)
}

fn Model.used(self) -> Set<Text> {
  var used = Set.of(targets(@body_parts())), size = -1
  while size != used.size {
    size = used.size
    for name, note in @notes {
      if used.has(name) { used.extend(targets(note.parts)) }
    }
  }

  used
}

data Page {
  model: Model,
  placement: Placement,
  spare: Map<Text, Text> = Map(),
  numbered: List<Text> = [],
  written_count: Int = 0,
  paragraphs: List<Text> = [],
}

fn Page.set_spare(edit self, name: Text, wanted: Text) {
  earlier = @spare.values().count(label => label == wanted or label.starts_with("{wanted}-"))
  @spare[name] = if earlier == 0 { wanted } else { "{wanted}-{earlier + 1}" }
}

fn Page.goes_inline(self, name: Text) -> Bool {
  @placement is :inline
    and not @model.notes[name].is_long
    and targets(@model.body_parts()).has(name)
    and targets(@model.all_parts()).count(target => target == name) == 1
}

fn Page.show(edit self, parts: [Part], is_unused: Bool = false) -> Text {
  parts
    .map(part => match part {
      :words(text) => copy text
      :aside(name) if is_unused => "^[{name}]"
      :link(name) if @spare.has(name) => "[^{@spare[name]}]"
      :link(name) | :aside(name) if @goes_inline(name) => "^[{@show(@model.notes[name].parts)}]"
      :link(name) | :aside(name) => {
        @numbered.push_unique(name)
        "[^{1 + (@numbered.find(name) else panic("it was just pushed"))}]"
      }
    })
    .join("")
}

fn Page.add_note(edit self, label: Str, name: Text) {
  note = copy @model.notes[name]
  text = @show(note.parts, is_unused: @spare.has(name))
  @paragraphs.push("[^{label}]: {text}")
  if note.is_long { @paragraphs.push("    more") }
}

fn Page.add_numbered_notes(edit self) {
  while @written_count < @numbered.size {
    @written_count += 1
    @add_note("{@written_count}", @numbered[@written_count - 1])
  }
}

fn expected_document(model: Model, placement: Placement) -> Text {
  var page = Page { model, placement }
  used = model.used()
  unused = model.notes.values().filter(note => note.label != "" and not used.has(note.name))
  for note in unused { page.set_spare(note.name, "unused-{note.label}") }
  for name, label in model.missing { page.set_spare(name, "missing-{label}") }
  for block in model.body {
    if block is none and placement is :section { page.add_numbered_notes() }
    text: Text = if block is some(parts) { page.show(parts) } else { "# Title" }
    page.paragraphs.push(text)
  }

  page.add_numbered_notes()
  if not unused.is_empty() { page.paragraphs.push("<!-- Unused notes -->") }
  for note in unused { page.add_note(page.spare[note.name], note.name) }
  page.paragraphs.map(text => "{text}\n").join("\n")
}

fn model_of(first: [Block], second: [Block]) -> Model {
  var model = Model {}
  model.add_file(first)
  model.add_file(second)
  model
}

fn tidied(text: Str, placement: Placement) -> Text {
  tidy([Source { name: "in.md", text }], Layout { placement }).document
}

test "matches a plain model" (first: List<Block>, second: List<Block>, placement: Placement) {
  model = model_of(first, second)
  outcome = tidy(model.sources, Layout { placement })
  expect outcome.document == expected_document(model, placement)
  expect outcome.has_faults == not model.missing.is_empty()
}

test "going by way of another placement loses nothing" (
  first: List<Block>,
  second: List<Block>,
  by_way_of: Placement,
  placement: Placement,
) {
  model = model_of(first, second)
  halfway = tidy(model.sources, Layout { placement: by_way_of }).document
  expect tidied(halfway, placement) == tidy(model.sources, Layout { placement }).document
}

const scraps: List<Text> = [
  "\n", "\n\n", "\n[^a]: ", "\n\n[^1]:", "[^a]", "[^1]", "^[", "]", "^[n m]", "x", " ", "    ",
  "\t", "> ", "- ", "2. ", "# ", "---", "===", "\n~~~\n", "`x`", "\\", "[", ":", "|", "-|-",
  "\n<!--\n", "-->", "^", "é", "k: v",
]

fn scrambled(picks: [u8]) -> Source {
  Source { name: "in.md", text: picks.map(pick => scraps[Int(pick) % scraps.size][..]).join("") }
}

// `tidy` fails unless its document reads back as the same essay.
test "jumbled Markdown is tidied without loss" (
  first: List<u8>,
  second: List<u8>,
  placement: Placement,
) {
  _ = tidy([scrambled(first), scrambled(second)], Layout { placement })
}

test "notes can go between a list and a heading that's indented, but not enough to be in it" {
  expect tidied("^[a]\n\n- \n # ", :section) == "[^1]\n\n- \n\n[^1]: a\n\n # \n"
  expect tidied("1. a^[b]\n  # C", :section) == "1. a[^1]\n\n[^1]: b\n\n  # C\n"
}

test "code stays code, though the joined files look like front matter" {
  sources = ["---\nk: v", "    [^a]\n---"].map(text => Source { name: "in.md", text })
  expect tidy(sources, Layout {}).document == "---\nk: v\n\n    [^a]\n---\n"
}

test "a note's unindented line doesn't become an underline" {
  expect tidied("[^a]\n\n[^a]: b\n===\n        [^a]", :end)
    == "[^1]\n\n[^1]: b\n        ===\n        [^1]\n"
}
