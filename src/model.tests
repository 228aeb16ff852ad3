// A plain model of the whole job, built from the rules in README.md and NOTES.md. It works on an
// essay's structure, so it never has to read Markdown, and it shares no code with the program.
import random
import ./tidy { Settings, Source }

// With so few labels, files clash, labels repeat and notes cite each other. Two of them look like
// new numbers, and three differ only in case.
pub table Label | text: Str {
  one           | "1"
  two           | "2"
  lower         | "ab"
  mixed         | "Ab"
  upper         | "AB"
}

// The Markdown around some prose, which goes at the `%`. If the prose can run on to another line,
// that begins with the margin. A form has a level if it's a heading that can end a section.
pub table Form   | template: Str                    | margin: Str? | level: Int? {
  paragraph      | "%"                              | ""           | none
  piped          | "% | b"                          | ""           | none
  hard_break     | "%  \nb\\\nc"                    | ""           | none
  two_paragraphs | "%\n\n\n\\> b"                   | ""           | none
  title          | "# %"                            | none         | 1
  underlined     | "%\n---"                         | ""           | 2
  subheading     | "### % ###"                      | none         | 3
  quote          | "> a\n>\n> > %"                  | "> > "       | none
  quoted_title   | "> # %"                          | none         | none
  list           | "- a\n- %"                       | "  "         | none
  loose_list     | "1.  a\n\n    %"                 | "    "       | none
  grid           | "a | b\n--|--\n% | c"            | none         | none
  indented_code  | "%\n\n    [^1]: a\n      > \\b"  | ""           | none
  fenced_code    | "~~~\n[^1]: a\n\n\t# b \n~~~\n%" | ""           | none
}

// A mention, with the text around it. It may run on to another line at the `~`.
pub table Saying | before: Str | template: Str    | after: Str | labels: List<Label> {
  single         | "; "        | "Note 1"         | ""         | [:one]
  bracketed      | " 12 "      | "(n 2"           | ")"        | [:two]
  wrapped        | "; "        | "fn.~2"          | ". on"     | [:two]
  listed         | "; "        | "notes 2,~and 1" | ""         | [:two, :one]
  range          | "; "        | "nn. 1–2"        | ""         | [:one, :two]
  singular_range | "; "        | "note 1–2"       | ""         | [:one, :two]
  other_book     | " 12, "     | "n. 1"           | ""         | []
  falling        | "; "        | "nn. 2–1"        | ""         | []
}

pub type Item = cite(Label) | aside | wrapped_aside | code | wrap | mention(Saying)
pub data Prose { form: Form, items: List<Item> }

// All citations have the same words, so they're duplicates. No other notes are alike.
pub type Block = text(Prose) | note(Label, prose: Prose, is_tabbed: Bool) | citation(Label)

const citation = "Smith, p. 4."

fn draw_label(edit rng: random.Rng) -> Label { Label.all[rng.below(Label.all.size)] }

fn draw_prose(edit rng: random.Rng, max_items: Int) -> Prose {
  var items = List<Item>()
  for _ in 0..rng.below(max_items + 1) {
    others: List<Item> = [:aside, :wrapped_aside, :code, :wrap]
    items.push(if rng.below(2) == 0 { :cite(draw_label(edit rng)) } else { others[rng.below(4)] })
    if rng.below(3) == 0 { items.push(:mention(Saying.all[rng.below(Saying.all.size)])) }
  }

  // Only the first two forms can go inline, so they come up more often.
  Prose { form: Form.all[rng.below(if rng.below(3) == 0 { 2 } else { Form.all.size })], items }
}

// Generated lists seldom bring a rule's conditions together, as when a note with a `|` has its only
// reference in a table. These files are small and busy, so they do.
pub fn draw_file(edit rng: random.Rng) -> List<Block> {
  var contents = List<Block>()
  for _ in 0..rng.below(9) {
    contents.push(
      if rng.below(2) == 0 {
        :text(draw_prose(edit rng, 3))
      } else if rng.below(5) == 0 {
        :citation(draw_label(edit rng))
      } else {
        :note(draw_label(edit rng), draw_prose(edit rng, 2), rng.below(2) == 0)
      }
    )
  }

  contents
}

data Place { file: Int, line: Int }

// A note has a name that no other has, and that's also its first word.
type Part = words(Text) | link(Link) | mention(Mention)
data Mention { saying: Saying, wrap: Text, names: List<Text>, place: Place }
data Link { name: Text, place: Place, form: Form }
type Origin = labeled | aside | missing
data Note { origin: Origin, label: Text = "", place: Place, passage: Passage }
data Passage { form: Form = :paragraph, parts: List<Part> = [] }

pub type Model {
  pub sources: List<Source> = [],
  can_wrap: Bool,
  has_singular_range: Bool = false,
  body: List<Passage> = [],
  notes: Map<Text, Note> = Map(),  // by name, in the sources' order
}

// The index of the note that a reference in the block at `from` leads to.
fn note_for(contents: [Block], from: Int, label: Label) -> Int? {
  var exact = List<Int>(), similar = List<Int>()
  for index, block in contents {
    :note(other, _, _) | :citation(other) = block else continue
    if other == label { exact.push(index) }
    if other.text.lower_ascii() == label.text.lower_ascii() { similar.push(index) }
  }

  // A reference in a note looks from the top of its run of notes.
  top = contents[..=from].find_last_where(block => block is :text(_)) else 0
  candidates = if exact.is_empty() { similar } else { exact }
  candidates.first_where(index => index >= top) else candidates.last()
}

// Adds the block's inline notes. Returns its prose as the source has it, and as the model does.
fn Model.add_prose(edit self, contents: [Block], index: Int, top: Place) -> (Text, Passage) {
  :text(prose) | :note(_, prose, _) =
    contents[index] else return (citation, Passage { parts: [:words(citation)] })

  (before, some(after)) = prose.form.template.cut('%') else panic("a template has a %")
  first_word = "w{top.file}-{index}"
  wrap: Text = if @can_wrap and prose.form.margin is some(margin) { "\n{margin}" } else { " " }
  var text = "{before}{first_word}", parts: List<Part> = [:words("{before}{first_word}")]
  for position, item in prose.items {
    place = Place { file: top.file, line: top.line + text.count("\n") }
    words: Text = match item {
      :code => " `[^1]`"
      :wrap => "{wrap}on"
      :cite(label) => {
        name = match note_for(contents, index, label) {
          some(found) => "w{top.file}-{found}"
          none => "{top.file}?{label.text}"
        }

        text.add("[^{label.text}]")
        parts.push(:link(Link { name, place, form: prose.form }))
        continue
      }
      :mention(wanted) => {
        // The rules for two such ranges that part each other have tests of their own.
        is_second = wanted is :singular_range and replace(edit @has_singular_range, true)
        saying: Saying = if is_second { :range } else { wanted }
        names = saying.labels.map(label => {
          "w{top.file}-{note_for(contents, index, label) else return "nothing"}"
        })

        text.add("{saying.before}{saying.template.replace("~", wrap)}{saying.after}")
        parts.push(:words(saying.before))
        parts.push(:mention(Mention { saying, wrap, names, place }))
        parts.push(:words(saying.after))
        continue
      }
      :aside | :wrapped_aside => {
        name = "{first_word}-aside{position}"
        inner: Text = if item is :aside { name } else { "{name}{wrap}on" }
        passage = Passage { parts: [:words(inner)] }
        @notes[name] = Note { origin: :aside, place, passage }
        text.add("^[{inner}]")
        parts.push(:link(Link { name, place, form: prose.form }))
        continue
      }
    }

    text.add(words)
    parts.push(:words(words))
  }

  (text + after, Passage { form: prose.form, parts: parts + [:words(after)] })
}

// Indents every line but the first, unless it's empty.
fn hanging(text: Str, indent: Str) -> Text {
  var lines = List<Text>()
  for index, line in text.lines() {
    lines.push(if index == 0 or line.is_empty() { line } else { "{indent}{line}" })
  }

  lines.join("\n")
}

fn Model.add_file(edit self, contents: [Block]) {
  file = @sources.size
  var source = ""
  for index, block in contents {
    if index > 0 { source.add("\n\n") }
    place = Place { file, line: source.count("\n") + 1 }
    match block {
      :text(prose) => {
        // Two numbered lists that were apart stay apart.
        was_apart = index == 0 or contents[index - 1] is not :text(_)
        if was_apart and prose.form is :loose_list and @body.last()?.form == :loose_list {
          @body.push(Passage { parts: [:words("<!-- -->")] })
        }

        (text, passage) = @add_prose(contents, index, place)
        source.add(text)
        @body.push(passage)
      }
      :note(label, _, _) | :citation(label) => {
        indent = if block is :note(_, _, true) { "\t" } else { "    " }
        name = "w{file}-{index}"
        @notes[name] = Note { origin: :labeled, label: label.text, place, passage: Passage {} }
        (text, passage) = @add_prose(contents, index, place)
        source.add("[^{label.text}]: {hanging(text, indent)}")
        @notes[name].passage = passage
      }
    }
  }

  @sources.push(Source { name: "{file}.md", text: source })
  for link in @all_links() {
    if @notes.has(link.name) { continue }
    label = link.name.cut('?').1 else panic("only a missing note has no entry")
    @notes[link.name] = Note { origin: :missing, label, place: link.place, passage: Passage {} }
  }
}

// Without `can_wrap`, prose stays on one line.
pub fn Model.of(files: [List<Block>], can_wrap: Bool = true) -> Model {
  var model = Model { can_wrap }
  for contents in files { model.add_file(contents) }
  model
}

fn Passage.links(self) -> List<Link> {
  @parts.filter_map(part => if part is :link(link) { copy link } else { none })
}

fn Model.body_links(self) -> List<Link> { @body.flat_map(passage => passage.links()) }

fn Model.all_links(self) -> List<Link> {
  @body_links() + @notes.values().flat_map(note => note.passage.links())
}

fn Model.unused(self) -> List<Text> {
  var used = Set.of(@body_links().map(link => copy link.name)), size = -1
  while size != used.size {
    size = used.size
    for name, note in @notes {
      if used.has(name) {
        used.extend(note.passage.links().map(link => copy link.name))
      }
    }
  }

  @notes.keys().filter(name => @notes[name].origin is :labeled and not used.has(name))
}

fn Model.mentions(self) -> List<Mention> {
  passages = @body + @notes.values().map(note => copy note.passage)
  passages.flat_map(passage => {
    passage.parts.filter_map(part => if part is :mention(mention) { copy mention } else { none })
  })
}

pub fn Model.has_faults(self, settings: Settings) -> Bool {
  @notes.any((name, note) => note.origin is :missing or @first_with_label(name) != name)
    or @findings(settings).any(finding => finding.split_text(": ").get(1) == "lost mention")
}

// The first note in this one's file that has the very same label.
fn Model.first_with_label(self, name: Text) -> Text {
  note = @notes[name]
  if note.origin is not :labeled { return name }
  @notes.keys()
    .filter(other => {
      @notes[other].place.file == note.place.file and @notes[other].label == note.label
    })[0]
}

// Why a note that's used can't go inline.
fn Model.obstacle(self, name: Text) -> Text? {
  form = @notes[name].passage.form
  [link] =
    @all_links().filter(link => link.name == name)[..] else return "has more than one reference"

  if form is not :paragraph | :piped | :hard_break {
    "isn't a single paragraph"
  } else if not @body_links().has(link) {
    "is cited by another note"
  } else if form is :hard_break or (form is :piped and link.form is :grid) {
    "has a line break or a character that would be misread there"
  } else {
    none
  }
}

type Page {
  model: read Model,
  settings: Settings,
  spare: Map<Text, Text> = Map(),  // the labels of unused and missing notes
  mentioned: List<Text>,
  numbers: Map<Text, Int>,  // as an earlier page had them, since a mention can look ahead
  numbered: List<Text> = [],
  written_count: Int = 0,
  paragraphs: List<Text> = [],
  unused_paragraphs: List<Text> = [],
}

fn Page.set_spare(edit self, name: Text, prefix: Str) {
  wanted = "{prefix}{@model.notes[name].label}"
  earlier = @spare.values().count(label => label.lower_ascii().starts_with(wanted.lower_ascii()))
  @spare[name] = if earlier == 0 { wanted } else { "{wanted}-{earlier + 1}" }
}

fn joined(text: Str) -> Text {
  text.lines().map(line => line.trim_start_chars(ascii_set("> "))).join(" ")
}

fn Page.obstacle(self, name: Text) -> Text? {
  @model.obstacle(name) else if @mentioned.has(name) { "is mentioned by number" } else { none }
}

// The mention's new template, unless it's skipped or lost.
fn Page.renumber(self, mention: Mention) -> Text? {
  numbers = mention.names.filter_map(name => @numbers.get(name))
  if numbers.is_empty() or numbers.size < mention.names.size { return none }
  (low, high) = (try numbers.min(), try numbers.max())
  match mention.saying {
    :single => "Note {low}"
    :bracketed => "(n {low}"
    :wrapped => "fn.~{low}"
    :listed => "notes {numbers[0]},~and {numbers[1]}"
    :range => if high == low + 1 { "nn. {low}–{high}" } else { "nn. {low}, {high}" }
    :singular_range if high == low + 1 => "note {low}–{high}"
    :singular_range | :other_book | :falling => none
  }
}

fn Page.show_mention(self, mention: Mention, is_inline: Bool) -> Text {
  new = if @settings.renumbers_mentions { @renumber(mention) } else { none }
  text = (new else "{mention.saying.template}").replace("~", mention.wrap)
  begins_list = new == "fn.~1" and mention.wrap.has('\n') and not is_inline
  if begins_list { "{text}\\" } else { text }
}

fn Page.show(
  edit self,
  passage: Passage,
  is_unused: Bool = false,
  is_inline: Bool = false,
) -> Text {
  var text = ""
  for part in passage.parts {
    match part {
      :words(words) => text.add(words)
      :link(link) => text.add(@show_link(link.name, is_unused))
      :mention(mention) => text.add(@show_mention(mention, is_inline))
    }
  }

  text
}

fn Page.show_link(edit self, name: Text, is_in_unused: Bool) -> Text {
  note = copy @model.notes[name]
  if is_in_unused and note.origin is :aside { return "^[{@show(note.passage)}]" }
  if @spare.get(name) is some(label) { return "[^{label}]" }
  if @settings.layout.placement is :inline and @obstacle(name) is none {
    return "^[{joined(@show(note.passage, is_inline: true))}]"
  }

  @numbered.push_unique(name)
  "[^{1 + (@numbered.find(name) else panic("it was just pushed"))}]"
}

fn Page.add_note(edit self, label: Str, name: Text) {
  note = copy @model.notes[name]
  text = @show(note.passage, is_unused: @spare.has(name))
  lines = if note.origin is :aside { joined(text) } else { hanging(text, "    ") }
  @paragraphs.push("[^{label}]: {lines}")
}

fn Page.add_numbered_notes(edit self) {
  while @written_count < @numbered.size {
    @written_count += 1
    @add_note("{@written_count}", @numbered[@written_count - 1])
  }
}

fn Model.page_with(
  self,
  settings: Settings,
  mentioned: List<Text>,
  numbers: Map<Text, Int>,
) -> Page {
  from self

  var page = Page { model: self, settings, mentioned, numbers }
  unused = @unused()
  for name, note in @notes {
    if unused.has(name) { page.set_spare(name, "unused-") }
    if note.origin is :missing { page.set_spare(name, "missing-") }
  }

  for passage in @body {
    ends_section = passage.form.level is some(level) and level <= settings.layout.section_level
    if ends_section and settings.layout.placement is :section { page.add_numbered_notes() }
    text = page.show(passage)
    page.paragraphs.push(text)
  }

  page.add_numbered_notes()
  kept_count = page.paragraphs.size
  for name in unused { page.add_note(page.spare[name], name) }
  page.unused_paragraphs = page.paragraphs.split_off(kept_count)
  page
}

// The page on which these mentions' notes keep numbers.
fn Model.page_naming(self, settings: Settings, mentions: [Mention]) -> Page {
  from self

  mentioned = mentions.flat_map(mention => copy mention.names)
  var numbers = Map<Text, Int>()
  for index, name in @page_with(settings, mentioned, Map()).numbered { numbers[name] = index + 1 }
  @page_with(settings, mentioned, numbers)
}

fn Model.page(self, settings: Settings) -> Page {
  if not settings.renumbers_mentions { return @page_naming(settings, []) }
  unused = @unused()
  found = @mentions().filter(mention => {
    mention.names.all(name => @notes.has(name) and not unused.has(name))
  })

  hopeful = @page_naming(settings, found)
  @page_naming(settings, found.filter(mention => hopeful.renumber(mention) is not none))
}

// A lost mention keeps its numbers, so in the document it names whichever notes now have them.
fn Page.reread(self, take passage: Passage) -> Passage {
  for edit part in passage.parts {
    if edit part is :mention(mention) and @renumber(mention) is none {
      mention.names = mention.saying.labels.map(label => {
        "{@numbered.get(if label is :one { 0 } else { 1 }) else "nothing"}"
      })
    }
  }

  passage
}

// Whether a mention would change if the document were tidied again, without its unused notes.
pub fn Model.is_refused(self, settings: Settings) -> Bool {
  if settings.layout.unused_file is none or not settings.renumbers_mentions { return false }
  page = @page(settings)
  unused = @unused()
  var kept = Model { can_wrap: @can_wrap, body: @body.map(passage => page.reread(passage)) }
  for name, note in @notes {
    if not unused.has(name) {
      kept.notes[name] = Note { ..note, passage: page.reread(note.passage) }
    }
  }

  again = kept.page(settings)
  kept.mentions()
    .any(mention => again.renumber(mention) is some(new) and page.renumber(mention) != new)
}

fn file_of(paragraphs: [Text]) -> Text { paragraphs.map(text => "{text}\n").join("\n") }

pub fn Model.document(self, settings: Settings) -> Text {
  page = @page(settings)
  if settings.layout.unused_file is not none or page.unused_paragraphs.is_empty() {
    return file_of(page.paragraphs)
  }

  file_of(page.paragraphs + ["<!-- Unused notes -->"] + page.unused_paragraphs)
}

pub fn Model.unused_notes(self, settings: Settings) -> Text? {
  if settings.layout.unused_file is none {
    none
  } else {
    file_of(@page(settings).unused_paragraphs)
  }
}

fn Place.text(self) -> Text { "{@file}.md:{@line}" }

// Names a note as the source has it, and as the document does.
fn Page.name(self, name: Text) -> Text {
  note = @model.notes[name]
  before = if note.origin is :aside { "the inline note" } else { "[^{note.label}]" }
  if @spare.get(name) is some(label) { return "{before} (now [^{label}])" }
  if @numbered.find(name) is some(index) { return "{before} (now [^{index + 1}])" }
  "{before} (now inline)"
}

// An unused note with this label, in whichever file.
fn Model.hint(self, label: Str) -> Text {
  for name in @unused() {
    note = @notes[name]
    if note.label.equals_no_case_ascii(label) {
      return ", though an unused one at {note.place.text()} has that label"
    }
  }

  ""
}

pub fn Model.findings(self, settings: Settings) -> List<Text> {
  page = @page(settings)
  var found = List<(Place, Text)>()
  for link in @all_links() {
    note = @notes[link.name]
    if note.origin is not :missing { continue }
    detail = "{page.name(link.name)} has no note in this file{@hint(note.label)}"
    found.push((link.place, "missing note: {detail}"))
  }

  for name, note in @notes {
    first = @first_with_label(name)
    if first == name { continue }
    detail = "{page.name(name)} has the same label as the note at {@notes[first].place.text()}"
    found.push((note.place, "repeated label: {detail}"))
  }

  unused = @unused()
  for name, note in @notes {
    if unused.has(name) {
      line = "unused note: {page.name(name)} is set aside"
      found.push(
        (note.place, settings.layout.unused_file.map(file => "{line} in {file}") else line)
      )
    } else if settings.layout.placement is :inline and page.numbered.has(name) {
      reason = page.obstacle(name) else panic("it would have gone inline")
      found.push((note.place, "not inline: {page.name(name)} {reason}"))
    }
  }

  citations = @notes.keys().filter(name => @notes[name].passage.parts == [:words(citation)])
  for name in citations {
    first = citations[0]
    if first == name { continue }
    detail = "{page.name(name)} reads like {page.name(first)} at {@notes[first].place.text()}"
    found.push((@notes[name].place, "likely duplicate: {detail}"))
  }

  for mention in @mentions() {
    if not settings.renumbers_mentions { break }
    quote = mention.saying.template.replace("~", " ")
    if mention.saying is :other_book {
      found.push((mention.place, "skipped mention: {quote} follows a number"))
    } else if page.renumber(mention)?.replace("~", " ") is some(new) {
      if new != quote {
        found.push((mention.place, "renumbered mention: {quote} is now {new}"))
      }
    } else {
      found.push((mention.place, "lost mention: {quote} can't be renumbered"))
    }
  }

  found.sort_by(((place, _)) => (place.file, place.line))
  found.map(((place, text)) => "{place.text()}: {text}")
}
