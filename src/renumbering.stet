// Gives each mention the new numbers of the notes that it names.
import ./essay { Essay, Mention, MentionId, NoteId }
import ./lines { ListRisk }
import ./mentions { Item, Wording, cut_number, one_line }
import ./writer { Document, Layout }

pub type Fate = unchanged | renumbered(quote: Text) | skipped | lost

pub data Renumbered {
  essay: Essay? = none,            // with the new numbers in its text, unless it has no mentions
  fates: List<Fate> = [],          // one for each mention
  mentioned: Set<NoteId> = Set(),  // the notes that have to keep a number
}

// The new numbers of one item. A single number is a run too.
type Shape = run(low: Int, high: Int) | scattered(List<Int>)

spec fn Shape.names(self, number: Int) -> Bool {
  match self {
    :run(low, high) => low <= number <= high
    :scattered(numbers) => numbers.has(number)
  }
}

fn shape_of(numbers: [Int]) -> Shape {
  // A new range takes in no other note, and leaves none out.
  claim every number: Int { result.names(number) == numbers.has(number) }

  sorted = numbers.sorted()
  low = sorted[0]
  if any at in 0..sorted.size { sorted[at] != low + at } { return :scattered(sorted) }
  :run(low, low + sorted.size - 1)
}

fn number_of(id: NoteId, document: Document) -> Int? { document.labels.get(id)?.to_int() }

fn numbers_of(notes: [NoteId], document: Document) -> List<Int>? {
  var numbers = List<Int>()
  for id in notes { numbers.push(try number_of(id, document)) }
  numbers
}

// Returns none if the mention has to be left as it's written.
fn new_shapes(mention: Mention, document: Document) -> List<Shape>? {
  var shapes = List<Shape>()
  for item, notes in try mention.notes {
    shape = shape_of(try numbers_of(notes, document))
    if shape is :scattered(_) and not mention.wording.allows_commas(item) { return none }
    shapes.push(shape)
  }

  shapes
}

// The hard line break in what joins a range's ends, with the margin after it.
fn hard_break_in(joiner: Str) -> Text? {
  mark = try ["  \n", "\\\n"].first_where(mark => joiner.contains(mark))
  rest = try joiner.cut_text(mark).1
  "{mark}{rest[..rest.bytes.skip(0, ascii_set(" \t>"))]}"
}

// `joiner` and `last` are as they're written, and are empty for a single number.
fn spell(item: Item, joiner: Str, last: Str, shape: Shape) -> Text {
  match shape {
    :run(low, _) if item.last is none => "{low}"
    :run(low, high) if item == Item { first: "{low}", last: "{high}" } => "{low}{joiner}{last}"
    :run(low, high) => "{low}{joiner}{high}"
    :scattered(numbers) => {
      others = numbers[1..].map(number => "{number}").join(", ")
      "{numbers[0]},{hard_break_in(joiner) else " "}{others}"
    }
  }
}

// The text ends with the mention's last number, and has no digits but the mention's.
fn respell(text: Str, wording: Wording, shapes: [Shape]) -> Text {
  var spelled = "", rest = text
  for index, item in wording.items {
    (before, _, after_first) = cut_number(rest)
    (joiner, last, after) = if item.last is none {
      ("", "", after_first)
    } else {
      cut_number(after_first)
    }

    spelled.add(before)
    spelled.add(spell(item, joiner, last, shapes[index]))
    rest = after
  }

  spelled
}

// A note that is or was inline has its lines joined, and the writer escapes any that are left.
fn keeps_its_lines(holder: NoteId?, essay: Essay, document: Document) -> Bool {
  id = holder else return true
  essay.notes[id].kind is not :inline and document.labels.has(id)
}

// Only a mention's last number can have a `.` or a `)` after it.
fn would_begin_list(risk: ListRisk, last: Shape) -> Bool {
  :run(_, number) = last else return false
  risk is :if_any or (risk is :if_one and number == 1)
}

fn fate_of(wording: Wording, shapes: List<Shape>?) -> Fate {
  if wording.follows_number { return :skipped }
  text = respell(wording.text, wording, shapes else return :lost)
  if text == wording.text { :unchanged } else { :renumbered(one_line(text)) }
}

// A mention can come before its note's first use, so a trial document is written to learn the
// numbers. They depend on which notes are mentioned, but not on the mentions' text.
type Trial { mentioned: Set<NoteId>, document: Document }

fn Trial.new(essay: Essay, layout: Layout, naming: [MentionId]) -> Trial {
  var mentioned = Set<NoteId>()
  for id in naming { mentioned.extend(essay.mentions[id].all_notes()) }
  Trial { document: writer.write(essay, layout, mentioned), mentioned }
}

fn Trial.can_renumber(self, mention: Mention) -> Bool { new_shapes(mention, @document) is not none }

fn Trial.numbers(self, mention: Mention) -> List<Int> {
  numbers_of(mention.all_notes(), @document) else panic("a mentioned note has a number")
}

// Of the ranges that would need commas in this trial, some are only parted by the others' notes.
// Returns those that are whole once the rest are lost, trying the narrowest gaps first.
fn Trial.ranges_that_close_up(
  self,
  essay: Essay,
  whole: [MentionId],
  parted: [MentionId],
) -> List<MentionId> {
  var is_needed = List.filled(@document.labels.size + 1, false)  // by number
  for id, obstacle in @document.obstacles {
    if obstacle is not :mentioned and number_of(id, @document) is some(number) {
      is_needed[number] = true
    }
  }

  for id in whole {
    for number in @numbers(essay.mentions[id]) { is_needed[number] = true }
  }

  var ranges = parted.map(id => (id, @numbers(essay.mentions[id]).sorted()))
  var closed = List<MentionId>()
  ranges.sort_by_int(((_, numbers)) => numbers[numbers.size - 1] - numbers[0] - numbers.size)
  for (id, numbers) in ranges {
    span = is_needed[numbers[0]..=numbers[numbers.size - 1]]
    if span.count(needed => needed) > numbers.count(number => is_needed[number]) { continue }
    for number in numbers { is_needed[number] = true }
    closed.push(id)
  }

  closed
}

// A range that would need commas is lost, so its notes are free to go inline. That changes the
// numbers, and so the mentions that are left are tried again.
fn settled_trial(essay: Essay, layout: Layout) -> Trial {
  var naming = List.filled_by(essay.mentions.size, id => MentionId(id))
  naming.retain(id => essay.mentions[id].notes is not none)
  first = Trial(essay, layout, naming)
  parted = naming.filter(id => not first.can_renumber(essay.mentions[id]))
  if layout.placement is not :inline or parted.is_empty() { return first }
  naming.retain(id => first.can_renumber(essay.mentions[id]))
  naming += first.ranges_that_close_up(essay, naming, parted)
  loop {
    trial = Trial(essay, layout, naming)
    if naming.all(id => trial.can_renumber(essay.mentions[id])) { return trial }
    naming.retain(id => trial.can_renumber(essay.mentions[id]))
  }
}

pub fn renumber(essay: Essay, layout: Layout) -> Renumbered {
  if essay.mentions.is_empty() { return Renumbered {} }
  trial = settled_trial(essay, layout)
  shapes = essay.mentions.map(mention => new_shapes(mention, trial.document))
  renumbered = essay.respelled((id, text) => {
    mention = essay.mentions[id]
    new = shapes[id] else return "{text}"
    (numbers, rest) = mention.wording.cut_numbers(text)
    needs_escape = would_begin_list(mention.list_risk, new[new.size - 1])
      and keeps_its_lines(mention.holder, essay, trial.document)
    "{respell(numbers, mention.wording, new)}{if needs_escape { "\\" } else { "" }}{rest}"
  })

  Renumbered {
    essay: renumbered,
    fates: List.filled_by(shapes.size, id => fate_of(essay.mentions[id].wording, shapes[id])),
    mentioned: trial.mentioned,
  }
}
