// Markdown is read differently in different places, so moving text can change its meaning. As a
// last defense, the finished document is read again, and compared with the essay that it came from.
// What the writer may change is spelled out here afresh, so that one slip can't be in both.
import ./draft { Draft, excerpt_bytes }
import ./essay { Essay, Mention, MentionId, Note, NoteId, Piece, reference_mark }
import ./links
import ./mentions { one_line }
import ./renumbering { Fate }
import ./spans { MentionSearch }
import ./writer { Layout, Placement }

// `near` quotes the source's text where the two first differ.
pub data Misread { near: Text }

// What a document has to match, and the options that it was made with.
pub data Expected {
  essay: read Essay,  // as the sources have it
  placement: Placement,
  search: read MentionSearch? = none,
  fates: [Fate] = [],  // what's listed for each mention
}

const digits = ascii_set("0123456789")

fn misread(text: [u8], at: Int) -> Misread {
  end = at + min(text[at..].find_or_end(reference_mark), excerpt_bytes / 2)
  start = text[..at].find_last(reference_mark).map(mark => mark + 1) else 0
  Misread { near: text[max(end - excerpt_bytes, start)..end].utf8_lossy() }
}

fn misread_note(note: Note) -> Misread { Misread { near: "[^{note.label}]" } }

// The text, with a mark for each reference. After one, `\:` and `\(` read as `:` and `(`. Before
// one in its paragraph, `]\:` reads as `]:`.
fn spelling(pieces: [Piece]) -> List<u8> {
  var bytes = List<u8>()
  for index, piece in pieces {
    :text(whole) = piece else {
      bytes.push(reference_mark)
      continue
    }

    has_escape = bytes.last() == reference_mark and whole.first_bytes(2) is "\\:" | "\\("
    text = if has_escape { whole[1..] } else { whole[..] }
    if pieces.get(index + 1) is some(:reference(_)) and text.contains("]\\:") {
      var paragraphs = text.split_text("\n\n").map(paragraph => "{paragraph}")
      edit last = paragraphs[paragraphs.size - 1]
      last = last.replace("]\\:", "]:")
      bytes.extend(paragraphs.join("\n\n"))
    } else {
      bytes.extend(text)
    }
  }

  bytes
}

fn shared_size(before: [u8], after: [u8]) -> Int {
  for at, byte in before {
    if after.get(at) != byte { return at }
  }

  before.size
}

fn compare_exactly(before: [u8], after: [u8]) {
  claim succeeds == (before == after)

  if before != after { fail misread(before, shared_size(before, after)) }
}

// The size of the blank lines that the text begins with.
fn blank_lines_size(text: [u8]) -> Int {
  text[..text.skip(0, ascii_set(" \t\n"))].find_last('\n').map(last => last + 1) else 0
}

// Where a section's notes were put, the blank lines before the next heading have become one.
fn compare_running_text(before: Essay, after: Essay, placement: Placement) {
  written = after.sections.flat_map(section => spelling(section.text))
  var rest = written[..]
  for section in before.sections {
    text = spelling(section.text)
    text_end = text.trim_end_chars(ascii_set(" \t\n")).size
    lines_end = text_end + min(text[text_end..].find_or_end('\n') + 1, text.size - text_end)
    compare_exactly(text[..lines_end], rest.first_items(lines_end))
    rest = rest[lines_end..]
    gap = rest[..blank_lines_size(rest)]
    if not (placement is :section and gap == "\n") and gap != text[lines_end..] {
      fail misread(text, lines_end)
    }

    rest = rest[gap.size..]
  }

  if not rest.is_empty() { fail misread(rest, 0) }
}

// Joins a paragraph's lines, except at a hard line break. Fails if it isn't one paragraph.
fn joined_lines(paragraph: [u8]) -> List<List<u8>> {
  var lines: List<List<u8>> = [[]]
  for line in paragraph.trim().split('\n') {
    edit last = lines[lines.size - 1]
    if last.is_empty() {
      last.extend(line)
    } else if line.trim().is_empty() {
      fail misread(last, last.size)
    } else if last.ends_with("  ") or (last.size - last.trim_end_chars("\\").size) % 2 == 1 {
      lines.push(copy line.trim_start())
    } else {
      last.truncate(last.trim_end().size)
      last.push(' ')
      last.extend(line.trim_start())
    }
  }

  lines
}

// A line that now stands alone may have gained a backslash at its start, or after a number or a
// `[name]` there.
fn is_escaped(line: [u8], after: [u8]) -> Bool {
  name_end = line.find_or_end(']') + 1
  at = if line.starts_with("[") and line.get(name_end) == ':' {
    name_end
  } else {
    line.skip(0, digits)
  }

  line.get(at) is some(byte)
    and not (byte.is_letter() or byte.is_space() or byte >= 128 or byte == '\\')
    and after == concat([line[..at], "\\", line[at..]])
}

// A note keeps its exact text, unless it moves into or out of the running text.
fn compare_notes(before: Note, after: Note) {
  text = spelling(before.text)
  written = spelling(after.text)
  if before.kind is not :inline and after.kind is not :inline {
    return compare_exactly(text, written)
  }

  lines = joined_lines(text)
  written_lines = written.split('\n').list()
  for index, line in lines {
    other = written_lines.get(index) else fail misread(line, 0)
    if after.kind is :inline or not is_escaped(line, other) { compare_exactly(line, other) }
  }

  if written_lines.size > lines.size { fail misread(text, text.size) }
}

// No definition of a link has been made or unmade, though those in notes may be in another order.
fn compare_links(before: Essay, after: Essay) {
  var gains = Map<Text, Int>()
  for link in before.links { gains.get_or_insert("[{link.key}]: {link.address}", 0) -= 1 }
  for link in after.links { gains.get_or_insert("[{link.key}]: {link.address}", 0) += 1 }
  for definition, gain in gains {
    if gain != 0 { fail Misread { near: definition } }
  }
}

// Pairs each note of the essay with one of the document's.
type Matching {
  partners: Map<NoteId, NoteId> = Map(),
  taken: Set<NoteId> = Set(),
  to_compare: List<(NoteId, NoteId)> = [],
}

// Returns false if either note already has a different partner.
fn Matching.pair(edit self, before: NoteId, after: NoteId) -> Bool {
  if @partners.get(before) is some(partner) { return partner == after }
  @partners[before] = after
  @to_compare.push((before, after))
  @taken.add(after)
}

fn Matching.pair_all(edit self, before: Essay, notes: [NoteId], others: [NoteId]) {
  for index, id in notes {
    other = others.get(index) else fail misread_note(before.notes[id])
    if not @pair(id, other) { fail misread_note(before.notes[id]) }
  }
}

fn cited_in_running_text(joined: Essay) -> List<NoteId> {
  joined.sections.flat_map(section => essay.cited_notes(section.text))
}

fn unused_notes(joined: Essay) -> List<NoteId> {
  var ids = List<NoteId>()
  for id, note in joined.notes {
    if note.kind is :unused { ids.push(id) }
  }

  ids
}

// Follows the references of both essays side by side, and compares the notes that they lead to.
// Fails unless each note has exactly one partner, with the same text.
fn match_notes(before: Essay, after: Essay, placement: Placement) -> Matching {
  var matching = Matching {}
  matching.pair_all(before, cited_in_running_text(before), cited_in_running_text(after))
  matching.pair_all(before, unused_notes(before), unused_notes(after))
  while matching.to_compare.pop() is some((id, other_id)) {
    note = before.notes[id]
    other = after.notes[other_id]
    if (note.kind is :missing) != (other.kind is :missing) { fail misread_note(note) }

    // An inline note has one reference, so the pairing has shown that this note had just one too.
    if other.kind is :inline and not (placement is :inline and note.is_one_paragraph) {
      fail misread_note(note)
    }

    compare_notes(note, other)
    matching.pair_all(before, essay.cited_notes(note.text), essay.cited_notes(other.text))
  }

  // No note has been lost or added, even one that nothing leads to.
  for id, note in before.notes {
    if not matching.partners.has(id) { fail misread_note(note) }
  }

  for id, note in after.notes {
    if not matching.taken.has(id) { fail misread_note(note) }
  }

  matching
}

// If any file defines `[name]`, `[^1][name]` is a link, and no longer leads to a note. That's only
// accepted where it was a link in its own file too.
fn Matching.check_next_names(self, before: Essay, after: Essay) {
  defined = Set.of(before.links.map(link => copy link.key))
  defined_in = Set.of(before.links.map(link => (link.location.file, copy link.key)))
  for reference in before.references {
    next = reference.next_name else continue
    was_link = reference.label is not none and defined_in.has((reference.location.file, next.key))
    needs_label = after.notes[@partners[reference.note]].kind is :labeled | :unused
    if needs_label and defined.has(next.key) and not was_link { fail Misread { near: next.quote } }
  }
}

fn misread_mention(mention: Mention) -> Misread { Misread { near: one_line(mention.wording.text) } }

// Whether the mention names some notes, and the other names just their partners.
fn Matching.name_same_notes(self, mention: Mention, other: Mention) -> Bool {
  mention.notes is not none
    and mention.all_notes().map(id => @partners[id]).sorted() == other.all_notes().sorted()
}

// A mention reads as it did unless the list says how it changed, and names the same notes unless
// the list says that it was left as written.
fn Matching.compare_mentions(self, mention: Mention, other: Mention, fate: Fate) {
  quote = if fate is :renumbered(now) { now } else { one_line(mention.wording.text) }
  if one_line(other.wording.text) != quote { fail misread_mention(mention) }
  if fate is not :skipped | :lost and not @name_same_notes(mention, other) {
    fail misread_mention(mention)
  }
}

fn mentions_by_holder(joined: Essay) -> Map<NoteId?, List<MentionId>> {
  var found = Map<NoteId?, List<MentionId>>()
  for id, mention in joined.mentions { found.get_or_insert(mention.holder, []).push(id) }
  found
}

fn Matching.check_mentions(self, before: Essay, after: Essay, fates: [Fate]) {
  written = mentions_by_holder(after)
  for holder, ids in mentions_by_holder(before) {
    for index, id in ids {
      mention = before.mentions[id]
      others = written.get(holder.map(note => @partners[note])) else fail misread_mention(mention)
      other = others.get(index) else fail misread_mention(mention)
      @compare_mentions(mention, after.mentions[other], fates[id])
    }
  }

  if after.mentions.size != before.mentions.size { fail Misread { near: "the mentions" } }
}

// Fails if a second run with this placement would change a mention. A note's text can keep another
// from going inline, as with a stray backtick. Once it has moved, a second run would put that one
// inline, and the numbers after it would change. Here every heading ends a section.
fn check_mentions_stay(written: Essay, placement: Placement) {
  for id, fate in renumbering.renumber(written, Layout { placement }).fates {
    if fate is :renumbered(_) { fail misread_mention(written.mentions[id]) }
  }
}

// Whether the numbers run from 1, without gaps, in order of first use.
fn run_in_order(numbers: [Int]) -> Bool {
  claim result == every at, number in numbers {
    number == 1 or (number > 1 and numbers[..at].has(number - 1))
  }

  var highest = 0
  for at, number in numbers {
    invariant every used: Int { numbers[..at].has(used) == (1 <= used <= highest) }

    if number < 1 or number > highest + 1 { return false }
    highest = max(highest, number)
  }

  true
}

// The notes in use are labeled 1, 2, 3 as they stand, and no other label can be taken for a number.
fn check_labels(after: Essay) {
  claim if succeeds { run_in_order returned true }

  var numbers = Map<NoteId, Int>()
  for id, note in after.notes {
    if note.kind is :labeled { numbers[id] = numbers.size + 1 }
    is_right = match note.kind {
      :labeled => note.label == "{numbers.size}"
      :unused => note.label.starts_with("unused-")
      :missing => note.label.starts_with("missing-")
      :inline => true
    }

    if not is_right { fail misread_note(note) }
  }

  var uses = after.references.filter_map(reference => {
    (reference.location.line_number, try numbers.get(reference.note))
  })

  uses.sort_by_int(((line_number, _)) => line_number)
  if not run_in_order(uses.map(((_, number)) => number)) { fail Misread { near: "the numbers" } }
}

// The essay with `…` in place of each mention's numbers, unless it has no mentions. After those,
// `\.` and `\)` read as `.` and `)`.
fn masked(joined: Essay) -> Essay? {
  if joined.mentions.is_empty() { return none }
  joined.respelled((id, text) => {
    rest = joined.mentions[id].wording.cut_numbers(text).1
    "…{if rest.first_bytes(2) is "\\." | "\\)" { rest[1..] } else { rest }}"
  })
}

// The reader drops one byte-order mark. Any that the document begins with is the author's text, so
// this gives the reader another to drop.
fn as_source(document: Str) -> Text { "\u{feff}{document}" }

// Joining files or cutting out a note can make something that looks like front matter, and that
// mustn't change what's a reference. So the document is read with front matter just where its
// sources had it.
fn read_document(document: Str, expected: Expected) -> Essay {
  text = as_source(document)
  by_looks = essay.join([draft.read(text, expected.search)])
  if by_looks.openers == expected.essay.openers { return by_looks }

  // A second run has only the document's looks to go by.
  check_mentions_stay(by_looks, expected.placement)
  essay.join([draft.read(text, expected.search, known_openers: expected.essay.openers)])
}

// An unused note takes any link's definition along, and the document's links can't do without it.
fn check_links_stay(document: Str, kept: Essay, cut: Draft) {
  defined = Set.of(kept.links.map(link => copy link.key))
  gone = Set.of(cut.links.map(link => links.name_key(link.name))).difference(defined)
  if gone.is_empty() { return }
  for name in draft.used_link_names(as_source(document), defined.union(gone)) {
    if gone.has(links.name_key(name)) { fail Misread { near: "[{name}]" } }
  }
}

// The unused notes' own file has all of them and nothing else, and the document can stand alone.
fn check_apart(expected: Expected, document: Str, unused_text: Str) {
  kept = read_document(document, expected)
  if unused_notes(kept).first() is some(id) { fail misread_note(kept.notes[id]) }
  cut = draft.read(unused_text)
  if not cut.body.is_empty() or not cut.notes.all(note => note.label.starts_with("unused-")) {
    fail Misread { near: "the unused notes" }
  }

  check_links_stay(document, kept, cut)

  // A note that only kept its number for an unused note's sake would go inline in a second run.
  if expected.placement is :inline { check_mentions_stay(kept, :inline) }
}

// Fails unless the document has the same text and notes, every reference leads to the same one, and
// the notes are numbered and put inline by the rules. If the unused notes have their own file, its
// text is read as the end of the document.
pub fn check(expected: Expected, document: Str, unused_text: Text? = none) {
  claim if succeeds { compare_running_text returned _ and check_labels returned _ }
  claim if succeeds {
    match_notes returned _ and Matching.check_mentions returned _
  }

  claim if succeeds and unused_text is some(text) { check_apart(_, document, text) returned _ }

  written = match unused_text {
    some(text) => read_document("{document}\n{text}", expected)
    none => read_document(document, expected)
  }

  (masked_sources, masked_written) = (masked(expected.essay), masked(written))
  before = masked_sources else expected.essay
  after = masked_written else written
  compare_running_text(before, after, expected.placement)
  matching = match_notes(before, after, expected.placement)
  compare_links(before, after)
  matching.check_next_names(before, after)
  check_labels(after)
  matching.check_mentions(before, after, expected.fates)
  if expected.placement is :inline { check_mentions_stay(written, :inline) }
  if unused_text is some(text) { check_apart(expected, document, text) }
}
