// Markdown is read differently in different places, so moving text can change its meaning. As a
// last defense, the finished document is read again, and compared with the essay that it came from.
import ./draft
import ./essay { Essay, NoteId, Piece }

// `near` quotes the source's text where the two first differ.
pub data Misread { near: Text }

// Moving a note changes white space and quote marks, and can add an escape.
const layout_bytes = ascii_set(" \t\r\n>\\")
const excerpt_bytes = 60

fn misread(text: Str, at: Int) -> Misread {
  end = min(at + excerpt_bytes / 2, text.size)
  Misread { near: text.bytes[max(end - excerpt_bytes, 0)..end].utf8_lossy() }
}

fn compare_text(before: Str, after: Str) {
  var at = 0, other = 0
  loop {
    at = before.bytes.skip(at, layout_bytes)
    other = after.bytes.skip(other, layout_bytes)
    if before.get(at) != after.get(other) { fail misread(before, at) }
    if at == before.size { return }
    at += 1
    other += 1
  }
}

// The text before, between and after the references.
fn runs(pieces: [Piece]) -> List<Text> {
  var found: List<Text> = [""]
  for piece in pieces {
    match piece {
      :text(text) => found[found.size - 1].add(text)
      :reference(_) => found.push("")
    }
  }

  found
}

// Pairs each note of the essay with one of the document's.
type Matching {
  partners: Map<NoteId, NoteId> = Map(),
  taken: Set<NoteId> = Set(),
  to_compare: List<(NoteId, NoteId)> = [],
}

// Returns false if either note already has a different partner.
fn Matching.pair(edit self, before: NoteId, after: NoteId) -> Bool {
  if @partners.get(before) is some(partner) { return partner == after }
  @partners[before] = after
  @to_compare.push((before, after))
  @taken.add(after)
}

fn Matching.compare(edit self, before: [Piece], after: [Piece]) {
  texts = runs(before)
  other_texts = runs(after)
  cited = essay.cited_notes(before)
  other_cited = essay.cited_notes(after)
  for index, text in texts {
    compare_text(text, other_texts[index])
    is_same = match (cited.get(index), other_cited.get(index)) {
      (some(note), some(other)) => @pair(note, other)
      (none, none) => true
      else => false
    }

    if not is_same { fail misread(text, text.size) }
  }
}

fn running_text(joined: Essay) -> List<Piece> {
  joined.sections.flat_map(section => copy section.text)
}

// The unused notes, as if something cited each in turn.
fn unused_notes(joined: Essay) -> List<Piece> {
  var pieces = List<Piece>()
  for id, note in joined.notes {
    if note.kind is :unused { pieces.push(:reference(id)) }
  }

  pieces
}

// Fails unless the document has the same text and notes, and every reference leads to the same one.
pub fn check(before: Essay, document: Str) {
  // The reader drops one byte-order mark, and any that the document begins with is text.
  after = essay.join([draft.read("\u{feff}{document}")])
  var matching = Matching {}
  matching.compare(
    running_text(before) + unused_notes(before),
    running_text(after) + unused_notes(after),
  )
  while matching.to_compare.pop() is some((id, other_id)) {
    note = before.notes[id]
    other = after.notes[other_id]
    if (note.kind is :missing) != (other.kind is :missing) {
      fail Misread { near: "[^{note.label}]" }
    }

    matching.compare(note.text, other.text)
  }
}
