// Decides which notes can go inline.
import ./essay { Essay, Note, NoteId, Piece, Reference }
import ./html_blocks
import ./prose
import ./spans

pub table Obstacle   | reason: Str {
  several_references | "has more than one reference"
  not_one_paragraph  | "isn't a single paragraph"
  cited_by_note      | "is cited by another note"
  would_be_misread   | "has a line break or a character that would be misread there"
  mentioned          | "is mentioned by number"
}

// Each note that has a reference is in one of these.
pub data Choice { inline_notes: Set<NoteId> = Set(), obstacles: Map<NoteId, Obstacle> = Map() }

// Counts the references, mentions and notes' brackets, any of which `<code>` would hide in HTML.
fn mark_count(text: Str) -> Int {
  spans.scan(text, search: spans.MentionSearch { link_names: Set() }).marks.size
}

// Tries the text between `^[` and `]`, where a stray bracket or backtick would end it too soon or
// too late.
fn fits_in_brackets(note: Note, place: Reference) -> Bool {
  line = prose.unwrapped(
    note.text
      .map(piece => match piece {
        :text(part) => part[..]
        :reference(_) => "[^1]"
        :mention(_) => ""
      })
      .join("")
  )
  var bracketed = "^[{line}]", code: Text? = none
  if place.is_in_html {
    prose_there = html_blocks.hide_code(bracketed, edit code)
    if note.kind is not :inline and mark_count(prose_there) < mark_count(bracketed) { return false }
    bracketed = prose_there
  }

  found = spans.scan(bracketed)
  [open, close] = found.marks.filter(mark => mark.kind is not :reference)[..] else return false
  open.start == 0
    and close.end == bracketed.size
    and found.awaited.is_empty()
    and not line.has('\n')
    and not place.banned.bytes.any(byte => line.has(byte))
}

fn obstacle(
  note: Note,
  reference: Reference,
  reference_count: Int,
  is_mentioned: Bool,
) -> Obstacle? {
  if reference_count > 1 {
    :several_references
  } else if not note.is_one_paragraph {
    :not_one_paragraph
  } else if reference.holder is not none {
    :cited_by_note
  } else if not fits_in_brackets(note, reference) {
    :would_be_misread
  } else if is_mentioned {
    :mentioned
  } else {
    none
  }
}

spec fn count_of(references: [Reference], id: NoteId) -> Int {
  references.count(reference => reference.note == id)
}

fn reference_counts(references: [Reference]) -> Map<NoteId, Int> {
  claim every id: NoteId { (result.get(id) else 0) == count_of(references, id) }

  var counts = Map<NoteId, Int>()
  for at, reference in references {
    invariant every id: NoteId { (counts.get(id) else 0) == count_of(references[..at], id) }

    counts.increment(reference.note)
  }

  counts
}

spec fn is_allowed_inline(essay: Essay, id: NoteId) -> Bool {
  id < essay.notes.size and essay.notes[id].is_one_paragraph and count_of(essay.references, id) == 1
}

pub fn choose(essay: Essay, mentioned: Set<NoteId> = Set()) -> Choice {
  // A note goes inline only if it has one paragraph and one reference.
  claim every id in result.inline_notes { is_allowed_inline(essay, id) }

  // No reference in a note, even an unused one, is replaced or left with nothing to lead to.
  claim every reference in essay.references {
    if reference.holder is not none { not result.inline_notes.has(reference.note) }
  }

  // A note that a mention names keeps a number.
  claim every id in mentioned { not result.inline_notes.has(id) }

  // If a note doesn't go inline, there's a reason to give.
  claim every reference in essay.references {
    result.inline_notes.has(reference.note) or result.obstacles.has(reference.note)
  }

  counts = reference_counts(essay.references)
  var choice = Choice {}
  for reference in essay.references {
    invariant every chosen in choice.inline_notes { is_allowed_inline(essay, chosen) }

    id = reference.note
    match obstacle(essay.notes[id], reference, counts[id], mentioned.has(id)) {
      some(found) => choice.obstacles[id] = found
      none => { choice.inline_notes.add(id) }
    }
  }

  choice
}
