// The terms that the claims on `join` use. None of this is ever built.
part of essay

// The reference leads to a note of its own file, which has these labeled notes. That's the one that
// its label finds, or a missing one if its label finds none.
pub spec fn is_matched(reference: Reference, notes: [Note], draft_notes: [LabeledNote]) -> Bool {
  note = notes.get(reference.note) else return false
  note.location.file == reference.location.file and match reference.label {
    some(label) => is_match(draft_notes, label, reference.stretch, note.draft_index)
      and (note.kind is :missing) == (note.draft_index is none)
    none => note.kind is :inline
  }
}

// A `[^label]`, with all that decides where it leads.
pub spec data Citation { file: Int, label: Text, stretch: Int }

pub spec fn citations_in(file: Int, tokens: [Token]) -> [Citation] {
  tokens.flat_map(token => match token {
    :reference(label, spot) => [Citation { file, label, stretch: spot.stretch }]
    else => []
  })
}

pub spec fn citations_of(file: Int, source: Draft) -> [Citation] {
  citations_in(file, source.body)
    + source.notes.flat_map(labeled => citations_in(file, labeled.tokens))
}

pub spec fn citations_kept(references: [Reference]) -> [Citation] {
  references.flat_map(reference => match reference.label {
    some(label) => [Citation { file: reference.location.file, label, stretch: reference.stretch }]
    none => []
  })
}

pub spec fn cited(text: [Piece]) -> [NoteId] {
  text.flat_map(piece => if piece is :reference(note) { [note] } else { [] })
}

pub spec fn cited_by(holder: NoteId?, references: [Reference]) -> [NoteId] {
  references.flat_map(reference => if reference.holder == holder { [reference.note] } else { [] })
}

// The list of references has just those that are in the running text and in the notes' texts.
pub spec fn Essay.lists_its_references(self) -> Bool {
  @sections.flat_map(section => cited(section.text)) == cited_by(none, @references)
    and every id, note in @notes { cited(note.text) == cited_by(id, @references) }
    and every reference in @references {
      if reference.holder is some(id) { id < @notes.size }
    }
}

pub spec fn spelled(text: [Piece]) -> [u8] {
  text.flat_map(piece => match piece {
    :text(part) => part.bytes
    :reference(_) => [reference_mark]
    :mention(_) => []
  })
}

// How many inline notes are open after these tokens.
pub spec fn depth(tokens: [Token]) -> Int {
  claim result >= 0

  last = tokens.last() else return 0
  earlier = depth(tokens[..tokens.size - 1])
  match last {
    :open(_) => earlier + 1
    :close => max(earlier - 1, 0)
    else => earlier
  }
}

// A note's text as it was read. An inline note in it is a reference, unless it has to stay intact.
pub spec fn as_read(tokens: [Token], stays_intact: Bool) -> [u8] {
  last = tokens.last() else return []
  earlier = tokens[..tokens.size - 1]
  if not stays_intact and depth(earlier) > 0 { return as_read(earlier, stays_intact) }
  as_read(earlier, stays_intact) + match last {
    :text(text) | :margin(text) => text.bytes
    :open(_) if stays_intact => "^[".bytes
    :close if stays_intact => "]".bytes
    :reference(_, _) | :open(_) => [reference_mark]
    :close | :heading(_) | :mention(_) => []
  }
}

pub spec fn Note.is_from(self, labeled: LabeledNote) -> Bool {
  @label == labeled.label
    and @is_one_paragraph == labeled.is_one_paragraph
    and spelled(@text) == as_read(labeled.tokens, @kind is :unused)
}

// No two of the notes come from the same labeled note of the same file.
pub spec fn are_distinct(notes: [Note]) -> Bool {
  every id, note in notes {
    every other in 0..id {
      note.draft_index is none
        or note.draft_index != notes[other].draft_index
        or note.location.file != notes[other].location.file
    }
  }
}

pub spec fn are_used_in(file: Int, ids: [NoteId], notes: [Note]) -> Bool {
  every id in ids {
    id < notes.size and notes[id].kind is :labeled and notes[id].location.file == file
  }
}

pub spec fn Mention.names_own_notes(self, notes: [Note]) -> Bool {
  items = @notes else return true
  every ids in items { are_used_in(@location.file, ids, notes) }
}

// The rest are only for the steps of the proof.

// Each note that the scope can give is where it says.
spec fn Scope.fits(self, notes: [Note]) -> Bool {
  @first_note + @labels.notes.size <= notes.size
    and every id in @first_note..@first_note + @labels.notes.size {
      notes[id].draft_index == id - @first_note
        and notes[id].location.file == @file
        and notes[id].kind is not :missing
    }
    and every _, id in @missing {
      id < notes.size
        and notes[id].draft_index is none
        and notes[id].location.file == @file
        and notes[id].kind is :missing
    }
}

// Notes may have been added, or have gained text, but each is still the note that it was. The
// references that have been added are in this file, and are matched with its notes. The new
// mentions name their own files' notes.
spec fn Essay.grew_from(self, before: Essay, file: Int, draft_notes: [LabeledNote]) -> Bool {
  before.notes.size <= @notes.size
    and every id, note in before.notes {
      @notes[id].kind == note.kind
        and @notes[id].location == note.location
        and @notes[id].draft_index == note.draft_index
    }
    and before.references.is_prefix_of(@references)
    and every at in before.references.size..@references.size {
      @references[at].location.file == file and is_matched(@references[at], @notes, draft_notes)
    }
    and before.mentions.is_prefix_of(@mentions)
    and every at in before.mentions.size..@mentions.size { @mentions[at].names_own_notes(@notes) }
}

// No note has changed but for this one's text, and any that are new aren't labeled ones.
spec fn Essay.changed_only(self, owner: NoteId?, before: Essay) -> Bool {
  before.notes.size <= @notes.size and every id, note in @notes {
    match before.notes.get(id) {
      some(was) => identical(note, if owner == id { Note { ..was, text: note.text } } else { was })
      none => note.draft_index is none
    }
  }
}
