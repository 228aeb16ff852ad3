// Joins the drafts into one essay, in which a reference holds its note and no longer a label.
import graph
import ./blocks
import ./draft { Draft, Spot, Token }
import ./labels { Labels }

pub type NoteId = Size  // an index in `Essay.notes`
pub type Piece = text(Text) | reference(NoteId)

pub data Location { file: Size, line_number: Int }

// What a note was in its source. A reference with no note gets an empty one that's `missing`.
pub type Kind = labeled | inline | unused | missing

pub data Note {
  kind: Kind,
  label: Text,
  location: Location,
  text: List<Piece> = [],
  is_one_paragraph: Bool = false,
}

pub data Reference {
  note: NoteId,
  location: Location,
  is_in_note: Bool,
  banned: Text,  // characters that an inline note can't have here
}

// What comes before the first heading has level 0.
pub data Section { level: Int, text: List<Piece> = [] }

pub data Essay {
  sections: List<Section> = [Section { level: 0 }],
  notes: List<Note> = [],
  references: List<Reference> = [],  // all of them, in the running text and in notes
}

pub fn cited_notes(text: [Piece]) -> List<NoteId> {
  text.filter_map(piece => if piece is :reference(note) { note } else { none })
}

// What's needed to match one file's references. No other file's labels are in it.
type Scope { file: Size, labels: Labels, first_note: NoteId, missing: Map<Text, NoteId> = Map() }

fn Scope.locate(self, spot: Spot) -> Location {
  Location { file: @file, line_number: spot.line_number }
}

fn cited_definitions(tokens: [Token], labels: Labels) -> List<Size> {
  tokens.filter_map(token => {
    if token is :reference(label, spot) { labels.find(label, spot.stretch) } else { none }
  })
}

// A note is used if a reader can get to it from the running text.
fn used_definitions(source: Draft, labels: Labels) -> Set<Size> {
  graph.reachable(
    cited_definitions(source.body, labels),
    index => cited_definitions(source.definitions[index].tokens, labels),
  )
}

fn Essay.add_note(edit self, take note: Note) -> NoteId {
  @notes.push(note)
  @notes.size - 1
}

fn Essay.note_for(edit self, edit scope: Scope, label: Text, spot: Spot) -> NoteId {
  if scope.labels.find(label, spot.stretch) is some(index) { return scope.first_note + index }
  location = scope.locate(spot)
  scope.missing.get_or_insert_by(label, () => @add_note(Note { kind: :missing, label, location }))
}

// The text of a note, or of the last section if there's no note.
fn Essay.text_of(self, note: NoteId?) -> edit List<Piece> {
  if note is some(id) { @notes[id].text } else { @sections[@sections.size - 1].text }
}

fn Essay.add_text(edit self, to: NoteId?, text: Str) {
  edit pieces = @text_of(to)
  if edit pieces.last() is some(:text(last)) { last.add(text) } else { pieces.push(:text(text)) }
}

fn Essay.add_reference(edit self, scope: Scope, to: NoteId?, note: NoteId, spot: Spot) {
  @text_of(to).push(:reference(note))
  @references.push(Reference {
    note,
    location: scope.locate(spot),
    is_in_note: to is not none,
    banned: spot.banned,
  })
}

// Adds the tokens to a note, or to the running text. Each inline note becomes a note of its own,
// except in an unused note, which has to stay as it is.
fn Essay.add_tokens(edit self, edit scope: Scope, owner: NoteId?, tokens: [Token]) {
  stays_intact = owner is some(id) and @notes[id].kind is :unused
  var open_notes = List<NoteId>()
  for token in tokens {
    to: NoteId? = open_notes.last() else owner
    match token {
      :text(text) => @add_text(to, text)
      :margin(text) => if open_notes.is_empty() { @add_text(to, text) }
      :heading(level) => @sections.push(Section { level })
      :reference(label, spot) => {
        note = @note_for(edit scope, label, spot)
        @add_reference(scope, to, note, spot)
      }
      :open(_) if stays_intact => @add_text(to, "^[")
      :close if stays_intact => @add_text(to, "]")
      :open(spot) => {
        note = @add_note(Note {
          kind: :inline,
          label: "",
          location: scope.locate(spot),
          is_one_paragraph: true,
        })

        @add_reference(scope, to, note, spot)
        open_notes.push(note)
      }
      :close => { _ = open_notes.pop() }
    }
  }
}

fn Essay.add_draft(edit self, file: Size, source: Draft) {
  labels = Labels(source.definitions)
  used = used_definitions(source, labels)
  var scope = Scope { file, labels, first_note: @notes.size }
  for index, definition in source.definitions {
    @notes.push(Note {
      kind: if used.has(index) { :labeled } else { :unused },
      label: definition.label,
      location: scope.locate(definition.spot),
      is_one_paragraph: definition.is_one_paragraph,
    })
  }

  @add_tokens(edit scope, none, source.body)
  for index, definition in source.definitions {
    @add_tokens(edit scope, scope.first_note + index, definition.tokens)
  }
}

fn separator(before: Draft, after: Draft) -> Text {
  first = after.body.first_where(token => token is not :heading(_))
  is_swallowed = first is some(:text(text)) and blocks.continues_item(text, before.list_indent)
  if is_swallowed { "\n{draft.list_ender}\n\n" } else { "\n" }
}

pub fn join(drafts: [Draft]) -> Essay {
  var essay = Essay {}, last_with_text: Size? = none
  for file, source in drafts {
    if not source.body.is_empty() {
      if last_with_text is some(last) { essay.add_text(none, separator(drafts[last], source)) }
      last_with_text = file
    }

    essay.add_draft(file, source)
  }

  essay
}
