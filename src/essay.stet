// Joins the drafts into one essay, in which a reference holds its note and no longer a label.
import graph
import ./containers { Nesting }
import ./draft { Draft, LabeledNote, NextName, Spot, Token }
import ./labels { Labels, is_match }
import ./lines { ListRisk }
import ./links
import ./lists
import ./mentions { Item, Wording }

part essay_terms

pub type NoteId = Size     // an index in `Essay.notes`
pub type MentionId = Size  // an index in `Essay.mentions`

// A mention's piece only marks a place. The piece after it is text, and begins with its numbers.
pub type Piece = text(Text) | reference(NoteId) | mention(MentionId)

// Stands for a reference in a text's bytes, whatever its label. No UTF-8 text has this byte.
pub const reference_mark: u8 = 0xff

pub data Location { file: Size, line_number: Int }

// What a note was in its source. A reference with no note gets an empty one that's `missing`.
pub type Kind = labeled | inline | unused | missing

pub data Note {
  kind: Kind,
  label: Text,
  location: Location,
  draft_index: Size? = none,  // which of its file's labeled notes it is
  text: List<Piece> = [],
  is_one_paragraph: Bool = false,
}

pub data Reference {
  note: NoteId,
  location: Location,
  label: Text?,  // An inline note has none.
  stretch: Int,
  holder: NoteId?,  // the note that it's in, unless it's in the running text
  banned: Text,     // characters that an inline note can't have here
  is_in_html: Bool,
  next_name: Box<NextName>?,
}

pub data Mention {
  wording: Wording,
  location: Location,
  holder: NoteId?,
  list_risk: ListRisk,
  notes: List<List<NoteId>>?,  // those of each item, unless it's known to name no note
}

pub fn Mention.all_notes(self) -> List<NoteId> {
  if @notes is some(items) { items.join([]) } else { [] }
}

// The definition of a link. Unlike labels, links' names are shared by all the files.
pub data Link { name: Text, key: Text, address: Text, location: Location }

// What comes before the first heading has level 0.
pub data Section { level: Int, text: List<Piece> = [] }

pub data Essay {
  sections: List<Section> = [Section { level: 0 }],
  notes: List<Note> = [],
  references: List<Reference> = [],  // all of them, in the running text and in notes
  mentions: List<Mention> = [],      // likewise, if they were asked for
  links: List<Link> = [],            // in the sources' order
  openers: List<Bool> = [],          // for each `---` that could open front matter, whether it does
}

pub fn cited_notes(text: [Piece]) -> List<NoteId> {
  text.filter_map(piece => if piece is :reference(note) { note } else { none })
}

fn respelled_text(text: [Piece], respell: fn(MentionId, Str) -> Text) -> List<Piece> {
  var pieces = List<Piece>(), marked: MentionId? = none
  for piece in text {
    match piece {
      :mention(id) => marked = id
      :text(part) if marked is some(id) => {
        append_text(edit pieces, respell(id, part))
        marked = none
      }
      else => pieces.push(piece)
    }
  }

  pieces
}

// Replaces each text that begins with a mention's numbers, and takes out the mentions' pieces.
pub fn Essay.respelled(self, respell: fn(MentionId, Str) -> Text) -> Essay {
  var essay = copy self
  for edit section in essay.sections { section.text = respelled_text(section.text, respell) }
  for edit note in essay.notes { note.text = respelled_text(note.text, respell) }
  essay
}

// What's needed to match one file's references. No other file's labels are in it.
type Scope { file: Size, labels: Labels, first_note: NoteId, missing: Map<Text, NoteId> = Map() }

fn Scope.locate(self, spot: Spot) -> Location {
  Location { file: @file, line_number: spot.line_number }
}

fn cited_indexes(tokens: [Token], labels: Labels) -> List<Size> {
  tokens.filter_map(token => {
    if token is :reference(label, spot) { labels.find(label, spot.stretch) } else { none }
  })
}

// A note is used if a reader can get to it from the running text.
fn used_indexes(source: Draft, labels: Labels) -> Set<Size> {
  graph.reachable(
    cited_indexes(source.body, labels),
    index => cited_indexes(source.notes[index].tokens, labels),
  )
}

fn Essay.add_note(edit self, take note: Note) -> NoteId {
  proved require @lists_its_references() and note.text.is_empty()
  claim @lists_its_references()

  @notes.push(note)
  @notes.size - 1
}

fn Essay.note_for(edit self, edit scope: Scope, label: Text, spot: Spot) -> NoteId {
  proved require @lists_its_references()
  claim @lists_its_references() and identical(@references, old @references)
  claim @changed_only(none, old self)

  if scope.labels.find(label, spot.stretch) is some(index) { return scope.first_note + index }
  location = scope.locate(spot)
  scope.missing.get_or_insert_by(label, () => @add_note(Note { kind: :missing, label, location }))
}

// The text of a note, or of the last section if there's no note.
fn Essay.text_of(self, note: NoteId?) -> edit List<Piece> {
  if note is some(id) { @notes[id].text } else { @sections[@sections.size - 1].text }
}

fn append_text(edit pieces: List<Piece>, text: Str) {
  claim cited(pieces) == cited(old pieces) and spelled(pieces) == spelled(old pieces) + text.bytes

  if edit pieces.last() is some(:text(last)) { last.add(text) } else { pieces.push(:text(text)) }
}

fn Essay.add_text(edit self, to: NoteId?, text: Str) {
  proved require @lists_its_references()
  claim @lists_its_references() and identical(@references, old @references)
  claim @changed_only(to, old self) and @notes.size == (old @notes).size
  claim if to is some(id) {
    spelled(@notes[id].text) == spelled(old @notes[id].text) + text.bytes
  }

  append_text(edit @text_of(to), text)
}

fn Essay.add_reference(
  edit self,
  scope: Scope,
  to: NoteId?,
  note: NoteId,
  label: Text?,
  spot: Spot,
) {
  proved require @lists_its_references()
  claim @lists_its_references()
  claim @changed_only(to, old self) and @notes.size == (old @notes).size
  claim if to is some(id) {
    spelled(@notes[id].text) == spelled(old @notes[id].text) + [reference_mark]
  }

  claim citations_kept(@references)
    == citations_kept(old @references)
      + if label is some(text) {
        [Citation { file: scope.file, label: text, stretch: spot.stretch }]
      } else {
        []
      }

  @text_of(to).push(:reference(note))
  @references.push(Reference {
    note,
    location: scope.locate(spot),
    label,
    stretch: spot.stretch,
    holder: to,
    banned: spot.banned,
    is_in_html: spot.is_in_html,
    next_name: spot.next_name,
  })
}

// Returns none if a range doesn't rise, or if a number leads to no note or to an unused one.
fn notes_in(item: Item, stretch: Int, scope: Scope, notes: [Note]) -> List<NoteId>? {
  proved require scope.fits(notes)
  claim if result is some(ids) { are_used_in(scope.file, ids, notes) }

  if not item.is_single_or_rises() { return none }
  var label = copy item.first, found = List<NoteId>()
  loop {
    id = scope.first_note + try scope.labels.find(label, stretch)
    if notes[id].kind is not :labeled { return none }
    found.push(id)
    if label == (item.last else item.first) { return found }
    label = mentions.next_number(label)
  }
}

fn notes_named(mention: draft.Mention, scope: Scope, notes: [Note]) -> List<List<NoteId>>? {
  proved require scope.fits(notes)
  claim if result is some(items) {
    every ids in items { are_used_in(scope.file, ids, notes) }
  }

  if mention.wording.follows_number { return none }
  var found = List<List<NoteId>>()
  for item in mention.wording.items {
    found.push(try notes_in(item, mention.spot.stretch, scope, notes))
  }

  found
}

fn Essay.add_mention(edit self, scope: Scope, to: NoteId?, mention: draft.Mention) {
  proved require scope.fits(@notes)

  @text_of(to).push(:mention(@mentions.size))
  @mentions.push(Mention {
    wording: mention.wording,
    location: scope.locate(mention.spot),
    holder: to,
    list_risk: mention.list_risk,
    notes: notes_named(mention, scope, @notes),
  })
}

// Adds the tokens to a note, or to the running text. Each inline note becomes a note of its own,
// except in an unused note, which has to stay as it is.
fn Essay.add_tokens(edit self, edit scope: Scope, owner: NoteId?, tokens: [Token]) {
  proved require scope.fits(@notes) and @lists_its_references()
  proved require if owner is some(id) { id < @notes.size }
  claim @lists_its_references()
  claim @changed_only(owner, old self)
  claim if owner is some(id) {
    spelled(@notes[id].text)
      == spelled(old @notes[id].text) + as_read(tokens, @notes[id].kind is :unused)
  }

  claim scope.fits(@notes) and identical(scope, Scope { ..old scope, missing: scope.missing })
  claim @grew_from(old self, scope.file, scope.labels.notes)
  claim citations_kept(@references)
    == citations_kept(old @references) + citations_in(scope.file, tokens)

  stays_intact = owner is some(id) and @notes[id].kind is :unused
  var open_notes = List<NoteId>()
  for done, token in tokens {
    invariant @changed_only(owner, old self)
    invariant open_notes.size == if stays_intact { 0 } else { depth(tokens[..done]) }
    invariant every id in open_notes { id >= (old @notes).size }
    invariant if owner is some(id) {
      spelled(@notes[id].text)
        == spelled(old @notes[id].text) + as_read(tokens[..done], stays_intact)
    }

    invariant @lists_its_references()
    invariant scope.fits(@notes) and identical(scope, Scope { ..old scope, missing: scope.missing })
    invariant @grew_from(old self, scope.file, scope.labels.notes)
    invariant citations_kept(@references)
      == citations_kept(old @references) + citations_in(scope.file, tokens[..done])

    to: NoteId? = open_notes.last() else owner
    match token {
      :text(text) => @add_text(to, text)
      :margin(text) => if open_notes.is_empty() { @add_text(to, text) }
      :heading(level) => @sections.push(Section { level })
      :mention(mention) => @add_mention(scope, to, mention)
      :reference(label, spot) => {
        note = @note_for(edit scope, label, spot)
        @add_reference(scope, to, note, label, spot)
      }
      :open(_) if stays_intact => @add_text(to, "^[")
      :close if stays_intact => @add_text(to, "]")
      :open(spot) => {
        note = @add_note(Note {
          kind: :inline,
          label: "",
          location: scope.locate(spot),
          is_one_paragraph: true,
        })

        @add_reference(scope, to, note, none, spot)
        open_notes.push(note)
      }
      :close => { _ = open_notes.pop() }
    }
  }
}

fn Essay.add_draft(edit self, file: Size, source: Draft) {
  proved require @lists_its_references()
  claim @lists_its_references()
  claim (old @notes).size <= @notes.size
    and every id, note in old @notes { identical(@notes[id], note) }
  claim every index, labeled in source.notes {
    @notes.get((old @notes).size + index) is some(note)
      and note.location.file == file
      and note.draft_index == index
      and note.is_from(labeled)
  }

  claim every id in (old @notes).size + source.notes.size..@notes.size {
    @notes[id].draft_index is none
  }

  claim @grew_from(old self, file, source.notes)
  claim citations_kept(@references) == citations_kept(old @references) + citations_of(file, source)

  labels = Labels(source.notes)
  used = used_indexes(source, labels)
  var scope = Scope { file, labels, first_note: @notes.size }
  for index, labeled in source.notes {
    invariant @notes.size == scope.first_note + index and @grew_from(old self, file, source.notes)
    invariant every id in scope.first_note..@notes.size {
      @notes[id].draft_index == id - scope.first_note
        and @notes[id].location.file == file
        and @notes[id].kind is not :missing
        and @notes[id].text.is_empty()
        and @notes[id].label == source.notes[id - scope.first_note].label
        and @notes[id].is_one_paragraph == source.notes[id - scope.first_note].is_one_paragraph
    }

    _ = @add_note(Note {
      kind: if used.has(index) { :labeled } else { :unused },
      label: labeled.label,
      location: scope.locate(labeled.spot),
      draft_index: index,
      is_one_paragraph: labeled.is_one_paragraph,
    })
  }

  @add_tokens(edit scope, none, source.body)
  for index, labeled in source.notes {
    invariant (old @notes).size <= @notes.size
      and every id, note in old @notes { identical(@notes[id], note) }
      and scope.first_note == (old @notes).size

    invariant every at, each in source.notes {
      @notes.get(scope.first_note + at) is some(note)
        and if at < index {
          note.is_from(each)
        } else {
          note.text.is_empty()
            and note.label == each.label
            and note.is_one_paragraph == each.is_one_paragraph
        }
    }

    invariant scope.fits(@notes)
      and scope.file == file
      and identical(scope.labels.notes, source.notes)
    invariant @grew_from(old self, file, source.notes)

    @add_tokens(edit scope, scope.first_note + index, labeled.tokens)
  }
}

fn links_in(drafts: [Draft]) -> List<Link> {
  var found = List<Link>()
  for file, source in drafts {
    for link in source.links {
      found.push(Link {
        name: link.name,
        key: links.name_key(link.name),
        address: link.address,
        location: Location { file, line_number: link.line_number },
      })
    }
  }

  found
}

pub fn join(drafts: [Draft]) -> Essay {
  // The essay has each of the drafts' references once, in order.
  claim citations_kept(result.references)
    == range_list(0, drafts.size).flat_map(file => citations_of(file, drafts[file]))

  // Each leads to the note that its label finds in its own file, and never to another file's.
  claim every reference in result.references {
    drafts.get(reference.location.file) is some(source)
      and is_matched(reference, result.notes, source.notes)
  }

  // Those are the references that the texts hold, and that get written.
  claim result.lists_its_references()

  // Each labeled note has the text that it had in its draft.
  claim every note in result.notes {
    if note.draft_index is some(index) {
      drafts.get(note.location.file) is some(source)
        and source.notes.get(index) is some(labeled)
        and note.is_from(labeled)
    }
  }

  // None is left out, and none is there twice.
  claim every file, source in drafts {
    every index in 0..source.notes.size {
      any note in result.notes { note.location.file == file and note.draft_index == index }
    }
  }

  claim are_distinct(result.notes)

  // A mention never names another file's note, or one that's unused or missing.
  claim every mention in result.mentions { mention.names_own_notes(result.notes) }

  openers = drafts.flat_map(source => copy source.openers)
  var essay = Essay { links: links_in(drafts), openers }, above: Nesting? = none
  for file, source in drafts {
    invariant every note in essay.notes {
      if note.draft_index is some(index) {
        note.location.file < file
          and drafts[note.location.file].notes.get(index) is some(labeled)
          and note.is_from(labeled)
      }
    }

    if source.first_line is some(first) {
      if above is some(nesting) { essay.add_text(none, lists.separator(nesting, first)) }
      above = source.last_nesting
    }

    essay.add_draft(file, source)
  }

  essay
}
