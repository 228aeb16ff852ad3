// Gives out the new labels: numbers for the notes that are used, and names for the rest.
import unicode
import ./essay { NoteId }

// The notes that were used, each at its first use only.
spec fn first_uses(uses: [NoteId]) -> [NoteId] {
  last = uses.last() else return []
  earlier = first_uses(uses[..uses.size - 1])
  if earlier.has(last) { earlier } else { earlier + [last] }
}

// This is also the queue of notes that have a number, and are still to be written.
pub type Numbering {
  uses: ProofOnly<List<NoteId>>,  // every reference that has been given a number, in order
  notes: List<NoteId> = [],       // note number 1 comes first
  numbers: Map<NoteId, Int> = Map(),
  written_count: Size = 0,
}
  // Numbers run from 1, without gaps, in order of first use.
  claim @notes == first_uses(@uses)
  claim every index, note in @notes { @numbers.get(note) == index + 1 }
  // No two notes share a number.
  claim every note, number in @numbers { 1 <= number <= @notes.size and @notes[number - 1] == note }
  claim @written_count <= @notes.size

pub fn Numbering.new() -> Numbering {
  claim result.uses.is_empty() and result.written_count == 0

  Numbering { uses: proof_only([]) }
}

// Returns the number to write for the next reference in the document.
pub fn Numbering.cite(edit self, note: NoteId) -> Int {
  claim @uses == old @uses + [note] and @numbers.get(note) == result

  // A number never changes once it has been written.
  claim every other, number in old @numbers { @numbers.get(other) == number }
  claim @written_count == old @written_count

  @uses = proof_only(@uses + [note])
  if @numbers.get(note) is some(number) { return number }
  @notes.push(note)
  @numbers[note] = @notes.size
  @notes.size
}

// Returns each numbered note once, with its number, in order.
pub fn Numbering.next_to_write(edit self) -> (Int, NoteId)? {
  claim (result is none) == (old @written_count == @notes.size)
  claim @written_count == old @written_count + if result is none { 0 } else { 1 }
  claim if result is some((number, note)) {
    number == @written_count and @numbers.get(note) == number
  }

  claim @uses == old @uses and identical(@numbers, old @numbers)

  note = try @notes.get(@written_count)
  @written_count += 1
  (@written_count, note)
}

// The labels of unused and missing notes. Their prefix keeps them apart from the numbers.
pub type SpareLabels {
  taken: Set<Text> = Set(),  // by `name_key`, since some Markdown readers ignore case
  attempts: Map<Text, Int> = Map(),
}

pub fn SpareLabels.new() -> SpareLabels { SpareLabels {} }

// A label that already has the prefix keeps it, so that tidying twice changes nothing.
pub fn SpareLabels.make(edit self, prefix: Str, label: Str) -> Text {
  // No label is given out twice.
  claim not (old @taken).has(unicode.name_key(result)) and @taken.has(unicode.name_key(result))
  claim every key in old @taken { @taken.has(key) }

  wanted = "{prefix}{label.trim_prefix(prefix)}"
  loop {
    @attempts.increment(wanted)
    attempt = @attempts[wanted]
    candidate: Text = if attempt == 1 { wanted } else { "{wanted}-{attempt}" }
    if @taken.add(unicode.name_key(candidate)) { return candidate }
  }
}
