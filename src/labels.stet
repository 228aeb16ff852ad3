// Matches a reference's label with one of its own file's notes.
import unicode
import ./draft { LabeledNote }

// Some Markdown readers ignore a label's case and some don't. Trying the exact label first suits
// both.
pub spec fn fits(notes: [LabeledNote], note: LabeledNote, label: Text) -> Bool {
  if any other in notes { other.label == label } {
    note.label == label
  } else {
    unicode.name_key(note.label) == unicode.name_key(label)
  }
}

// Of the notes that fit, a reference gets the first that isn't above its stretch, or else the last.
pub spec fn is_match(notes: [LabeledNote], label: Text, stretch: Int, found: Size?) -> Bool {
  chosen = found else return every note in notes { not fits(notes, note, label) }
  chosen < notes.size
    and fits(notes, notes[chosen], label)
    and every index, other in notes {
      if index < chosen and fits(notes, other, label) { other.spot.stretch < stretch }
    }
    and every index, other in notes {
      if index > chosen and fits(notes, other, label) { notes[chosen].spot.stretch >= stretch }
    }
}

// Finds notes by a name. Notes are counted from 0, in the order that they're added.
type Index { names: List<Text> = [], notes: Map<Text, List<Size>> = Map() }
  claim every note, name in @names { @notes.has(name) and @notes[name].has(note) }
  claim every name, found in @notes {
    found.size > 0 and every note in found { note < @names.size and @names[note] == name }
  }
  claim every _, found in @notes {
    every i in 0..found.size {
      every j in 0..i { found[j] < found[i] }
    }
  }

fn Index.add(edit self, name: Text) {
  claim @names == old @names + [name]

  @notes.get_or_insert(name, []).push(@names.size)
  @names.push(name)
}

spec fn are_in_order(notes: [LabeledNote]) -> Bool {
  every i in 0..notes.size {
    every j in 0..i { notes[j].spot.stretch <= notes[i].spot.stretch }
  }
}

// Of several notes with the name, this gives the first that isn't above, or else the last.
fn Index.find(self, name: Text, notes: [LabeledNote], stretch: Int) -> Size? {
  proved require notes.size == @names.size and are_in_order(notes)
  claim (result is none) == not @names.has(name)
  claim if result is some(note) { note < @names.size and @names[note] == name }
  claim if result is some(note) {
    every other in 0..note {
      if @names[other] == name { notes[other].spot.stretch < stretch }
    }
  }

  claim if result is some(note) {
    every other in note + 1..@names.size {
      if @names[other] == name { notes[note].spot.stretch >= stretch }
    }
  }

  found = try @notes.get(name)
  above = found.partition_point(note => notes[note].spot.stretch < stretch)
  found[min(above, found.size - 1)]
}

pub type Labels { pub readonly notes: [LabeledNote], exact: Index, folded: Index }
  claim are_in_order(@notes)
  claim @exact.names.size == @notes.size and @folded.names.size == @notes.size
  claim every index, note in @notes {
    @exact.names[index] == note.label and @folded.names[index] == unicode.name_key(note.label)
  }

// The notes have to be in the file's order.
pub fn Labels.new(notes: [LabeledNote]) -> Labels {
  require every index in 1..notes.size {
    notes[index - 1].spot.stretch <= notes[index].spot.stretch
  }

  claim identical(result.notes, notes)

  var exact = Index {}, folded = Index {}
  for note in notes {
    exact.add(note.label)
    folded.add(unicode.name_key(note.label))
  }

  Labels { notes, exact, folded }
}

pub fn Labels.find(self, label: Text, stretch: Int) -> Size? {
  claim is_match(@notes, label, stretch, result)

  @exact.find(label, @notes, stretch) else @folded.find(unicode.name_key(label), @notes, stretch)
}
