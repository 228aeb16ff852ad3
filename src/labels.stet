// Matches a reference's label with one of its own file's notes.
import unicode

// Finds notes by a name. Notes are counted from 0, in the order that they're added.
type Index { names: List<Text> = [], notes: Map<Text, List<Size>> = Map() }
  claim every name in @names { @notes.has(name) }
  claim every name, found in @notes {
    found.size > 0 and every note in found { note < @names.size and @names[note] == name }
  }

fn Index.add(edit self, name: Text) {
  claim @names == old @names + [name]

  @notes.get_or_insert(name, []).push(@names.size)
  @names.push(name)
}

// Of several notes with the name, this gives the first that isn't above, or else the last.
fn Index.find(self, name: Text, is_above: fn(Size) -> Bool) -> Size? {
  claim (result is none) == not @names.has(name)
  claim if result is some(note) { note < @names.size and @names[note] == name }

  found = try @notes.get(name)
  found[min(found.partition_point(is_above), found.size - 1)]
}

pub type Labels { exact: Index = Index {}, folded: Index = Index {}, stretches: List<Int> = [] }
  claim @exact.names.size == @stretches.size and @folded.names.size == @stretches.size

pub fn Labels.new() -> Labels { Labels {} }

// Notes have to be added in the file's order.
pub fn Labels.add(edit self, label: Text, stretch: Int) {
  claim @exact.names == old @exact.names + [label]
  claim @folded.names == old @folded.names + [unicode.name_key(label)]

  @exact.add(label)
  @folded.add(unicode.name_key(label))
  @stretches.push(stretch)
}

// Some Markdown readers ignore a label's case and some don't. Trying the exact label first suits
// both.
pub fn Labels.find(self, label: Text, stretch: Int) -> Size? {
  claim if @exact.names.has(label) {
    result is some(note) and @exact.names[note] == label
  } else {
    match result {
      some(note) => @folded.names[note] == unicode.name_key(label)
      none => not @folded.names.has(unicode.name_key(label))
    }
  }

  @exact.find(label, note => @stretches[note] < stretch)
    else @folded.find(unicode.name_key(label), note => @stretches[note] < stretch)
}
