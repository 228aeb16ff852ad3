// Lists what the author should look at, by its place in the sources.
import unicode
import ./draft { Draft }
import ./duplicates
import ./essay { Essay, Link, Location, Note, NoteId }
import ./mentions
import ./renumbering { Fate }
import ./writer { Document }

// A fault is something that the author has to mend, since the document may be wrong.
pub table Topic | title: Str           | is_fault: Bool {
  missing       | "missing note"       | true
  clash         | "repeated label"     | true
  link_clash    | "repeated link"      | true
  unclosed      | "unclosed block"     | true
  lost          | "lost mention"       | true
  unused        | "unused note"        | false
  duplicate     | "likely duplicate"   | false
  not_inline    | "not inline"         | false
  renumbered    | "renumbered mention" | false
  skipped       | "skipped mention"    | false
}

pub data Finding { location: Location, topic: Topic, detail: Text }

type Reporter {
  names: [Text],
  essay: read Essay,
  document: read Document,
  findings: List<Finding> = [],
}

fn place(names: [Text], location: Location) -> Text {
  "{names[location.file]}:{location.line_number}"
}

pub fn Finding.line(self, names: [Text]) -> Text {
  "{place(names, @location)}: {@topic.title}: {@detail}"
}

fn has_own_label(note: Note) -> Bool { note.kind is :labeled | :unused }

// Names a note as the source has it, and as the document does.
fn Reporter.name(self, id: NoteId) -> Text {
  note = @essay.notes[id]
  before = if note.kind is :inline { "the inline note" } else { "[^{note.label}]" }
  if @document.labels.get(id) is some(label) {
    "{before} (now [^{label}])"
  } else if note.kind is :inline {
    before
  } else {
    "{before} (now inline)"
  }
}

fn Reporter.place_of(self, id: NoteId) -> Text { place(@names, @essay.notes[id].location) }

fn Reporter.add(edit self, location: Location, topic: Topic, take detail: Text) {
  @findings.push(Finding { location, topic, detail })
}

// A note that was left behind in another draft is a likely cause, so the finding points to one.
fn Reporter.find_missing(edit self) {
  var unused_by_label = Map<Text, NoteId>()
  for id, note in @essay.notes {
    if note.kind is :unused {
      _ = unused_by_label.get_or_insert(unicode.name_key(note.label), id)
    }
  }

  for reference in @essay.references {
    note = @essay.notes[reference.note]
    if note.kind is not :missing { continue }
    var detail = "{@name(reference.note)} has no note in this file"
    if unused_by_label.get(unicode.name_key(note.label)) is some(other) {
      detail.add(", though an unused one at {@place_of(other)} has that label")
    }

    @add(reference.location, :missing, detail)
  }
}

fn Reporter.find_clashes(edit self) {
  var first_with = Map<(Size, Text), NoteId>()
  for id, note in @essay.notes {
    if not has_own_label(note) { continue }
    first = first_with.get_or_insert((note.location.file, note.label), id)
    if first != id {
      @add(
        note.location,
        :clash,
        "{@name(id)} has the same label as the note at {@place_of(first)}",
      )
    }
  }
}

spec fn is_first_of(links: [Link], first: Int, key: Text) -> Bool {
  0 <= first < links.size
    and links[first].key == key
    and every earlier in 0..first { links[earlier].key != key }
}

// Maps each definition whose address isn't that of the first of its name to that first one.
fn link_clashes(links: [Link]) -> Map<Size, Size> {
  claim every at, first in result {
    at < links.size
      and is_first_of(links, first, links[at].key)
      and links[first].address != links[at].address
  }

  // Whichever definition of a name wins, no link changes its address unless one of them is listed.
  claim every a, one in links {
    every b, other in links {
      if one.key == other.key and one.address != other.address { result.has(a) or result.has(b) }
    }
  }

  var first_with = Map<Text, Size>(), clashes = Map<Size, Size>()
  for at, link in links {
    invariant every key, first in first_with { is_first_of(links, first, key) }
    invariant every seen in 0..at {
      first_with.get(links[seen].key) is some(first)
        and (clashes.has(seen) or links[first].address == links[seen].address)
    }

    first = first_with.get_or_insert(link.key, at)
    if links[first].address != link.address { clashes[at] = first }
  }

  clashes
}

fn Reporter.find_link_clashes(edit self) {
  for at, first in link_clashes(@essay.links) {
    link = @essay.links[at]
    other = place(@names, @essay.links[first].location)
    name = link.name.replace("\n", " ")
    @add(link.location, :link_clash, "[{name}] has another address at {other}")
  }
}

fn Reporter.find_displaced(edit self, unused_file: Text?) {
  destination: Text = if unused_file is some(name) { " in {name}" } else { "" }
  for id, note in @essay.notes {
    if note.kind is :unused {
      @add(note.location, :unused, "{@name(id)} is set aside{destination}")
    } else if note.kind is not :missing and @document.obstacles.get(id) is some(obstacle) {
      @add(note.location, :not_inline, "{@name(id)} {obstacle.reason}")
    }
  }
}

fn Reporter.find_duplicates(edit self) {
  for pair in duplicates.find(@essay) {
    detail = "{@name(pair.note)} reads like {@name(pair.original)} at {@place_of(pair.original)}"
    @add(@essay.notes[pair.note].location, :duplicate, detail)
  }
}

fn Reporter.find_unclosed(edit self, drafts: [Draft]) {
  for file, source in drafts {
    block = source.unclosed else continue
    location = Location { file, line_number: block.line_number }
    @add(
      location,
      :unclosed,
      "the rest of the file is in it, so {block.closer} was added at the end",
    )
  }
}

fn Reporter.find_mentions(edit self, fates: [Fate]) {
  for id, mention in @essay.mentions {
    quote = mentions.one_line(mention.wording.text)
    match fates[id] {
      :unchanged => {}
      :renumbered(now) => @add(mention.location, :renumbered, "{quote} is now {now}")
      :skipped => @add(mention.location, :skipped, "{quote} follows a number")
      :lost => @add(mention.location, :lost, "{quote} can't be renumbered")
    }
  }
}

pub fn findings(
  names: [Text],
  drafts: [Draft],
  essay: Essay,
  document: Document,
  fates: [Fate] = [],
  unused_file: Text? = none,
) -> List<Finding> {
  var reporter = Reporter { names, essay, document }
  reporter.find_missing()
  reporter.find_clashes()
  reporter.find_link_clashes()
  reporter.find_unclosed(drafts)
  reporter.find_displaced(unused_file)
  reporter.find_duplicates()
  reporter.find_mentions(fates)
  reporter.findings.sorted_by(finding => (finding.location.file, finding.location.line_number))
}
