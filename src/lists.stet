// A note or the end of a file can be all that ends a list. This keeps the list from running on into
// the next block, once the note is cut out or the files are joined.
import ./columns { blanks }
import ./containers { Nesting }
import ./lines { Line, ListStart }

// Markdown's way to end a list.
const ender = "<!-- -->"

// What's left where notes were. Between two files, it's just an empty line.
pub data Gap {
  blank_line: Str = "",  // It may have a quote's marks.
  note_margin: Str = "",
}

// The margin of the blocks that go on across the gap. A quote that held only notes is gone with
// them, and no longer ends the list before it. YAML's indentation stays even then.
fn Gap.margin(self, above: Nesting, below: Line) -> Str {
  from self

  is_quote_gone =
    below.note is none and @blank_line.is_empty() and not above.would_take_in(@note_margin)
  if not is_quote_gone { return @note_margin }
  if below.is_metadata { @note_margin[..@note_margin.bytes.skip(0, blanks)] } else { "" }
}

// Whether a list item above could take in the line. Inside another block, any extra indentation
// counts.
fn could_swallow(above: Nesting, below: Line, gap_margin: Str) -> Bool {
  if gap_margin.is_empty() and below.note is none { return above.would_take_in(below.margin) }
  above.is_in_list()
    and below.margin.strip_prefix(gap_margin)?.get(0) is some(byte)
    and blanks.has(byte)
}

// Whether the list's items would be numbered on from those above.
fn would_join(above: Nesting, list: ListStart, gap: Gap) -> Bool {
  above.marks.starts_with(list.marks) and gap.blank_line.count(">") == list.margin.count(">")
}

// The lines that go between two blocks: a blank one, and an ender too if a list needs it. `above`
// is the nesting of the line that began the first block, and `below` begins the second.
pub fn separator(above: Nesting, below: Line, gap: Gap = Gap {}) -> Text {
  blank = "{gap.blank_line}\n"
  margin = gap.margin(above, below)
  if could_swallow(above, below, margin) {
    "{blank}{margin}{ender}\n{blank}"
  } else if below.list_start is some(list) and would_join(above, list, gap) {
    "{blank}{list.margin}{ender}\n{blank}"
  } else {
    blank
  }
}
