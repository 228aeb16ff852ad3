// Reads one source file, and separates its running text from its labeled notes.
import ./blocks
import ./containers { Nesting }
import ./html_blocks
import ./lines { Line, ListRisk, first_block, joined_contents, joined_prose }
import ./links
import ./lists { Gap }
import ./mentions { Wording }
import ./spans { MentionSearch }

// A `[name]` right after a reference or an inline note. `quote` is the text that ends with it.
pub data NextName { key: Text, quote: Text }

pub const excerpt_bytes = 60

pub data Spot {
  line_number: Int,
  // A file is made of stretches: some running text, and then the notes that follow it.
  stretch: Int,
  banned: Text = "",  // characters that would break the block, if an inline note here had them
  is_in_html: Bool = false,
  next_name: Box<NextName>? = none,
}

pub data Mention {
  wording: Wording,
  spot: Spot,           // where its word begins
  list_risk: ListRisk,  // that of its last line, if it runs on to another
}

pub type Token =
  | text(Text)
  | margin(Text)  // what comes before a paragraph's later line, which is no part of an inline note
  | reference(label: Text, spot: Spot)
  | open(Spot)  // the `^[` of an inline note
  | close
  | heading(level: Int)    // comes just before a heading's line
  | mention(Box<Mention>)  // comes just before its first number, and its text follows as usual

// A note that begins `[^label]:`. Its tokens have no indentation of their own, and no line break at
// the end.
pub data LabeledNote { label: Text, spot: Spot, tokens: List<Token>, is_one_paragraph: Bool }

// The definition of a link. It stays in the text too.
pub data Link { name: Text, address: Text, line_number: Int }

pub data Draft {
  body: List<Token>,  // Each line ends with a line break.
  notes: List<LabeledNote>,
  links: List<Link>,
  first_line: Line?,           // that of the body, unless it's empty
  last_nesting: Nesting?,      // that of the line that began its last block
  unclosed: blocks.Unclosed?,  // The body has its closer added, or it would hide all that follows.
  openers: List<Bool>,         // for each `---` that could open front matter, whether it does
}

// This line comes before the unused notes in the output, so it's dropped from a source.
pub const unused_marker = "<!-- Unused notes -->"

// Collects the lines of the running text, or of one note.
type Collector {
  tokens: List<Token> = [],
  blank_lines: List<Text> = [],   // held back until another line follows
  cut_margin: Text? = none,       // the margin of a note that was cut out since the last line
  last_nesting: Nesting? = none,  // that of the line that began the last block
  is_one_paragraph: Bool = false,
}

fn Collector.add_text(edit self, text: Str) {
  if not text.is_empty() { @tokens.push(:text(text)) }
}

// A quote may end with lines that have only its marks. They're the author's, so they're kept even
// if no line follows. `margin` is that of whatever comes after them.
fn Collector.end_quotes(edit self, margin: Str) {
  if @cut_margin is not none { return }
  last = @blank_lines.find_last_where(line => line.count(">") > margin.count(">")) else return
  for index in 0..=last {
    @add_text(@blank_lines[index])
    @add_text("\n")
  }

  @blank_lines.remove_range(0, last + 1)
}

fn Collector.cut(edit self, margin: Str) {
  @end_quotes(margin)
  @cut_margin = margin
  @blank_lines.push(margin)
}

// What goes between the last block and the one that this line begins.
fn Collector.gap_before(self, next: Line) -> Text {
  above = @last_nesting else return ""  // Blank lines at the start are dropped.

  // If the item began with a note, a blank line in its place would end the item.
  if above.is_empty_item and next.nesting.is_inside(above) { return "" }
  note_margin = @cut_margin else return @blank_lines.map(line => "{line}\n").join("")

  // One blank line is left where a note was. The one with fewest `>` ends the same quotes.
  blank = @blank_lines.min_by(line => line.count(">")) else panic("a cut adds a blank line")
  lists.separator(above, next, Gap { blank_line: blank.trim_end(), note_margin })
}

fn Collector.begin_block(edit self, first: Line) {
  @add_text(@gap_before(first))
  @blank_lines.clear()
  @cut_margin = none
  @last_nesting = first.nesting
  if first.heading_level is some(level) { @tokens.push(:heading(level)) }
  @add_text(first.margin)
}

// Adds a part of the lines' joined contents. `row` is the index of the line that it starts in.
fn Collector.add_prose(edit self, text: Str, lines: [Line], edit row: Int) {
  for part in text.split_inclusive('\n') {
    @add_text(part)
    if part.ends_with("\n") {
      row += 1
      @tokens.push(:margin(lines[row].margin))
    }
  }
}

fn structural_characters(line: Line) -> Str {
  if line.is_metadata { ":#'\"\\" } else if line.kind is :row { "|" } else { "" }
}

fn is_plain_paragraph(lines: [Line], text: Str) -> Bool {
  lines[0].kind is :paragraph
    and not lines[0].nesting.is_in_quote_or_item()
    and not lines.any(line => html_blocks.starts_block(line.content) or line.prose is not none)
    and links.definitions_size(text) == 0
}

fn name_after(text: Str, mark: spans.Mark) -> Box<NextName>? {
  start = mark.note_end else mark.end
  name = try links.leading_name(text[start..])
  quote = text[..start + name.size + "[]".size].last_bytes(excerpt_bytes)
  Box.of(NextName { key: links.name_key(name), quote })
}

// Adds a paragraph, or a single line of another kind. `text` is the lines' joined contents.
fn Collector.add_block(edit self, lines: [Line], text: Str, spot: Spot, search: MentionSearch?) {
  first = lines[0]
  @is_one_paragraph = @tokens.is_empty() and is_plain_paragraph(lines, text)
  @begin_block(first)
  var at = 0, row = 0
  if first.kind is not :verbatim {
    found = spans.scan(joined_prose(lines), is_row: first.kind is :row, search: search)
    banned = found.awaited + structural_characters(first)
    for mark in found.marks {
      @add_prose(text[at..mark.start], lines, edit row)
      here = Spot {
        ..spot,
        line_number: spot.line_number + row,
        banned,
        is_in_html: lines[row].is_html,
        next_name: name_after(text, mark),
      }

      at = mark.end
      match mark.kind {
        :reference => @tokens.push(:reference(text[mark.start + 2..mark.end - 1], here))
        :open => @tokens.push(:open(here))
        :close => @tokens.push(:close)
        :mention(wording) => {
          breaks = wording.text.count("\n")
          list_risk: ListRisk = if breaks == 0 { :safe } else { lines[row + breaks].list_risk }
          at = mark.start + wording.lead_size()
          @add_prose(text[mark.start..at], lines, edit row)
          @tokens.push(:mention(Box.of(Mention { wording, spot: here, list_risk })))
        }
      }
    }
  }

  @add_prose(text[at..], lines, edit row)
  @add_text("\n")
}

type Reader {
  body: Collector = Collector {},
  first_line: Line? = none,  // that of the body
  notes: List<OpenNote> = [],
  links: List<Link> = [],
  stretch: Int = 0,
  is_after_note: Bool = false,
}

type OpenNote { label: Text, spot: Spot, collector: Collector = Collector {} }

fn Reader.collector(self, note: Size?) -> edit Collector {
  if note is some(index) { @notes[index].collector } else { @body }
}

fn is_unused_marker(line: Line) -> Bool {
  line.kind is :single
    and line.note is none
    and not line.begins_in_code
    and line.margin == unused_marker
    and line.content.is_blank()
}

fn Reader.add_links(edit self, paragraph: Str, first_line_number: Int) {
  var line_number = first_line_number
  for found in links.definitions(paragraph) {
    @links.push(Link { name: found.name, address: found.address, line_number })
    line_number += paragraph[found.start..found.end].count("\n")
  }
}

fn Reader.add_block(edit self, lines: [Line], line_number: Int, search: MentionSearch?) {
  first = lines[0]
  if first.note_start is some(start) {
    @collector(start.parent).cut(start.margin)
    @notes.push(OpenNote { label: start.label, spot: Spot { line_number, stretch: @stretch } })
    @is_after_note = true
  }

  if first.kind is :blank {
    @collector(first.note).blank_lines.push(first.margin)
  } else if is_unused_marker(first) {
    @body.cut("")
  } else {
    if first.note is none and @first_line is none { @first_line = first }
    if first.note is none and replace(edit @is_after_note, false) { @stretch += 1 }
    spot = Spot { line_number, stretch: @stretch }
    text = joined_contents(lines)
    if first.kind is :paragraph { @add_links(text, line_number) }
    @collector(first.note).add_block(lines, text, spot, search)
  }
}

fn OpenNote.finish(take self) -> LabeledNote {
  @collector.end_quotes("")
  var tokens = take @collector.tokens
  _ = tokens.pop()  // the last line's break
  LabeledNote {
    label: take @label,
    spot: @spot,
    tokens,
    is_one_paragraph: @collector.is_one_paragraph,
  }
}

pub fn read(text: Str, search: MentionSearch? = none, known_openers: List<Bool>? = none) -> Draft {
  scanned = blocks.scan(text, known_openers: known_openers)
  var reader = Reader {}, at = 0
  while at < scanned.lines.size {
    lines = first_block(scanned.lines[at..])
    reader.add_block(lines, at + 1, search)
    at += lines.size
  }

  reader.body.end_quotes("")
  if scanned.unclosed is some(block) { reader.body.add_text("{block.closer}\n") }
  var notes = List<LabeledNote>()
  for note in take reader.notes { notes.push(note.finish()) }
  Draft {
    first_line: take reader.first_line,
    last_nesting: reader.body.last_nesting,
    body: take reader.body.tokens,
    notes,
    links: take reader.links,
    unclosed: scanned.unclosed,
    openers: scanned.openers,
  }
}

// Which of these names of links, given by key, the text uses. They're returned as they're written.
pub fn used_link_names(text: Str, link_names: Set<Text>) -> List<Text> {
  search: MentionSearch? = MentionSearch { link_names }
  lines = blocks.scan(text).lines
  var used = List<Text>()
  for at, line in lines {
    if line.kind is :blank | :verbatim | :continuation { continue }
    block = joined_prose(first_block(lines[at..]))
    used += spans.scan(block, is_row: line.kind is :row, search: search).link_names
  }

  used
}
