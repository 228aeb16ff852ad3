// Finds the references, inline notes and mentions in one paragraph or row. It passes over escapes,
// code spans, HTML and link addresses, where `[^a]` is only text.
import ./html_blocks
import ./links
import ./markers
import ./mentions { Wording }

// `[^label]`, `^[`, the `]` that ends an inline note, and "note 2".
pub type MarkKind = reference | open | close | mention(Box<Wording>)

// Asks for mentions to be found. There are none in these names of links, which are given by key.
pub data MentionSearch { link_names: Set<Text> }

pub data Mark {
  kind: MarkKind,
  start: Int,
  end: Int,
  note_end: Int? = none,  // for an `open`, where its `close` ends
}

pub data Spans {
  marks: List<Mark>,       // in order, and each `open` has its `close`
  awaited: Text,           // characters that could end a code span or a comment that's left open
  link_names: List<Text>,  // those of the search's that it uses, as they're written
}

const special = ascii_set("\\`<[]^|")
const address_enders = ascii_set(" \t\n<>")

const scheme_bytes =
  ascii_set_where(byte => byte.is_letter() or byte.is_digit() or byte is '+' | '-' | '.')

// Returns the size of the `<scheme:address>` that the text begins with.
fn autolink_size(text: [u8]) -> Int? {
  colon = text.skip(1, scheme_bytes)
  if colon < 3 or text.get(colon) != ':' { return none }
  end = colon + try text[colon..].find_in(address_enders)
  if text[end] == '>' { end + 1 } else { none }
}

type Bracket = plain(start: Int) | note(start: Int)

type Scanner {
  text: Str,
  is_row: Bool,
  search: read MentionSearch?,
  marks: List<Mark> = [],
  link_names: List<Text> = [],
  brackets: List<Bracket> = [],  // those that aren't closed yet
  // These remember the searches that reached the end, so that they aren't repeated.
  unmatched_runs: Set<Int> = Set(),
  has_open_comment: Bool = false,
  link_text_end: Int? = none,  // where the `[text]` of the last `[text][name]` ended
}

fn Scanner.add_mentions(edit self, start: Int, end: Int) {
  if @search is none { return }
  for found in mentions.find(@text[start..end]) {
    from = start + found.start
    kind: MarkKind = :mention(Box.of(found.wording))
    @marks.push(Mark { kind, start: from, end: from + found.wording.text.size })
  }
}

fn Scanner.link_name_at(self, start: Int) -> Text? {
  search = try @search
  name = try links.leading_name(@text[start..])
  if search.link_names.has(links.name_key(name)) { name } else { none }
}

// If these brackets hold a defined link's name, and not a link's text, its mentions don't count.
fn Scanner.close_plain_brackets(edit self, opener: Int, end: Int, has_address: Bool) {
  if @link_text_end != opener {
    if has_address { return }
    if @link_name_at(end) is not none {
      @link_text_end = end
      return
    }
  }

  name = @link_name_at(opener) else return
  @link_names.push(name)
  while @marks.last() is some(last) and last.kind is :mention(_) and last.start > opener {
    _ = @marks.pop()
  }
}

// Each of the `after_` methods reads what begins at `start`, and returns where it ends.
fn Scanner.after_backticks(edit self, start: Int) -> Int {
  bytes = @text.bytes
  opener_end = bytes.skip(start, "`")
  size = opener_end - start
  if @unmatched_runs.has(size) { return opener_end }
  var at = opener_end
  while bytes[at..].find('`') is some(offset) {
    run_start = at + offset
    at = bytes.skip(run_start, "`")
    if at - run_start == size { return at }
  }

  @unmatched_runs.add(size)
  opener_end
}

fn Scanner.after_angle(edit self, start: Int) -> Int {
  rest = @text.bytes[start..]
  if rest.starts_with("<!--") and not @has_open_comment {
    if rest.find_bytes("-->") is some(offset) { return start + offset + "-->".size }
    @has_open_comment = true
  }

  start + (autolink_size(rest) else html_blocks.tag_size(rest) else 1)
}

fn Scanner.after_opening_bracket(edit self, start: Int) -> Int {
  label = markers.leading_label(@text[start..]) else {
    @brackets.push(:plain(start))
    return start + 1
  }

  end = start + label.size + "[^]".size
  @marks.push(Mark { kind: :reference, start, end })
  end
}

// In `x^[^a]`, the caret is only text.
fn Scanner.after_caret(edit self, start: Int) -> Int {
  rest = @text[start + 1..]
  if not rest.starts_with("[") or markers.leading_label(rest) is not none { return start + 1 }
  @brackets.push(:note(start))
  start + 2
}

fn Scanner.after_closing_bracket(edit self, start: Int) -> Int {
  end = start + 1
  match @brackets.pop() {
    none => end
    some(:plain(opener)) => {
      address_size = links.destination_size(@text.bytes[end..])
      @close_plain_brackets(opener, end, has_address: address_size is not none)
      end + (address_size else 0)
    }
    some(:note(opener)) => {
      @marks.push(Mark { kind: :open, start: opener, end: opener + 2, note_end: end })
      @marks.push(Mark { kind: :close, start, end })
      end
    }
  }
}

// In a table's row, a bracket can't be closed in a later cell.
fn Scanner.after_bar(edit self, start: Int) -> Int {
  if @is_row { @brackets.clear() }
  start + 1
}

pub fn scan(text: Str, is_row: Bool = false, search: MentionSearch? = none) -> Spans {
  var scanner = Scanner { text, is_row, search }, at = links.definitions_size(text)
  var prose_start = at
  while at < text.size and text.bytes[at..].find_in(special) is some(offset) {
    start = at + offset

    // An escape doesn't end a run of prose, since a mention can have `\(n` or a hard line break.
    if text[start] == '\\' {
      at = start + 2
      continue
    }

    scanner.add_mentions(prose_start, start)
    at = match text[start] {
      '`' => scanner.after_backticks(start)
      '<' => scanner.after_angle(start)
      '[' => scanner.after_opening_bracket(start)
      '^' => scanner.after_caret(start)
      '|' => scanner.after_bar(start)
      else => scanner.after_closing_bracket(start)
    }

    prose_start = at
  }

  scanner.add_mentions(prose_start, text.size)
  scanner.marks.sort_by_int(mark => mark.start)
  var awaited = ""
  if not scanner.unmatched_runs.is_empty() { awaited.add("`") }
  if scanner.has_open_comment { awaited.add(">") }
  Spans { marks: take scanner.marks, awaited, link_names: take scanner.link_names }
}
