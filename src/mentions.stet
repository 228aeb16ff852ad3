// Finds the places where prose names notes by their numbers, as in "see notes 2 and 4–6". The
// functions whose names begin with `after_` read what the text begins with, and return the rest.
import unicode

// A number, or a range of them. These are labels, so they're kept as text, and can be of any size.
pub data Item {
  first: Text,
  last: Text? = none,  // in full, even if it was shortened
}

pub fn Item.is_single_or_rises(self) -> Bool {
  last = @last else return true
  (@first.size, @first[..]) < (last.size, last[..])
}

// Adds one to a run of digits. Leading zeros are kept, so 09 follows 08.
pub fn next_number(number: Str) -> Text {
  head = number.trim_end_chars("9")
  zeros = "0".repeat(number.size - head.size)
  digit = head.bytes.last() else return "1{zeros}"
  "{head[..head.size - 1]}{Char(digit + 1)}{zeros}"
}

pub data Wording {
  text: Text,  // from the word to the last number
  items: List<Item>,
  is_plural: Bool,
  follows_number: Bool,  // It cites another book, as in "Smith, 12 n. 2".
  runs_on: Bool,  // What follows would make a range of its last number, as in "nn. 1–3 to 5".
}

// Whether commas in this item would be read as a list of the same numbers.
pub fn Wording.allows_commas(self, item: Int) -> Bool {
  @is_plural and not (@runs_on and item == @items.size - 1)
}

// The size of the word and the space after it.
pub fn Wording.lead_size(self) -> Int { cut_number(@text).0.size }

// Cuts a mention's text before and after its next number.
pub fn cut_number(text: Str) -> (Str, Str, Str) {
  start = text.bytes.find_in(digits) else panic("the mention has another number")
  end = text.bytes.skip(start, digits)
  (text[..start], text[start..end], text[end..])
}

// Cuts a text that begins with this mention's numbers after the last of them. Its lines may have
// their margins, since those have no digits.
pub fn Wording.cut_numbers(self, text: Str) -> (Str, Str) {
  var rest = text
  for _ in 0..@items.size + @items.count(item => item.last is not none) {
    rest = cut_number(rest).2
  }

  (text[..text.size - rest.size], rest)
}

pub fn one_line(mention: Str) -> Text {
  mention.split('\n').map(line => line.trim_suffix("\\").trim()).join(" ")
}

pub data Found { start: Int, wording: Wording }

const digits = ascii_set("0123456789")
const letters = ascii_set_where(byte => byte.is_letter())

const spaces: List<Text> = [" ", "\t", "\\\n", "\n", "\u{a0}", "\u{202f}", "\u{2007}", "&nbsp;"]
const dashes: List<Text> = ["–", "--", "-"]

fn after_any(text: Str, prefixes: [Text]) -> Str? {
  text.strip_prefix(try prefixes.first_where(prefix => text.starts_with(prefix)))
}

fn trim_spaces(text: Str) -> Str {
  var rest = text
  while after_any(rest, spaces) is some(shorter) { rest = shorter }
  rest
}

fn after_space(text: Str) -> Str? { trim_spaces(try after_any(text, spaces)) }

fn ends_with_number_and_space(text: Str) -> Bool {
  var rest = text
  while spaces.first_where(space => rest.ends_with(space)) is some(space) {
    rest = rest[..rest.size - space.size]
  }

  rest.size < text.size and rest.trim_suffix(",").bytes.last() is some(byte) and byte.is_digit()
}

// Whether a letter after this text would be in the middle of a word, as in `Ass'n` or `key_note`.
fn ends_in_word(text: Str) -> Bool {
  var rest = text.strip_suffix("'") else text.strip_suffix("’") else text.trim_end_chars("_")
  last = rest.next_back() else return false
  unicode.is_letter(last) or unicode.is_digit(last) or unicode.category(last).label.starts_with("M")
}

fn leading_number(text: Str) -> Str? {
  size = text.bytes.skip(0, digits)
  var rest = text[size..]
  is_decimal = rest.starts_with(".") and rest.get(1) is some(byte) and byte.is_digit()
  is_word = rest.next_char() is some(next) and unicode.is_letter(next)
  if size == 0 or is_decimal or is_word { none } else { text[..size] }
}

fn after_range_joiner(text: Str) -> Str? {
  rest = trim_spaces(text)
  if after_any(rest, dashes) is some(end) { return trim_spaces(end) }
  after_space(try rest.strip_prefix("to"))
}

fn after_list_joiner(text: Str) -> Str? {
  rest = trim_spaces(text)
  after_comma = rest.strip_prefix(",").map(next => trim_spaces(next))
  after_word = after_any(after_comma else rest, ["and", "or"]) else return after_comma
  after_space(after_word)
}

fn leading_item(text: Str) -> (Item, Str)? {
  first = try leading_number(text)
  rest = text[first.size..]
  if after_range_joiner(rest) is some(end) and leading_number(end) is some(last) {
    shared = first[..max(first.size - last.size, 0)]
    return (Item { first, last: "{shared}{last}" }, end[last.size..])
  }

  (Item { first }, rest)
}

// The mention that has the letters from `from` to `to` for its word, if there is one.
fn mention_at(text: Str, from: Int, to: Int) -> Found? {
  word = text[from..to]
  is_abbreviation = word is "n" | "nn" | "fn" and text.get(to) == '.'
  is_bracketed = word == "n" and not is_abbreviation and text[..from].ends_with("(")
  is_full = word.lower_ascii() is "note" | "notes" | "footnote" | "footnotes"
  if not (is_abbreviation or is_bracketed or is_full) or ends_in_word(text[..from]) { return none }
  numbers = if is_abbreviation { trim_spaces(text[to + 1..]) } else { try after_space(text[to..]) }
  is_plural = word.lower_ascii() is "notes" | "footnotes" | "nn"
  (first, after_first) = try leading_item(numbers)
  var items: List<Item> = [first], rest = after_first
  while is_plural
      and after_list_joiner(rest) is some(next)
      and leading_item(next) is some((item, after_item)) {
    items.push(item)
    rest = after_item
  }

  start = if is_bracketed { from - 1 } else { from }
  wording = Wording {
    text: text[start..text.size - rest.size],
    items,
    is_plural,
    follows_number: ends_with_number_and_space(text[..from]),
    runs_on: after_range_joiner(rest) is some(end) and leading_number(end) is not none,
  }

  Found { start, wording }
}

// The text is a run of one paragraph's prose, without the margins of its lines.
pub fn find(text: Str) -> List<Found> {
  var all = List<Found>(), at = 0
  while text.bytes[at..].find_in(letters) is some(offset) {
    from = at + offset
    at = text.bytes.skip(from, letters)
    found = mention_at(text, from, at) else continue
    at = found.start + found.wording.text.size
    all.push(found)
  }

  all
}
