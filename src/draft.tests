import ./helpers { tidied }

fn shown(tokens: [Token]) -> Text {
  tokens
    .map(token => match token {
      :text(text) | :margin(text) => "{text}"
      :reference(label, spot) => "<{label} on {spot.line_number}>"
      :open(_) => "<"
      :close => ">"
      :heading(level) => "§{level}"
      :mention(mention) => "<mention on {mention.spot.line_number}>"
    })
    .join("")
}

fn body(text: Str) -> Text { shown(read(text).body) }

fn notes(text: Str) -> List<Text> {
  read(text).notes.map(note => "{note.label}={shown(note.tokens)}")
}

test "the running text and the notes are separated" {
  text = "# T\n\n> a\n> b[^x]^[c]\n\n[^x]: d[^y]\n\n    e\n\n[^y]:\n    f\n[^z]:\n"
  expect body(text) == "§1# T\n\n> a\n> b<x on 4><c>\n"
  expect notes(text) == ["x=d<y on 6>\n\ne", "y=f", "z="]
}

test "one blank line is left where notes were" {
  expect body("a\n\n\n[^x]: 1\n\n[^y]: 2\n\n\nb\n\n\nc") == "a\n\nb\n\n\nc\n"
  expect body("a\n[^x]: 1\n***") == "a\n\n***\n"
  expect body("> a\n> [^x]: 1\n>\n> b") == "> a\n>\n> b\n"
  expect body("> a\n> [^x]: 1\n\n> b") == "> a\n\n> b\n"
  expect notes("[^x]: a\n    [^y]: b\n\n    c") == ["x=a\n\nc", "y=b"]
}

test "a quote keeps its last marks, unless a note in it came next" {
  expect body("> a\n>\n\n") == "> a\n>\n"
  expect body("> a\n>\n\n[^x]: 1\n\nb") == "> a\n>\n\nb\n"
  expect body("> a\n>\n> [^x]: 1\n>") == "> a\n"
  expect notes("[^x]: > a\n    >\n\nb") == ["x=> a\n>"]
}

test "a list that a note ended still ends there" {
  expect body("- a\n\n[^x]: 1\n\n  b") == "- a\n\n<!-- -->\n\n  b\n"
  expect body("- a\n\n> [^x]: 1\n\n    code") == "- a\n\n<!-- -->\n\n    code\n"
  expect body("- a\n\n  > [^x]: 1\n\n  b") == "- a\n\n  b\n"
  expect body("- a\n\n  [^x]: 1\n\n  b") == "- a\n\n  b\n"
}

test "a stretch ends with its notes" {
  expect read("a\n\n[^1]: x\n\n[^2]: y\n\nb\n\n[^1]: z").notes.map(note => note.spot.stretch)
    == [0, 0, 1]
}

test "a code block that's left open is closed" { expect body("```\n[^1]") == "```\n[^1]\n```\n" }

test "a byte-order mark, CR LF and the marker of unused notes are dropped" {
  expect body("\u{feff}a\r\nb\r\n\r\n<!-- Unused notes -->\r\n\r\n[^x]: 1\r\n") == "a\nb\n"
}

test "a byte-order mark that isn't at the start of its file is text" {
  expect tidied("\u{feff}\n\u{feff}a") == "\u{feff}a\n"
}

test "a line break with two CRs is still one line break" {
  expect tidied("a[^x]\n\n[^x]: b\n\nc\n".replace("\n", "\r\r\n"))
    == "a[^1]\r\n\r\nc\r\n\r\n[^1]: b\r\n"
}

test "the marker of unused notes is kept if it closes the author's own comment" {
  text = "<!--\nold\n<!-- Unused notes -->\n\na\n"
  expect tidied(text) == text
}

test "a mention is marked at its first number, and has the line of its word" {
  text = "> a\n> notes\n> 1 and\n> 2[^x]\n\n    note 3\n\nnote\n\n4"
  expect shown(read(text, MentionSearch { link_names: Set() }).body)
    == "> a\n> notes\n> <mention on 2>1 and\n> 2<x on 4>\n\n    note 3\n\nnote\n\n4\n"
}
