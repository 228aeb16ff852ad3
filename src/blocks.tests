// Gives a letter for each line's kind, followed by its note's index if it's in one.
fn outline(text: Str) -> Text {
  scan(text).lines
    .map(line => {
      letter = line.kind.name[..1]
      if line.note is some(index) { "{letter}{index}" } else { "{letter}" }
    })
    .join(" ")
}

fn note_lines(text: Str) -> List<Text> {
  scan(text).lines.filter(line => line.note is not none).map(line => line.margin + line.content)
}

fn heading_levels(text: Str) -> List<Int> {
  scan(text).lines.map(line => line.heading_level else 0)
}

test "a note runs on through indented and lazy lines" {
  expect outline("a\n[^x]: b\nc\n\n    d\n[^y]: e\n\nf") == "p p0 c0 b0 p0 p1 b1 p"
  expect note_lines("[^x]:   b\n  c\n\n\td\n\n\t\tcode") == ["b", "c", "", "d", "", "\tcode"]
  expect outline("[^x]: a\n# b") == "p0 s"
}

test "a note can be in a quote, a list item or another note" {
  expect note_lines("> [^x]: a\n>\n>     b") == ["a", "", "b"]
  expect outline("- a\n\n  [^x]: b\n\n  c") == "p b p0 b0 p"
  expect outline("[^x]: a\n    [^y]: b\n\n    c") == "p0 p1 b1 p0"
  expect outline("- [^x]: a") == "p"
}

test "a label has no spaces or brackets, and can be in any script" {
  expect markers.leading_label("[^né-1]: a") == "né-1"
  expect markers.leading_label(each("[^]", "[^a b]", "[^a[b]", "[^a", "[a]")) is none
  expect note_lines("[^注]: a") == ["a"]
}

test "code isn't prose" {
  expect outline("```\n[^x]: a\n```\nb") == "v v v p"
  expect outline("````\n```\n~~~~\n````\nb") == "v v v v p"
  expect outline("> ~~~\n> a\nb") == "v v p"
  expect outline("a\n\n    b") == "p b v"
  expect outline("```a``` b") == "p"
}

test "an indented line in a list or a paragraph isn't code" {
  expect outline("a\n    b") == "p c"
  expect outline("1.  a\n\n    b\n\n        c") == "p b p b v"
  expect outline("- a\n\t- b\n\n\t  c") == "p p b p"
  expect outline("term\n:   a\n\n    b") == "p p b p"
}

test "a table runs from the line above its divider to the paragraph's end" {
  expect outline("a\nb | c\n-|-\nd | e\nf\n\ng") == "p r r r r b p"
  expect outline("-|-\na") == "p c"
}

test "comments and raw HTML aren't prose, but what follows them is" {
  expect outline("<!--\n\n[^x]: a\n--> b") == "v b v s"
  expect scan("<!-- a --> b").lines[0].content == " b"
  expect outline("<PRE>\n# a\n</PRE>\n<present>") == "v v s p"
}

test "only headings outside every container have a level" {
  expect heading_levels("# a\n### b\nc\nd\n===\ne\n--\n#f") == [1, 3, 1, 0, 0, 2, 0, 0]
  expect heading_levels("> # a\n[^x]: # b\n\n---") == [0, 0, 0, 0]
}

test "front matter isn't a heading" {
  text = "---\ntitle: a\n# b\n\nby: c\n---\n# d"
  expect scan(text).lines.map(line => line.is_metadata) == List.filled(6, true) + [false]
  expect heading_levels(text) == [0, 0, 0, 0, 0, 0, 1]
  expect heading_levels("---\nSome words\n---") == [0, 2, 0]
  expect heading_levels("---\nk: v\nSome words\n---") == [0, 2, 0, 0]
  expect heading_levels("---\nk: v\n# never closed") == [0, 0, 1]
}

test "a block that's never closed is found" {
  expect scan("a\n~~~~ sh\nb").unclosed == Unclosed { line_number: 2, closer: "~~~~" }
  expect scan("<!-- a").unclosed == Unclosed { line_number: 1, closer: "-->" }
  expect scan("> ```\n> a").unclosed is none
}

test "any text is read line for line" (text: Text) {
  lines = scan(text).lines
  expect lines.size == text.lines().size
  for index, line in lines {
    if line.note is none {
      expect line.margin + line.content == text.lines()[index].trim_end_chars("\r")
    }
  }
}

test "an empty list item or quote isn't a blank line" {
  expect outline("-\n\n>\n>\n[^x]:") == "v b v b b0"
}
