import ./helpers { essay_of }

// Why the file's first note can't go inline.
fn first_obstacle(text: Str) -> Obstacle? {
  choice = choose(essay_of([text]))
  expect choice.inline_notes.has(0) != choice.obstacles.has(0)
  choice.obstacles.get(0)
}

test "one paragraph with one reference goes inline" {
  note = each("a", "a\nb", "a [b](c) `]` \\] |", "see[^other]", "^a b")
  expect first_obstacle("x[^n]\n\n[^n]: {note}") is none
}

test "every reference counts, even in an unused note" {
  rest = each("y[^n]", "y[^N]", "[^unused]: [^n]", "    and itself[^n]")
  expect first_obstacle("x[^n]\n\n[^n]: a\n\n{rest}") == :several_references
}

test "anything but one paragraph stays" {
  note =
    each("", "a\n\n    b", "- a", "> a", "# a", "a\n    ```\n    b\n    ```", "a | b\n    --|--")
  expect first_obstacle("x[^n]\n\n[^n]: {note}") == :not_one_paragraph
}

test "a note isn't put inside another" {
  expect first_obstacle("x[^m]\n\n[^n]: a\n[^m]: b[^n]") == :cited_by_note
}

test "text that would break out of its brackets stays" {
  note = each("(0, 1]", "[0, 1)", "a] ^[b", "a\\", "a `b", "a <!-- b", "a  \n    b", "^a")
  expect first_obstacle("x[^n]\n\n[^n]: {note}") == :would_be_misread
}

test "text that would break the block around it stays" {
  expect first_obstacle("a | b\n-|-\nx[^n] | y\n\n[^n]: a | b") == :would_be_misread
  expect first_obstacle("` x[^n]\n\n[^n]: `a`") == :would_be_misread
  expect first_obstacle("---\ntitle: x[^n]\n---\n\n[^n]: a: b") == :would_be_misread
  expect first_obstacle("` | x[^n]\n-|-\n\n[^n]: a") is none
}
