import ./helpers { essay_of }
import ./spans

fn shown(text: [Piece]) -> Text {
  text
    .map(piece => match piece {
      :text(part) => "{part}"
      :reference(note) => "<{note}>"
      :mention(id) => "<mention {id}>"
    })
    .join("")
}

fn Essay.body(self) -> Text { @sections.map(section => shown(section.text)).join("§") }

fn Essay.summary(self) -> List<Text> { @notes.map(note => "{note.kind.name} {shown(note.text)}") }

test "each file's labels are its own" {
  essay = essay_of(["a[^1][^2]\n\n[^1]: x", "# b[^1][^2][^3][^3]\n\n[^2]: z\n[^1]: y"])
  expect essay.body() == "a<0><1>\n\n§# b<3><2><4><4>\n"
  expect essay.summary() == ["labeled x", "missing ", "labeled z", "labeled y", "missing "]
}

test "a note is unused unless the running text leads to it" {
  essay = essay_of(["a[^1]\n\n[^1]: [^2]\n[^2]: [^1]\n[^3]: [^4][^1]\n[^4]: [^3]"])
  expect essay.notes.map(note => note.kind) == [:labeled, :labeled, :unused, :unused]
  expect essay.references.size == 6
}

test "inline notes become notes of their own, without the margins around them" {
  essay = essay_of(["> a^[b\n> c^[d[^1]]] e\n> f\n\n[^1]: g"])
  expect essay.body() == "> a<1> e\n> f\n"
  expect essay.summary() == ["labeled g", "inline b\nc<2>", "inline d<0>"]
}

test "an unused note keeps its inline notes" {
  expect essay_of(["[^1]: > a^[b\n    > c[^1]]"]).summary() == ["unused > a^[b\n> c<0>]"]
}

test "a list doesn't run on into the next file" {
  expect essay_of(["- a", "", "    code"]).body() == "- a\n\n<!-- -->\n\n    code\n"
  expect essay_of(["- a", "  # b"]).body() == "- a\n\n<!-- -->\n\n§  # b\n"
}

fn essay_with_mentions(texts: [Str]) -> Essay {
  essay_of(texts, spans.MentionSearch { link_names: Set() })
}

// The texts of the notes that each mention names.
fn Essay.named(self) -> List<Text> {
  @mentions.map(mention => {
    items = mention.notes else return "none"
    items.map(ids => ids.map(id => shown(@notes[id].text)).join("")).join(" ")
  })
}

test "a number names the note that a reference would lead to from the same spot" {
  first = "note 1[^1]\n\n[^1]: A\n\nnote 1[^1]\n\n[^1]: B\n[^u]: note 1\n\nnote 1"
  expect essay_with_mentions([first, "note 1", "^[note 1][^1]\n\n[^1]: C"]).named()
    == ["A", "B", "B", "B", "none", "C"]
}

test "a range names every number in it" {
  text = "[^9][^10][^11][^08][^09] nn. 9–11, 08–10 and 9\n\n"
    + "[^11]: C\n[^10]: B\n[^9]: A\n[^08]: Y\n[^09]: Z"
  expect essay_with_mentions([text]).named() == ["ABC YZB A"]
}

test "a mention names no note unless all of it does, and isn't a use" {
  mention = each("n. 3", "n. 4", "n. 01", "nn. 1, 3", "nn. 1–5", "nn. 2–1", "nn. 1–1", "7 n. 1")
  essay = essay_with_mentions(["[^1][^2][^4][^5] {mention}\n\n[^1]: A\n[^2]: B\n[^3]: C\n[^5]: E"])
  expect essay.named() == ["none"] and essay.notes[2].kind is :unused
}
