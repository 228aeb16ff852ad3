fn essay_of(texts: [Str]) -> Essay { join(texts.map(text => draft.read(text))) }

fn shown(text: [Piece]) -> Text {
  text
    .map(piece => match piece {
      :text(part) => "{part}"
      :reference(note) => "<{note}>"
    })
    .join("")
}

fn Essay.body(self) -> Text { @sections.map(section => shown(section.text)).join("§") }

fn Essay.summary(self) -> List<Text> { @notes.map(note => "{note.kind.name} {shown(note.text)}") }

test "each file's labels are its own" {
  essay = essay_of(["a[^1][^2]\n\n[^1]: x", "# b[^1][^2][^3][^3]\n\n[^2]: z\n[^1]: y"])
  expect essay.body() == "a<0><1>\n\n§# b<3><2><4><4>\n"
  expect essay.summary() == ["labeled x", "missing ", "labeled z", "labeled y", "missing "]
}

test "a note is unused unless the running text leads to it" {
  essay = essay_of(["a[^1]\n\n[^1]: [^2]\n[^2]: [^1]\n[^3]: [^4][^1]\n[^4]: [^3]"])
  expect essay.notes.map(note => note.kind) == [:labeled, :labeled, :unused, :unused]
  expect essay.references.size == 6
}

test "inline notes become notes of their own, without the margins around them" {
  essay = essay_of(["> a^[b\n> c^[d[^1]]] e\n> f\n\n[^1]: g"])
  expect essay.body() == "> a<1> e\n> f\n"
  expect essay.summary() == ["labeled g", "inline b\nc<2>", "inline d<0>"]
}

test "an unused note keeps its inline notes" {
  expect essay_of(["[^1]: > a^[b\n    > c[^1]]"]).summary() == ["unused > a^[b\n> c<0>]"]
}

test "a list doesn't run on into the next file" {
  expect essay_of(["- a", "", "    code"]).body() == "- a\n\n<!-- -->\n\n    code\n"
  expect essay_of(["- a", "  # b"]).body() == "- a\n\n<!-- -->\n\n§  # b\n"
}
