import ./tidy { Source }
import ./writer { Layout, Placement }

fn tidied(texts: [Text], placement: Placement = :end) -> Text {
  tidy.tidy(texts.map(text => Source { name: "in.md", text }), Layout { placement }).document
}

test "a reference in an abstract's second paragraph keeps its note, in any draft" {
  first = "---\nabstract: |\n    It ran.[^2]\n\n    It sank.[^1]\n---\n\n"
    + "[^1]: On sinking.\n\n[^2]: On running.\n"
  second = "---\nabstract: |\n    The bridge opened.\n\n    It flooded.[^1]\n---\n\n"
    + "    code[^1]\n\nText.\n\n[^1]: On floods.\n"
  expect tidied([first, second])
    == "---\nabstract: |\n    It ran.[^1]\n\n    It sank.[^2]\n---\n\n"
      + "---\nabstract: |\n    The bridge opened.\n\n    It flooded.[^3]\n---\n\n"
      + "    code[^1]\n\nText.\n\n[^1]: On running.\n\n[^2]: On sinking.\n\n[^3]: On floods.\n"
}
