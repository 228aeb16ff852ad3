import ./tidy { Source }
import ./writer { Layout, Placement }

fn tidied(texts: [Text], placement: Placement = :end) -> Text {
  tidy.tidy(texts.map(text => Source { name: "in.md", text }), Layout { placement }).document
}

test "a reference in an abstract's second paragraph keeps its note, in any draft" {
  first = "---\nabstract: |\n    It ran.[^2]\n\n    It sank.[^1]\n---\n\n"
    + "[^1]: On sinking.\n\n[^2]: On running.\n"
  second = "---\nabstract: |\n    The bridge opened.\n\n    It flooded.[^1]\n---\n\n"
    + "    code[^1]\n\nText.\n\n[^1]: On floods.\n"
  expect tidied([first, second])
    == "---\nabstract: |\n    It ran.[^1]\n\n    It sank.[^2]\n---\n\n"
      + "---\nabstract: |\n    The bridge opened.\n\n    It flooded.[^3]\n---\n\n"
      + "    code[^1]\n\nText.\n\n[^1]: On running.\n\n[^2]: On sinking.\n\n[^3]: On floods.\n"
}

test "a note in front matter doesn't take the keys below it" {
  above = "---\ntitle: The ferry\nabstract: |\n  It ran until 1911.[^1]\n\n"
  below = "author: Ann Smith\ndate: 2026-03-01\n---\n\nText.\n"
  expect tidied(["{above}  [^1]: Parish records.\n{below}"])
    == "{above}{below}\n[^1]: Parish records.\n"
}

test "nor does it take the abstract's next paragraph, or the closing line" {
  text = "---\nabstract: |\n    It ran.[^a]\n\n    [^a]: Parish records,\n    vol. 3.\n\n"
    + "    It sank.[^b]\n\n    [^b]: In a storm.\n...\n\nText.\n"
  expect tidied([text])
    == "---\nabstract: |\n    It ran.[^1]\n\n    It sank.[^2]\n\n...\n\nText.\n\n"
      + "[^1]: Parish records,\n    vol. 3.\n\n[^2]: In a storm.\n"
}
