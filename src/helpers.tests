// What several files of tests need.
import random
import ./draft
import ./essay { Essay }
import ./spans { MentionSearch }
import ./tidy { Outcome, Settings, Source }
import ./writer { Layout, Placement }

pub fn outcome_of(texts: [Text], layout: Layout, renumbers_mentions: Bool = false) -> Outcome {
  sources = texts.map(text => Source { name: "in.md", text })
  tidy.tidy(sources, Settings { layout, renumbers_mentions })
}

pub fn tidied_files(texts: [Text], placement: Placement = :end) -> Text {
  outcome_of(texts, Layout { placement }).document
}

pub fn tidied(text: Text, placement: Placement = :end) -> Text { tidied_files([text], placement) }

pub fn with_mentions(text: Text, placement: Placement = :end) -> Outcome {
  outcome_of([text], Layout { placement }, renumbers_mentions: true)
}

pub fn essay_of(texts: [Str], search: MentionSearch? = none) -> Essay {
  essay.join(texts.map(text => draft.read(text, search)))
}

// Puts the margin before each line, and leaves no spaces at the end of one.
pub fn indented(text: Str, margin: Str) -> Text {
  text.lines().map(line => "{margin}{line}".trim_end() + "\n").join("")
}

pub fn pick(edit rng: random.Rng, choices: [Text]) -> Text { copy choices[rng.below(choices.size)] }

// Joins one scrap for each pick, so a text that fails a test shrinks as its picks do.
pub fn jumbled(picks: [u8], scraps: [Text]) -> Text {
  picks.map(choice => scraps[Int(choice) % scraps.size][..]).join("")
}
