// The whole job, from the sources' text to the document's. It uses no ports.
import ./draft
import ./essay
import ./links
import ./read_back { Expected }
import ./renumbering
import ./report
import ./spans { MentionSearch }
import ./writer { Layout }

pub data Source { name: Text, text: Text }

pub data Settings { layout: Layout = Layout {}, renumbers_mentions: Bool = false }

pub data Outcome {
  document: Text,
  unused_notes: Text?,  // the text of their own file, if the layout gives them one
  report: List<Text>,
  has_faults: Bool,
}

fn uses_crlf(text: Str) -> Bool { text.cut('\n').0.ends_with("\r") }

fn with_line_breaks(text: Text, is_crlf: Bool) -> Text {
  if is_crlf { text.replace("\n", "\r\n") } else { text }
}

// Any source can define a link's name, so they're all read for those before mentions can be found.
fn mention_search(sources: [Source], settings: Settings) -> MentionSearch? {
  if not settings.renumbers_mentions { return none }
  defined = sources.flat_map(source => draft.read(source.text).links)
  MentionSearch { link_names: Set.of(defined.map(link => links.name_key(link.name))) }
}

pub fn tidy(sources: [Source], settings: Settings) -> Outcome {
  // The texts that are returned are the very ones that passed the check, against all of the
  // sources.
  claim if succeeds {
    any read_back.check(expected, checked, checked_notes) returned _ {
      checked == result.document
        and checked_notes == result.unused_notes
        and expected.placement == settings.layout.placement
        and expected.search == mention_search(sources, settings)
        and expected.essay == essay.join(
          sources.map(source => draft.read(source.text, mention_search(sources, settings)))
        )
    }
  }

  layout = settings.layout
  search = mention_search(sources, settings)
  drafts = sources.map(source => draft.read(source.text, search))
  joined = essay.join(drafts)
  renumbered = renumbering.renumber(joined, layout)
  finished = renumbered.essay else joined
  document = writer.write(finished, layout, renumbered.mentioned)
  is_crlf = sources.first() is some(first) and uses_crlf(first.text)
  text = with_line_breaks(document.text, is_crlf)
  unused_notes = document.unused_notes.map(notes => with_line_breaks(notes, is_crlf))
  expected = Expected {
    essay: joined,
    placement: layout.placement,
    search,
    fates: renumbered.fates,
  }

  read_back.check(expected, text, unused_notes)
  names = sources.map(source => copy source.name)
  findings =
    report.findings(names, drafts, finished, document, renumbered.fates, layout.unused_file)
  Outcome {
    document: text,
    unused_notes,
    report: findings.map(finding => finding.line(names)),
    has_faults: findings.any(finding => finding.topic.is_fault),
  }
}
