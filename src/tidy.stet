// The whole job, from the sources' text to the document's. It uses no ports.
import ./draft
import ./essay
import ./read_back
import ./report
import ./writer

pub data Source { name: Text, text: Text }
pub data Outcome { document: Text, report: List<Text>, has_faults: Bool }

fn uses_crlf(text: Str) -> Bool { text.cut('\n').0.ends_with("\r") }

pub fn tidy(sources: [Source], layout: writer.Layout) -> Outcome {
  // The text that's returned is the very text that passed the check, against all of the sources.
  claim if succeeds {
    read_back.check(
      essay.join(sources.map(source => draft.read(source.text))),
      result.document,
      layout.placement,
    ) returned _
  }

  drafts = sources.map(source => draft.read(source.text))
  joined = essay.join(drafts)
  document = writer.write(joined, layout)
  is_crlf = sources.first() is some(first) and uses_crlf(first.text)
  text = if is_crlf { document.text.replace("\n", "\r\n") } else { document.text }
  read_back.check(joined, text, layout.placement)
  names = sources.map(source => copy source.name)
  findings = report.findings(names, drafts, joined, document)
  Outcome {
    document: text,
    report: findings.map(finding => finding.line(names)),
    has_faults: findings.any(finding => finding.topic.is_fault),
  }
}
