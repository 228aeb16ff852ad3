// The whole job, from the sources' text to the document's. It uses no ports.
import ./draft
import ./essay
import ./writer

pub data Source { name: Text, text: Text }
pub data Outcome { document: Text }

fn uses_crlf(text: Str) -> Bool { text.cut('\n').0.ends_with("\r") }

pub fn tidy(sources: [Source], layout: writer.Layout) -> Outcome {
  joined = essay.join(sources.map(source => draft.read(source.text)))
  document = writer.write(joined, layout)
  is_crlf = sources.first() is some(first) and uses_crlf(first.text)
  Outcome { document: if is_crlf { document.text.replace("\n", "\r\n") } else { document.text } }
}
