// The command: reads the files, and writes the tidied document.
import cli
import io
import ./tidy { Source }
import ./writer { HeadingLevel, Layout, Placement }

// Joins Markdown files into one document, with its footnotes renumbered in reading order.
data Options {
  files: Files,                  // the sources, in reading order, or - for standard input
  out: cli.File?,                // write the document here, and not to standard output
  place: Placement = :end,       // where the notes go
  section_level: HeadingLevel?,  // only headings of level 1 to N end a section
} where section_level is none or place is :section, "--section-level needs --place section"

type Files = List<cli.FileOrDash> where it.size > 0

Options is cli.Cli {
  files as "FILE", out as "-o --out FILE", place as "-p --place"
}

const exit_has_faults = 1
const exit_bad_input = 2
const exit_not_written = 3

type NotUtf8 { name: Text }

NotUtf8 is Shown {
  fn text(self) -> LogLine { "{@name} isn't UTF-8" }
}

fn read_source(file: cli.FileOrDash) -> Source {
  name = if file.path() is none { "stdin" } else { file.text() }
  reader = io.reader_or_stdin(file.path())
  Source { name, text: reader.read_all().into_text() else fail NotUtf8 { name } }
}

fn is_a_source(out: Path, files: [cli.FileOrDash]) -> Bool {
  files.any(file => file.path() is some(path) and io.is_same_file(path, out))
}

fn main() -> u8 {
  options = cli.read<Options>("footnote-tidier") catch e { return cli.report(e) }
  out = options.out?.path()
  sources = {
    if out is some(path) and is_a_source(path, options.files) {
      return cli.report(cli.invalid("footnote-tidier", "--out is one of the sources"))
    }

    options.files.map(file => read_source(file))
  } catch e {
    return io.report(exit_bad_input, "footnote-tidier: {e}")
  }

  var layout = Layout { placement: options.place }
  if options.section_level is some(level) { layout.section_level = level }
  outcome = tidy.tidy(sources, layout) catch e {
    return io.report(
      exit_not_written,
      "footnote-tidier: nothing was written, as moving the notes would change how this reads: {e.near}",
    )
  }

  io.save_or_print(out, add => add(outcome.document)) catch e {
    return io.report(exit_not_written, "footnote-tidier: couldn't write the document: {e}")
  }

  for line in outcome.report { io.print_error(line) }
  if outcome.has_faults { exit_has_faults } else { 0 }
}
