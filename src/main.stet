// The command: reads the files, and writes the tidied document.
import cli
import io
import ./tidy { Source }
import ./writer { HeadingLevel, Layout, Placement }

// The only file that's ever changed is the one that the document is saved to.
claim never uses files except [files.read, io.save_or_print]

// That happens only once the sources have been read, and none of them was found to be that file.
claim before io.save_or_print(out, _) {
  any cli.read<Options>(_, _, _, _, _) returned options {
    read_sources(options.files, out) returned _
  }
}

// Nothing is written unless a document has been made from those sources, and has passed its check.
claim before io.save_or_print(_, _) {
  any read_sources(_, _) returned sources { tidy.tidy(sources, _) returned _ }
}

// Joins Markdown files into one document, with its footnotes renumbered in reading order.
data Options {
  files: Files,                  // the sources, in reading order, or - for standard input
  out: cli.File?,                // write the document here, and not to standard output
  place: Placement = :end,       // where the notes go
  section_level: HeadingLevel?,  // only headings of level 1 to N end a section
  mentions: Bool,                // renumber notes that the prose mentions, as in "see note 2"
} where section_level is none or place is :section, "--section-level needs --place section"

type Files = List<cli.FileOrDash> where it.size > 0

Options is cli.Cli {
  files as "FILE", out as "-o --out FILE", place as "-p --place"
}

const exit_has_faults = 1
const exit_bad_input = 2
const exit_not_written = 3

type NotUtf8 { name: Text }

NotUtf8 is Shown {
  fn text(self) -> LogLine { "{@name} isn't UTF-8" }
}

type OutIsSource {}

// After `< essay.md`, standard input is a source file too. It's compared here as well, since not
// every system's /dev/stdin shows which file that is. Once it's opened, it can only be read through
// that file.
fn read_standard_input(out: Path?) -> List<u8> {
  input = io.open_stdin() else return io.read_stdin()
  if out is some(path) and io.stat(path) is some(stat) and stat.is_same_file(input.stat()) {
    fail OutIsSource {}
  }

  input.read_all()
}

fn read_source(file: cli.FileOrDash, out: Path?) -> Source {
  name = if file.path() is none { "stdin" } else { file.text() }
  bytes = if file.path() is some(path) {
    reader = io.reader(path)
    reader.read_all()
  } else {
    read_standard_input(out)
  }

  Source { name, text: bytes.into_text() else fail NotUtf8 { name } }
}

fn standard_input() -> Path { "/dev/stdin" }

fn standard_output() -> Path { "/dev/stdout" }

// A terminal can be both the input and the output, so only a regular file is refused.
fn read_sources(files: [cli.FileOrDash], out: Path?) -> List<Source> {
  claim if succeeds {
    every file in files {
      io.is_same_file(file.path() else standard_input(), out else standard_output()) returned false
    }
      or any io.stat(path) returned some(stat) {
        identical(path, out else standard_output()) and stat.kind is not :file
      }
  }

  output = out else standard_output()
  is_stream = io.stat(output) is some(stat) and stat.kind is not :file
  if not is_stream {
    for file in files {
      if io.is_same_file(file.path() else standard_input(), output) { fail OutIsSource {} }
    }
  }

  files.map(file => read_source(file, out))
}

fn main() -> u8 {
  options = cli.read<Options>("footnote-tidier") catch e { return cli.report(e) }
  out = options.out?.path()
  sources = read_sources(options.files, out) catch e {
    return match e {
      OutIsSource(_) =>
        cli.report(cli.invalid("footnote-tidier", "the output is one of the sources"))
      NotUtf8(failure) => io.report(exit_bad_input, "footnote-tidier: {failure}")
      io.Error(failure) => io.report(exit_bad_input, "footnote-tidier: {failure}")
    }
  }

  var layout = Layout { placement: options.place, renumbers_mentions: options.mentions }
  if options.section_level is some(level) { layout.section_level = level }
  outcome = tidy.tidy(sources, layout) catch e {
    return io.report(
      exit_not_written,
      "footnote-tidier: nothing was written, as moving the notes would change how this reads: {e.near}",
    )
  }

  io.save_or_print(out, add => add(outcome.document)) catch e {
    return io.report(exit_not_written, "footnote-tidier: couldn't write the document: {e}")
  }

  for line in outcome.report { io.print_error(line) }
  if outcome.has_faults { exit_has_faults } else { 0 }
}
