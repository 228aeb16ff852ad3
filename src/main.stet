// The command: reads the files, and writes the tidied document.
import cli
import io
import ./failures { Failure }
import ./tidy { Outcome, Settings, Source }
import ./writer { HeadingLevel, Layout, Placement }

// No file is ever changed but those that the document and the unused notes are saved to.
claim never uses files except [files.read, io.save_or_print]

// That happens only once the sources have been read, and none of them was found to be either file.
claim before io.save_or_print(out, _) {
  any cli.read<Options>(_, _, _, _, _) returned options {
    any read_sources(files, outputs) returned _ {
      identical(files, options.files) and any output in outputs { identical(output, out) }
    }
  }
}

// Nothing is written unless a document has been made from those sources, and has passed its check.
claim before io.save_or_print(_, _) {
  any read_sources(_, _) returned sources { tidy.tidy(sources, _) returned _ }
}

// Apart from OUT, a regular file is only replaced if it was found to be empty, or to begin as a
// file of unused notes. A standard stream is added to, and never replaced.
claim before io.save_or_print(path, _) {
  any cli.read<Options>(_, _, _, _, _) returned options {
    identical(path, options.out?.path())
      or (options.unused is some(file)
        and path is some(unused)
        and identical(unused, file.path())
        and (file.text() is "/dev/stdout" | "/dev/stderr" or held_no_draft(unused)))
  }
}

spec fn held_no_draft(path: Path) -> Bool {
  io.stat(path) returned none
    or any io.stat(seen) returned some(stat) { identical(seen, path) and stat.kind is not :file }
    or any io.open(opened) returned file {
      identical(opened, path) and any io.File.read_exact(source, at, size) returned start {
        identical(source, file) and at == 0 and match start {
          none => size == 1
          some(bytes) => bytes == "[^unused-".bytes
        }
      }
    }
}

// Joins Markdown files into one document, with its footnotes renumbered in reading order.
data Options {
  files: Files,                  // the sources, in reading order, or - for standard input
  out: cli.File?,                // write the document here, and not to standard output
  unused: cli.File?,             // write the unused notes here, and not at the document's end
  place: Placement = :end,       // where the notes go
  section_level: HeadingLevel?,  // only headings of level 1 to N end a section
  mentions: Bool,                // renumber notes that the prose mentions, as in "see note 2"
} where section_level is none or place is :section, "--section-level needs --place section"

type Files = List<cli.FileOrDash> where it.size > 0

Options is cli.Cli {
  files as "FILE", out as "-o --out FILE", unused as "--unused FILE", place as "-p --place"
}

fn Options.settings(self) -> Settings {
  var layout = Layout { placement: @place }
  if @section_level is some(level) { layout.section_level = level }
  if @unused is some(file) { layout.unused_file = file.text() }
  Settings { layout, renumbers_mentions: @mentions }
}

// How a file of unused notes begins, unless it's empty.
const unused_start = "[^{writer.unused_prefix}"

const exit_has_faults = 1

// After `< essay.md`, standard input is a source file too. It's compared here as well, since not
// every system's /dev/stdin shows which file that is. Once it's opened, it can only be read through
// that file.
fn read_standard_input(outputs: [Path?]) -> List<u8> {
  input = io.open_stdin() else return io.read_stdin()
  for out in outputs {
    if out is some(path) and io.stat(path) is some(stat) and stat.is_same_file(input.stat()) {
      fail Failure.out_is_source
    }
  }

  input.read_all()
}

fn read_source(file: cli.FileOrDash, outputs: [Path?]) -> Source {
  name = if file.path() is none { "stdin" } else { file.text() }
  bytes = if file.path() is some(path) {
    reader = io.reader(path)
    reader.read_all()
  } else {
    read_standard_input(outputs)
  }

  Source { name, text: bytes.into_text() else fail Failure.not_utf8(name) }
}

fn standard_input() -> Path { "/dev/stdin" }

fn standard_output() -> Path { "/dev/stdout" }

// A terminal can be both the input and the output, so only a regular file is refused.
fn refuse_sources(files: [cli.FileOrDash], out: Path?) {
  claim if succeeds {
    every file in files {
      io.is_same_file(file.path() else standard_input(), out else standard_output()) returned false
    }
      or any io.stat(path) returned some(stat) {
        identical(path, out else standard_output()) and stat.kind is not :file
      }
  }

  output = out else standard_output()
  is_stream = io.stat(output) is some(stat) and stat.kind is not :file
  if not is_stream {
    for file in files {
      if io.is_same_file(file.path() else standard_input(), output) { fail Failure.out_is_source }
    }
  }
}

fn read_sources(files: [cli.FileOrDash], outputs: [Path?]) -> List<Source> {
  claim if succeeds {
    every out in outputs { refuse_sources(files, out) returned _ }
  }

  {
    for out in outputs { refuse_sources(files, out) }
    files.map(file => read_source(file, outputs))
  } catch io.Error(cause) {
    fail Failure.unreadable_source(cause)
  }
}

// Neither path has to exist yet. A device such as a terminal can take both.
fn is_shared_output(out: Path?, unused: Path) -> Bool {
  output = out else standard_output()
  match (io.stat(output), io.stat(unused)) {
    (some(one), some(other)) => one.is_same_file(other) and one.kind is not :char_device
    (none, none) => io.is_within(output, unused) and io.is_within(unused, output)
    else => false
  }
}

// In one file the document would replace the unused notes, and in one pipe it would run on from
// them.
fn refuse_shared_output(out: Path?, unused: Path) {
  is_shared = is_shared_output(out, unused) catch cause { fail Failure.bad_output_path(cause) }
  if is_shared { fail Failure.out_is_unused_file }
}

// After `--unused *.md`, the file for the unused notes is the first draft.
fn refuse_draft(named: cli.File) {
  claim if succeeds {
    named.text() is "/dev/stdout" | "/dev/stderr" or held_no_draft(named.path())
  }

  // These may lead to a regular file, as after `2>> log`, but saving only adds to the stream. So
  // nothing in that file can be lost.
  if named.text() is "/dev/stdout" | "/dev/stderr" { return }
  unused = named.path()
  is_replaceable = {
    stat = io.stat(unused) else return
    if stat.kind is not :file { return }
    file = io.open(unused)
    file.read_exact(0, 1) is none
      or (file.read_exact(0, unused_start.size) is some(start) and start == unused_start.bytes)
  } catch cause {
    fail Failure.not_unused_notes(named.text(), cause)
  }

  if not is_replaceable { fail Failure.not_unused_notes(named.text(), none) }
}

fn save_unused_notes(outcome: Outcome, out: Path?, unused: Path) {
  claim if succeeds { io.save_or_print(unused, _) returned _ }

  notes = outcome.unused_notes else panic("the layout gave them a file")
  io.save_or_print(unused, add => add(notes)) catch cause { fail Failure.unused_not_saved(cause) }

  // Two names may only prove to be one file now that it exists, as on a disk that ignores case.
  if is_shared_output(out, unused) { fail Failure.out_became_unused_file }
}

// The unused notes are saved once the document's file is open, and before it's written. So a
// mistake in either path changes neither file, and a document never lacks notes that weren't saved.
fn save(outcome: Outcome, out: Path?, unused: Path?) {
  io.save_or_print(out, add => {
    claim if succeeds and unused is some(path) { save_unused_notes(_, out, path) returned _ }

    if unused is some(path) { save_unused_notes(outcome, out, path) }
    add(outcome.document)
  }) catch io.Error(cause) {
    fail Failure.document_not_saved(cause)
  }
}

fn run(options: Options) -> Outcome {
  out = options.out?.path()
  unused = options.unused?.path()
  var outputs: List<Path?> = [out]
  if unused is some(path) {
    outputs.push(path)
    refuse_shared_output(out, path)
  }

  sources = read_sources(options.files, outputs)
  if options.unused is some(file) { refuse_draft(file) }
  outcome = tidy.tidy(sources, options.settings()) catch e { fail Failure.misread(e.near) }
  save(outcome, out, unused)
  outcome
}

fn main() -> u8 {
  options = cli.read<Options>("footnote-tidier") catch e { return cli.report(e) }
  outcome = run(options) catch failure { return failure.report() }
  for line in outcome.report { io.print_error(line) }
  if outcome.has_faults { exit_has_faults } else { 0 }
}
