// Why a run can end without its document, and the message and exit code for each reason.
import cli
import io

const exit_bad_input = 2
const exit_not_written = 3

pub type Failure =
  | out_is_source
  | out_is_unused_file
  | bad_output_path(io.Error)
  | unreadable_source(io.Error)
  | not_utf8(name: Text)
  | not_unused_notes(name: Text, cause: io.Error?)  // It has a cause if the file couldn't be read.
  | misread(near: Text)
  | unused_not_saved(io.Error)
  | out_became_unused_file  // This only showed once the unused notes had been saved.
  | document_not_saved(io.Error)

fn invalid(message: LogLine) -> u8 { cli.report(cli.invalid("footnote-tidier", message)) }

fn bad_input(message: LogLine) -> u8 { io.report(exit_bad_input, "footnote-tidier: {message}") }

fn not_written(message: LogLine) -> u8 { io.report(exit_not_written, "footnote-tidier: {message}") }

// Prints the message, and returns the exit code.
pub fn Failure.report(self) -> u8 {
  match self {
    :out_is_source => invalid("the output is one of the sources")
    :out_is_unused_file => invalid("--unused names the document's own file")
    :bad_output_path(cause) => not_written("nothing was written: {cause}")
    :unreadable_source(cause) => bad_input("{cause}")
    :not_utf8(name) => bad_input("{name} isn't UTF-8")
    :not_unused_notes(name, cause) => {
      refusal: LogLine = "nothing was written, as {name} doesn't look like unused notes"
      bad_input(if cause is some(reason) { "{refusal}: {reason}" } else { refusal })
    }
    :misread(near) =>
      not_written("nothing was written, as moving the notes would change how this reads: {near}")
    :unused_not_saved(cause) => not_written("couldn't write the unused notes: {cause}")
    :out_became_unused_file =>
      not_written("couldn't write the document: --unused names the same file")
    :document_not_saved(cause) => not_written("couldn't write the document: {cause}")
  }
}
