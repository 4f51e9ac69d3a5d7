// migrate --old FILE --new FILE [--renames FILE] [--sort-keywords] --out FOLDER SCRIPTS
//
// Writes a patch for each script that needs one, and a report of what needs a person.
import cli
import io
import system
import ./batch
import ./index { Index }
import ./keywords { KeywordOrder }
import ./library { Library }
import ./output
import ./report
import ./warnings

// Updates Python scripts' calls after a library's parameters are reordered, renamed or given new
// defaults. Writes patches, and never changes a script.
data Options {
  old_signatures: cli.File,  // the old signatures, as lines like scope.move(x, y=0)
  new_signatures: cli.File,  // the new signatures
  renames: cli.File?,        // the renamed parameters, as lines like scope.move: x -> x_um
  sort_keywords: Bool,       // put a rewritten call's keywords in the new signature's order
  out: cli.File,             // a new or empty folder for the patches and the report
  scripts: cli.File,         // the folder of scripts
}

Options is cli.Cli {
  old_signatures as "--old FILE",
  new_signatures as "--new FILE",
  renames as "--renames FILE",
  out as "--out FOLDER",
  scripts as "SCRIPTS"
}

type Failure = bad_input(Text) | write_failed(Text)

// **No script is written to.** The program only adds new files and folders.
claim never uses files except [
  files.read,
  io.Folder.open_or_create,
  io.Folder.lock,
  io.Folder.make_folders,
  io.Folder.save_new,
]

// A report is only made once each patch has been saved or dropped.
claim before report.of(_) { output.save_patches returned _ }

fn read_text(file: cli.File) -> Text {
  io.read_text(file.path()) catch e { fail Failure.bad_input("{e}") }
}

fn read_library(options: Options) -> Library {
  old_text = read_text(options.old_signatures)
  new_text = read_text(options.new_signatures)
  renames = if options.renames is some(file) { read_text(file) } else { "" }
  listed = Library.read(old_text, new_text, renames) catch e {
    fail Failure.bad_input("line {e.line} of the {e.input.name.replace("_", " ")}: {e.message}")
  }

  if listed.functions.is_empty() { fail Failure.bad_input("there are no old signatures") }
  listed
}

// Returns whether anything needs a person.
fn run(options: Options) -> Bool {
  listed = read_library(options)
  for warning in warnings.about(listed) { io.print_error("migrate: warning: {warning}") }

  order: KeywordOrder = if options.sort_keywords { :as_declared } else { :as_written }
  var outcome = batch.migrate_folder(Index.of(listed), options.scripts.path(), order) catch e {
    fail Failure.bad_input("{e}")
  }

  output.save(options.out.path(), edit outcome) catch e { fail Failure.write_failed("{e}") }
  io.write_stdout(report.of(outcome)) catch e { fail Failure.write_failed("{e}") }
  not outcome.for_a_person.is_empty()
}

pub fn main() -> u8 {
  options = cli.read<Options>("migrate", reject_repeats: true) catch e { return cli.report(e) }
  needs_a_person = run(options) catch failure {
    return match failure {
      :bad_input(message) => io.report(2, "migrate: {system.unquoted_line(message)}")
      :write_failed(message) =>
        io.report(3, "migrate: can't write the output: {system.unquoted_line(message)}")
    }
  }

  if needs_a_person { 1 } else { 0 }
}
