import cli
import io
import system
import ./batch
import ./files
import ./records { BadRecord }
import ./rules

type Files = List<cli.File> where it.size > 0

// Checks draft UBL invoices and credit notes, and lists which to send and which to hold. Exits with
// 0 if all can be sent, 1 if any is held, and 2 if it couldn't make the list.
data Options {
  rules: cli.File,  // the rounding rules, in JSON
  records: Files,   // orders, and bills already sent: a file or a folder
  drafts: Files,    // a draft, or a folder of them
}

Options is cli.Cli { drafts as "DRAFT" }

data Stopped { message: Text }

fn run(options: Options) -> u8 {
  rules_file = io.read(options.rules.path())
  supplied = rules.parse(rules_file) catch e {
    fail Stopped { message: "{options.rules.text()}: {e}" }
  }

  var (desk, warnings) = records.open_books(files.load_all(options.records), supplied)
  for warning in warnings { Log.line("warning: {system.unquoted_line(warning)}") }

  verdicts = batch.review(edit desk, files.load_all(options.drafts), supplied)
  io.write_stdout(batch.report(verdicts))
  if verdicts.all(verdict => verdict.hold is none) { 0 } else { 1 }
}

fn stop(message: Str) -> u8 { io.report(2, "preflight: {system.unquoted_line(message)}") }

fn main() -> u8 {
  options = cli.read<Options>("preflight") catch e { return cli.report(e) }
  run(options) catch e {
    match e {
      Stopped(stopped) => stop(stopped.message)
      BadRecord(record) => stop("{record.file}: {record.problem}")
      io.Error(problem) => stop("{problem}")
    }
  }
}
