import cli
import io
import system
import ./batch
import ./files
import ./rules

// Checks draft UBL invoices and credit notes, and lists which to send and which to hold. Exits with
// 0 if all can be sent, 1 if any is held, and 2 if it couldn't make the list.
data Options {
  rules: cli.File,         // the rounding rules, in JSON
  drafts: List<cli.File>,  // a draft, or a folder of them
} where not drafts.is_empty(), "name at least one draft"

Options is cli.Cli { drafts as "DRAFT" }

data Stopped { message: Text }

fn run(options: Options) -> u8 {
  rules_file = io.read(options.rules.path())
  supplied = rules.parse(rules_file) catch e {
    fail Stopped { message: "{options.rules.text()}: {e}" }
  }

  verdicts = batch.review(files.load_all(options.drafts), supplied)
  io.write_stdout(batch.report(verdicts))
  if verdicts.all(verdict => verdict.hold is none) { 0 } else { 1 }
}

fn main() -> u8 {
  options = cli.read<Options>("preflight") catch e { return cli.report(e) }
  run(options) catch e {
    match e {
      Stopped(stopped) => io.report(2, "preflight: {system.unquoted_line(stopped.message)}")
      io.Error(problem) => io.report(2, "preflight: {problem}")
    }
  }
}
