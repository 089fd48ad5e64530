// The command that drives the library in relief/. Only this module reads or prints.
import cli
import io
import json { Json }
import system
import ./relief/household { Household }
import ./relief/report
import ./relief/screening
import ./relief/tables { Tables }
import ./relief/values { Name }

// Screens a household for each debt relief procedure in the tables.
data Options {
  tables: cli.File,     // the local procedures, as JSON
  household: cli.File,  // the household's facts, as JSON
  client: Name?,        // screen this member, in place of the file's client
  json: Bool,           // print JSON, in place of the report
}

Options is cli.Cli {
  tables as "TABLES", household as "HOUSEHOLD", client as "--client NAME"
}

// The ways that a run can fail. Each one holds the message for the user.
type Failure = invalid_input(Text) | read_failed(Text) | write_failed(Text)

// Decoding is strict, since a misspelled field that was skipped would change the advice.
fn read_json<T: Json + Owned>(file: cli.File) -> T {
  contents = io.read(file.path()) catch e { fail Failure.read_failed("{e}") }
  json.decode_strict<T>(contents) catch e { fail Failure.invalid_input("{file.text()}: {e}") }
}

fn run(options: Options) {
  tables = read_json<Tables>(options.tables)
  var household = read_json<Household>(options.household)
  if options.client is some(name) { household.client = name }
  screened = screening.screen(household, tables) catch e { fail Failure.invalid_input("{e}") }
  output = if options.json {
    json.pretty(json.encode(screened)) + "\n"
  } else {
    report.text(screened)
  }

  io.with_stdout(printer => printer(output)) catch e {
    fail Failure.write_failed("the output is incomplete: {e.text()}")
  }
}

// Prints the message on standard error, with any control characters escaped, and returns the code.
fn report_error(exit_code: u8, message: Str) -> u8 {
  io.report(exit_code, "debt-relief: {system.unquoted_line(message)}")
}

fn main() -> u8 {
  options = cli.read<Options>("debt-relief") catch e { return cli.report(e) }
  run(options) catch failure {
    return match failure {
      :invalid_input(message) => report_error(1, message)
      :read_failed(message) => report_error(2, message)
      :write_failed(message) => report_error(3, message)
    }
  }

  0
}
