// The `slots` command, which reads a season from JSON and prints where each series stands.
import cli
import io
import json
import system
import ./display
import ./retention
import ./season { Season }

// Says which series of airport slots are kept, at risk or lost.
data Options {
  file: cli.File?,  // the season, as JSON (default: standard input)
  series: Text?,    // report on just this series, date by date
  json: Bool,       // print JSON, with every date
}

Options is cli.Cli { file as "FILE", series as "--series ID" }

data Failure { exit_code: u8, message: Text }

const invalid_season: u8 = 1
const invalid_request: u8 = 2
const output_lost: u8 = 3

fn run(options: Options) {
  input = io.reader_or_stdin(options.file?.path()).read_all() catch e {
    fail Failure { exit_code: invalid_request, message: "{e}" }
  }

  output = respond(input, options)
  io.with_stdout(add => add(output)) catch e {
    fail Failure { exit_code: output_lost, message: "the output is incomplete: {e}" }
  }
}

fn respond(input: [u8], options: Options) -> Text {
  // A misspelled rule mustn't be skipped, since its default would then decide who keeps a slot.
  given = json.decode_strict<Season>(input) catch e {
    fail Failure { exit_code: invalid_season, message: "{e}" }
  }

  report = retention.assess(given) catch e {
    fail Failure { exit_code: invalid_season, message: "{e}" }
  }

  id = options.series else {
    return if options.json { json.encode(report) + "\n" } else { display.overview(report) }
  }

  standing = report.standings.first_where(standing => standing.id == id)
    else fail Failure { exit_code: invalid_request, message: "there's no series \"{id}\"" }
  if options.json { json.encode(standing) + "\n" } else { display.details(standing, given.flights) }
}

fn main() -> u8 {
  options = cli.read<Options>("slots") catch e { return cli.report(e) }
  run(options) catch failure {
    return io.report(failure.exit_code, "slots: {system.unquoted_line(failure.message)}")
  }

  0
}
