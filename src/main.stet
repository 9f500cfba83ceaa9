// The `slots` command, which reads a season from JSON and prints where each series stands.
import cli
import io
import json
import system
import ./display
import ./retention
import ./season { Season }

// Says which series of airport slots are kept, at risk or lost.
data Options {
  file: cli.File?,  // the season, as JSON (default: standard input)
}

Options is cli.Cli { file as "FILE" }

data Failure { exit_code: u8, message: Text }

const invalid_season: u8 = 1
const invalid_request: u8 = 2
const output_lost: u8 = 3

fn run(options: Options) {
  input = io.reader_or_stdin(options.file?.path()).read_all() catch e {
    fail Failure { exit_code: invalid_request, message: "{e}" }
  }

  output = respond(input)
  io.with_stdout(add => add(output)) catch e {
    fail Failure { exit_code: output_lost, message: "the output is incomplete: {e}" }
  }
}

fn respond(input: [u8]) -> Text {
  // A misspelled rule mustn't be skipped, since its default would then decide who keeps a slot.
  given = json.decode_strict<Season>(input) catch e {
    fail Failure { exit_code: invalid_season, message: "{e}" }
  }

  report = retention.assess(given) catch e {
    fail Failure { exit_code: invalid_season, message: "{e}" }
  }

  display.overview(report)
}

fn main() -> u8 {
  options = cli.read<Options>("slots") catch e { return cli.report(e) }
  run(options) catch failure {
    return io.report(failure.exit_code, "slots: {system.unquoted_line(failure.message)}")
  }

  0
}
