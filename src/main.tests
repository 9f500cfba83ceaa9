// Tests the command itself, by running the real main on a simulated machine. The tests in cases/
// use it to try the rules.
import tasks
import server/scenarios { CommandResult, run_command, start_command }
import ./samples { flown, season_of, weekly }

const season_json = """
  \{
    "as_of": "2027-04-14T00:00:00Z",
    "rules": \{"hand_back_deadline": "2027-01-31", "threshold": \{"percent": 80}},
    "series": [
      \{"id": "morning", "airline": "BA", "number": "117", "movement": "takeoff", "route": "JFK",
       "time": "08:25", "first": "2027-04-05", "last": "2027-05-31"},
      \{"id": "charter", "airline": "BY", "number": "4", "movement": "landing", "route": "PMI",
       "time": "21:00", "first": "2027-04-06", "last": "2027-04-06"}
    ],
    "flights": [
      \{"airline": "BA", "number": "9117", "movement": "takeoff", "route": "JFK",
       "time": "2027-04-05T09:35:00+01:00", "aircraft": "GXWBA"},
      \{"airline": "AF", "number": "1", "movement": "landing", "route": "CDG",
       "time": "2027-04-05T10:00:00Z"}
    ],
    "hand_backs": [
      \{"series": "morning", "from": "2027-05-03", "to": "2027-05-03", "made_on": "2027-01-31"},
      \{"series": "morning", "from": "2027-05-10", "to": "2027-05-10", "made_on": "2027-03-01"}
    ],
    "disruptions": [
      \{"id": "storm", "cause": "weather", "from": "2027-04-06", "to": "2027-04-12",
       "routes": \{"only": ["JFK"]}, "airlines": "all"}
    ],
    "excuses": [
      \{"series": "morning", "disruption": "storm", "from": "2027-04-12", "to": "2027-04-12",
       "made_on": "2027-04-13"},
      \{"series": "charter", "disruption": "storm", "from": "2027-04-06", "to": "2027-04-06",
       "made_on": "2027-04-13"}
    ]
  }
  """

const overview = """
  SERIES   VERDICT  NEEDS  USED  EXCUSED  RETURNED  MISSED  FUTURE  REMARKS
  morning  at risk      5     1        1         1       1       5  1 returned late
  charter  lose         -     0        0         0       1       0  too few dates, 1 missed with an excuse refused

  1 flight matched no slot.

  """

fn with_tool(scene: fn()) {
  scenarios.run(main, autostart: false, files: [("season.json", season_json)], scene)
}

// The command prints just this for the season, and exits with 0.
pub fn expect_output(args: Str, given: Season, stdout: Str) {
  with_tool(() => {
    expect run_command(args, input: json.encode(given)) == CommandResult { stdout }
  })
}

// The command names this mistake, decides nothing, and exits with 1.
pub fn expect_refusal(input: Str, message: Str) {
  with_tool(() => {
    expect run_command("", input: input)
      == CommandResult { exit_code: 1, stderr: "slots: {message}\n" }
  })
}

test "a season comes from a file or from standard input" with scenarios {
  with_tool(() => {
    expect run_command("season.json") == CommandResult { stdout: overview }
    expect run_command("", input: season_json) == CommandResult { stdout: overview }
  })
}

test "--series explains each date" with scenarios {
  details = """
    SERIES   VERDICT  NEEDS  USED  EXCUSED  RETURNED  MISSED  FUTURE  REMARKS
    morning  at risk      5     1        1         1       1       5  1 returned late

    DATE        OUTCOME   FLIGHT      REMARKS
    2027-04-05  used      BA9117 JFK  on time
    2027-04-12  excused   -           storm accepted
    2027-04-19  future    -
    2027-04-26  future    -
    2027-05-03  returned  -
    2027-05-10  missed    -           returned late
    2027-05-17  future    -
    2027-05-24  future    -
    2027-05-31  future    -

    """
  with_tool(() => {
    expect run_command("season.json --series morning") == CommandResult { stdout: details }
    expect run_command("season.json --series charter").stdout
      .ends_with("2027-04-06  missed   -       storm refused, as it didn't affect this route\n")
    expect run_command("season.json --series noon")
      == CommandResult { exit_code: 2, stderr: "slots: there's no series \"noon\"\n" }
  })
}

test "the wrong time is remarked on, for the series and for the date" with scenarios {
  strict = season_json
    .replace(`"threshold"`, `"wrong_time": {"flights": 1}, "threshold"`)
    .replace("09:35:00+01:00", "07:40:00Z")
  with_tool(() => {
    output = run_command("--series morning", input: strict).stdout
    expect output.contains("5  persistently at the wrong time, 1 returned late\n")
    expect output.contains("missed    BA9117 JFK  45 min early, persistently at the wrong time\n")
  })
}

test "a date that may be rematched says which series it's waiting on" with scenarios {
  series = [weekly("1", "08:00", weeks: 1), weekly("2", "09:00", weeks: 1)]
  as_of = flown("1", "08:30").time + 18h
  input = json.encode(Season { ..season_of(series, [flown("9", "09:40")]), as_of })
  with_tool(() => {
    waiting = run_command("--series BA1", input: input).stdout
    expect waiting.contains("1  too few dates, 1 waiting to be rematched\n")
    expect waiting.ends_with("2027-04-05  future   -       may be rematched if BA2 flies\n")
    expect run_command("--series BA2", input: input).stdout.ends_with("BA9 JFK  40 min late\n")
  })
}

test "--json prints the library's report" with scenarios {
  charter = `{"id":"charter","decision":{"verdict":"lose"},`
    + `"tally":{"used":0,"excused":0,"returned":0,"missed":1,"future":0},`
    + `"is_persistently_mistimed":false,"dates":[{"date":"2027-04-06","outcome":"missed",`
    + `"holding":"held","rulings":[{"disruption":"storm","finding":"other_routes"}]}]}`
  with_tool(() => {
    expect run_command("season.json --json --series charter")
      == CommandResult { stdout: "{charter}\n" }
    expect json.decode<retention.Report>(run_command("season.json --json").stdout)
      == retention.assess(json.decode<Season>(season_json))
  })
}

table Mistake     | right: Str      | wrong: Str      | message: Str {
  misspelled_rule | "percent"       | "per_cent"      | `"rules.threshold": line 3: per_cent isn't allowed here. Did you mean percent?`
  out_of_range    | "80"            | "101"           | `"rules.threshold.percent": must be 1 to 100`
  no_such_date    | "2027-05-31"    | "2027-02-30"    | `"series[0].last": must be a date, such as 2026-01-02`
  repeated_id     | "charter"       | "morning"       | "series[1] repeats the id \"morning\""
  future_flight   | "2027-04-05T10" | "2027-04-15T10" | "flights[1] is dated after as_of"
}

test "a mistake in the season is named, and nothing is decided" with scenarios {
  mistake = each(Mistake.all)
  expect_refusal(season_json.replace(mistake.right, mistake.wrong), mistake.message)
}

table BadChange | fields: Str                                | message: Str {
  no_term       | `"from": "2027-05-03", "to": "2027-05-10"` | "\"changes[1]\": must give an `airline`, a `number`, a `route` or a `time`"
  backward      | `"from": "2027-05-03", "to": "2027-05-02", "route": "BOS"` | "\"changes[1]\": `to` can't be before `from`"
  after_the_end | `"from": "2027-06-07", "time": "09:00"`    | "changes[1] includes no date of its series"
}

test "a mistake in a change is named, and nothing is decided" with scenarios {
  mistake = each(BadChange.all)
  start = `{"series": "morning", "made_on": "2027-04-10", `
  listed = start + `"from": "2027-04-26", "time": "09:00"}, ` + start + mistake.fields + "}"
  input = season_json.replace(`"excuses"`, "\"changes\": [{listed}], \"excuses\"")
  expect_refusal(input, mistake.message)
}

test "a missing file exits with 2" with scenarios {
  with_tool(() => {
    expect run_command("x")
      == CommandResult { exit_code: 2, stderr: "slots: \"x\": no such file or folder\n" }
  })
}

test "damaged input is assessed or refused, with no panic or hang" (position: u16, new_byte: u8?) {
  var input = copy season_json.bytes
  index = Int(position) % input.size
  if new_byte is some(byte) { input[index] = byte } else { input.truncate(index) }
  _ = tasks.isolated(
    limits: tasks.Limits { cpu: :total(20s), memory: 1 << 30 },
    () => respond(input, Options {
      file: none,
      series: none,
      json: false,
    }).size catch Failure { exit_code: 1, .. } {
      0
    },
  )
}

test "a reader that goes away ends the tool with 141" with scenarios {
  with_tool(() => {
    process = start_command("season.json")
    process.close_output()
    expect process.wait_for_exit(1m) == 141
  })
}
