// Each flight is on time (.) or not (x), or one of those on an excused date (, and X). The result
// has the first letter of each one's timing.
fn timings(flights: Str, pattern: Pattern = Pattern {}) -> Text {
  var history = History {}, letters = ""
  for flight in flights.bytes {
    timing = history.record(flight is '.' | ',', flight is ',' | 'X', pattern)
    letters.add(timing.name[..1])
  }

  letters
}

test "the fourth mistimed flight in six is persistent" {
  expect timings("xxxxx") == "mmmpp"
  expect timings("xx..xx") == "mmoomp"
  expect timings("xx...xx") == "mmooomm"
}

test "one punctual flight doesn't end a pattern, but three do" {
  expect timings("xxxx.x") == "mmmpop"
  expect timings("xxxx...x") == "mmmpooom"
}

test "excused delays neither add to a pattern nor break it" {
  expect timings("xxXXXx") == "mmdddm"
  expect timings("xxxXXXx") == "mmmdddp"
}

test "a punctual flight breaks a pattern even on an excused date" {
  expect timings("xxx,,,X,x") == "mmmooodom"
}

test "the rules may allow no mistimed flight at all" {
  expect timings(".x.", Pattern { flights: 1, out_of: 1 }) == "opo"
}

test "a series is on notice just when a mistimed flight would be forfeited" (
  on_time: List<Bool>,
  forfeits: Bool,
) {
  pattern = Pattern { flights: each(1, 2, 3), out_of: each(3, 4), forfeits }
  var history = History {}
  for is_on_time in on_time { _ = history.record(is_on_time, false, pattern) }
  is_on_notice = history.is_on_notice(pattern)
  expect is_on_notice == not history.record(false, false, pattern).counts(pattern)
}
