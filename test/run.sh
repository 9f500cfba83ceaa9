#!/bin/sh
# Tests the output and exit codes of the built program, $PROGRAM. It runs in an empty folder.
set -eu

# Runs a command, saves what it prints in the files out and err, and checks its exit code.
expect_exit() {
  expected_code=$1
  shift
  code=0
  "$@" > out 2> err || code=$?
  if [ "$code" != "$expected_code" ]; then
    echo "$*: expected exit code $expected_code, but got $code: $(cat err)"
    exit 1
  fi
}

expect_text() {
  grep -qF -- "$2" "$1" || { echo "expected '$2' in $1, but got: $(cat "$1")"; exit 1; }
}

cat > season.json <<'END'
{"as_of": "2027-04-01T00:00:00Z", "rules": {"hand_back_deadline": "2027-01-31"},
 "flights": [], "series": [
  {"id": "morning", "airline": "BA", "number": "117", "movement": "takeoff", "route": "JFK",
   "time": "08:25", "first": "2027-04-05", "last": "2027-10-25"}]}
END
expect_exit 0 "$PROGRAM" season.json
expect_text out 'morning  at risk     24'

example=$(dirname "$0")/../example/season.json
expect_exit 0 "$PROGRAM" "$example"
expect_text out 'BA117-Mon   keep         0'
expect_text out 'BA112-Mon   at risk      1     5        1'
expect_text out 'AF1080-Mon  at risk      2'
expect_text out '2 changed, changed for good to AF1080 CDG 12:00'
expect_text out 'EI151-Mon   lose         4'

echo '{}' > empty.json
expect_exit 1 "$PROGRAM" empty.json
expect_text err as_of

expect_exit 2 "$PROGRAM" missing
expect_text err 'no such file or folder'

expect_exit 2 "$PROGRAM" --no-such-option
expect_text err no-such-option

if [ -w /dev/full ]; then
  expect_exit 3 sh -c '"$PROGRAM" season.json > /dev/full'
  expect_text err 'the output is incomplete'
fi

expect_exit 0 "$PROGRAM" --help
expect_text out usage
