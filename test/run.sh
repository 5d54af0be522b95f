#!/bin/sh
# Tests the output and exit codes of the built program, $PROGRAM. It runs in an empty folder.
set -eu

# Runs a command, saves what it prints in the files out and err, and checks its exit code.
expect_exit() {
  expected_code=$1
  shift
  code=0
  "$@" > out 2> err || code=$?
  if [ "$code" != "$expected_code" ]; then
    echo "$*: expected exit code $expected_code, but got $code: $(cat err)"
    exit 1
  fi
}

expect_text() {
  grep -qF -- "$2" "$1" || { echo "expected '$2' in $1, but got: $(cat "$1")"; exit 1; }
}

printf 'tube,position,reading\nA,0,2110\nA,1,missing\nA,2,0\n' > survey.csv
expect_exit 0 "$PROGRAM" load stores/e101 survey.csv
expect_exit 0 "$PROGRAM" profile stores/e101 A
diff survey.csv out

printf 'tube,position,reading\nA,3,2110\nA,4,21' | expect_exit 1 "$PROGRAM" load stores/e101
expect_text err 'line 3: this line has no line break'
expect_exit 0 "$PROGRAM" profile stores/e101 A
diff survey.csv out

expect_exit 1 "$PROGRAM" profile nowhere A
expect_text err 'no store'

expect_exit 0 "$PROGRAM" --help
expect_text out usage

# A named pipe is written while it's read, which isn't a change.
mkfifo pipe
(head -n 2 survey.csv; sleep 0.1; tail -n +3 survey.csv) > pipe &
expect_exit 0 "$PROGRAM" load piped pipe
expect_exit 0 "$PROGRAM" load redirected < survey.csv
for store in piped redirected; do "$PROGRAM" profile $store A | diff survey.csv -; done

# A survey that grows while it's read is refused, even if it's redirected to standard input.
awk 'BEGIN { print "tube,position,reading"; for (p = 0; p < 2000000; p++) print "B," p ",2110" }' \
  > growing.csv
for position in $(seq 0 5000); do
  if [ -e stop ]; then break; fi
  echo "C,$position,5" >> growing.csv
  sleep 0.01
done &
trap 'touch stop; wait' EXIT
for command in load rescan 'rescan --dry-run'; do
  expect_exit 3 "$PROGRAM" $command stores/e101 growing.csv
  expect_text err 'the survey changed'
  expect_exit 3 "$PROGRAM" $command stores/e101 < growing.csv
  expect_text err 'the survey changed'
done

expect_exit 1 "$PROGRAM" profile stores/e101 B
