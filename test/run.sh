#!/bin/sh
# Tests the output and exit codes of the built program, $PROGRAM. It runs in an empty folder.
set -eu

# Runs a command, saves what it prints in the files out and err, and checks its exit code.
expect_exit() {
  expected_code=$1
  shift
  code=0
  "$@" > out 2> err || code=$?
  if [ "$code" != "$expected_code" ]; then
    echo "$*: expected exit code $expected_code, but got $code: $(cat err)"
    exit 1
  fi
}

expect_text() {
  grep -qF -- "$2" "$1" || { echo "expected '$2' in $1, but got: $(cat "$1")"; exit 1; }
}

echo 'ash 4200..4800 depth 0.02' > sky
expect_exit 0 "$PROGRAM" sky
expect_text out '4,200   4,800   13,780  15,750  faint layer'

expect_exit 0 "$PROGRAM" sky --profile
expect_text out '4200,counter,'

# The longest run would take days. So this only ends if periods are written as they end, and if the
# run ends once nobody is reading them.
for options in "" --profile; do
  {
    code=0
    timeout 60 "$PROGRAM" sky --shots 4294967295 --every 1000 $options 2> err || code=$?
    echo "exit code $code" > status
  } | head -n 2 > out
  expect_text status 'exit code 3'
  expect_text err 'output was lost'
  expect_text out "$(if [ -z "$options" ]; then echo 'shots 1 to 1,000'; else echo '1,1000,0,'; fi)"
done

expect_exit 2 "$PROGRAM" missing
expect_text err 'no such file or folder'

expect_exit 0 "$PROGRAM" --help
expect_text out usage
