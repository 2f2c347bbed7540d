#!/bin/sh
# Tests the output and exit codes of the built program, $PROGRAM. It runs in an empty folder.
set -eu

# Runs a command, saves what it prints in the files out and err, and checks its exit code.
expect_exit() {
  expected_code=$1
  shift
  code=0
  "$@" > out 2> err || code=$?
  if [ "$code" != "$expected_code" ]; then
    echo "$*: expected exit code $expected_code, but got $code: $(cat err)"
    exit 1
  fi
}

expect_text() {
  grep -qF -- "$2" "$1" || { echo "expected '$2' in $1, but got: $(cat "$1")"; exit 1; }
}

expect_exit 0 "$PROGRAM" 50:25 75:25 100:25 --object 80 --magnification 2 --length 600
expect_text out '(5425 - 25√23919)/7'

expect_exit 1 "$PROGRAM" 50:25 75:25 --object 80 --magnification 2 --length 600
expect_text out 'No arrangement fits.'

expect_exit 2 "$PROGRAM" 50:25 75 --object 80 --magnification 2 --length 600
expect_text err 'L2 has to be FOCAL:DIAMETER'

expect_exit 0 "$PROGRAM" --help
expect_text out usage

# Whatever was to be printed, a full disk or a closed output exits with 3.
for arguments in --help -h '50:25 50:25 -o 100 -m 1 -l 400' '50:25 50:25 -o 100 -m 1 -l 401'; do
  for redirection in '> /dev/full' '>&-'; do
    expect_exit 3 sh -c "\"\$PROGRAM\" $arguments $redirection"
    expect_text err 'the output is incomplete'
  done
done
