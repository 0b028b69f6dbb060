#!/bin/sh
# Tests the output and exit codes of the built program, $PROGRAM. It runs in an empty folder.
set -eu

# Runs a command, saves what it prints in the files out and err, and checks its exit code.
expect_exit() {
  expected_code=$1
  shift
  code=0
  "$@" > out 2> err || code=$?
  if [ "$code" != "$expected_code" ]; then
    echo "$*: expected exit code $expected_code, but got $code: $(cat err)"
    exit 1
  fi
}

expect_text() {
  grep -qF -- "$2" "$1" || { echo "expected '$2' in $1, but got: $(cat "$1")"; exit 1; }
}

printf 'l = loam\n' > glossary
printf 'card 1\nA | 0-5 | | l |\nend\n' > good
printf 'card 2\nA | 0-5 | | x |\nend\n' > bad

expect_exit 0 "$PROGRAM" -g glossary < good
expect_text out '"texture":"loam"'

expect_exit 1 "$PROGRAM" -g glossary bad good
expect_text out '"card":"1"'
expect_text err 'bad:2:13: unknown texture abbreviation "x"'

expect_exit 2 "$PROGRAM" -g glossary missing
expect_text err 'no such file or folder'

# Lost output mustn't pass for a run that only rejected a card.
if [ -w /dev/full ]; then
  expect_exit 3 sh -c '"$PROGRAM" -g glossary bad good > /dev/full'
  expect_text err 'the output is incomplete'
fi

expect_exit 0 "$PROGRAM" --help
expect_text out usage
