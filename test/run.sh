#!/bin/sh
# Tests the output and exit codes of the built program, $PROGRAM. It runs in an empty folder.
set -eu

# Runs a command, saves what it prints in the files out and err, and checks its exit code.
expect_exit() {
  expected_code=$1
  shift
  code=0
  "$@" > out 2> err || code=$?
  if [ "$code" != "$expected_code" ]; then
    echo "$*: expected exit code $expected_code, but got $code: $(cat err)"
    exit 1
  fi
}

expect_text() {
  grep -qF -- "$2" "$1" || { echo "expected '$2' in $1, but got: $(cat "$1")"; exit 1; }
}

printf 'deck AS 2S QH\ncut 1\nturnover 2\nreveal 1 QH\n' > works
expect_exit 0 "$PROGRAM" works
expect_text out '1 | ^QH   ^2S   [AS]'
expect_text out 'The trick works: 1 reveal checked.'

printf 'deck AS 2S QH\ncut 1\nreveal 1 QH\n' > fails
expect_exit 1 "$PROGRAM" - < fails
expect_text err 'line 3: expected the queen of hearts (QH) at position 1, but found the two of spades'

# On a terminal both streams are seen together, and the error has to follow the last deck.
expect_exit 1 sh -c '"$PROGRAM" fails 2>&1'
tail -n 1 out > last
expect_text last 'cardcheck: line 3:'

# A warning comes after all the output.
printf 'deck JK AS JK\ncut 2\nreveal top JK\n' > doubled
expect_exit 0 sh -c '"$PROGRAM" doubled 2>&1'
tail -n 1 out > last
expect_text last 'cardcheck: warning: line 3: JK is in the deck 2 times'

# The trick passes even if its warning is lost.
expect_exit 0 sh -c '"$PROGRAM" doubled 2>&-'
if [ -c /dev/full ]; then
  expect_exit 0 sh -c '"$PROGRAM" doubled 2> /dev/full'
fi

# Output that's lost isn't a pass.
if [ -c /dev/full ]; then
  expect_exit 2 sh -c '"$PROGRAM" works > /dev/full'
  expect_text err 'the output is incomplete'
fi

expect_exit 2 "$PROGRAM" missing
expect_text err 'no such file or folder'

expect_exit 0 "$PROGRAM" --help
expect_text out usage

# Help that's lost gets the same error as a trick's output.
if [ -c /dev/full ]; then
  expect_exit 2 sh -c '"$PROGRAM" --help > /dev/full'
  expect_text err 'cardcheck: the output is incomplete: "standard output": the disk is full'
fi

expect_exit 2 sh -c '"$PROGRAM" -h >&-'
expect_text err 'cardcheck: the output is incomplete'
