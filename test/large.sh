#!/bin/sh
# Runs a very long trick and a very large deck through the built program, $PROGRAM.
set -eu

# Runs a script, and compares the last line that it prints with $2.
expect_verdict() {
  verdict=$("$PROGRAM" "$1" | tail -n 1)
  [ "$verdict" = "$2" ] || { echo "$1: expected '$2', but got '$verdict'"; exit 1; }
}

# Each round of five steps leaves the deck as it found it.
awk 'BEGIN {
  print "deck AH..KH AC..KC KD..AD KS..AS"
  for (i = 0; i < 20000; i++) print "cut 13\nturnover all\nreveal 13 ^AH\nturnover all\ncut 39"
}' > long
expect_verdict long 'The trick works: 20,000 reveals checked.'

awk 'BEGIN {
  print "deck JK"
  for (i = 0; i < 20000; i++) print "deck AH..KH AC..KC KD..AD KS..AS"
  print "cut 1\nreveal 1040001 [JK]\nturnover all\nreveal top ^JK"
}' > large
expect_verdict large 'The trick works: 2 reveals checked.'
