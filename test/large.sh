#!/bin/sh
# Runs very long tricks, a very large deck and a million ways through the built program, $PROGRAM.
set -eu

# Runs a script, and compares the last line that it prints with $2.
expect_verdict() {
  verdict=$("$PROGRAM" "$1" | tail -n 1)
  [ "$verdict" = "$2" ] || { echo "$1: expected '$2', but got '$verdict'"; exit 1; }
}

# Each round of five steps leaves the deck as it found it.
awk 'BEGIN {
  print "deck AH..KH AC..KC KD..AD KS..AS"
  for (i = 0; i < 20000; i++) print "cut 13\nturnover all\nreveal 13 ^AH\nturnover all\ncut 39"
}' > long
expect_verdict long 'The trick works: 20,000 reveals checked.'

awk 'BEGIN {
  print "deck JK"
  for (i = 0; i < 20000; i++) print "deck AH..KH AC..KC KD..AD KS..AS"
  print "cut 1\nreveal 1040001 [JK]\nturnover all\nreveal top ^JK"
}' > large
expect_verdict large 'The trick works: 2 reveals checked.'

# Only the joker is there just once.
echo 'reveal bottom AH' >> large
"$PROGRAM" large > /dev/null 2> err
[ "$(cat err)" = "cardcheck: warning: line 20006: AH is in the deck 20,000 times, and a reveal can't tell the copies apart" ]

# Exactly a million ways, of a ten-step trick on 52 cards.
cat > million <<'END'
deck AH..KH AC..KC KD..AD KS..AS
choose a 1..50
choose b 1..50
choose c 1..400
turnover a
turnover all
cut b
cut all-b
turnover all
turnover a
reveal firstdown AH
END
expect_verdict million 'The trick works: 1 reveal checked.'
"$PROGRAM" million | grep -qxF 'Tried 1,000,000 ways of choosing.'

# Likely numbers change what's shown, and every way is still tried.
sed '/^choose/s/$/ say 30/' million > likely
"$PROGRAM" likely > out
grep -qxF 'line 8: cut all-b (all-b = 22)' out
grep -qxF 'Tried 1,000,000 ways of choosing.' out

# One more is too many, whatever `say` has.
for say in '' 'say 2' 'say 1000002'; do
  printf 'deck AS\nchoose a 1..1000001 %s\n' "$say" > too_many
  code=0
  "$PROGRAM" too_many > out 2> err || code=$?
  [ "$code" = 2 ]
  [ ! -s out ]
  grep -qF 'more than 1,000,000 ways' err
done

# A fault in the millionth way is still found, however many remain.
printf 'deck AS\nchoose a 1..9223372036854775807\nchoose b 1000000-a..1000000-a\n' > late
code=0
"$PROGRAM" late > out 2> err || code=$?
[ "$code" = 1 ]
grep -qF 'comes to 0, but it has to be 1 or more, when a = 1000000' err

# 100,000 choices, each of which uses the name before it.
awk 'function name(n) { return n < 1 ? "x" : name(int(n / 26)) sprintf("%c", 97 + n % 26) }
BEGIN {
  print "deck AS 2S\nchoose x 1..2"
  for (i = 1; i < 100000; i++) print "choose", name(i), name(i - 1) ".." name(i - 1)
  print "cut", name(99999) "\nreveal 3-x AS"
}' > choices
expect_verdict choices 'The trick works: 1 reveal checked.'
