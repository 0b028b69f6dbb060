#!/bin/sh
# Runs far more than a survey would hold through the built program, $PROGRAM.
set -eu

awk 'BEGIN { for (i = 0; i < 50000; i++) print "w" i " = meaning " i }' > glossary

# Converts the file `cards`, and checks the exit code and the lines of output and of errors.
check() {
  code=0
  "$PROGRAM" -g glossary cards > out 2> err || code=$?
  actual="$code $(($(wc -l < out))) $(($(wc -l < err)))"
  [ "$actual" = "$2" ] || { echo "$1: expected $2, but got $actual"; exit 1; }
}

awk 'BEGIN {
  for (i = 0; i < 50000; i++) {
    print "card " i "\nA | 0-20 | 10YR 3/2 w1 | w" i " | w2, \"roots\"\nB | 15-40 | w3 | w4 |"
    if (i % 10) print "shared 15-20 A B"
    print "C | 40-90 | w5 | w6 | w7\nend"
  }
}' > cards
check "many cards, one in ten of them wrong" "1 45000 10000"

awk 'BEGIN {
  print "card deep"
  for (i = 2000; i >= 0; i--) {
    print "H" i " | " i * 2 "-" i * 2 + 3 " | | w1 |"
    if (i) print "shared " i * 2 "-" i * 2 + 1 " H" i - 1 " H" i
  }
  print "end"
}' > cards
check "one card whose horizons all interfinger" "0 1 0"

awk 'BEGIN {
  printf "card long\nA | 0-1 |"
  for (i = 0; i < 50000; i++) printf " w1 x"
  print " | |\nend"
}' > cards
check "one line with many mistakes" "1 0 50001"

awk 'BEGIN {
  print "card repeated\nA | 0-30 | | |\nB | 20-50 | | |"
  for (i = 0; i < 50000; i++) print "shared 20-30 A B"
  print "end"
}' > cards
check "one interval that's declared many times" "1 0 50000"

awk 'BEGIN {
  print "card open"
  for (i = 0; i < 25000; i++) print "C" i " | " i "-" i + 1 "+ | | |\nR" i " | 25000+ | | |"
  print "end"
}' > cards
check "one card with many open bottoms" "1 0 50001"

awk 'BEGIN {
  print "card litter"
  for (i = 0; i < 50000; i++) print "O" i " | " i + 1 "-" i " | | |"
  printf "R | 0+ | | |"
  for (i = 0; i < 50000; i++) printf " <%d.5mm (10YR 3/3)", i
  print "\nend"
}' > cards
check "deep litter, on rock with many measurements" "0 1 0"

awk 'BEGIN {
  for (i = 0; i < 50000; i++) {
    print "card " i
    if (i % 2) print "units in"
    print "A | 0-7.25 | | w1 |\nR | 7.25+ | | |\nend"
  }
}' > cards
check "many cards, every other one in inches" "0 50000 0"
[ "$(grep -c '"bottom_cm":18.415,' out) $(grep -c '"bottom_cm":7.25,' out)" = "25000 25000" ] ||
  { echo "expected 18.415 from each card in inches, and 7.25 from the others"; exit 1; }

awk 'BEGIN {
  printf "card commas\nA | 0-1 | | | w1"
  for (i = 0; i < 50000; i++) printf ",5.0 w1"
  print ""
  for (i = 0; i < 50000; i++) print "units in"
  print "end"
}' > cards
check "one card with many decimal commas and late units" "1 0 100001"

awk 'BEGIN {
  for (i = 0; i < 50000; i++) print "units in"
  for (i = 0; i < 50000; i++) {
    print "card " i
    if (i % 2) print "units in"
    print "A | 0-10 | | |\nend"
  }
}' > cards
check "many stray units lines, above many cards" "1 25000 100002"

awk 'BEGIN {
  printf "card"
  for (i = 0; i < 50000; i++) printf " units in"
  printf "\nA | 0-1 | | |"
  for (i = 0; i < 50000; i++) printf " w1 \" w2, w3 \""
  print ""
  for (i = 0; i < 50000; i++) print "# ~"
  print "end"
}' | tr '~' '\000' > cards
check "one card with a long name, many inch marks and many zero bytes" "1 0 100002"
