#!/bin/sh
# Runs the built program, $PROGRAM, on a large office that has kept its decisions for years.
set -eu

# Prints $1 umbrellas that are all alike, with the date column $2 and ids that begin with $3.
records() {
  awk -v count="$1" -v column="$2" -v prefix="$3" 'BEGIN {
    print "id,description,place," column
    for (n = 0; n < count; n++) print prefix n ",black umbrella,Hall,2027-01-04"
  }'
}

records 20000 found_on F > found.csv
records 2500 lost_on C > claims.csv

# The first 500 claims stay open, and each has rejected all of the first 500 items but its own. Every
# other item has gone.
awk 'BEGIN {
  print "claim,item,decision"
  for (n = 0; n < 500; n++)
    for (item = 499; item >= 0; item--) if (item != n) print "C" n ",F" item ",rejected"
  for (n = 500; n < 1500; n++) print "C" n ",F" n ",returned"
  for (n = 1500; n < 2500; n++) print "C" n ",,withdrawn"
  for (n = 1500; n < 20000; n++) print ",F" n ",disposed"
}' > decisions.csv
cp decisions.csv original.csv

timeout 60 "$PROGRAM" --found found.csv --claims claims.csv --decisions decisions.csv > report

awk 'BEGIN {
  for (n = 0; n < 500; n++) {
    print "  MATCH: F" n
    gap = "  Rejected: "
    for (item = 0; item < 500; item++) if (item != n) { printf "%sF%d", gap, item; gap = ", " }
    print "\n  Already gone: F500, score 100, returned to C500"
  }
  print "500 claims: 500 matched, 0 held for review, 0 with no match"
  print "Decided: 1,000 returned, 1,000 withdrawn, 18,500 disposed of"
}' > expected
grep -E '^(  [A-Z]|[0-9]|Decided)' report | cmp expected -
cmp original.csv decisions.csv
