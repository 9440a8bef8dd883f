#!/bin/sh
# Runs the built program, $PROGRAM, with thousands of words in each cell that has words, and hundreds
# of short records in the other file. The work has to stay in proportion to the report's length.
set -eu

long=$(awk 'BEGIN { for (n = 0; n < 8000; n++) printf " word%d", n }')

# Prints $2 records with the date column $1, and with $3 and $4 added to the description and place.
records() {
  echo "id,description,place,$1"
  for id in $(seq "$2"); do echo "$id,umbrella$3,Hall$4,2027-01-01"; done
}

# Every one of the 500 pairs has to be listed with its reasons.
check() {
  echo "$1"
  timeout 20 "$PROGRAM" --found found.csv --claims claims.csv > report
  [ "$(grep -c '^       description .*: both say umbrella' report)" = 500 ]
}

records lost_on 500 "" "" > claims.csv
records found_on 1 "" "$long" > found.csv
check "an item's place"
records found_on 1 "$long" "" > found.csv
check "an item's description"

records found_on 500 "" "" > found.csv
records lost_on 1 "" "$long" > claims.csv
check "a claim's place"
records lost_on 1 "$long" "" > claims.csv
check "a claim's description"

# That description fits every umbrella equally badly.
grep -qx '  REVIEW: the top 500 items are within 10 points' report
