#!/bin/sh
# Runs the built program, $PROGRAM, on a large office's backlog.
set -eu

# Prints $1 records with the date column $2, in the month $3.
records() {
  awk -v count="$1" -v column="$2" -v month="$3" 'BEGIN {
    split("black blue red green", colors)
    print "id,description,place," column
    for (n = 0; n < count; n++)
      printf "%d,%s thing%d with tag%d,stop %d,2027-%s-%02d\n",
        n, colors[n % 4 + 1], n % 97, n, n % 200, month, n % 28 + 1
  }'
}

records 20000 found_on 01 > found.csv
records 1000 lost_on 01 > claims.csv
awk 'BEGIN { for (n = 0; n < 5000; n++) print "thing" n ", object" n }' > synonyms.txt
awk 'BEGIN { for (n = 0; n < 199; n++) print "stop " n ", stop " n + 1 }' > nearby.txt

"$PROGRAM" --found found.csv --claims claims.csv --synonyms synonyms.txt --nearby nearby.txt > report

# Each claim has one item with its tag, which has the claim's id.
awk 'BEGIN { for (n = 0; n < 1000; n++) print "  MATCH: " n }' > expected
grep '^  [A-Z]' report | diff expected -
grep -qx '1,000 claims: 1,000 matched, 0 held for review, 0 with no match' report

# The public writes the descriptions, and a huge word that's all plural endings mustn't stall a run.
awk 'BEGIN {
  printf "id,description,place,lost_on\nC1,"
  for (n = 0; n < 2000000; n++) printf "se"
  print ",,2027-01-01"
}' > claims.csv
timeout 60 "$PROGRAM" --found found.csv --claims claims.csv > report
grep -qx '1 claim: 0 matched, 0 held for review, 1 with no match' report

# Nor must one that's all contractions.
awk -v endings="'d've" 'BEGIN {
  printf "id,description,place,lost_on\nC1,black thing0 with tag0"
  for (n = 0; n < 1000000; n++) printf "%s", endings
  print ",stop 0,2027-01-01"
}' > claims.csv
timeout 60 "$PROGRAM" --found found.csv --claims claims.csv > report
grep -q '^  1\. 0, score 100: ' report
