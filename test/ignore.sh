#!/bin/sh
# Runs the built program, $PROGRAM, on a large office's backlog with a long list of words to ignore.
set -eu

# Prints $1 records with the date column $2. Each description has $3 words of chatter.
records() {
  awk -v count="$1" -v column="$2" -v chatter="$3" 'BEGIN {
    print "id,description,place," column
    for (n = 0; n < count; n++) {
      printf "%d,thing%d", n, n % 97
      for (word = 0; word < chatter; word++) printf " Word%d", (n * 7 + word * 1999) % 100000
      printf " tag%d,word%d hall,2027-01-%02d\n", n, n % 200, n % 28 + 1
    }
  }'
}

records 20000 found_on 0 > found.csv
records 1000 lost_on 0 > claims.csv
"$PROGRAM" --found found.csv --claims claims.csv > plain

records 20000 found_on 20 > found.csv
records 1000 lost_on 50 > claims.csv
awk 'BEGIN { for (n = 0; n < 100000; n += 2) print "word" n ", word" n + 1 }' > ignore.txt
timeout 60 "$PROGRAM" --found found.csv --claims claims.csv --ignore ignore.txt > report

# The reports differ only in the descriptions as they were typed.
grep -q '^Claim 0: thing0 Word0 Word1999 ' report
sed -E '/^(Claim|  [0-9])/ s/ Word[0-9]+//g' report | cmp plain -
grep -qx '1,000 claims: 1,000 matched, 0 held for review, 0 with no match' report
