#!/bin/sh
# Runs the built program, $PROGRAM, on the example files.
set -eu

example=$(dirname "$0")/../example

run_example() {
  "$PROGRAM" --found "$example/found.csv" --claims "$example/claims.csv" \
    --synonyms "$example/synonyms.txt" --nearby "$example/nearby.txt" "$@"
}

run_example > report
grep -E '^(  [A-Z]|[0-9])' report > verdicts
diff - verdicts <<END
  MATCH: F1
  REVIEW: the top 2 items are within 10 points
  NO MATCH: nothing like it has been found on or after that day
3 claims: 1 matched, 1 held for review, 1 with no match
END

# F2 fits the first claim best, but was found two days before the loss.
if grep F2 report; then exit 1; fi

# None of the example's descriptions has any of its chatter.
run_example --ignore "$example/ignore.txt" | cmp report -

run_example --decisions "$example/decisions.csv" > report
grep -E '^(  [A-Z]|[0-9]|Decided)' report > verdicts
diff - verdicts <<END
  REVIEW: the best item, F5, is a poor fit
  Already gone: F1, score 90, disposed of
  MATCH: F3
  Rejected: F4
2 claims: 1 matched, 1 held for review, 0 with no match
Decided: 0 returned, 1 withdrawn, 1 disposed of
END

# A report that couldn't be written mustn't look like a success.
if [ -w /dev/full ]; then
  code=0
  run_example > /dev/full 2> error || code=$?
  [ "$code" = 3 ]
  grep -q 'the report is incomplete' error
fi
