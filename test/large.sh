#!/bin/sh
# Replays 100,000 requests, far more than any council sees, in a journal that isn't in date order.
set -eu

awk 'BEGIN {
  vote = "\"vote\": {\"convened\": true, \"present\": 5, \"in_favour\": 4}"
  for (n = 0; n < 100000; n++) {
    id = "\"request\": \"R" n "\""
    measure = "\"measure\": {\"kind\": \"regrade\", \"person\": \"P" n "\", \"post\": \"Buyer\", \"grade\": \"E9\"}"
    event("03", "request", id ", " measure ", \"enclosed\": [\"job description\"]")
    if (n % 4 > 0) event("05", "objection", id ", " vote ", \"grounds\": [\"breaks the pay agreement\"]")
    if (n % 4 > 1) event("04", "start", measure)
    if (n % 4 > 2) { event("04", "urgency", id ", \"reason\": \"audit\""); event("08", "application", id) }
  }
}
function event(day, type, fields) {
  print "{\"date\": \"2027-03-" day "\", \"type\": \"" type "\", " fields "}"
}' > journal.jsonl

"$PROGRAM" "$(dirname "$0")/../demo/policy.json" journal.jsonl --on 2027-03-18 > out
for heading in ALLOWED 'ALLOWED PROVISIONALLY' BLOCKED 'MUST BE UNDONE'; do
  grep -qx "$heading (25000)" out
done
