#!/bin/sh
# Replays 100,000 requests, far more than any council sees, in a journal that isn't in date order.
set -eu

awk 'BEGIN {
  vote = "\"vote\": {\"convened\": true, \"present\": 5, \"in_favour\": 4}"
  for (n = 0; n < 100000; n++) {
    id = "\"request\": \"R" n "\""
    measure = "\"measure\": {\"kind\": \"regrade\", \"person\": \"P" n "\", \"post\": \"Buyer\", \"grade\": \"E9\"}"
    event("03", "request", id ", " measure ", \"enclosed\": [\"job description\"]")
    if (n % 4 > 0) event("05", "objection", id ", " vote ", \"grounds\": [\"breaks the pay agreement\"]")
    if (n % 4 > 1) event("04", "start", measure)
    if (n % 4 > 2) { event("04", "urgency", id ", \"reason\": \"audit\""); event("08", "application", id) }
  }
}
function event(day, type, fields) {
  print "{\"date\": \"2027-03-" day "\", \"type\": \"" type "\", " fields "}"
}' > journal.jsonl

"$PROGRAM" "$(dirname "$0")/../demo/policy.json" journal.jsonl --on 2027-03-18 > out
for heading in ALLOWED 'ALLOWED PROVISIONALLY' BLOCKED 'MUST BE UNDONE'; do
  grep -qx "$heading (25000)" out
done

# Nothing there has a last day, so just what must be undone is shown, with the remark on its start.
"$PROGRAM" "$(dirname "$0")/../demo/policy.json" journal.jsonl --on 2027-03-18 --due-by 9999-12-31 > out
grep -qx 'Not shown: 75,000 measures with nothing due by 9999-12-31' out
grep -qx 'MUST BE UNDONE (25000)' out
test "$(grep -c 'no permission was on record' out)" = 25000

# Then 100,000 terms that all run at once. Each is extended on a day of its own, long before it ends
# on another. Half of the extensions have no last day, and the others are withdrawn.
awk 'BEGIN {
  for (n = 0; n < 100000; n++) {
    day = sprintf("-%02d-%02d", 1 + int(n / 28) % 12, 1 + n % 28)
    year = 2028 + int(n / 336)
    measure = "\"measure\": {\"kind\": \"regrade\", \"person\": \"P" n "\", \"post\": \"Buyer\", \"grade\": \"E9\"}"
    asked = measure ", \"enclosed\": [\"job description\"]"
    event("2027-03-01", "request", "\"request\": \"R" n "\", " asked ", \"until\": \"" (year + 1000) day "\"")
    event("2027-04-01", "start", measure)
    event(year day, "request", "\"request\": \"X" n "\", " asked)
    if (n % 2) event(year day, "withdrawal", "\"request\": \"X" n "\"")
  }
}
function event(date, type, fields) {
  print "{\"date\": \"" date "\", \"type\": \"" type "\", " fields "}"
}' > terms.jsonl

"$PROGRAM" "$(dirname "$0")/../demo/policy.json" terms.jsonl --on 3000-01-01 > out
grep -qx 'ALLOWED (100000)' out
"$PROGRAM" "$(dirname "$0")/../demo/policy.json" terms.jsonl --on 3000-01-01 --due-by 9999-12-31 > out
grep -qx 'Not shown: 50,000 measures with nothing due by 9999-12-31' out
grep -qx 'ALLOWED (50000)' out
"$PROGRAM" "$(dirname "$0")/../demo/policy.json" terms.jsonl --on 9999-12-31 > out
grep -qx 'ALLOWED (50000)' out
grep -qx 'MUST BE UNDONE (50000)' out
test "$(grep -c ' lapse (' out)" = 50000
