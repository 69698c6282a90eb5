#!/bin/sh
# Runs the built program, $PROGRAM, on the demo. It starts in an empty folder.
set -eu

demo=$(dirname "$0")/../demo
cp "$demo/policy.json" "$demo/journal.jsonl" .

"$PROGRAM" policy.json journal.jsonl --on 2027-03-18 > out
diff "$demo/report.txt" out

# README.md shows the journal that it names, and each of its commands prints what's shown below it.
readme=$demo/../README.md
blocks() { sed -n "/^\`\`\`$1\$/,/^\`\`\`\$/p" "$readme" | grep -v '^```'; }
blocks jsonl | diff - "$demo/first.jsonl"
sed -n 's|^    tmp/main ||p' "$readme" > commands
test "$(wc -l < commands)" -eq 2
while read -r arguments; do (cd "$demo/.." && "$PROGRAM" $arguments); done < commands > out
blocks text | diff - out

code=0
"$PROGRAM" policy.json missing --on 2027-03-18 2> err || code=$?
test "$code" = 2
grep -q 'no such file or folder' err

# A full disk is reported, so that nobody takes a cut report for a whole one.
code=0
"$PROGRAM" policy.json journal.jsonl --on 2027-03-18 > /dev/full 2> err || code=$?
test "$code" = 3
grep -q '^consent: the output is incomplete: ' err
