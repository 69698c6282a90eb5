#!/bin/sh
# Adds the library to a new project, as a user would, and has that project ask it about the demo.
set -eu

project=$(cd "$(dirname "$0")/.." && pwd)
mkdir caller
cd caller
stet new . tool empty
stet add "$project" council/consent
cp "$project/demo/policy.json" "$project/demo/journal.jsonl" .

cat > src/main.stet <<'END'
import json
import time { Date }
import council/consent { Change, Event, Lapse, Measure, Name, Policy, Submission }

const policy_json: [u8] = embed "../policy.json"
const journal: [u8] = embed "../journal.jsonl"

fn main() {
  policy = json.decode_strict<Policy>(policy_json)
  events = journal.split('\n').filter(line => not line.is_empty()).map(line => Event.parse(line))
  today = Date { year: 2027, month: 3, day: 18 }
  for finding in consent.replay(policy, events, today).findings() {
    next = finding.next.map(task => task.duty.name).join(", ")
    Console.print("{finding.measure.person}: {finding.verdict.name}, {next}")
  }

  tenth = consent.replay(policy, events, Date { year: 2027, month: 3, day: 10 })
  for (month, day) in [(3, 9), (3, 14), (3, 15), (3, 16), (12, 31)] {
    date = Date { year: 2027, month, day }
    people = tenth.findings_due_by(date).map(finding => finding.measure.person.text())
    Console.print("due by {date}: [{people.join(", ")}]")
  }

  person = Name.read("Ann\u{a0}Weber") else panic("that's a name")
  measure = Measure { kind: :hire, person, post: "Welder", grade: "E5" }
  Console.print("{measure}: {consent.replay(policy, events, today).finding(measure).verdict.name}")

  until = Date { year: 2027, month: 6, day: 30 }
  enclosed: List<Name> = ["applications", "pay", "effect on staff"]
  first = Submission { request: "T1", measure, enclosed, until }
  extended = [
    Event { date: events[0].date, action: :request(first) },
    Event { date: today, action: :request(Submission { request: "T2", measure }) },
  ]
  if consent.replay(policy, extended, today).finding(measure).earlier is some(earlier) {
    Console.print("{earlier.request}: consent until {earlier.until}")
  }

  started = Event { date: today, action: :start(Change { measure }) }
  autumn = Date { year: 2027, month: 10, day: 1 }
  lapses: List<Lapse> = consent.replay(policy, [extended[0], started], autumn).lapses
  for lapse in lapses { Console.print("{lapse.measure.person}: lapse on {lapse.date}") }

  _ = consent.replay(policy, events[1..], today) catch bad {
    Console.print("event {bad.index}: {bad.mistake.name}")
  }
}
END

stet run > out
diff - out <<'END'
Ann Weber: allowed, go_ahead
Bo Lind: blocked, supply_information
Cem Aydin: provisional, rule
Dee Novak: must_undo, undo
Dee Novak: allowed, go_ahead
due by 2027-03-09: []
due by 2027-03-14: []
due by 2027-03-15: [Cem Aydin]
due by 2027-03-16: [Ann Weber, Cem Aydin]
due by 2027-12-31: [Ann Weber, Cem Aydin]
hire Ann Weber as Welder, grade E5: allowed
T1: consent until 2027-06-30
Ann Weber: lapse on 2027-07-01
event 0: unknown_request
END
