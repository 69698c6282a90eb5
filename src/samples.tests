// What the test files share: a workplace, a builder for each event, and ways to ask about a hire.
import format
import json { Json }
import time { Date }
import ./calendar { Calendar }
import ./docket { Docket, replay }
import ./finding { Finding, Verdict }
import ./journal {
  Action, Change, Disclosure, Event, Notice, Opposition, Outcome, Question, Reference, Resolution,
  Ruling, Submission,
}
import ./policy { Council, Measure, Name, Policy, Procedure, Vote }
import ./remark { Remark }

// Day 1 is Monday, 1 March 2027.
pub fn day(number: Int) -> Date {
  Date { year: 2027, month: 3, day: 1 }.plus_days(number - 1) else panic("too far from 2027")
}

// The numbers of other days in 2027, so that `june(14)` can be passed for one.
pub fn march(day_of_month: Int) -> Int { day_of_month }
pub fn april(day_of_month: Int) -> Int { march(31) + day_of_month }
pub fn may(day_of_month: Int) -> Int { april(30) + day_of_month }
pub fn june(day_of_month: Int) -> Int { may(31) + day_of_month }
pub fn july(day_of_month: Int) -> Int { june(30) + day_of_month }
pub fn august(day_of_month: Int) -> Int { july(31) + day_of_month }
pub fn september(day_of_month: Int) -> Int { august(31) + day_of_month }
pub fn october(day_of_month: Int) -> Int { september(30) + day_of_month }
pub fn november(day_of_month: Int) -> Int { october(31) + day_of_month }
pub fn december(day_of_month: Int) -> Int { november(30) + day_of_month }

pub const demo_policy: [u8] = embed "../demo/policy.json"

// Each kind of measure differs from the others, so that a test notices if they're mixed up.
pub const workplace = Policy {
  council: Council { seats: 7, quorum: 4 },
  calendar: Calendar { closed_on: [:saturday, :sunday], holidays: Set.of([day(26), day(29)]) },
  hire: Procedure {
    required_information: Set.of(["cv", "pay"]),
    reply_days: 7,
    grounds: Set.of(["unlawful", "not advertised"]),
  },
  transfer: Procedure {
    required_information: Set.of(["pay"]),
    reply_days: 5,
    grounds: Set.of(["unlawful"]),
  },
  regrade: Procedure { required_information: Set(), reply_days: 2, grounds: Set.of(["unlawful"]) },
  notice_days: 1,
  filing_days: 3,
  undo_days: 14,
}

pub const hire_ann = Measure { kind: :hire, person: "Ann Weber", post: "Welder", grade: "E5" }
pub const hire_bo = Measure { ..hire_ann, person: "Bo Lind" }

pub const carried = Vote { convened: true, present: 4, in_favour: 3 }
pub const tied = Vote { convened: true, present: 6, in_favour: 3 }
pub const inquorate = Vote { convened: true, present: 3, in_favour: 3 }

// All that `workplace` or the demo's policy requires for a hire.
const all_items: List<Name> = ["applications", "cv", "effect on staff", "pay"]

// For a hire on day 1 with all of its information, the reply period ends on day 8.
pub fn asks(
  on: Int,
  request: Name = "R1",
  measure: Measure = hire_ann,
  until: Int? = none,
  enclosed: List<Name> = all_items,
) -> Event {
  step = Submission { request, measure, enclosed, until: until.map(last => day(last)) }
  Event { date: day(on), action: :request(step) }
}

pub fn discloses(on: Int, item: Name, request: Name = "R1") -> Event {
  Event { date: day(on), action: :disclosure(Disclosure { request, items: [item] }) }
}

pub fn questions(on: Int, item: Name, request: Name = "R1") -> Event {
  Event { date: day(on), action: :question(Question { request, item }) }
}

pub fn objects(
  on: Int,
  request: Name = "R1",
  vote: Vote = carried,
  grounds: List<Name> = ["unlawful"],
) -> Event {
  Event { date: day(on), action: :objection(Opposition { request, vote, grounds }) }
}

pub fn consents(on: Int, request: Name = "R1", vote: Vote = carried) -> Event {
  Event { date: day(on), action: :consent(Resolution { request, vote }) }
}

pub fn withdraws(on: Int, request: Name = "R1") -> Event {
  Event { date: day(on), action: :withdrawal(Reference { request }) }
}

pub fn starts(on: Int, measure: Measure = hire_ann) -> Event {
  Event { date: day(on), action: :start(Change { measure }) }
}

pub fn ends(on: Int, measure: Measure = hire_ann) -> Event {
  Event { date: day(on), action: :end(Change { measure }) }
}

pub fn applies(on: Int, request: Name = "R1") -> Event {
  Event { date: day(on), action: :application(Reference { request }) }
}

pub fn drops(on: Int, request: Name = "R1") -> Event {
  Event { date: day(on), action: :application_dropped(Reference { request }) }
}

pub fn rules(on: Int, outcome: Outcome, final: Bool = true, request: Name = "R1") -> Event {
  Event { date: day(on), action: :ruling(Ruling { request, outcome, final }) }
}

pub fn urges(on: Int, request: Name = "R1") -> Event {
  Event { date: day(on), action: :urgency(Notice { request, reason: "the line would stop" }) }
}

pub fn disputes(on: Int, request: Name = "R1", vote: Vote = carried) -> Event {
  Event { date: day(on), action: :dispute(Resolution { request, vote }) }
}

data Line { date: Date, action: format.Flat<Action> }

Line is Json

// The text of a journal that has these events.
pub fn journal_of(events: [Event]) -> Text {
  lines = events.map(event => Line { date: event.date, action: format.Flat(event.action) })
  lines.map(line => "{json.encode(line)}\n").join("")
}

pub fn on_day(today: Int, events: [Event]) -> Docket { replay(workplace, events, day(today)) }

pub fn finding_on(today: Int, events: [Event], measure: Measure = hire_ann) -> Finding {
  on_day(today, events).finding(measure)
}

pub fn verdict_on(today: Int, events: [Event], measure: Measure = hire_ann) -> Verdict {
  finding_on(today, events, measure).verdict
}

// Expects that the hire must be undone. Returns the last day for that, or none if it's due at once.
pub fn undo_by(today: Int, events: [Event]) -> Date? {
  finding = finding_on(today, events)
  expect finding.verdict == :must_undo
  try finding.in_force?.undo_by
}

pub fn remarks_on(today: Int, events: [Event]) -> List<Remark> {
  on_day(today, events).notes.map(note => note.remark)
}
