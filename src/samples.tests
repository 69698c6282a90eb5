// What the test files share: a workplace, a builder for each event, and ways to ask about a hire.
import time { Date }
import ./calendar { Calendar }
import ./docket { Docket, replay }
import ./finding { Finding, Verdict }
import ./journal {
  Change, Event, Notice, Opposition, Outcome, Question, Reference, Resolution, Ruling, Submission,
}
import ./policy { Council, Measure, Name, Policy, Procedure, Vote }
import ./remark { Remark }

// Day 1 is Monday, 1 March 2027.
pub fn day(number: Int) -> Date {
  Date { year: 2027, month: 3, day: 1 }.plus_days(number - 1) else panic("too far from 2027")
}

// Each kind of measure differs from the others, so that a test notices if they're mixed up.
pub const workplace = Policy {
  council: Council { seats: 7, quorum: 4 },
  calendar: Calendar { closed_on: [:saturday, :sunday], holidays: Set.of([day(26), day(29)]) },
  hire: Procedure {
    required_information: Set.of(["cv", "pay"]),
    reply_days: 7,
    grounds: Set.of(["unlawful", "not advertised"]),
  },
  transfer: Procedure {
    required_information: Set.of(["pay"]),
    reply_days: 5,
    grounds: Set.of(["unlawful"]),
  },
  regrade: Procedure { required_information: Set(), reply_days: 2, grounds: Set.of(["unlawful"]) },
  notice_days: 1,
  filing_days: 3,
  undo_days: 14,
}

pub const hire_ann = Measure { kind: :hire, person: "Ann", post: "Welder", grade: "E5" }

pub const carried = Vote { convened: true, present: 5, in_favour: 3 }
pub const tied = Vote { convened: true, present: 6, in_favour: 3 }

// A request with all of its information. For a hire on day 1, the reply period ends on day 8.
pub fn asks(
  on: Int,
  request: Name = "R1",
  measure: Measure = hire_ann,
  until: Int? = none,
) -> Event {
  step = Submission {
    request,
    measure,
    enclosed: ["cv", "pay"],
    until: until.map(last => day(last)),
  }

  Event { date: day(on), action: :request(step) }
}

pub fn questions(on: Int, item: Name, request: Name = "R1") -> Event {
  Event { date: day(on), action: :question(Question { request, item }) }
}

pub fn objects(
  on: Int,
  request: Name = "R1",
  vote: Vote = carried,
  grounds: List<Name> = ["unlawful"],
) -> Event {
  Event { date: day(on), action: :objection(Opposition { request, vote, grounds }) }
}

pub fn consents(on: Int, request: Name = "R1", vote: Vote = carried) -> Event {
  Event { date: day(on), action: :consent(Resolution { request, vote }) }
}

pub fn withdraws(on: Int, request: Name = "R1") -> Event {
  Event { date: day(on), action: :withdrawal(Reference { request }) }
}

pub fn starts(on: Int, measure: Measure = hire_ann) -> Event {
  Event { date: day(on), action: :start(Change { measure }) }
}

pub fn ends(on: Int, measure: Measure = hire_ann) -> Event {
  Event { date: day(on), action: :end(Change { measure }) }
}

pub fn applies(on: Int, request: Name = "R1") -> Event {
  Event { date: day(on), action: :application(Reference { request }) }
}

pub fn drops(on: Int, request: Name = "R1") -> Event {
  Event { date: day(on), action: :application_dropped(Reference { request }) }
}

pub fn rules(on: Int, outcome: Outcome, final: Bool = true, request: Name = "R1") -> Event {
  Event { date: day(on), action: :ruling(Ruling { request, outcome, final }) }
}

pub fn urges(on: Int, request: Name = "R1") -> Event {
  Event { date: day(on), action: :urgency(Notice { request, reason: "the line would stop" }) }
}

pub fn disputes(on: Int, request: Name = "R1", vote: Vote = carried) -> Event {
  Event { date: day(on), action: :dispute(Resolution { request, vote }) }
}

pub fn on_day(today: Int, events: [Event]) -> Docket { replay(workplace, events, day(today)) }

pub fn finding_on(today: Int, events: [Event], measure: Measure = hire_ann) -> Finding {
  on_day(today, events).finding(measure)
}

pub fn verdict_on(today: Int, events: [Event], measure: Measure = hire_ann) -> Verdict {
  finding_on(today, events, measure).verdict
}

// Expects that the hire must be undone. Returns the last day for that, or none if it's due at once.
pub fn undo_by(today: Int, events: [Event]) -> Date? {
  finding = finding_on(today, events)
  expect finding.verdict == :must_undo
  try finding.in_force?.undo_by
}

pub fn remarks_on(today: Int, events: [Event]) -> List<Remark> {
  on_day(today, events).notes.map(note => note.remark)
}
