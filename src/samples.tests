// Values that several test files use.
import time { Date }
import ./calendar { Calendar }
import ./journal {
  Change, Event, Notice, Opposition, Outcome, Question, Reference, Resolution, Ruling, Submission,
}
import ./policy { Council, Measure, Name, Policy, Procedure, Vote }

// Day 1 is Monday, 1 March 2027.
pub fn day(number: Int) -> Date {
  Date { year: 2027, month: 3, day: 1 }.plus_days(number - 1) else panic("too far from 2027")
}

// Each kind of measure differs from the others, so that a test notices if they're mixed up.
pub const workplace = Policy {
  council: Council { seats: 7, quorum: 4 },
  calendar: Calendar { closed_on: [:saturday, :sunday], holidays: Set.of([day(26), day(29)]) },
  hire: Procedure {
    required_information: Set.of(["cv", "pay"]),
    reply_days: 7,
    grounds: Set.of(["unlawful", "not advertised"]),
  },
  transfer: Procedure {
    required_information: Set.of(["pay"]),
    reply_days: 5,
    grounds: Set.of(["unlawful"]),
  },
  regrade: Procedure { required_information: Set(), reply_days: 2, grounds: Set.of(["unlawful"]) },
  notice_days: 1,
  filing_days: 3,
  undo_days: 14,
}

pub const hire_ann = Measure { kind: :hire, person: "Ann", post: "Welder", grade: "E5" }

pub const carried = Vote { convened: true, present: 5, in_favour: 3 }
pub const tied = Vote { convened: true, present: 6, in_favour: 3 }

// A request with all of its information. For a hire on day 1, the reply period ends on day 8.
pub fn asks(
  on: Int,
  request: Name = "R1",
  measure: Measure = hire_ann,
  until: Int? = none,
) -> Event {
  step = Submission {
    request,
    measure,
    enclosed: ["cv", "pay"],
    until: until.map(last => day(last)),
  }

  Event { date: day(on), action: :request(step) }
}

pub fn questions(on: Int, item: Name, request: Name = "R1") -> Event {
  Event { date: day(on), action: :question(Question { request, item }) }
}

pub fn objects(
  on: Int,
  request: Name = "R1",
  vote: Vote = carried,
  grounds: List<Name> = ["unlawful"],
) -> Event {
  Event { date: day(on), action: :objection(Opposition { request, vote, grounds }) }
}

pub fn consents(on: Int, request: Name = "R1", vote: Vote = carried) -> Event {
  Event { date: day(on), action: :consent(Resolution { request, vote }) }
}

pub fn withdraws(on: Int, request: Name = "R1") -> Event {
  Event { date: day(on), action: :withdrawal(Reference { request }) }
}

pub fn starts(on: Int, measure: Measure = hire_ann) -> Event {
  Event { date: day(on), action: :start(Change { measure }) }
}

pub fn ends(on: Int, measure: Measure = hire_ann) -> Event {
  Event { date: day(on), action: :end(Change { measure }) }
}

pub fn applies(on: Int, request: Name = "R1") -> Event {
  Event { date: day(on), action: :application(Reference { request }) }
}

pub fn drops(on: Int, request: Name = "R1") -> Event {
  Event { date: day(on), action: :application_dropped(Reference { request }) }
}

pub fn rules(on: Int, outcome: Outcome, final: Bool = true, request: Name = "R1") -> Event {
  Event { date: day(on), action: :ruling(Ruling { request, outcome, final }) }
}

pub fn urges(on: Int, request: Name = "R1") -> Event {
  Event { date: day(on), action: :urgency(Notice { request, reason: "the line would stop" }) }
}

pub fn disputes(on: Int, request: Name = "R1", vote: Vote = carried) -> Event {
  Event { date: day(on), action: :dispute(Resolution { request, vote }) }
}
