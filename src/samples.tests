// Values that several test files use.
import time { Date }
import ./calendar { Calendar }
import ./policy { Council, Measure, Policy, Procedure, Vote }

// Day 1 is Monday, 1 March 2027.
pub fn day(number: Int) -> Date {
  Date { year: 2027, month: 3, day: 1 }.plus_days(number - 1) else panic("too far from 2027")
}

// Each kind of measure differs from the others, so that a test notices if they're mixed up.
pub const workplace = Policy {
  council: Council { seats: 7, quorum: 4 },
  calendar: Calendar { closed_on: [:saturday, :sunday], holidays: Set.of([day(26), day(29)]) },
  hire: Procedure {
    required_information: Set.of(["cv", "pay"]),
    reply_days: 7,
    grounds: Set.of(["unlawful", "not advertised"]),
  },
  transfer: Procedure {
    required_information: Set.of(["pay"]),
    reply_days: 5,
    grounds: Set.of(["unlawful"]),
  },
  regrade: Procedure { required_information: Set(), reply_days: 2, grounds: Set.of(["unlawful"]) },
}

pub const hire_ann = Measure { kind: :hire, person: "Ann", post: "Welder", grade: "E5" }

pub const carried = Vote { convened: true, present: 5, in_favour: 3 }
pub const tied = Vote { convened: true, present: 6, in_favour: 3 }
