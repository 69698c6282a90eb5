// How periods are counted.
import json { Json }
import time { Date }

pub type Days = Int where it >= 0

pub type Weekday = monday | tuesday | wednesday | thursday | friday | saturday | sunday

// The days on which no period ends.
pub data Calendar { closed_on: List<Weekday> = [], holidays: Set<Date> = Set() }
  where not Weekday.all.all(day => closed_on.has(day)), "needs a weekday that isn't closed"

pub Calendar is Json

// Something happened on `start`, and can be answered until the end of `last_day`.
pub data Period { start: Date, last_day: Date }

// A period would end after 9999-12-31.
pub data PastCalendar {}

pub fn Calendar.is_closed(self, day: Date) -> Bool {
  claim result == (@holidays.has(day) or @closed_on.has(weekday_of(day)))

  @holidays.has(day) or @closed_on.any(weekday => Int(weekday) + 1 == day.weekday())
}

spec fn weekday_of(day: Date) -> Weekday {
  match day.weekday() {
    1 => :monday
    2 => :tuesday
    3 => :wednesday
    4 => :thursday
    5 => :friday
    6 => :saturday
    else => :sunday
  }
}

// The day of the event isn't counted, and a period that would end on a closed day runs on to the
// next open one.
internal fn Calendar.period(self, start: Date, days: Days) -> Period {
  // A period is never cut short, and never ends on a closed day.
  claim if succeeds { result.start == start and result.lasts(days) }
  claim if succeeds { not @is_closed(result.last_day) }

  // Nor does it run longer than it has to.
  claim if succeeds { @is_period(result, start, days) }

  var last_day = start.plus_days(days) else fail PastCalendar {}
  while @is_closed(last_day) {
    invariant not @has_passed(start, days, last_day)

    last_day = last_day.plus_days(1) else fail PastCalendar {}
  }

  Period { start, last_day }
}

// A time limit has passed once an open day, at least `days` after its start, has come and gone.
pub spec fn Calendar.has_passed(self, start: Date, days: Int, today: Date) -> Bool {
  any day: Date {
    time.days_between(start, day) >= days
      and time.days_between(day, today) >= 1
      and not @is_closed(day)
  }
}

// True of the one period that's over exactly when that time limit has passed.
pub spec fn Calendar.is_period(self, period: Period, start: Date, days: Int) -> Bool {
  period.start == start
    and period.lasts(days)
    and not @is_closed(period.last_day)
    and not @has_passed(start, days, period.last_day)
}

pub spec fn Period.lasts(self, days: Int) -> Bool { time.days_between(@start, @last_day) >= days }

pub fn Period.is_over(self, today: Date) -> Bool {
  // The last day still belongs to the period.
  claim result == (time.days_between(@last_day, today) >= 1)

  today > @last_day
}
