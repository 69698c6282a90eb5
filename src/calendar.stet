// How periods are counted.
import json { Json }
import time { Date }

pub type Days = Int where it >= 0

pub type Weekday = monday | tuesday | wednesday | thursday | friday | saturday | sunday

// The days on which no period ends.
pub data Calendar { closed_on: List<Weekday> = [], holidays: Set<Date> = Set() }
  where not Weekday.all.all(day => closed_on.has(day)), "needs a weekday that isn't closed"

pub Calendar is Json

// Something happened on `start`, and can be answered until the end of `last_day`.
pub data Period { start: Date, last_day: Date }

// A period would end after 9999-12-31.
pub data PastCalendar {}

pub fn Calendar.is_closed(self, day: Date) -> Bool {
  @holidays.has(day) or @closed_on.any(weekday => Int(weekday) + 1 == day.weekday())
}

// The day of the event isn't counted, and a period that would end on a closed day runs on to the
// next open one.
pub fn Calendar.period(self, start: Date, days: Days) -> Period {
  // A period is never cut short, and never ends on a closed day.
  claim if succeeds { result.start == start and result.lasts(days) }
  claim if succeeds { not @is_closed(result.last_day) }

  var last_day = start.plus_days(days) else fail PastCalendar {}
  while @is_closed(last_day) { last_day = last_day.plus_days(1) else fail PastCalendar {} }

  Period { start, last_day }
}

pub spec fn Period.lasts(self, days: Int) -> Bool { time.days_between(@start, @last_day) >= days }

pub fn Period.is_over(self, today: Date) -> Bool {
  // The last day still belongs to the period.
  claim result == (time.days_between(@last_day, today) >= 1)

  today > @last_day
}
