// When the council's reply period really started.
import time { Date }
import ./calendar { Calendar, Days, Period }
import ./policy { Name, Procedure }

pub type ReplyClock {
  pub readonly required: List<Name>,
  pub readonly reply_days: Days,
  pub readonly missing: List<Name>,  // Never supplied, or questioned since.
  pub readonly period: Period?,
}
  // The period runs exactly when nothing is missing, and it's never shorter than the policy says.
  claim (@period is not none) == @missing.is_empty()
  claim if @period is some(period) { period.lasts(@reply_days) }

pub fn ReplyClock.new(
  procedure: Procedure,
  calendar: Calendar,
  date: Date,
  enclosed: [Name],
) -> ReplyClock {
  claim if succeeds { result.reply_days == procedure.reply_days }
  claim if succeeds {
    every item: Name {
      result.required.has(item) == procedure.required_information.has(item)
        and result.missing.has(item) == (result.required.has(item) and not enclosed.has(item))
    }
  }

  claim if succeeds and result.period is some(period) { period.start == date }

  required = procedure.required_information.keys()
  missing = required.filter(item => not enclosed.has(item))
  period: Period? = if missing.is_empty() {
    calendar.period(date, procedure.reply_days)
  } else {
    none
  }

  ReplyClock { required, reply_days: procedure.reply_days, missing, period }
}

pub fn ReplyClock.has_run_out(self, today: Date) -> Bool {
  // The council has had all of the information for all of its days.
  claim if result {
    @missing.is_empty()
      and @period is some(period)
      and time.days_between(period.start, today) > @reply_days
  }

  @period is some(period) and period.is_over(today)
}

// More on a required item shows that the information wasn't complete before, so a period that's
// running starts again. Returns false if the disclosure doesn't bear on the clock.
pub fn ReplyClock.disclose(edit self, calendar: Calendar, date: Date, items: [Name]) -> Bool {
  claim @required == old @required and @reply_days == old @reply_days
  claim if succeeds {
    result == (not (old self).has_run_out(date) and items.any(item => @required.has(item)))
  }

  claim if fails or not result { self == old self }
  claim if succeeds and result {
    every item: Name {
      @missing.has(item) == ((old @missing).has(item) and not items.has(item))
    }
  }

  claim if succeeds and result and @period is some(period) { period.start == date }

  if @has_run_out(date) or not items.any(item => @required.has(item)) { return false }

  missing = @missing.filter(item => not items.has(item))
  @period = if missing.is_empty() { calendar.period(date, @reply_days) } else { none }
  @missing = missing
  true
}

// A question about a required item says that the item is incomplete, so the period that seemed to
// be running never started. Returns false if the question doesn't bear on the clock.
pub fn ReplyClock.question(edit self, date: Date, item: Name) -> Bool {
  claim @required == old @required and @reply_days == old @reply_days
  claim result == (not (old self).has_run_out(date) and @required.has(item))
  claim if not result { self == old self }
  claim if result {
    every other: Name {
      @missing.has(other) == ((old @missing).has(other) or other == item)
    }
  }

  if @has_run_out(date) or not @required.has(item) { return false }

  if not @missing.has(item) { @missing.push(item) }
  @period = none
  true
}
