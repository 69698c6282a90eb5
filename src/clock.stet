// When the council's reply period really started.
import time { Date }
import ./calendar { Calendar, Days, Period }
import ./listing { Listing, matches }
import ./policy { Name, Procedure }
import ./remark { Remark }

pub type ReplyClock {
  pub readonly required: List<Name>,
  pub readonly reply_days: Days,
  pub readonly missing: List<Name>,  // Never supplied, or questioned since.
  pub readonly period: Period?,
}
  // The period runs exactly when nothing is missing, and it's never shorter than the policy says.
  claim (@period is not none) == @missing.is_empty()
  claim if @period is some(period) { period.lasts(@reply_days) }

internal fn ReplyClock.new(
  procedure: Procedure,
  calendar: Calendar,
  date: Date,
  enclosed: [Name],
) -> ReplyClock {
  claim if succeeds { result.reply_days == procedure.reply_days }
  claim if succeeds {
    every item: Name {
      result.required.has(item) == procedure.required_information.has(item)
        and result.missing.has(item) == (result.required.has(item) and not enclosed.has(item))
    }
  }

  claim if succeeds { result.starts_on(calendar, date) }

  required = procedure.required_information.keys()
  missing = required.filter(item => not enclosed.has(item))
  period: Period? = if missing.is_empty() {
    calendar.period(date, procedure.reply_days)
  } else {
    none
  }

  ReplyClock { required, reply_days: procedure.reply_days, missing, period }
}

// The period, if it's running, is the whole one that starts on this date.
pub spec fn ReplyClock.starts_on(self, calendar: Calendar, date: Date) -> Bool {
  if @period is some(period) { calendar.is_period(period, date, @reply_days) }
}

pub fn ReplyClock.has_run_out(self, today: Date) -> Bool {
  // The council has had all of the information for all of its days.
  claim if result {
    @missing.is_empty()
      and @period is some(period)
      and time.days_between(period.start, today) > @reply_days
  }

  @period is some(period) and period.is_over(today)
}

type Message = disclosure | question

// Why a message leaves the clock alone, or none if it counts. The first reason that applies is
// given.
fn ReplyClock.reason_to_ignore(
  self,
  message: Message,
  date: Date,
  is_required: Bool,
  is_settled: Bool,
) -> Remark? {
  if @has_run_out(date) { return :late }
  if not is_required { return :not_required }

  // A settled request still takes the items that it lacks, and nothing else.
  may_complete = message is :disclosure and @period is none
  if is_settled and not may_complete { :already_decided } else { none }
}

// More on a required item shows that the information wasn't complete before, so a period that's
// running starts again. Returns the reason if the disclosure has no effect.
internal fn ReplyClock.disclose(
  edit self,
  calendar: Calendar,
  date: Date,
  items: [Name],
  is_settled: Bool,
) -> Remark? {
  spec is_fixed = is_settled and old @period is not none
  claim if is_fixed {
    self == old self
  } else if succeeds {
    @follows_disclosure(old self, calendar, date, items)
  }

  claim if succeeds {
    (result is none)
      == (not is_fixed
        and not (old self).has_run_out(date)
        and items.any(item => @required.has(item)))
  }

  claim if fails { self == old self }

  is_required = items.any(item => @required.has(item))
  if @reason_to_ignore(:disclosure, date, is_required, is_settled) is some(reason) { return reason }

  missing = @missing.filter(item => not items.has(item))
  @period = if missing.is_empty() { calendar.period(date, @reply_days) } else { none }
  @missing = missing
  none
}

// A timely disclosure of a required item supplies the items that it lists, and no others.
pub spec fn ReplyClock.follows_disclosure(
  self,
  before: ReplyClock,
  calendar: Calendar,
  date: Date,
  items: [Name],
) -> Bool {
  if before.has_run_out(date) or not items.any(item => before.required.has(item)) {
    return self == before
  }

  @required == before.required
    and @reply_days == before.reply_days
    and @starts_on(calendar, date)
    and every item: Name {
      @missing.has(item) == (before.missing.has(item) and not items.has(item))
    }
}

// A question about a required item says that the item is incomplete, so the period that seemed to
// be running never started. `item` is none if the policy doesn't list it. Returns the reason if the
// question has no effect.
internal fn ReplyClock.question(edit self, date: Date, item: Name?, is_settled: Bool) -> Remark? {
  claim if not is_settled and item is some(asked) {
    @follows_question(old self, date, asked)
      and (result is none) == (not (old self).has_run_out(date) and @required.has(asked))
  } else {
    self == old self and result is not none
  }

  is_required = item is some(asked) and @required.has(asked)
  if @reason_to_ignore(:question, date, is_required, is_settled) is some(reason) { return reason }

  if item is some(asked) { @missing.push_unique(asked) }
  @period = none
  none
}

// A timely question about a required item makes that item missing, and no other.
pub spec fn ReplyClock.follows_question(self, before: ReplyClock, date: Date, item: Name) -> Bool {
  if before.has_run_out(date) or not before.required.has(item) { return self == before }

  @required == before.required
    and @reply_days == before.reply_days
    and @period is none
    and every other: Name {
      @missing.has(other) == (before.missing.has(other) or other == item)
    }
}

// The question is about the entry that its item matches, if there is one.
pub spec fn ReplyClock.follows_question_about(
  self,
  before: ReplyClock,
  date: Date,
  required: Listing,
  item: Name,
) -> Bool {
  if every entry in required { not matches(item, entry) } { return self == before }
  any entry in required {
    matches(item, entry) and @follows_question(before, date, entry)
  }
}
