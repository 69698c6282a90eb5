// Finds the days on which measures came to be in force without permission. Such a day may bring no
// event, so a measure is looked at after each of its events, and after each of its deadlines.
// A "stretch" is a run of days at whose end the measure had to be undone.
import time { Date }
import ./diary { Diary }
import ./docket { Docket }
import ./journal { Event }
import ./policy { Measure }

// The measure had to be undone at the end of this day, and not at the end of the day before.
// There's none for a day on which a start of the measure has a remark of its own.
pub data Lapse { date: Date, measure: Measure }

internal type Watch {
  diary: Diary = Diary(),          // The days at whose end a measure is to be looked at.
  remarked: Set<Measure> = Set(),  // Measures whose present stretch has its remark.
  pub readonly lapses: List<Lapse> = [],
}

internal fn Watch.new() -> Watch { Watch {} }

// The docket has just taken this event.
internal fn Watch.observe(edit self, docket: Docket, event: Event) {
  measure = docket.measure_of(event)
  if not docket.in_force.has(measure) and event.action is not :end(_) { return }

  must_undo = docket.must_undo(measure, event.date)
  if must_undo and event.action is :start(_) { @remarked.add(measure) }  // It has its own remark.

  // Only the end of a day counts, so a stretch that seems to begin or end is looked at again then.
  is_remarked = @remarked.has(measure)
  stretch_begins = must_undo and not is_remarked
  stretch_ends = is_remarked and not must_undo
  if stretch_begins or stretch_ends {
    @diary.add(event.date, measure)
  } else {
    @look_ahead(docket, measure, event.date)
  }
}

// No day after the docket's `today` is entered.
fn Watch.look_ahead(edit self, docket: Docket, measure: Measure, date: Date) {
  if next_turn(docket, measure, date) is some(turn) and turn <= docket.today {
    @diary.add(turn, measure)
  }
}

// Looks at the days before `limit`, or at all that are left. The docket has taken every event of
// those days, and no later one.
internal fn Watch.look_through(edit self, docket: Docket, limit: Date?) {
  while @diary.take_first_before(limit) is some((date, measures)) {
    var lapsed = List<Measure>()
    for measure in Set.of(measures) {
      if not docket.must_undo(measure, date) {
        _ = @remarked.swap_remove(measure)
      } else if not @remarked.has(measure) {
        @remarked.add(measure)
        lapsed.push(measure)
      }

      @look_ahead(docket, measure, date)
    }

    lapsed.sort_by(measure => measure.listing_key())
    for measure in take lapsed { @lapses.push(Lapse { date, measure }) }
  }
}

// The next day on which waiting alone could change whether the measure must be undone.
fn next_turn(docket: Docket, measure: Measure, date: Date) -> Date? {
  claim if result is some(turn) { date < turn }
  claim every later: Date {
    if date <= later and not (result is some(turn) and turn <= later) {
      docket.must_undo(measure, later) == docket.must_undo(measure, date)
    }
  }

  if not docket.in_force.has(measure) { return none }

  request = docket.open.get(measure)
  filing: Date? = if request?.urgency is some(:challenged(it)) { it.last_day } else { none }
  period = sooner(request?.clock.period?.last_day, filing, from: date)
  term = sooner(request?.until, docket.earlier.get(measure)?.until, from: date)
  (try sooner(period, term, from: date)).plus_days(1)
}

// The first of two last days that isn't before `from`.
fn sooner(one: Date?, other: Date?, from: Date) -> Date? {
  first: Date? = if one is some(day) and from <= day { day } else { none }
  if other is some(day) and from <= day { min(day, first else day) } else { first }
}
