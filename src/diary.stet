// Measures to look at, by day. It saves looking at every measure on every day. What a day stands
// for is up to whoever keeps the diary.
import sorted { SortedMap }
import time { Date }
import ./policy { Measure }

pub type Diary { days: SortedMap<Date, List<Measure>> }
  claim @days.is_valid()

pub fn Diary.new() -> Diary { Diary { days: SortedMap.new() } }

pub fn Diary.add(edit self, day: Date, measure: Measure) {
  claim @has(day, measure)
  claim every other_day: Date {
    every other: Measure {
      if (old self).has(other_day, other) { @has(other_day, other) }
    }
  }

  var measures = @days.remove(day) else []
  measures.push(measure)
  _ = @days.put(day, measures)
}

// Removes and returns the first day and its entries, if it's before `limit`. With no limit, any
// day will do.
pub fn Diary.take_first_before(edit self, limit: Date?) -> (Date, List<Measure>)? {
  // An entry is either returned or kept, and one that's due is never passed over.
  claim every day: Date {
    every measure: Measure {
      is_due = if limit is some(it) { day < it } else { true }
      if (old self).has(day, measure) {
        match result {
          some((first, measures)) if day == first => is_due and measures.has(measure)
          some(_) => @has(day, measure)
          none => not is_due and @has(day, measure)
        }
      }
    }
  }

  if limit is some(it) and (try @days.first()).key >= it { return none }
  first = try @days.pop_first()
  (first.key, first.value)
}

pub spec fn Diary.has(self, day: Date, measure: Measure) -> Bool {
  @days.get(day) is some(measures) and measures.has(measure)
}
