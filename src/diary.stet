// The days on which to look at measures, such as those on which their terms end. It saves the
// replay from looking at every measure on every day.
import sorted { SortedMap }
import time { Date }
import ./journal { Event }
import ./policy { Measure }

pub type Diary { days: SortedMap<Date, List<Measure>> }
  claim @days.is_valid()

pub spec fn Diary.has(self, until: Date, measure: Measure) -> Bool {
  @days.get(until) is some(measures) and measures.has(measure)
}

pub fn Diary.new() -> Diary { Diary { days: SortedMap.new() } }

// Enters the term of a request. The entry stays even if the request is closed early.
pub fn Diary.note(edit self, event: Event) {
  claim if event.action is :request(step) and step.until is some(until) {
    @has(until, step.measure)
  }

  claim every until: Date {
    every measure: Measure {
      if (old self).has(until, measure) { @has(until, measure) }
    }
  }

  if event.action is :request(step) and step.until is some(until) { @add(until, step.measure) }
}

pub fn Diary.add(edit self, day: Date, measure: Measure) {
  var measures = @days.remove(day) else []
  measures.push(measure)
  _ = @days.put(day, measures)
}

// Removes and returns the first day and its entries, unless it's after this one.
pub fn Diary.take_first_by(edit self, date: Date) -> (Date, List<Measure>)? {
  if (try @days.first()).key > date { return none }
  first = try @days.pop_first()
  (first.key, first.value)
}

// Removes and returns the entries for the days before this one.
pub fn Diary.take_before(edit self, date: Date) -> List<Measure> {
  claim every until: Date {
    every measure: Measure {
      if (old self).has(until, measure) {
        if until < date { result.has(measure) } else { @has(until, measure) }
      }
    }
  }

  var due = List<Measure>()
  while @days.first() is some(first) and first.key < date {
    invariant @days.is_valid()
    invariant every until: Date {
      every measure: Measure {
        if (old self).has(until, measure) {
          @has(until, measure) or (until < date and due.has(measure))
        }
      }
    }

    day = @days.pop_first() else panic("the diary has a first day")
    due.append(day.value)
  }

  due
}
