// The days on which measures' terms end. It lets the replay find the terms that are over without
// looking at every request on every day.
import sorted { SortedMap }
import time { Date }
import ./journal { Event }
import ./policy { Measure }

pub type Diary { days: SortedMap<Date, List<Measure>> }

pub fn Diary.new() -> Diary { Diary { days: SortedMap.new() } }

// Enters the term of a request. The entry stays even if the request is closed early.
pub fn Diary.note(edit self, event: Event) {
  if event.action is :request(step) and step.until is some(until) {
    @days.get_or_insert(until, []).push(step.measure)
  }
}

// Removes and returns the entries for the days before this one.
pub fn Diary.take_before(edit self, date: Date) -> List<Measure> {
  var due = List<Measure>()
  while @days.first() is some(first) and first.key < date {
    day = @days.pop_first() else panic("the diary has a first day")
    due.append(day.value)
  }

  due
}
