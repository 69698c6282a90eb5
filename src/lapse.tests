import ./policy { Name }
import ./samples { asks, consents, day, disputes, ends, hire_ann, on_day, starts, urges, withdraws }

fn lapses_by(today: Int, events: [Event]) -> List<Date> {
  on_day(today, events).lapses.map(lapse => lapse.date)
}

test "waiting alone can bring two lapses, if silence becomes consent between them" {
  events = [asks(1, until: 20), urges(1), starts(1), disputes(2)]
  expect lapses_by(5, events) == []
  expect lapses_by(each(6, 20), events) == [day(6)]
  expect lapses_by(each(21, 9000), events) == [day(6), day(21)]
}

test "only the end of a day counts" {
  // Permission is lost and given back on day 10.
  regained = [asks(1), starts(9), withdraws(10), asks(10, "R2"), consents(10, "R2")]
  expect lapses_by(20, regained) == []

  // It's given and lost again on day 5, in a stretch that began with the start.
  expect lapses_by(20, [asks(1), starts(2), consents(5), withdraws(5)]) == []
}

test "a start stands in for a lapse only if it's remarked on, and only on its own day" {
  expect lapses_by(20, [asks(1), starts(9), withdraws(9)]) == [day(9)]
  expect lapses_by(20, [asks(1), starts(2), consents(2), withdraws(2)]) == []
  expect lapses_by(20, [asks(1), starts(2), consents(2), withdraws(3)]) == [day(3)]
  expect lapses_by(20, [asks(1), starts(2), ends(3), starts(9), withdraws(9)]) == [day(9)]
}

test "the lapses of one day go by person, post, grade and kind" {
  in_order: List<Measure> = [
    Measure { ..hire_ann, post: "Foreman" },
    Measure { ..hire_ann, grade: "E4" },
    hire_ann,
    Measure { ..hire_ann, kind: :transfer },
    Measure { ..hire_ann, person: "Bo", post: "Buyer" },
  ]
  var events = List<Event>()
  for at, measure in reverse in_order {
    events.extend([asks(1, Name("R{at}"), measure, until: 20), starts(10, measure)])
  }

  expect on_day(21, events).lapses == in_order.map(measure => Lapse { date: day(21), measure })
}

test "a lapse can fall on the calendar's last day" {
  last = Date { year: 9999, month: 12, day: 31 }
  last_day = time.days_between(day(0), last)
  expect lapses_by(last_day, [asks(1, until: last_day - 1), starts(9)]) == [last]
  expect lapses_by(last_day, [asks(1, until: last_day), starts(9)]) == []
}
