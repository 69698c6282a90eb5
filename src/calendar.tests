import ./samples { day }

const weekends = Calendar { closed_on: [:saturday, :sunday] }

test "a week from Monday ends with the next Monday" {
  period = weekends.period(day(1), 7)
  expect period == Period { start: day(1), last_day: day(8) }
  expect not period.is_over(day(8))
  expect period.is_over(day(9))
}

test "a period runs on past a weekend and the holiday after it" {
  expect weekends.period(day(3), 3).last_day == day(8)
  expect Calendar { ..weekends, holidays: Set.of([day(8)]) }.period(day(3), 3).last_day == day(9)
}

test "closed days inside a period are counted" {
  expect weekends.period(day(5), 3).last_day == day(8)
}

test "a period of no days ends on the first open day" {
  expect weekends.period(day(5), 0).last_day == day(5)
  expect weekends.period(day(6), 0).last_day == day(8)
}

test "a period that ends after the year 9999 is refused" {
  last = Date { year: 9999, month: 12, day: 31 }
  expect weekends.period(last, 0).last_day == last
  expect weekends.period(last, 1) fails PastCalendar {}
  expect Calendar { closed_on: [:friday] }.period(last, 0) fails PastCalendar {}
  expect weekends.period(day(1), Int.max_value()) fails PastCalendar {}
}

test "a calendar with no open weekday is refused" {
  days = Weekday.all.map(weekday => json.quote(weekday.name)).join(",")
  expect json.decode_strict<Calendar>("\{\"closed_on\": [{days}]}") fails json.Error { .. }
}
