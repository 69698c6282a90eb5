import ./samples { day, workplace }

fn hire_clock(enclosed: [Name]) -> ReplyClock {
  ReplyClock.new(workplace.hire, workplace.calendar, day(1), enclosed)
}

test "a complete request starts the period at once" {
  expect hire_clock(["pay", "cv"]).period == Period { start: day(1), last_day: day(8) }
}

test "where nothing is required, the request itself starts the period" {
  clock = ReplyClock.new(workplace.regrade, workplace.calendar, day(1), [])
  expect clock.period == Period { start: day(1), last_day: day(3) }
}

test "the period waits for the last required item, however long that takes" {
  var clock = hire_clock(["photo"])
  expect clock.disclose(workplace.calendar, day(2), ["cv", "cv"], is_settled: false) is none
  expect clock.missing == ["pay"]
  expect not clock.has_run_out(day(9000))
  expect clock.disclose(workplace.calendar, day(10), ["pay"], is_settled: false) is none
  expect clock.period == Period { start: day(10), last_day: day(17) }
}

test "a question on the last day stops the clock, and the answer starts a whole new period" {
  var clock = hire_clock(["cv", "pay"])
  expect clock.question(day(8), "pay", is_settled: false) is none
  expect not clock.has_run_out(day(9))
  expect clock.disclose(workplace.calendar, day(11), ["pay"], is_settled: false) is none
  expect clock.period == Period { start: day(11), last_day: day(18) }
}

test "more on a required item starts a running period again" {
  var clock = hire_clock(["cv", "pay"])
  expect clock.disclose(workplace.calendar, day(4), ["cv"], is_settled: false) is none
  expect clock.period == Period { start: day(4), last_day: day(11) }
}

test "what's late, or isn't about required information, leaves the clock alone" {
  var clock = hire_clock(["cv", "pay"])
  expect clock.question(day(2), "photo", is_settled: false) == :not_required
  expect clock.disclose(workplace.calendar, day(2), ["photo"], is_settled: false) == :not_required
  expect clock.question(day(9), "pay", is_settled: false) == :late
  expect clock.disclose(workplace.calendar, day(9), ["pay"], is_settled: false) == :late
  expect clock == hire_clock(["cv", "pay"])
}
