import ./samples {
  applies, asks, consents, day, hire_ann, objects, on_day, rules, starts, tied, undo_by, urges,
  withdraws,
}

fn Docket.is_listed_by(self, due_by: Int) -> Bool {
  @findings_due_by(day(due_by)).has(@finding(hire_ann))
}

test "a measure is due from its task's last day on, whichever day is judged" {
  docket = on_day(5, [asks(1)])
  expect not docket.is_listed_by(each(-400, 4, 5, 7))
  expect docket.is_listed_by(each(8, 9, 2_000_000))
}

test "any of a measure's tasks can make it due" {
  docket = on_day(2, [asks(1, until: 4), urges(1), starts(1)])
  expect docket.finding(hire_ann).next.map(task => task.by) == [day(8), day(4)]
  expect not docket.is_listed_by(3)
  expect docket.is_listed_by(4)
}

test "a task with no last day is never due" {
  expect on_day(3, [asks(1), each(objects(2), consents(2))]).findings_due_by(day(2_000_000)) == []
}

test "a measure that must be undone is listed for any date, whether it has time for that or not" {
  due_by = each(-400, 10, 23, 24)
  expect on_day(10, [starts(1)]).is_listed_by(due_by)

  events = [asks(1), applies(2), starts(9), rules(10, :consent_refused)]
  expect undo_by(10, events) == day(24)
  expect on_day(10, events).is_listed_by(due_by)
}

test "silence over an objection that had no effect is listed for any date, but no other consent" {
  due_by = each(-400, 9, 2_000_000)
  ignored = objects(2, vote: tied)
  expect on_day(9, [asks(1), ignored]).is_listed_by(due_by)
  expect not on_day(9, [asks(1), ignored, consents(9)]).is_listed_by(due_by)
  expect not on_day(9, [asks(1), consents(2, vote: tied)]).is_listed_by(due_by)
  expect not on_day(20, [asks(1), ignored, withdraws(3), asks(3, "R2")]).is_listed_by(due_by)
}
