import ./journal { Event }
import ./samples {
  applies, asks, day, disputes, finding_on, objects, questions, rules, starts, urges,
}

fn next_on(today: Int, events: [Event]) -> List<Task> { finding_on(today, events).next }

fn task(duty: Duty, by: Int? = none) -> Task { Task { duty, by: by.map(number => day(number)) } }

test "the turn passes from one side to the other" {
  events = [asks(1), questions(2, "pay"), objects(3), applies(4), rules(5, :consent_refused)]
  expect next_on(1, events) == [task(:reply, by: 8)]
  expect next_on(2, events) == [task(:supply_information)]
  expect next_on(3, events) == [task(:apply_or_withdraw)]
  expect next_on(4, events) == [task(:rule)]
  expect next_on(5, events) == [task(:withdraw)]
}

test "nobody has to act once an allowed measure has started" {
  expect next_on(9, [asks(1)]) == [task(:go_ahead)]
  expect next_on(9, [asks(1), starts(9)]) == []
}

test "a disputed urgent measure has two clocks running" {
  events = [asks(1), urges(1), starts(1), disputes(2)]
  expect next_on(5, events) == [task(:defend_urgency, by: 5), task(:reply, by: 8)]
  expect next_on(6, events) == [task(:undo), task(:reply, by: 8)]
}

test "consent ends the need to defend urgency" {
  expect next_on(9, [asks(1), urges(1), starts(1), disputes(8)]) == []
}

test "undoing has a date when a ruling left time for it" {
  events = [asks(1), urges(1), starts(1), objects(2), applies(3), rules(10, :not_urgent)]
  expect next_on(10, events) == [task(:undo, by: 24), task(:rule)]
}

test "a measure that's in force and permitted for a term has to be ended, after all else" {
  events = [asks(1, until: 20), urges(1), applies(1), starts(2), rules(10, :consent_refused)]
  expect next_on(1, events) == [task(:reply, by: 8), task(:rule)]
  expect next_on(2, events) == [task(:reply, by: 8), task(:rule), task(:end, by: 20)]
  expect next_on(9, events) == [task(:rule), task(:end, by: 20)]
  expect next_on(10, events) == [task(:undo, by: 20), task(:withdraw)]
}
