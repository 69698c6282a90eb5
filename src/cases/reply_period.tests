// What moves the reply period once the council has answered.
import ../samples { asks, consents, discloses, march, objects, questions }
import ./helpers { remark_lines, report_on }

test "a question or a disclosure after the council's consent leaves the clock alone" {
  clock = "clock     started 2027-03-01, last day 2027-03-08\n"
  events = [asks(march(1)), consents(march(3)), questions(march(4), "pay")]
  expect report_on(march(9), events).contains(clock)

  answered = events[..] + [discloses(march(5), "pay")]
  expect report_on(march(9), answered).contains(clock)
  expect remark_lines(march(9), answered) == [
    "2027-03-04 question (R1): no effect, as the request was already decided",
    "2027-03-05 disclosure (R1): no effect, as the request was already decided",
  ]
}

test "the clock still starts after consent, and still stops after a mere objection" {
  without_pay = asks(march(1), enclosed: ["applications", "effect on staff"])
  completed = [without_pay, consents(march(3)), discloses(march(5), "pay")]
  expect report_on(march(9), completed).contains("started 2027-03-05, last day 2027-03-12\n")
  expect remark_lines(march(9), completed) == []

  questioned = [asks(march(1)), objects(march(3)), questions(march(4), "pay")]
  expect report_on(march(9), questioned).contains("clock     not started, missing: pay\n")
  expect remark_lines(march(9), questioned) == []
}
