// The remarks on time that a measure spent in force without permission.
import ../samples { applies, asks, consents, ends, july, march, september, starts }
import ./helpers {
  lapse_on, opposed_urgent_hire, remark_lines, report_on, shows_nothing, summer_hire,
  unpermitted_start_on,
}

test "a hire that ran past its term keeps a lapse, once it has new consent or has ended" {
  renewed = summer_hire([asks(september(1), "R2")])
  expect report_on(september(9), renewed).starts_with("ALLOWED (1)")
  expect report_on(september(9), renewed).contains("in force  since 2027-04-01\n")
  expect remark_lines(each(september(9), july(1)), renewed) == [lapse_on(july(1))]
  expect remark_lines(september(9), summer_hire([ends(september(1))])) == [lapse_on(july(1))]
  expect remark_lines(september(9), summer_hire([ends(july(1))])) == []
  expect shows_nothing(september(9), september(16), renewed, hidden: "1 measure")
}

test "urgency that wasn't defended in time leaves a lapse, after that day's other remarks" {
  events = opposed_urgent_hire() + [applies(march(9)), consents(march(15))]
  expect report_on(march(16), events).starts_with("ALLOWED (1)")
  expect remark_lines(march(16), events) == [
    "2027-03-09 application (R1): too late to keep the urgent measure going",
    lapse_on(march(9)),
  ]
}

test "a start that's remarked on gets no lapse too" {
  expect remark_lines(march(16), [starts(march(1))]) == [unpermitted_start_on(march(1))]
}
