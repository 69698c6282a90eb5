import ./journal { Event }
import ./samples {
  applies, asks, consents, day, disputes, drops, ends, hire_bo, objects, on_day, rules, starts,
  urges,
}

fn report_on(today: Int, events: [Event]) -> Text { render(on_day(today, events)) }

test "a whole report" {
  expect report_on(10, [asks(1), starts(2), objects(9), consents(11)]) == """
    As of 2027-03-10
    Left out: 1 event with a later date

    ALLOWED (1)
      hire Ann Weber as Welder, grade E5
        request   R1: consent by silence after 2027-03-08
        clock     started 2027-03-01, last day 2027-03-08
        in force  since 2027-03-02

    ALLOWED PROVISIONALLY (0)

    BLOCKED (0)

    MUST BE UNDONE (0)

    REMARKS
      2027-03-02 start (hire Ann Weber as Welder, grade E5): no permission was on record when it started
      2027-03-09 objection (R1): no effect, as the reply period was over

    """
}

test "an urgent measure is described at each stage" {
  events = [asks(1), urges(1), starts(1), objects(2), applies(4), rules(10, :consent_refused)]
  (today, line) = each(
    (1, "urgency   claimed, and not challenged\n"),
    (1, "next      council: consent or object by 2027-03-08\n"),
    (2, "urgency   challenged on 2027-03-02\n"),
    (2, "R1: the council objected on 2027-03-02 (unlawful)\n"),
    (4, "urgency   challenged, and taken to the tribunal in time\n"),
    (10, "R1: the tribunal refused consent on 2027-03-10\n"),
    (10, "urgency   ruled out by the tribunal\n"),
    (24, "employer: undo the measure by 2027-03-24\n"),
    (25, "employer: undo the measure, overdue since the end of 2027-03-24\n"),
  )
  expect report_on(today, events).contains(line)
}

test "a term follows the clock, and stays on a closed day" {
  expect report_on(1, [asks(1, until: 7)])
    .contains("last day 2027-03-08\n    term      until 2027-03-07\n")
}

test "every missing item is shown" {
  expect report_on(1, [asks(1, enclosed: [])]).contains("clock     not started, missing: cv, pay\n")
}

test "every listed ground of an objection is shown, and no other" {
  expect report_on(2, [asks(1), objects(2, grounds: ["not advertised", "dislike", "unlawful"])])
    .contains("R1: the council objected on 2027-03-02 (not advertised, unlawful)\n")
}

test "urgency that has lapsed says how" {
  expect report_on(6, [asks(1), urges(1), disputes(2)]).contains("no application by 2027-03-05\n")
  expect report_on(6, [asks(1), urges(1), disputes(2), applies(3), drops(4)])
    .contains("lapsed when the application was dropped\n")
}

test "a ruling that replaces consent is told apart from the council's own" {
  events = [asks(1), objects(2), applies(3), rules(10, :consent_replaced), consents(11)]
  expect report_on(10, events).contains("R1: the tribunal replaced consent on 2027-03-10\n")
  expect report_on(11, events).contains("R1: the council consented on 2027-03-11\n")
}

test "a shortened report keeps a measure that's to be undone at once, with the remark on its start" {
  events = [starts(1), starts(1, hire_bo), asks(2, measure: hire_bo), consents(3), ends(11)]
  expect render(on_day(10, events), due_by: day(10)) == """
    As of 2027-03-10
    Left out: 1 event with a later date
    Not shown: 1 measure with nothing due by 2027-03-10

    ALLOWED (0)

    ALLOWED PROVISIONALLY (0)

    BLOCKED (0)

    MUST BE UNDONE (1)
      hire Ann Weber as Welder, grade E5
        request   none is open for exactly this measure
        in force  since 2027-03-01
        next      employer: undo the measure at once

    REMARKS
      2027-03-01 start (hire Ann Weber as Welder, grade E5): no permission was on record when it started

    """
}

test "a measure that the full report doesn't list isn't counted, and its remarks aren't kept" {
  docket = on_day(2, [starts(1), ends(2)])
  expect render(docket).contains("REMARKS")

  short = render(docket, due_by: day(9))
  expect short.contains("Not shown: 0 measures ") and not short.contains("REMARKS")
}
