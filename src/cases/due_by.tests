// What `--due-by` keeps of the report.
import ../journal { Event }
import ../samples {
  applies, april, asks, consents, hire_bo, inquorate, july, june, march, objects, questions, rules,
  september, starts, urges, withdraws,
}
import ./helpers {
  lapse_on, opposed_urgent_hire, remark_lines, report_on, short_report, shows_nothing, summer_hire,
}

test "a summer hire is due by its last day, and no sooner" {
  expect shows_nothing(june(15), june(29), summer_hire(), hidden: "1 measure")

  report = short_report(each(june(15), june(30)), june(30), summer_hire())
  expect report.lines()[1] == "Not shown: 0 measures with nothing due by 2027-06-30"
  expect report.contains("ALLOWED (1)\n  hire Ann Weber")
  expect report.contains("employer: end the measure by 2027-06-30\n")
}

test "a measure that's due is shown with all its rows, even a task that's due later" {
  events = summer_hire([asks(june(14), "R2", until: september(30))])
  expect shows_nothing(june(15), june(20), events, hidden: "1 measure")
  expect short_report(june(15), june(21), events).contains("""
    ALLOWED (1)
      hire Ann Weber as Welder, grade E5
        request   R2: waiting for the council
        clock     started 2027-06-14, last day 2027-06-21
        term      until 2027-09-30
        earlier   R1: consent until 2027-06-30
        in force  since 2027-04-01
        next      council: consent or object by 2027-06-21
        next      employer: end the measure by 2027-06-30

    """)
}

test "an overdue task is due" {
  events = opposed_urgent_hire() + [applies(march(5)), rules(april(6), :consent_refused)]
  expect short_report(april(22), april(22), events).ends_with("""
        in force  since 2027-03-01
        next      employer: undo the measure, overdue since the end of 2027-04-20
        next      employer: withdraw the request

    REMARKS
      2027-04-06 lapse (hire Ann Weber as Welder, grade E5): in force without permission from this day

    """)
}

test "just the remarks on a shown measure are kept, even those on its closed request" {
  events = [
    asks(march(1)),
    asks(march(1), "R2", hire_bo),
    withdraws(march(2)),
    consents(march(2), "R2"),
    consents(march(3)),
    consents(march(3), "R2"),
    asks(march(4), "R3"),
    objects(march(5), "R3", inquorate),
  ]
  expect report_on(march(5), events).contains("2027-03-03 consent (R2): no effect")
  expect shows_nothing(march(5), march(10), events, hidden: "2 measures")
  expect short_report(march(5), march(11), events) == """
    As of 2027-03-05
    Not shown: 1 measure with nothing due by 2027-03-11

    ALLOWED (0)

    ALLOWED PROVISIONALLY (0)

    BLOCKED (1)
      hire Ann Weber as Welder, grade E5
        request   R3: waiting for the council
        clock     started 2027-03-04, last day 2027-03-11
        next      council: consent or object by 2027-03-11

    MUST BE UNDONE (0)

    REMARKS
      2027-03-03 consent (R1): no effect, as the request was closed
      2027-03-05 objection (R3): no effect, as the meeting had no quorum

    """
}

test "--due-by shows a hire that has consent by silence over a misspelt objection" {
  expect short_report(march(9), march(16), [
    asks(march(1)),
    objects(march(3), grounds: ["unlawfull"]),
  ]) == """
    As of 2027-03-09
    Not shown: 0 measures with nothing due by 2027-03-16

    ALLOWED (1)
      hire Ann Weber as Welder, grade E5
        request   R1: consent by silence after 2027-03-08
        clock     started 2027-03-01, last day 2027-03-08
        next      employer: go ahead with the measure

    ALLOWED PROVISIONALLY (0)

    BLOCKED (0)

    MUST BE UNDONE (0)

    REMARKS
      2027-03-03 objection (R1): no effect, as it names no listed ground

    """
}

test "--due-by shows silence over any reply that had no effect, until a start after the period" {
  misspelt = objects(march(3), grounds: ["unlawfull"])
  events = each<List<Event>>(
    [asks(march(1)), questions(march(3), "salary")],
    [asks(march(1)), objects(march(9))],
    [asks(march(1)), urges(march(1)), starts(march(1)), misspelt],
    [asks(march(1)), misspelt, starts(march(8))],
  )
  expect short_report(march(9), march(16), events).contains("ALLOWED (1)\n  hire Ann Weber")

  started = [asks(march(1)), misspelt, starts(march(9))]
  expect shows_nothing(march(9), march(16), started, hidden: "1 measure")
  expect shows_nothing(march(9), march(16), [asks(march(1))], hidden: "1 measure")
}

test "just the lapses of a shown measure are kept" {
  events = summer_hire([
    asks(march(1), "B1", hire_bo, until: june(30)),
    consents(march(3), "B1"),
    starts(april(1), hire_bo),
    asks(september(1), "R2"),
  ])
  expect remark_lines(september(9), events)
    == [lapse_on(july(1)), lapse_on(july(1)).replace("Ann Weber", "Bo Lind")]
  expect short_report(september(9), september(16), events) == """
    As of 2027-09-09
    Not shown: 1 measure with nothing due by 2027-09-16

    ALLOWED (0)

    ALLOWED PROVISIONALLY (0)

    BLOCKED (0)

    MUST BE UNDONE (1)
      hire Bo Lind as Welder, grade E5
        request   none is open for exactly this measure
        earlier   B1: consent until 2027-06-30
        in force  since 2027-04-01
        next      employer: undo the measure at once

    REMARKS
      2027-07-01 lapse (hire Bo Lind as Welder, grade E5): in force without permission from this day

    """
}
