// A new request for a measure that has consent for a term.
import ../journal { Event }
import ../samples {
  applies, asks, consents, december, ends, july, june, march, objects, october, rules, september,
  starts, urges, withdraws,
}
import ./helpers { must_be_undone_at_once, report_on, summer_hire, unpermitted_start_on }

test "an extension waits for the council under the earlier consent, and then takes its place" {
  events = summer_hire([asks(june(14), "R2", until: september(30))])
  expect report_on(june(15), events) == """
    ALLOWED (1)
      hire Ann Weber as Welder, grade E5
        request   R2: waiting for the council
        clock     started 2027-06-14, last day 2027-06-21
        term      until 2027-09-30
        earlier   R1: consent until 2027-06-30
        in force  since 2027-04-01
        next      council: consent or object by 2027-06-21
        next      employer: end the measure by 2027-06-30
    """
  expect report_on(june(22), events) == """
    ALLOWED (1)
      hire Ann Weber as Welder, grade E5
        request   R2: consent by silence after 2027-06-21
        clock     started 2027-06-14, last day 2027-06-21
        term      until 2027-09-30
        in force  since 2027-04-01
        next      employer: end the measure by 2027-09-30
    """
  expect report_on(october(1), events) == """
    MUST BE UNDONE (1)
      hire Ann Weber as Welder, grade E5
        request   none is open for exactly this measure
        earlier   R2: consent until 2027-09-30
        in force  since 2027-04-01
        next      employer: undo the measure at once
    REMARKS
      2027-10-01 lapse (hire Ann Weber as Welder, grade E5): in force without permission from this day
    """
}

test "an extension with no last day makes the hire permanent" {
  expect report_on(december(1), summer_hire([asks(june(14), "R2")])) == """
    ALLOWED (1)
      hire Ann Weber as Welder, grade E5
        request   R2: consent by silence after 2027-06-21
        clock     started 2027-06-14, last day 2027-06-21
        in force  since 2027-04-01
    """
}

test "an extension that's asked for late leaves a gap" {
  events = summer_hire([asks(june(28), "R2", until: september(30))])
  expect must_be_undone_at_once(report_on(july(1), events))
  expect report_on(july(6), events).starts_with("ALLOWED (1)")
}

// The council objects to extending the summer hire to the end of September.
fn opposed_extension(then: [Event] = []) -> List<Event> {
  summer_hire([asks(june(14), "R2", until: september(30)), objects(june(16), "R2")]) + then
}

test "an objection to an extension leaves the earlier consent as it was" {
  expect report_on(june(30), opposed_extension()) == """
    ALLOWED (1)
      hire Ann Weber as Welder, grade E5
        request   R2: the council objected on 2027-06-16 (unlawful)
        clock     started 2027-06-14, last day 2027-06-21
        term      until 2027-09-30
        earlier   R1: consent until 2027-06-30
        in force  since 2027-04-01
        next      employer: apply to the tribunal or withdraw the request
        next      employer: end the measure by 2027-06-30
    """
  expect must_be_undone_at_once(report_on(july(1), opposed_extension()))
}

test "withdrawing an extension keeps the earlier consent, and ending the hire uses it up" {
  expect report_on(june(30), opposed_extension([withdraws(june(17), "R2")])) == """
    ALLOWED (1)
      hire Ann Weber as Welder, grade E5
        request   none is open for exactly this measure
        earlier   R1: consent until 2027-06-30
        in force  since 2027-04-01
        next      employer: end the measure by 2027-06-30
    """
  expect report_on(june(18), opposed_extension([ends(june(18))])) == """
    BLOCKED (1)
      hire Ann Weber as Welder, grade E5
        request   R2: the council objected on 2027-06-16 (unlawful)
        clock     started 2027-06-14, last day 2027-06-21
        term      until 2027-09-30
        next      employer: apply to the tribunal or withdraw the request
    """
}

test "an extension's notice period counts from the day after the earlier consent" {
  expect report_on(july(2), opposed_extension([urges(july(2), "R2")])) == """
    ALLOWED PROVISIONALLY (1)
      hire Ann Weber as Welder, grade E5
        request   R2: the council objected on 2027-06-16 (unlawful)
        clock     started 2027-06-14, last day 2027-06-21
        term      until 2027-09-30
        urgency   challenged on 2027-07-02
        earlier   R1: consent until 2027-06-30
        in force  since 2027-04-01
        next      employer: defend the urgent measure at the tribunal by 2027-07-05
        next      employer: end the measure by 2027-09-30
    REMARKS
      2027-07-01 lapse (hire Ann Weber as Welder, grade E5): in force without permission from this day
    """

  late = report_on(july(5), opposed_extension([urges(july(5), "R2")]))
  expect must_be_undone_at_once(late)
  expect late.ends_with(
    "no effect, as the measure had been in force for longer than the notice period"
  )
}

test "an extension's urgency has to be defended while the earlier consent lasts" {
  events = opposed_extension([urges(june(17), "R2"), applies(june(18), "R2")])
  expect report_on(june(17), events) == """
    ALLOWED (1)
      hire Ann Weber as Welder, grade E5
        request   R2: the council objected on 2027-06-16 (unlawful)
        clock     started 2027-06-14, last day 2027-06-21
        term      until 2027-09-30
        urgency   challenged on 2027-06-17
        earlier   R1: consent until 2027-06-30
        in force  since 2027-04-01
        next      employer: defend the urgent measure at the tribunal by 2027-06-21
        next      employer: end the measure by 2027-09-30
    """
  expect report_on(july(1), events).starts_with("ALLOWED PROVISIONALLY (1)")
}

test "a refusal gives no time to undo beyond the term, and none while an earlier consent lasts" {
  events = opposed_extension([urges(june(17), "R2"), applies(june(18), "R2")])
  late = events + [rules(september(24), :consent_refused, request: "R2")]
  expect report_on(september(24), late).contains("undo the measure by 2027-09-30")
  expect report_on(october(1), late)
    .contains("undo the measure, overdue since the end of 2027-09-30")

  early = events + [rules(june(28), :consent_refused, request: "R2")]
  expect report_on(june(30), early).starts_with("ALLOWED (1)")
  expect must_be_undone_at_once(report_on(july(1), early))
}

test "an earlier consent doesn't lift the bar that its extension earned" {
  events = opposed_extension([
    urges(june(17), "R2"),
    withdraws(june(18), "R2"),
    asks(june(28), "R3", until: september(30)),
    urges(june(28), "R3"),
  ])
  expect report_on(june(28), events).ends_with(
    "urgency (R3): no effect, as urgency was challenged or ruled out under an earlier request"
  )
  expect must_be_undone_at_once(report_on(july(1), events))
  expect report_on(july(6), events).starts_with("ALLOWED (1)")
  expect report_on(july(6), events).contains("R3: consent by silence after 2027-07-05\n")
}

// The council consents to extending the summer hire to the end of September.
fn extended_and_restarted(ends_on: Int) -> List<Event> {
  summer_hire([
    asks(june(14), "R2", until: september(30)),
    consents(june(16), "R2"),
    ends(ends_on),
    starts(july(1)),
  ])
}

test "an end on the old term's last day leaves the extension its consent" {
  expect report_on(july(1), extended_and_restarted(ends_on: june(30))) == """
    ALLOWED (1)
      hire Ann Weber as Welder, grade E5
        request   R2: the council consented on 2027-06-16
        clock     started 2027-06-14, last day 2027-06-21
        term      until 2027-09-30
        in force  since 2027-07-01
        next      employer: end the measure by 2027-09-30
    """

  between = report_on(june(30), extended_and_restarted(ends_on: june(30)))
  expect between.starts_with("ALLOWED (1)")
  expect between.ends_with("employer: go ahead with the measure")
}

test "an end on any other day uses up the extension's consent too" {
  expect must_be_undone_at_once(report_on(july(1), extended_and_restarted(each(june(29), july(1)))))
}

test "only an end on the latest earlier consent's last day spares the extension's consent" {
  extended_twice = summer_hire([
    asks(june(14), "R2", until: september(30)),
    consents(june(16), "R2"),
    asks(june(20), "R3", until: december(31)),
    consents(june(22), "R3"),
  ])
  expect report_on(october(1), extended_twice + [ends(september(30)), starts(october(1))]) == """
    ALLOWED (1)
      hire Ann Weber as Welder, grade E5
        request   R3: the council consented on 2027-06-22
        clock     started 2027-06-20, last day 2027-06-28
        term      until 2027-12-31
        in force  since 2027-10-01
        next      employer: end the measure by 2027-12-31
    """
  expect report_on(july(1), extended_twice + [ends(june(30)), starts(july(1))]) == """
    MUST BE UNDONE (1)
      hire Ann Weber as Welder, grade E5
        request   none is open for exactly this measure
        in force  since 2027-07-01
        next      employer: undo the measure at once
    REMARKS
      {unpermitted_start_on(july(1))}
    """
}

test "an earlier consent can't be given up before the hire starts" {
  events = [
    asks(march(1), until: june(30)),
    consents(march(3)),
    asks(march(10), "R2"),
    withdraws(march(11), "R2"),
    withdraws(march(11)),
  ]
  expect report_on(march(12), events) == """
    ALLOWED (1)
      hire Ann Weber as Welder, grade E5
        request   none is open for exactly this measure
        earlier   R1: consent until 2027-06-30
        next      employer: go ahead with the measure
    REMARKS
      2027-03-11 withdrawal (R1): no effect, as the request was closed
    """
}
