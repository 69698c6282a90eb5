// When urgency can be claimed, what bars it for a measure, and what lifts the bar.
import ../journal { Event }
import ../samples {
  applies, april, asks, december, disputes, ends, june, march, may, rules, september, starts, urges,
  withdraws,
}
import ./helpers {
  must_be_undone_at_once, opposed_urgent_hire, remark_lines, report_on, unpermitted_start_on,
}

test "a hire that the tribunal refused isn't urgent again when it's asked for and started afresh" {
  events = opposed_urgent_hire() + [
    applies(march(5)),
    rules(may(3), :consent_refused),
    withdraws(may(4)),
    ends(may(4)),
    asks(may(4), "R2", enclosed: []),
    urges(may(4), "R2"),
    starts(may(4)),
  ]
  expect report_on(december(1), events) == """
    MUST BE UNDONE (1)
      hire Ann Weber as Welder, grade E5
        request   R2: waiting for information
        clock     not started, missing: applications, pay, effect on staff
        in force  since 2027-05-04
        next      employer: undo the measure at once
        next      employer: supply the missing information
    REMARKS
      2027-05-03 lapse (hire Ann Weber as Welder, grade E5): in force without permission from this day
      2027-05-04 urgency (R2): no effect, as urgency was challenged or ruled out under an earlier request
      2027-05-04 start (hire Ann Weber as Welder, grade E5): no permission was on record when it started
    """
}

test "asking again doesn't shed a dispute, until the hire has had consent" {
  events = [
    asks(march(1)),
    urges(march(1)),
    starts(march(1)),
    disputes(march(2)),
    withdraws(march(2)),
    asks(march(2), "R2"),
    urges(march(2), "R2"),
    ends(april(1)),
    asks(june(1), "R3"),
    urges(june(1), "R3"),
    starts(june(1)),
  ]
  expect report_on(march(2), events) == """
    MUST BE UNDONE (1)
      hire Ann Weber as Welder, grade E5
        request   R2: waiting for the council
        clock     started 2027-03-02, last day 2027-03-09
        in force  since 2027-03-01
        next      employer: undo the measure at once
        next      council: consent or object by 2027-03-09
    REMARKS
      2027-03-02 urgency (R2): no effect, as urgency was challenged or ruled out under an earlier request
      2027-03-02 lapse (hire Ann Weber as Welder, grade E5): in force without permission from this day
    """
  expect report_on(march(10), events) == """
    ALLOWED (1)
      hire Ann Weber as Welder, grade E5
        request   R2: consent by silence after 2027-03-09
        clock     started 2027-03-02, last day 2027-03-09
        in force  since 2027-03-01
    REMARKS
      2027-03-02 urgency (R2): no effect, as urgency was challenged or ruled out under an earlier request
      2027-03-02 lapse (hire Ann Weber as Welder, grade E5): in force without permission from this day
    """
  expect report_on(june(1), events) == """
    ALLOWED PROVISIONALLY (1)
      hire Ann Weber as Welder, grade E5
        request   R3: waiting for the council
        clock     started 2027-06-01, last day 2027-06-08
        urgency   claimed, and not challenged
        in force  since 2027-06-01
        next      council: consent or object by 2027-06-08
    REMARKS
      2027-03-02 urgency (R2): no effect, as urgency was challenged or ruled out under an earlier request
      2027-03-02 lapse (hire Ann Weber as Welder, grade E5): in force without permission from this day
    """
}

test "withdrawing an unchallenged claim bars nothing" {
  events = [
    asks(march(1)),
    urges(march(1)),
    starts(march(1)),
    withdraws(march(2)),
    asks(march(2), "R2"),
    urges(march(2), "R2"),
  ]
  expect report_on(march(2), events) == """
    ALLOWED PROVISIONALLY (1)
      hire Ann Weber as Welder, grade E5
        request   R2: waiting for the council
        clock     started 2027-03-02, last day 2027-03-09
        urgency   claimed, and not challenged
        in force  since 2027-03-01
        next      council: consent or object by 2027-03-09
    """
}

test "a term that ends on a Sunday closes an undecided request, and bars its challenged urgency" {
  events = opposed_urgent_hire(until: april(4)) + [
    applies(march(5)),
    rules(april(6), :consent_replaced),
    ends(april(7)),
    asks(may(3), "R2"),
    urges(may(3), "R2"),
  ]
  expect report_on(april(4), events).starts_with("ALLOWED PROVISIONALLY (1)")
  expect report_on(april(5), events) == """
    MUST BE UNDONE (1)
      hire Ann Weber as Welder, grade E5
        request   none is open for exactly this measure
        in force  since 2027-03-01
        next      employer: undo the measure at once
    REMARKS
      2027-04-05 lapse (hire Ann Weber as Welder, grade E5): in force without permission from this day
    """
  expect report_on(may(3), events) == """
    BLOCKED (1)
      hire Ann Weber as Welder, grade E5
        request   R2: waiting for the council
        clock     started 2027-05-03, last day 2027-05-10
        next      council: consent or object by 2027-05-10
    REMARKS
      2027-04-05 lapse (hire Ann Weber as Welder, grade E5): in force without permission from this day
      2027-04-06 ruling (R1): no effect, as the request was closed
      2027-05-03 urgency (R2): no effect, as urgency was challenged or ruled out under an earlier request
    """
}

test "urgency comes too late for a hire that has long been in force, unless it's started afresh" {
  asked_late: List<Event> = [starts(march(1)), asks(september(1))]
  late = report_on(september(1), asked_late + [urges(september(1))])
  expect must_be_undone_at_once(late)
  expect late.ends_with(
    "urgency (R1): no effect, as the measure had been in force for longer than the notice period"
  )

  restarted = asked_late + [ends(september(1)), starts(september(1)), urges(september(1))]
  expect report_on(september(1), restarted).starts_with("ALLOWED PROVISIONALLY (1)")
  expect report_on(september(1), restarted).contains("in force  since 2027-09-01\n")
  expect remark_lines(september(1), restarted)
    == [unpermitted_start_on(march(1)), unpermitted_start_on(september(1))]
}
