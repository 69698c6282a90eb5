// Which council judges a vote.
import ../docket { BadEvent }
import ../policy { Vote }
import ../samples { april, asks, day, demo_policy, june, march, may, objects }
import ./helpers { report_on }

// The council of seven, with a quorum of four, grows on 1 May.
fn with_election() -> List<u8> {
  elections = `"elections": [{"from": "2027-05-01", "seats": 9, "quorum": 5}]`
  demo_policy.replace(`"calendar"`, "{elections}, \"calendar\"")
}

test "an election doesn't undo an earlier objection" {
  for (asked, objected) in [(march(1), march(3)), (april(28), april(30))] {
    report = report_on(june(1), [asks(asked), objects(objected)], with_election())
    expect report.starts_with("BLOCKED (1)")
    expect report.contains("the council objected on {day(objected)} (unlawful)\n")
  }
}

test "the new quorum applies from the election's own day, and no deadline moves" {
  expect report_on(may(7), [asks(april(28)), objects(may(1))], with_election()) == """
    ALLOWED (1)
      hire Ann Weber as Welder, grade E5
        request   R1: consent by silence after 2027-05-05
        clock     started 2027-04-28, last day 2027-05-05
        next      employer: go ahead with the measure
    REMARKS
      2027-05-01 objection (R1): no effect, as the meeting had no quorum
    """
}

test "the new seats count from the election's own day" {
  full_house = Vote { convened: true, present: 9, in_favour: 5 }
  expect report_on(
    may(7),
    [asks(april(28)), objects(april(30), vote: full_house)],
    with_election(),
  ) fails BadEvent { index: 1, mistake: :too_many_present }
  expect report_on(may(7), [asks(april(28)), objects(may(1), vote: full_house)], with_election())
    .contains("the council objected on 2027-05-01 (unlawful)\n")
}
