// Whether an objection counts and on which grounds, and how items and grounds are matched.
import time { Date }
import ../journal { Event }
import ../policy { Name }
import ../samples { asks, demo_policy, discloses, march, objects, questions }
import ./helpers { full_report, remark_lines, report_on }

test "items and grounds count whatever their case, and are shown as the policy spells them" {
  events = [
    asks(march(1), enclosed: ["Applications", "PAY", "Effect on Staff"]),
    questions(march(3), "Pay"),
    discloses(march(5), "pAy"),
    objects(march(12), grounds: ["Unlawful", "UNLAWFUL"]),
  ]
  expect report_on(march(4), events).contains("clock     not started, missing: pay\n")
  expect report_on(march(15), events) == """
    BLOCKED (1)
      hire Ann Weber as Welder, grade E5
        request   R1: the council objected on 2027-03-12 (unlawful)
        clock     started 2027-03-05, last day 2027-03-12
        next      employer: apply to the tribunal or withdraw the request
    """
}

test "any other misspelling stays unlisted" {
  report =
    report_on(march(15), [asks(march(1)), objects(march(3), grounds: ["Unlawfull", "unláwful"])])
  expect report.starts_with("ALLOWED (1)")
  expect report.ends_with("no effect, as it names no listed ground")
}

test "case is folded in full" {
  policy = demo_policy.replace(`"not advertised"`, `"not advertised", "Verstoß"`)
  report = report_on(march(15), [asks(march(1)), objects(march(3), grounds: ["VERSTOSS"])], policy)
  expect report.starts_with("BLOCKED")
  expect report.contains("the council objected on 2027-03-03 (Verstoß)\n")
}

test "a further objection in time adds its grounds" {
  events = [
    asks(march(1)),
    objects(march(3)),
    objects(march(5), grounds: ["dislike", "not advertised", "unlawful"]),
    objects(march(8)),
    objects(march(9), grounds: ["harms other staff"]),
  ]
  expect report_on(march(10), events) == """
    BLOCKED (1)
      hire Ann Weber as Welder, grade E5
        request   R1: the council objected on 2027-03-03 (unlawful, not advertised)
        clock     started 2027-03-01, last day 2027-03-08
        next      employer: apply to the tribunal or withdraw the request
    REMARKS
      2027-03-05 objection (R1): counts only in part, as it names a ground that isn't listed
      2027-03-08 objection (R1): no effect, as the request was already decided
      2027-03-09 objection (R1): no effect, as the reply period was over
    """
}

test "an objection that counts is remarked on if one of its grounds is misspelt" {
  grounds: List<Name> = ["unlawful", "not advertized"]
  events = [
    asks(march(1)),
    objects(march(3), grounds: grounds),
    objects(march(4), grounds: grounds),
  ]
  expect report_on(march(9), events).starts_with("BLOCKED (1)")
  expect report_on(march(9), events).contains("R1: the council objected on 2027-03-03 (unlawful)\n")
  expect remark_lines(march(9), events) == [
    "2027-03-03 objection (R1): counts only in part, as it names a ground that isn't listed",
    "2027-03-04 objection (R1): no effect, as the request was already decided",
  ]
}

test "an objection that's dated a year late is only counted, even if it names no request" {
  misdated = Event {
    ..objects(march(3), each("R1", "R9")),
    date: Date { year: 2028, month: 3, day: 3 },
  }

  events = [asks(march(1)), misdated]
  expect full_report(march(9), events).lines()[1] == "Left out: 1 event with a later date"
  expect report_on(march(9), events).contains("R1: consent by silence after 2027-03-08\n")
  expect remark_lines(march(9), events) == []
}
