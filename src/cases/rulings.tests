// One judgment's two rulings, on consent and on urgency.
import ../docket { BadEvent }
import ../journal { Event }
import ../samples { applies, april, march, rules }
import ./helpers { lapse_on, opposed_urgent_hire, report_on }

// The tribunal rules twice on an urgent hire that the council has objected to.
fn judged(first: Event, second: Event) -> List<Event> {
  opposed_urgent_hire() + [applies(march(5)), first, second]
}

test "one judgment may refuse consent and urgency, in either order" {
  (refused, not_urgent) = (rules(april(6), :consent_refused), rules(april(6), :not_urgent))
  events = each(judged(refused, not_urgent), judged(not_urgent, refused))
  expect report_on(april(7), events) == """
    MUST BE UNDONE (1)
      hire Ann Weber as Welder, grade E5
        request   R1: the tribunal refused consent on 2027-04-06
        clock     started 2027-03-01, last day 2027-03-08
        urgency   ruled out by the tribunal
        in force  since 2027-03-01
        next      employer: undo the measure by 2027-04-20
        next      employer: withdraw the request
    REMARKS
      {lapse_on(april(6))}
    """
}

test "one judgment may replace consent and deny urgency, in either order" {
  (replaced, not_urgent) = (rules(april(6), :consent_replaced), rules(april(6), :not_urgent))
  events = each(judged(replaced, not_urgent), judged(not_urgent, replaced))
  expect report_on(april(7), events) == """
    ALLOWED (1)
      hire Ann Weber as Welder, grade E5
        request   R1: the tribunal replaced consent on 2027-04-06
        clock     started 2027-03-01, last day 2027-03-08
        in force  since 2027-03-01
    """
}

test "any other ruling after the one on consent still needs an application" {
  second = each(
    rules(april(7), :not_urgent),
    rules(april(6), :not_urgent, final: false),
    rules(april(6), :consent_refused),
    rules(april(6), :consent_replaced),
  )
  expect report_on(april(7), judged(rules(april(6), :consent_refused), second)) fails BadEvent {
    index: 6,
    mistake: :no_application,
  }
}
