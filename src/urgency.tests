import ./docket { Note }
import ./finding { InForce, Verdict }
import ./journal { Event, Outcome }
import ./policy { Measure, Name }
import ./remark { Remark }
import ./samples {
  applies, asks, consents, day, disputes, drops, ends, finding_on, hire_ann, objects, on_day,
  questions, remarks_on, rules, starts, tied, undo_by, urges, verdict_on, withdraws,
}

// Ann is hired urgently on day 1, and the reply period ends on day 8.
fn urgent_hire(then: [Event] = []) -> List<Event> { [asks(1), urges(1), starts(1)] + then }

test "an unchallenged measure continues until consent comes, for the submitted grade alone" {
  expect verdict_on(8, urgent_hire()) == :provisional
  expect remarks_on(8, urgent_hire()) == []
  expect verdict_on(8, urgent_hire(), Measure { ..hire_ann, grade: "E4" }) == :blocked
  expect verdict_on(9, urgent_hire()) == :allowed
}

test "a dispute or an objection gives the employer three days to apply" {
  challenge = each(disputes(2), objects(2))
  expect verdict_on(5, urgent_hire([challenge])) == :provisional
  expect undo_by(6, urgent_hire([challenge])) is none
  expect verdict_on(6, urgent_hire([challenge, applies(each(1, 5))])) == :provisional
}

test "a further objection doesn't move the deadline" {
  further = objects(5, grounds: ["not advertised"])
  expect remarks_on(5, urgent_hire([objects(2), further])) == []
  expect verdict_on(6, urgent_hire([objects(2), further])) == :must_undo
}

test "a dispute that isn't adopted challenges nothing" {
  expect verdict_on(8, urgent_hire([disputes(2, vote: tied)])) == :provisional
}

test "no later step revives a measure whose deadline was missed" {
  events = urgent_hire([disputes(2), objects(5), disputes(5), applies(6), urges(7)])
  expect verdict_on(7, events) == :must_undo
  expect remarks_on(7, events) == [:nothing_to_dispute, :filed_late, :late_notice]
}

test "claiming urgency twice doesn't move the deadline" {
  events = urgent_hire([disputes(1), urges(2)])
  expect verdict_on(5, events) == :must_undo
  expect remarks_on(5, events) == [:urgency_settled]
}

test "dropping the application ends the measure, even if it's filed again" {
  expect verdict_on(5, urgent_hire([objects(2), applies(3), drops(4), applies(5)])) == :must_undo
}

test "a final ruling against the measure leaves two weeks to undo it" {
  outcome = each<Outcome>(:consent_refused, :not_urgent)
  expect undo_by(10, urgent_hire([objects(2), applies(3), rules(10, outcome)])) == day(24)
}

test "a second ruling doesn't extend the time to undo" {
  events = [objects(2), applies(3), rules(10, :not_urgent), rules(20, :consent_refused)]
  expect undo_by(20, urgent_hire(events)) == day(24)
}

test "a measure that wasn't urgent can still get consent" {
  events = [objects(2), applies(3), rules(10, :not_urgent), rules(20, :consent_replaced)]
  expect verdict_on(20, urgent_hire(events)) == :allowed
}

test "an old ruling gives no time to undo a measure that has been permitted since" {
  // Silence becomes consent on day 9, which the employer then gives up.
  events = [applies(2), rules(3, :not_urgent), withdraws(10)]
  expect undo_by(8, urgent_hire(events)) == day(17)
  expect finding_on(9, urgent_hire(events)).in_force == InForce { since: day(1), undo_by: none }
  expect undo_by(10, urgent_hire(events)) is none
}

test "a barred claim leaves a ruling's time to undo as it was" {
  events = [
    applies(1),
    rules(1, :not_urgent),
    withdraws(1),
    asks(2, "R2"),
    urges(2, "R2"),
    disputes(2, "R2"),
  ]
  today = each(2, 5, 6)
  expect undo_by(today, urgent_hire(events)) == day(15)
  expect remarks_on(today, urgent_hire(events)) == [:urgency_barred, :nothing_to_dispute]
}

test "a new request doesn't rescue a measure that has to be undone" {
  events = [objects(2), withdraws(10), asks(10, "R2"), urges(10, "R2")]
  expect verdict_on(10, urgent_hire(events)) == :must_undo
}

// Urgency is disputed on day 1, and R2 is made in R1's place. Its reply period ends on day 8.
fn barred_hire(then: [Event]) -> List<Event> {
  urgent_hire([disputes(1), withdraws(1), asks(1, "R2")]) + then
}

test "a barred claim is remarked on as such only if it would otherwise count" {
  expect remarks_on(2, barred_hire([urges(1, "R2"), urges(2, "R2")]))
    == [:urgency_barred, :urgency_barred]
  expect remarks_on(3, barred_hire([urges(3, "R2")])) == [:late_notice]
  expect remarks_on(2, barred_hire([consents(2, "R2"), urges(2, "R2")])) == [:already_allowed]

  ruled_out = [applies(2, "R2"), rules(2, :not_urgent, request: "R2"), urges(2, "R2")]
  expect remarks_on(2, barred_hire(ruled_out)) == [:urgency_settled]
}

test "consent of any kind lifts the bar, whether it's then used up or withdrawn" {
  var events = each<List<Event>>(
    [],
    [consents(2, "R2")],
    [objects(2, "R2"), applies(2, "R2"), rules(3, :consent_replaced, request: "R2")],
  )
  events.extend(each<List<Event>>([ends(9)], [withdraws(9, "R2"), ends(9)]))
  events.extend([asks(9, "R3"), urges(9, "R3")])
  expect verdict_on(9, barred_hire(events)) == :provisional
}

test "a refusal that overturns consent bars urgency again" {
  events = [
    applies(2, "R2"),
    rules(10, :consent_refused, request: "R2"),
    withdraws(10, "R2"),
    ends(10),
    asks(10, "R3"),
    urges(10, "R3"),
  ]
  expect verdict_on(9, barred_hire(events)) == :allowed
  expect verdict_on(10, barred_hire(events)) == :blocked
  expect remarks_on(10, barred_hire(events)) == [:urgency_barred]
}

test "a bar is on exactly one measure" {
  lower = Measure { ..hire_ann, grade: "E4" }
  expect verdict_on(1, barred_hire([asks(1, "R3", lower), urges(1, "R3")]), lower) == :provisional
}

test "withdrawing bars nothing if there was consent, or an objection with no claim of urgency" {
  var events = each<List<Event>>([urges(1), disputes(2)], [objects(2)])
  events.extend([asks(0), withdraws(9), asks(9, "R2"), urges(9, "R2")])
  expect verdict_on(9, events) == :provisional
}

test "a term that ends with the reply period leaves no consent, so disputed urgency is barred" {
  (until, verdict) = each<(Int, Verdict)>((8, :blocked), (9, :provisional))
  events = [asks(1, until: until), urges(1), disputes(2), asks(20, "R2"), urges(20, "R2")]
  expect verdict_on(20, events) == verdict
}

test "a term that runs out before the council's dispute arrives bars nothing" {
  (disputed_on, verdict, remark) =
    each((3, Verdict.blocked, Remark.urgency_barred), (4, :provisional, :closed))
  events = [asks(1, until: 3), urges(1), disputes(disputed_on), asks(5, "R2"), urges(5, "R2")]
  expect verdict_on(5, events) == verdict
  expect remarks_on(5, events) == [remark]
}

test "urgency may be claimed until the notice period ends" {
  expect verdict_on(3, [asks(1), starts(1), urges(2)]) == :provisional
  expect verdict_on(3, [asks(1), starts(1), urges(3)]) == :must_undo
}

test "after a consent has run out, the notice period counts from the next day" {
  events: List<Event> = [asks(1, until: 15), starts(9), asks(16, "R2")]
  expect verdict_on(18, events + [urges(17, "R2")]) == :provisional
  expect remarks_on(18, events + [urges(18, "R2")]) == [:late_notice]
}

test "urgency that's claimed over an objection is challenged from that day" {
  events = [asks(1), objects(2), urges(15)]
  expect verdict_on(18, events) == :provisional
  expect verdict_on(19, events) == :blocked
}

test "once there's consent, an application isn't too late to keep the measure going" {
  events = urgent_hire([disputes(8), applies(12)])
  expect verdict_on(12, events) == :allowed
  expect remarks_on(12, events) == []
}

test "a dispute that comes after consent is remarked on" {
  events = urgent_hire([disputes(9)])
  expect verdict_on(12, events) == :allowed
  expect on_day(12, events).notes == [Note { event: disputes(9), remark: :already_allowed }]
}

// Each way to challenge urgency or rule it out, on day 1.
const setbacks: List<List<Event>> = [
  [urges(1), disputes(1)],
  [urges(1), objects(1)],
  [objects(1), urges(1)],
  [urges(1), disputes(1), applies(1)],
  [urges(1), disputes(1), applies(1), drops(1)],
  [urges(1), applies(1), rules(1, :not_urgent)],
  [urges(1), applies(1), rules(1, :consent_refused)],
  [applies(1), rules(1, :not_urgent)],
  [applies(1), rules(1, :consent_refused)],
]

type Ploy = ask_again | urge | start_or_end | wait_a_day | wait_a_year

// The council objects to each new request or leaves it short of information, so it never consents.
test "without consent, nothing that the employer does makes a contested measure urgent again" (
  ploys: List<Ploy>,
  is_opposed: Bool,
) {
  for setback in setbacks {
    var events: List<Event> = [asks(1), questions(1, "pay")]
    events.extend(setback)
    var today = 1, request: Name = "R1", is_in_force = false
    for ploy in ploys {
      match ploy {
        :ask_again => {
          events.push(withdraws(today, request))
          request = Name("R{events.size}")
          events.push(asks(today, request))
          events.push(
            if is_opposed { objects(today, request) } else { questions(today, "pay", request) }
          )
        }
        :urge => events.push(urges(today, request))
        :start_or_end => {
          events.push(if is_in_force { ends(today) } else { starts(today) })
          is_in_force = not is_in_force
        }
        :wait_a_day => today += 1
        :wait_a_year => today += 365
      }

      if request != "R1" {
        expect verdict_on(today, events) == if is_in_force { :must_undo } else { :blocked }
      }
    }
  }
}
