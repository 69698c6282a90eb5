import ./docket { Docket, Note, replay }
import ./finding { Verdict }
import ./journal { Event, Outcome }
import ./policy { Measure, Name }
import ./remark { Remark }
import ./samples {
  applies, asks, consents, day, disputes, drops, ends, hire_ann, objects, questions, rules, starts,
  tied, urges, withdraws, workplace,
}

// Ann is hired urgently on day 1, and the reply period ends on day 8.
fn urgent_hire(today: Int, then: [Event]) -> Docket {
  var events: List<Event> = [asks(1), urges(1), starts(1)]
  events.extend(then)
  replay(workplace, events, day(today))
}

fn Docket.verdict(self) -> Verdict { @finding(hire_ann).verdict }

fn Docket.remarks(self) -> List<Remark> { @notes.map(note => note.remark) }

fn Docket.undo_by(self) -> Date? { try @finding(hire_ann).in_force?.undo_by }

test "an unchallenged measure continues until consent comes, for the submitted grade alone" {
  expect urgent_hire(8, []).verdict() == :provisional
  expect urgent_hire(8, []).remarks() == []
  expect urgent_hire(8, []).finding(Measure { ..hire_ann, grade: "E4" }).verdict == :blocked
  expect urgent_hire(9, []).verdict() == :allowed
}

test "a dispute or an objection gives the employer three days to apply" {
  challenge = each(disputes(2), objects(2))
  expect urgent_hire(5, [challenge]).verdict() == :provisional
  expect urgent_hire(6, [challenge]).verdict() == :must_undo
  expect urgent_hire(6, [challenge]).undo_by() is none
  expect urgent_hire(6, [challenge, applies(each(1, 5))]).verdict() == :provisional
}

test "a further objection doesn't move the deadline" {
  further = objects(5, grounds: ["not advertised"])
  expect urgent_hire(5, [objects(2), further]).remarks() == []
  expect urgent_hire(6, [objects(2), further]).verdict() == :must_undo
}

test "a dispute that isn't adopted challenges nothing" {
  expect urgent_hire(8, [disputes(2, vote: tied)]).verdict() == :provisional
}

test "no later step revives a measure whose deadline was missed" {
  docket = urgent_hire(7, [disputes(2), objects(5), disputes(5), applies(6), urges(7)])
  expect docket.verdict() == :must_undo
  expect docket.remarks() == [:nothing_to_dispute, :filed_late, :late_notice]
}

test "claiming urgency twice doesn't move the deadline" {
  docket = urgent_hire(5, [disputes(1), urges(2)])
  expect docket.verdict() == :must_undo
  expect docket.remarks() == [:urgency_settled]
}

test "dropping the application ends the measure, even if it's filed again" {
  expect urgent_hire(5, [objects(2), applies(3), drops(4), applies(5)]).verdict() == :must_undo
}

test "a final ruling against the measure leaves two weeks to undo it" {
  outcome = each<Outcome>(:consent_refused, :not_urgent)
  docket = urgent_hire(10, [objects(2), applies(3), rules(10, outcome)])
  expect docket.verdict() == :must_undo
  expect docket.undo_by() == day(24)
}

test "a second ruling doesn't extend the time to undo" {
  events = [objects(2), applies(3), rules(10, :not_urgent), rules(20, :consent_refused)]
  expect urgent_hire(20, events).undo_by() == day(24)
}

test "a measure that wasn't urgent can still get consent" {
  events = [objects(2), applies(3), rules(10, :not_urgent), rules(20, :consent_replaced)]
  expect urgent_hire(20, events).verdict() == :allowed
}

test "an old ruling gives no time to undo a measure that has been permitted since" {
  // Silence becomes consent on day 9, which the employer then gives up.
  events = [applies(2), rules(3, :not_urgent), withdraws(10)]
  expect urgent_hire(8, events).undo_by() == day(17)
  expect urgent_hire(9, events).undo_by() is none
  expect urgent_hire(10, events).verdict() == :must_undo
  expect urgent_hire(10, events).undo_by() is none
}

test "a barred claim leaves a ruling's time to undo as it was" {
  events = [
    applies(1),
    rules(1, :not_urgent),
    withdraws(1),
    asks(2, "R2"),
    urges(2, "R2"),
    disputes(2, "R2"),
  ]
  docket = urgent_hire(each(2, 5, 6), events)
  expect docket.verdict() == :must_undo
  expect docket.undo_by() == day(15)
  expect docket.remarks() == [:urgency_barred, :nothing_to_dispute]
}

test "a new request doesn't rescue a measure that has to be undone" {
  events = [objects(2), withdraws(10), asks(10, "R2"), urges(10, "R2")]
  expect urgent_hire(10, events).verdict() == :must_undo
}

// Urgency is disputed on day 1, and R2 is made in R1's place. Its reply period ends on day 8.
fn barred_hire(today: Int, then: [Event]) -> Docket {
  var events: List<Event> = [disputes(1), withdraws(1), asks(1, "R2")]
  events.extend(then)
  urgent_hire(today, events)
}

test "a barred claim is remarked on as such only if it would otherwise count" {
  expect barred_hire(2, [urges(1, "R2"), urges(2, "R2")]).remarks()
    == [:urgency_barred, :urgency_barred]
  expect barred_hire(3, [urges(3, "R2")]).remarks() == [:late_notice]
  expect barred_hire(2, [consents(2, "R2"), urges(2, "R2")]).remarks() == [:already_allowed]
  expect barred_hire(2, [applies(2, "R2"), rules(2, :not_urgent, request: "R2"), urges(2, "R2")])
      .remarks()
    == [:urgency_settled]
}

test "consent of any kind lifts the bar, whether it's then used up or withdrawn" {
  var events = each<List<Event>>(
    [],
    [consents(2, "R2")],
    [objects(2, "R2"), applies(2, "R2"), rules(3, :consent_replaced, request: "R2")],
  )
  events.extend(each<List<Event>>([ends(9)], [withdraws(9, "R2"), ends(9)]))
  events.extend([asks(9, "R3"), urges(9, "R3")])
  expect barred_hire(9, events).verdict() == :provisional
}

test "a refusal that overturns consent bars urgency again" {
  events = [
    applies(2, "R2"),
    rules(10, :consent_refused, request: "R2"),
    withdraws(10, "R2"),
    ends(10),
    asks(10, "R3"),
    urges(10, "R3"),
  ]
  expect barred_hire(9, events).verdict() == :allowed
  expect barred_hire(10, events).verdict() == :blocked
  expect barred_hire(10, events).remarks() == [:urgency_barred]
}

test "a bar is on exactly one measure" {
  lower = Measure { ..hire_ann, grade: "E4" }
  expect barred_hire(1, [asks(1, "R3", lower), urges(1, "R3")]).finding(lower).verdict
    == :provisional
}

test "withdrawing bars nothing if there was consent, or an objection with no claim of urgency" {
  var events = each<List<Event>>([urges(1), disputes(2)], [objects(2)])
  events.extend([asks(0), withdraws(9), asks(9, "R2"), urges(9, "R2")])
  expect replay(workplace, events, day(9)).verdict() == :provisional
}

test "a term that ends with the reply period leaves no consent, so disputed urgency is barred" {
  (until, verdict) = each<(Int, Verdict)>((8, :blocked), (9, :provisional))
  events = [asks(1, until: until), urges(1), disputes(2), asks(20, "R2"), urges(20, "R2")]
  expect replay(workplace, events, day(20)).verdict() == verdict
}

test "a term that runs out before the council's dispute arrives bars nothing" {
  (disputed_on, verdict, remark) =
    each((3, Verdict.blocked, Remark.urgency_barred), (4, :provisional, :closed))
  events = [asks(1, until: 3), urges(1), disputes(disputed_on), asks(5, "R2"), urges(5, "R2")]
  docket = replay(workplace, events, day(5))
  expect docket.verdict() == verdict
  expect docket.remarks() == [remark]
}

test "urgency may be claimed until the notice period ends" {
  expect replay(workplace, [asks(1), starts(1), urges(2)], day(3)).verdict() == :provisional
  expect replay(workplace, [asks(1), starts(1), urges(3)], day(3)).verdict() == :must_undo
}

test "after a consent has run out, the notice period counts from the next day" {
  events: List<Event> = [asks(1, until: 15), starts(9), asks(16, "R2")]
  expect replay(workplace, events + [urges(17, "R2")], day(18)).verdict() == :provisional
  expect replay(workplace, events + [urges(18, "R2")], day(18)).remarks() == [:late_notice]
}

test "urgency that's claimed over an objection is challenged from that day" {
  events = [asks(1), objects(2), urges(15)]
  expect replay(workplace, events, day(18)).verdict() == :provisional
  expect replay(workplace, events, day(19)).verdict() == :blocked
}

test "once there's consent, an application isn't too late to keep the measure going" {
  docket = urgent_hire(12, [disputes(8), applies(12)])
  expect docket.verdict() == :allowed
  expect docket.remarks() == []
}

test "a dispute that comes after consent is remarked on" {
  docket = urgent_hire(12, [disputes(9)])
  expect docket.verdict() == :allowed
  expect docket.notes == [Note { event: disputes(9), remark: :already_allowed }]
}

// Each way to challenge urgency or rule it out, on day 1.
const setbacks: List<List<Event>> = [
  [urges(1), disputes(1)],
  [urges(1), objects(1)],
  [objects(1), urges(1)],
  [urges(1), disputes(1), applies(1)],
  [urges(1), disputes(1), applies(1), drops(1)],
  [urges(1), applies(1), rules(1, :not_urgent)],
  [urges(1), applies(1), rules(1, :consent_refused)],
  [applies(1), rules(1, :not_urgent)],
  [applies(1), rules(1, :consent_refused)],
]

type Ploy = ask_again | urge | start_or_end | wait_a_day | wait_a_year

// The council objects to each new request or leaves it short of information, so it never consents.
test "without consent, nothing that the employer does makes a contested measure urgent again" (
  ploys: List<Ploy>,
  is_opposed: Bool,
) {
  for setback in setbacks {
    var events: List<Event> = [asks(1), questions(1, "pay")]
    events.extend(setback)
    var today = 1, request: Name = "R1", is_in_force = false
    for ploy in ploys {
      match ploy {
        :ask_again => {
          events.push(withdraws(today, request))
          request = Name("R{events.size}")
          events.push(asks(today, request))
          events.push(
            if is_opposed { objects(today, request) } else { questions(today, "pay", request) }
          )
        }
        :urge => events.push(urges(today, request))
        :start_or_end => {
          events.push(if is_in_force { ends(today) } else { starts(today) })
          is_in_force = not is_in_force
        }
        :wait_a_day => today += 1
        :wait_a_year => today += 365
      }

      if request != "R1" {
        expect replay(workplace, events, day(today)).verdict()
          == if is_in_force { :must_undo } else { :blocked }
      }
    }
  }
}
