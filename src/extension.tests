// Extensions in situations that the owner's cases don't reach.
import time { Date }
import ./docket { BadEvent, replay }
import ./duties { Task }
import ./finding { EarlierConsent }
import ./journal { Event, Submission }
import ./policy { Name }
import ./samples {
  applies, asks, consents, day, disputes, drops, ends, finding_on, hire_ann, objects, on_day,
  questions, remarks_on, rules, starts, urges, verdict_on, withdraws, workplace,
}

// Ann's hire has consent until day 30.
fn after_consent(then: [Event]) -> List<Event> { [asks(1, until: 30), consents(2)] + then }

test "consent of any kind can be extended" {
  var events =
    each<List<Event>>([], [consents(2)], [objects(2), applies(2), rules(3, :consent_replaced)])
  events.extend([asks(1, until: 30), asks(9, "R2")])
  expect finding_on(9, events).earlier == EarlierConsent { request: "R1", until: day(30) }
}

test "a consent that has no last day, or is before the tribunal, can't be extended" {
  expect on_day(9, after_consent([applies(3), asks(9, "R2")])) fails BadEvent {
    index: 3,
    mistake: :already_requested,
  }

  expect verdict_on(9, after_consent([applies(3), drops(4), asks(9, "R2")])) == :allowed
  expect on_day(9, [asks(1), consents(2), asks(9, "R2")]) fails BadEvent {
    index: 2,
    mistake: :already_requested,
  }
}

test "a request has to outlast the earlier consent even after an extension was withdrawn" {
  events = after_consent([asks(3, "R2"), withdraws(4, "R2"), asks(9, "R3", until: 30)])
  expect on_day(9, events) fails BadEvent { index: 4, mistake: :extends_nothing }
}

test "an extended consent is listed and can be used, though its measure hasn't started" {
  events: List<Event> = [asks(3, "R2"), withdraws(4, "R2")]
  expect on_day(30, after_consent(events)).findings().map(it => it.next)
    == [[Task { duty: :go_ahead }]]
  expect on_day(31, after_consent(events)).findings().is_empty()
  expect on_day(31, after_consent(events + [starts(30)])).notes.is_empty()
}

test "an extension's own consent replaces the earlier one when it's extended in turn" {
  events = [asks(3, "R2", until: 40), consents(4, "R2"), asks(5, "R3"), withdraws(6, "R3")]
  expect finding_on(40, after_consent(events)).earlier
    == EarlierConsent { request: "R2", until: day(40) }
  expect verdict_on(40, after_consent(events)) == :allowed
  expect verdict_on(41, after_consent(events)) == :blocked
}

test "using up an earlier consent lifts no bar" {
  events = [
    starts(3),
    asks(3, "R2"),
    urges(3, "R2"),
    disputes(3, "R2"),
    withdraws(4, "R2"),
    ends(5),
    asks(6, "R3"),
    urges(6, "R3"),
  ]
  expect remarks_on(6, after_consent(events)) == [:urgency_barred]
}

test "an end on the earlier consent's last day spares any consent of the extension, just once" {
  var events = each<List<Event>>(
    [],
    [consents(4, "R2")],
    [objects(4, "R2"), applies(4, "R2"), rules(5, :consent_replaced, request: "R2")],
  )
  events.extend([starts(3), asks(3, "R2"), ends(30)])
  expect verdict_on(30, after_consent(events)) == :allowed
  expect finding_on(30, after_consent(events)).earlier is none
  expect verdict_on(30, after_consent(events + [starts(30), ends(30)])) == :blocked
}

test "a consent until the calendar's last day leaves urgency open to its extension" {
  last = Date { year: 9999, month: 12, day: 31 }
  step = Submission { request: "R1", measure: hire_ann, until: last }
  first = Event { date: day(1), action: :request(step) }
  docket = replay(workplace, [first, consents(2), starts(3), asks(9, "R2"), urges(9, "R2")], last)
  expect docket.finding(hire_ann).verdict == :allowed
  expect docket.notes.is_empty()
}

type Twist =
  | ask_again
  | question
  | object
  | consent
  | urge
  | dispute
  | drop
  | refuse
  | rule_not_urgent
  | wait

// Every extension is withdrawn on day 30 at the latest, so only R1 could allow anything after that.
test "nothing that happens to an extension takes away or lengthens the earlier consent" (
  twists: List<Twist>,
) {
  var events: List<Event> = [starts(3), asks(3, "R2", until: 90)], today = 3, id: Name = "R2"
  for twist in twists {
    match twist {
      :ask_again => {
        events.push(withdraws(today, id))
        id = Name("R{events.size}")
        events.push(asks(today, id))
      }
      :question => events.push(questions(today, "pay", id))
      :object => events.push(objects(today, id))
      :consent => events.push(consents(today, id))
      :urge => events.push(urges(today, id))
      :dispute => events.push(disputes(today, id))
      :drop => events.extend([applies(today, id), drops(today, id)])
      :refuse => events.extend([applies(today, id), rules(today, :consent_refused, request: id)])
      :rule_not_urgent =>
        events.extend([applies(today, id), rules(today, :not_urgent, request: id)])
      :wait => today = min(today + 5, 30)
    }

    expect verdict_on(30, after_consent(events)) == :allowed
    expect finding_on(31, after_consent(events + [withdraws(30, id)])).next
      == [Task { duty: :undo }]
  }
}
