// What a journal has to hold before an answer may rest on it. These terms for claims look only at
// dates, and not at the order of events, so they share none of the replay's bookkeeping.
import time { Date }
import ./effects { is_adopted_consent, is_final, is_proper_objection, names, settles }
import ./finding { EarlierConsent }
import ./history {
  agrees, ends_on_time, has_item, is_objected, is_replaced, is_settled, questions, reply_start,
  settled_by_a_step, steps_of, submits, supplies, time_is_up,
}
import ./journal { Event }
import ./policy { Kind, Measure, Name, Policy }
import ./request { Request }

part proofs/evidence

// The events up to today that name this request.
pub spec fn file_of(events: [Event], id: Name, today: Date) -> [Event] {
  events.filter(event => names(event, id) and event.date <= today)
}

// Every required item had been supplied by `start`, and wasn't then questioned in the reply days,
// unless the request had been settled by the day of the question.
pub spec fn was_complete(policy: Policy, kind: Kind, file: [Event], start: Date) -> Bool {
  procedure = policy.procedure(kind)
  every item in procedure.required_information {
    was_supplied(policy, file, item, start, procedure.reply_days)
  }
}

spec fn was_supplied(
  policy: Policy,
  file: [Event],
  item: Name,
  start: Date,
  reply_days: Int,
) -> Bool {
  any supply in file {
    supplies(supply, item) and supply.date <= start and every event in file {
      if questions(event, item) {
        event.date <= supply.date
          or time.days_between(start, event.date) > reply_days
          or was_settled_by(policy, file, event.date)
      }
    }
  }
}

spec fn was_settled_by(policy: Policy, file: [Event], day: Date) -> Bool {
  any event in file { settles(policy, event) and event.date <= day }
}

// The council had complete information for all of its days from `start`, and didn't object in them.
// Nor was the request settled by their end, so every question in them counted.
spec fn was_silent(policy: Policy, kind: Kind, file: [Event], start: Date, today: Date) -> Bool {
  reply_days = policy.procedure(kind).reply_days
  was_complete(policy, kind, file, start)
    and time.days_between(start, today) > reply_days
    and every event in file {
      if is_proper_objection(policy, kind, event) or settles(policy, event) {
        time.days_between(start, event.date) > reply_days
      }
    }
}

// Exactly this measure was submitted, and got a consent, a ruling or a whole silent period.
pub spec fn shows_consent(
  policy: Policy,
  file: [Event],
  id: Name,
  measure: Measure,
  today: Date,
) -> Bool {
  file.any(event => submits(event, id, measure))
    and (file.any(event => is_adopted_consent(policy, event) or is_final(event, :consent_replaced))
      or any start: Date { was_silent(policy, measure.kind, file, start, today) })
}

// This measure was submitted under this id, with this last day or with none.
pub spec fn shows_term(file: [Event], id: Name, measure: Measure, until: Date?) -> Bool {
  any event in file {
    submits(event, id, measure) and event.action is :request(step) and step.until == until
  }
}

// It was submitted for a term that hadn't ended before today.
pub spec fn shows_cover(file: [Event], id: Name, measure: Measure, today: Date) -> Bool {
  any event in file {
    submits(event, id, measure)
      and event.action is :request(step)
      and if step.until is some(until) { time.days_between(today, until) >= 0 }
  }
}

// The earlier consent was really given, for just its term.
pub spec fn was_given(
  consent: EarlierConsent,
  policy: Policy,
  events: [Event],
  measure: Measure,
  today: Date,
) -> Bool {
  file = file_of(events, consent.request, today)
  shows_consent(policy, file, consent.request, measure, today)
    and shows_term(file, consent.request, measure, consent.until)
}

// A proper objection was made no later than the last day of the request's reply period.
pub spec fn shows_objection(policy: Policy, file: [Event], request: Request) -> Bool {
  any event in file {
    is_proper_objection(policy, request.measure.kind, event)
      and if request.clock.period is some(period) { event.date <= period.last_day }
  }
}

// The spec's three rules.
pub spec fn is_borne_out(request: Request, policy: Policy, events: [Event], today: Date) -> Bool {
  file = file_of(events, request.id, today)
  was_informed = if request.clock.period is some(period) {
    was_complete(policy, request.measure.kind, file, period.start)
  } else {
    true
  }

  was_informed
    and shows_term(file, request.id, request.measure, request.until)
    and (request.decision is not :objected(_) or shows_objection(policy, file, request))
    and (not request.has_consent(today)
      or shows_consent(policy, file, request.id, request.measure, today))
}
