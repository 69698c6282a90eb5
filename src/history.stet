// What a journal says about a request, read from its events alone. These are terms for claims, and
// never run. A `history` is the events up to some day, in order, and `steps` are those of them that
// name one request.
import time { Date }
import ./clock { ReplyClock }
import ./effects { clock_follows, follows, is_fresh, is_routed, names }
import ./journal { Event, Submission }
import ./policy { Kind, Measure, Name, Policy }
import ./request { Request }

part proofs/history

pub spec fn steps_of(history: [Event], id: Name) -> [Event] {
  history.filter(event => names(event, id))
}

pub spec fn submits(event: Event, id: Name, measure: Measure) -> Bool {
  event.action is :request(step) and step.request == id and step.measure == measure
}

pub spec fn supplies(event: Event, item: Name) -> Bool {
  match event.action {
    :request(step) => step.enclosed.has(item)
    :disclosure(step) => step.items.has(item)
    else => false
  }
}

pub spec fn questions(event: Event, item: Name) -> Bool {
  event.action is :question(step) and step.item == item
}

// The item has been supplied, and not questioned since.
pub spec fn has_item(steps: [Event], item: Name) -> Bool {
  last = steps.last() else return false
  supplies(last, item) or (not questions(last, item) and has_item(steps[..steps.size - 1], item))
}

// The day on which the information became complete. Once a whole period has passed, that's fixed.
pub spec fn reply_start(policy: Policy, kind: Kind, steps: [Event]) -> Date? {
  last = steps.last() else return none
  procedure = policy.procedure(kind)
  before = reply_start(policy, kind, steps[..steps.size - 1])
  if before is some(start) and policy.calendar.has_passed(start, procedure.reply_days, last.date) {
    return before
  }

  is_relevant = last.action is :request(_)
    or any item in procedure.required_information { supplies(last, item) or questions(last, item) }
  if not is_relevant { return before }
  if every item in procedure.required_information { has_item(steps, item) } {
    last.date
  } else {
    none
  }
}

pub spec fn time_is_up(policy: Policy, kind: Kind, steps: [Event], today: Date) -> Bool {
  reply_start(policy, kind, steps) is some(start)
    and policy.calendar.has_passed(start, policy.procedure(kind).reply_days, today)
}

pub spec fn clock_agrees(clock: ReplyClock, policy: Policy, kind: Kind, steps: [Event]) -> Bool {
  procedure = policy.procedure(kind)
  last = steps.last() else return false
  has_right_period = match reply_start(policy, kind, steps) {
    some(start) => clock.period is not none and clock.starts_on(policy.calendar, start)
    none => clock.period is none
  }

  has_right_period and clock.reply_days == procedure.reply_days and every item: Name {
    clock.required.has(item) == procedure.required_information.has(item)
      and (clock.has_run_out(last.date)
        or clock.missing.has(item) == (clock.required.has(item) and not has_item(steps, item)))
  }
}

// The request is what these steps make it.
pub spec fn agrees(request: Request, policy: Policy, steps: [Event]) -> Bool {
  steps.size > 0
    and submits(steps[0], request.id, request.measure)
    and clock_agrees(request.clock, policy, request.measure.kind, steps)
}

pub spec fn all_agree(open: Map<Measure, Request>, policy: Policy, history: [Event]) -> Bool {
  every _, request in open { agrees(request, policy, steps_of(history, request.id)) }
}
