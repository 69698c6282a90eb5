// What a journal says about a request, read from its events alone. These are terms for claims, and
// never run. A `history` is the events up to some day, in order, and `steps` are those of them that
// name one request. `preceding` is either of those without its last event, and "earlier" always
// refers to the earlier consent.
import time { Date }
import ./clock { ReplyClock }
import ./effects {
  clock_follows, follows, is_adopted_consent, is_final, is_fresh, is_proper_objection, is_routed,
  names, remembered, settles,
}
import ./finding { EarlierConsent }
import ./journal { Event }
import ./listing { matches, mentions }
import ./policy { Kind, Measure, Name, Policy }
import ./request { Request }

part proofs/history

pub spec fn steps_of(history: [Event], id: Name) -> [Event] {
  history.filter(event => names(event, id))
}

pub spec fn submits(event: Event, id: Name, measure: Measure) -> Bool {
  event.action is :request(step) and step.request == id and step.measure == measure
}

pub spec fn supplies(event: Event, item: Name) -> Bool {
  match event.action {
    :request(step) => mentions(step.enclosed, item)
    :disclosure(step) => mentions(step.items, item)
    else => false
  }
}

pub spec fn questions(event: Event, item: Name) -> Bool {
  event.action is :question(step) and matches(step.item, item)
}

pub spec fn is_settled(policy: Policy, steps: [Event]) -> Bool {
  steps.any(step => settles(policy, step))
}

// The item has been supplied, and not questioned since before the request was settled.
pub spec fn has_item(policy: Policy, steps: [Event], item: Name) -> Bool {
  last = steps.last() else return false
  preceding = steps[..steps.size - 1]
  is_questioned = questions(last, item) and not is_settled(policy, preceding)
  supplies(last, item) or (not is_questioned and has_item(policy, preceding, item))
}

// The day on which the information became complete. Once a whole period has passed, or the request
// has been settled, that's fixed.
pub spec fn reply_start(policy: Policy, kind: Kind, steps: [Event]) -> Date? {
  last = steps.last() else return none
  procedure = policy.procedure(kind)
  preceding = steps[..steps.size - 1]
  before = reply_start(policy, kind, preceding)
  if before is some(start) and policy.calendar.has_passed(start, procedure.reply_days, last.date) {
    return before
  }

  if is_settled(policy, preceding) and (before is not none or last.action is :question(_)) {
    return before
  }

  is_relevant = last.action is :request(_)
    or any item in procedure.required_information { supplies(last, item) or questions(last, item) }
  if not is_relevant { return before }
  if every item in procedure.required_information { has_item(policy, steps, item) } {
    last.date
  } else {
    none
  }
}

pub spec fn time_is_up(policy: Policy, kind: Kind, steps: [Event], today: Date) -> Bool {
  reply_start(policy, kind, steps) is some(start)
    and policy.calendar.has_passed(start, policy.procedure(kind).reply_days, today)
}

// Some objection was timely, properly adopted and on a listed ground.
pub spec fn is_objected(policy: Policy, kind: Kind, steps: [Event]) -> Bool {
  last = steps.last() else return false
  preceding = steps[..steps.size - 1]
  is_objected(policy, kind, preceding)
    or (is_proper_objection(policy, kind, last)
      and not time_is_up(policy, kind, preceding, last.date))
}

// Some objection that was timely and properly adopted named this ground, in any case.
spec fn is_objected_on(policy: Policy, kind: Kind, steps: [Event], ground: Name) -> Bool {
  claim if result { is_objected(policy, kind, steps) }

  last = steps.last() else return false
  preceding = steps[..steps.size - 1]
  is_objected_on(policy, kind, preceding, ground)
    or (last.action is :objection(step)
      and mentions(step.grounds, ground)
      and is_proper_objection(policy, kind, last)
      and not time_is_up(policy, kind, preceding, last.date))
}

// Whether the latest final ruling on consent replaced it, or none if there's no such ruling.
pub spec fn is_replaced(steps: [Event]) -> Bool? {
  last = steps.last() else return none
  if is_final(last, :consent_replaced) { return true }
  if is_final(last, :consent_refused) { return false }
  is_replaced(steps[..steps.size - 1])
}

// The council's own consent comes first, then the tribunal's ruling, and then silence.
pub spec fn has_consent(policy: Policy, kind: Kind, steps: [Event], today: Date) -> Bool {
  if steps.any(step => is_adopted_consent(policy, step)) { return true }
  if is_replaced(steps) is some(replaced) { return replaced }
  time_is_up(policy, kind, steps, today) and not is_objected(policy, kind, steps)
}

// The last day that the request was submitted with.
pub spec fn until_of(steps: [Event]) -> Date? {
  :request(step) = try steps.first()?.action else return none
  step.until
}

pub spec fn is_over(steps: [Event], day: Date) -> Bool {
  until_of(steps) is some(until) and until < day
}

// The id of this measure's latest request, unless it had been withdrawn, used up or outlived by the
// time of the last event.
pub spec fn open_id(policy: Policy, history: [Event], measure: Measure) -> Name? {
  last = history.last() else return none
  if last.action is :request(step) and step.measure == measure { return step.request }

  preceding = history[..history.size - 1]
  id = try open_id(policy, preceding, measure)
  is_closed = match last.action {
    :withdrawal(step) => step.request == id
    :end(change) => change.measure == measure
      and has_consent(policy, measure.kind, steps_of(preceding, id), last.date)
      and earlier_on(policy, preceding, measure, last.date)?.until != last.date
    else => false
  }

  if is_closed or is_over(steps_of(preceding, id), last.date) { none } else { id }
}

// The same on a day that may be later.
pub spec fn open_on(policy: Policy, history: [Event], measure: Measure, day: Date) -> Name? {
  id = try open_id(policy, history, measure)
  if is_over(steps_of(history, id), day) { none } else { id }
}

// The consent that's extended if this event follows the history.
pub spec fn extended_by(
  policy: Policy,
  history: [Event],
  measure: Measure,
  event: Event,
) -> EarlierConsent? {
  :request(step) = event.action else return none
  id = try open_on(policy, history, measure, event.date)
  steps = steps_of(history, id)
  if step.measure != measure or not has_consent(policy, measure.kind, steps, event.date) {
    return none
  }

  EarlierConsent { request: id, until: try until_of(steps) }
}

// Some consent whose term reaches today was extended, and the measure hasn't ended since. It makes
// no difference what became of the extension.
pub spec fn has_extended_consent(
  policy: Policy,
  history: [Event],
  measure: Measure,
  today: Date,
) -> Bool {
  last = history.last() else return false
  preceding = history[..history.size - 1]
  if last.action is :end(change) and change.measure == measure { return false }
  has_extended_consent(policy, preceding, measure, today)
    or (extended_by(policy, preceding, measure, last) is some(consent) and today <= consent.until)
}

// The consent that runs out between the last event and this day.
pub spec fn run_out_by(
  policy: Policy,
  history: [Event],
  measure: Measure,
  day: Date,
) -> EarlierConsent? {
  id = try open_id(policy, history, measure)
  steps = steps_of(history, id)
  until = try until_of(steps)
  if until >= day or not has_consent(policy, measure.kind, steps, until) { return none }
  EarlierConsent { request: id, until }
}

// The measure's earlier consent at the time of the last event.
pub spec fn earlier_consent(policy: Policy, history: [Event], measure: Measure) -> EarlierConsent? {
  last = history.last() else return none
  preceding = history[..history.size - 1]
  if last.action is :end(change) and change.measure == measure { return none }
  if extended_by(policy, preceding, measure, last) is some(consent) { return consent }

  latest = run_out_by(policy, preceding, measure, last.date)
    else earlier_consent(policy, preceding, measure)
  remembered(latest, in_force_since(preceding, measure) is not none, last.date)
}

// The same on a day that may be later.
pub spec fn earlier_on(
  policy: Policy,
  history: [Event],
  measure: Measure,
  day: Date,
) -> EarlierConsent? {
  latest = run_out_by(policy, history, measure, day) else earlier_consent(policy, history, measure)
  remembered(latest, in_force_since(history, measure) is not none, day)
}

pub spec fn is_allowed(policy: Policy, history: [Event], measure: Measure, today: Date) -> Bool {
  if earlier_on(policy, history, measure, today) is some(consent) and today <= consent.until {
    return true
  }

  open_on(policy, history, measure, today) is some(id)
    and has_consent(policy, measure.kind, steps_of(history, id), today)
}

// The day of the measure's latest `start`, unless it has ended since.
pub spec fn in_force_since(history: [Event], measure: Measure) -> Date? {
  last = history.last() else return none
  match last.action {
    :start(change) if change.measure == measure => last.date
    :end(change) if change.measure == measure => none
    else => in_force_since(history[..history.size - 1], measure)
  }
}

// The employer has claimed urgency, and the tribunal hasn't finally ruled against the measure.
pub spec fn may_be_urgent(steps: [Event]) -> Bool {
  steps.any(step => step.action is :urgency(_)) and not is_ruled_against(steps)
}

pub spec fn is_ruled_against(steps: [Event]) -> Bool {
  steps.any(step => is_final(step, :consent_refused) or is_final(step, :not_urgent))
}

spec fn urgency_agrees(request: Request, steps: [Event]) -> Bool {
  match request.urgency {
    _ if request.decision is :consented(_) => true
    :struck_down => is_ruled_against(steps)
    :unclaimed => not is_ruled_against(steps)
    :unchallenged | :challenged(_) | :defended | :abandoned => may_be_urgent(steps)
  }
}

spec fn decision_agrees(request: Request, policy: Policy, steps: [Event]) -> Bool {
  if steps.any(step => is_adopted_consent(policy, step)) {
    return request.decision is :consented(_)
  }

  if is_replaced(steps) is some(replaced) {
    return if replaced { request.decision is :replaced(_) } else { request.decision is :refused(_) }
  }

  kind = request.measure.kind
  if not is_objected(policy, kind, steps) { return request.decision is :undecided }
  request.decision is :objected(objection) and every ground: Name {
    objection.grounds.has(ground)
      == (policy.procedure(kind).grounds.has(ground)
        and is_objected_on(policy, kind, steps, ground))
  }
}

pub spec fn clock_agrees(clock: ReplyClock, policy: Policy, kind: Kind, steps: [Event]) -> Bool {
  procedure = policy.procedure(kind)
  last = steps.last() else return false
  has_right_period = match reply_start(policy, kind, steps) {
    some(start) => clock.period is not none and clock.starts_on(policy.calendar, start)
    none => clock.period is none
  }

  has_right_period and clock.reply_days == procedure.reply_days and every item: Name {
    clock.required.has(item) == procedure.required_information.has(item)
      and (clock.has_run_out(last.date)
        or clock.missing.has(item)
          == (clock.required.has(item) and not has_item(policy, steps, item)))
  }
}

// The request is what these steps make it.
pub spec fn agrees(request: Request, policy: Policy, steps: [Event]) -> Bool {
  steps.size > 0
    and submits(steps[0], request.id, request.measure)
    and request.until == until_of(steps)
    and clock_agrees(request.clock, policy, request.measure.kind, steps)
    and decision_agrees(request, policy, steps)
    and urgency_agrees(request, steps)
}

pub spec fn all_agree(
  open: Map<Measure, Request>,
  policy: Policy,
  history: [Event],
  day: Date,
) -> Bool {
  every measure: Measure {
    entry_agrees(
      open.get(measure),
      open_on(policy, history, measure, day),
      policy,
      history,
      measure,
    )
  }
}

// The entry is the request with this id, as its steps make it.
pub spec fn entry_agrees(
  entry: Request?,
  id: Name?,
  policy: Policy,
  history: [Event],
  measure: Measure,
) -> Bool {
  request = entry else return id is none
  id == request.id
    and request.measure == measure
    and agrees(request, policy, steps_of(history, request.id))
}
