// When a measure's urgency has been challenged or ruled out, read from the events alone and across
// all of its requests. These are terms for claims, and never run.
import ./effects { is_past_notice, names }
import ./history {
  earlier_on, has_consent, in_force_since, is_objected, is_ruled_against, open_on, run_out_by,
  steps_of,
}
import ./journal { Event }
import ./policy { Measure, Name, Policy }

// Urgency was claimed for the measure's latest request, within the notice period.
pub spec fn is_claimed(policy: Policy, history: [Event], measure: Measure) -> Bool {
  last = history.last() else return false
  preceding = history[..history.size - 1]
  if last.action is :request(step) and step.measure == measure { return false }

  id = open_on(policy, preceding, measure, last.date) else return false
  consent = earlier_on(policy, preceding, measure, last.date)
  is_late = is_past_notice(policy, consent, in_force_since(preceding, measure), last.date)
  is_claimed(policy, preceding, measure)
    or (last.action is :urgency(_) and names(last, id) and not is_late)
}

// The first request under which the measure's urgency was challenged or ruled out, since the
// measure last got consent. An earlier consent that merely still lasts makes no difference.
pub spec fn contested_under(policy: Policy, history: [Event], measure: Measure) -> Name? {
  last = history.last() else return none
  preceding = history[..history.size - 1]
  before = contested_under(policy, preceding, measure)
  if run_out_by(policy, preceding, measure, last.date) is not none { return none }

  id = open_on(policy, preceding, measure, last.date) else return before
  if has_consent(policy, measure.kind, steps_of(preceding, id), last.date) { return none }
  if before is not none { return before }

  steps = steps_of(history, id)
  is_disputed = last.action is :dispute(step)
    and step.request == id
    and policy.council_on(last.date).adopts(step.vote)
  is_challenged = is_claimed(policy, history, measure)
    and (is_disputed or is_objected(policy, measure.kind, steps))
  if is_challenged or is_ruled_against(steps) { id } else { none }
}
