// Why the docket agrees with its history after each event, if it did before.
part of history

pub proof fn ends_on_time(
  clock: ReplyClock,
  policy: Policy,
  kind: Kind,
  steps: [Event],
  today: Date,
) {
  require clock_agrees(clock, policy, kind, steps)
  claim clock.has_run_out(today) == time_is_up(policy, kind, steps, today)
}

proof fn runs_once_complete(
  clock: ReplyClock,
  policy: Policy,
  required: Set<Name>,
  steps: [Event],
) {
  require every item: Name {
    clock.missing.has(item) == (required.has(item) and not has_item(policy, steps, item))
  }

  claim (clock.period is not none) == every item in required { has_item(policy, steps, item) }

  prove if clock.period is none {
    required.has(clock.missing[0]) and not has_item(policy, steps, clock.missing[0])
  }
}

proof fn clock_keeps_up(
  after: ReplyClock,
  before: ReplyClock,
  policy: Policy,
  kind: Kind,
  steps: [Event],
  event: Event,
) {
  require clock_agrees(before, policy, kind, steps),
    clock_follows(after, before, is_settled(policy, steps), policy, kind, event)
  require event.action is not :request(_), every step in steps { step.date <= event.date }
  claim clock_agrees(after, policy, kind, steps + [event])

  ends_on_time(before, policy, kind, steps, event.date)
  if before.has_run_out(event.date) { return }

  required = policy.procedure(kind).required_information
  prove not before.has_run_out(steps[steps.size - 1].date)
  if is_settled(policy, steps) and (before.period is not none or event.action is :question(_)) {
    return
  }

  runs_once_complete(after, policy, required, steps + [event])
  is_relevant = any item in required { supplies(event, item) or questions(event, item) }
  prove if is_relevant { after.starts_on(policy.calendar, event.date) }
}

pub proof fn settled_by_a_step(policy: Policy, steps: [Event]) {
  claim is_settled(policy, steps)
    == (steps.any(step => is_adopted_consent(policy, step)) or is_replaced(steps) is not none)
}

proof fn request_keeps_up(
  after: Request,
  before: Request,
  policy: Policy,
  steps: [Event],
  event: Event,
) {
  require agrees(before, policy, steps), follows(after, before, policy, event)
  require event.action is not :request(_), every step in steps { step.date <= event.date }
  claim agrees(after, policy, steps + [event])

  settled_by_a_step(policy, steps)
  clock_keeps_up(after.clock, before.clock, policy, before.measure.kind, steps, event)
  ends_on_time(before.clock, policy, before.measure.kind, steps, event.date)
}

pub proof fn consent_agrees(request: Request, policy: Policy, steps: [Event], today: Date) {
  require agrees(request, policy, steps)
  claim request.has_consent(today) == has_consent(policy, request.measure.kind, steps, today)
}

proof fn fresh_request_agrees(request: Request, policy: Policy, event: Event) {
  require event.action is :request(step) and is_fresh(request, policy, event.date, step)
  claim agrees(request, policy, [event])

  runs_once_complete(
    request.clock,
    policy,
    policy.procedure(request.measure.kind).required_information,
    [event],
  )
}

proof fn steps_after(history: [Event], event: Event, id: Name) {
  claim steps_of(history + [event], id)
    == if names(event, id) { steps_of(history, id) + [event] } else { steps_of(history, id) }
}

// The event comes after all of the history, and if it's a request, its id is new.
pub spec fn comes_next(history: [Event], event: Event) -> Bool {
  every taken in history {
    taken.date <= event.date and not (event.action is :request(step) and names(taken, step.request))
  }
}

pub proof fn measure_keeps_up(
  after: Map<Measure, Request>,
  before: Map<Measure, Request>,
  earlier: Map<Measure, EarlierConsent>,
  policy: Policy,
  history: [Event],
  event: Event,
  measure: Measure,
) {
  require entry_agrees(
    before.get(measure),
    open_on(policy, history, measure, event.date),
    policy,
    history,
    measure,
  )
  require earlier.get(measure) == earlier_on(policy, history, measure, event.date)
  require is_routed(after, before, earlier, policy, event), comes_next(history, event)
  claim entry_agrees(
    after.get(measure),
    open_id(policy, history + [event], measure),
    policy,
    history + [event],
    measure,
  )

  if event.action is :request(step) and step.measure == measure {
    request = after.get(measure) else return
    steps_after(history, event, request.id)
    fresh_request_agrees(request, policy, event)
  } else if before.get(measure) is some(was) {
    steps = steps_of(history, was.id)
    consent_agrees(was, policy, steps, event.date)
    prove history.has(steps[0]) and names(steps[0], was.id)
    if after.get(measure) is some(request) and names(event, was.id) {
      request_keeps_up(request, was, policy, steps, event)
    }
  }
}
