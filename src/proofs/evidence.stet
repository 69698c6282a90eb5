// Why a request that agrees with its history has the evidence behind it.
part of evidence

pub spec fn is_by_date(events: [Event]) -> Bool {
  every later in 0..events.size {
    every earlier in 0..later { events[earlier].date <= events[later].date }
  }
}

proof fn steps_are_by_date(history: [Event], id: Name) {
  require is_by_date(history)
  claim is_by_date(steps_of(history, id))
}

proof fn item_was_supplied(policy: Policy, steps: [Event], item: Name) {
  require is_by_date(steps), has_item(policy, steps, item)
  claim any supply in steps {
    supplies(supply, item) and every event in steps {
      if questions(event, item) {
        event.date <= supply.date or was_settled_by(policy, steps, event.date)
      }
    }
  }

  last = steps.last() else return
  if not supplies(last, item) { item_was_supplied(policy, steps[..steps.size - 1], item) }
}

proof fn start_was_complete(policy: Policy, kind: Kind, steps: [Event], start: Date) {
  require is_by_date(steps), reply_start(policy, kind, steps) == start
  claim was_complete(policy, kind, steps, start)

  last = steps.last() else return
  preceding = steps[..steps.size - 1]
  procedure = policy.procedure(kind)
  if every item in procedure.required_information { has_item(policy, steps, item) }
      and start == last.date {
    prove every item in procedure.required_information {
      was_supplied(policy, steps, item, start, procedure.reply_days)
    } by {
      item_was_supplied(policy, steps, item)
    }
  } else {
    start_was_complete(policy, kind, preceding, start)
  }
}

proof fn objected_in_time(policy: Policy, kind: Kind, steps: [Event]) {
  require is_by_date(steps)
  claim is_objected(policy, kind, steps) == any event in steps {
    is_proper_objection(policy, kind, event) and not time_is_up(policy, kind, steps, event.date)
  }

  last = steps.last() else return
  preceding = steps[..steps.size - 1]
  objected_in_time(policy, kind, preceding)

  // A later event never changes whether the time was up on an earlier day.
  prove every event in steps {
    time_is_up(policy, kind, steps, event.date) == time_is_up(policy, kind, preceding, event.date)
  }
}

proof fn ruling_is_on_file(steps: [Event]) {
  claim if is_replaced(steps) == true { steps.any(event => is_final(event, :consent_replaced)) }
}

spec fn has_same_events(steps: [Event], file: [Event]) -> Bool {
  (every event in steps { file.has(event) }) and every event in file { steps.has(event) }
}

proof fn complete_in_any_order(
  policy: Policy,
  kind: Kind,
  steps: [Event],
  file: [Event],
  start: Date,
) {
  require has_same_events(steps, file), was_complete(policy, kind, steps, start)
  claim was_complete(policy, kind, file, start)
}

proof fn file_has_the_steps(history: [Event], events: [Event], id: Name, today: Date) {
  require is_history_of(history, events, today)
  claim has_same_events(steps_of(history, id), file_of(events, id, today))
}

pub spec fn is_history_of(history: [Event], events: [Event], today: Date) -> Bool {
  is_by_date(history)
    and (every event in history { event.date <= today and events.has(event) })
    and every event in events {
      if event.date <= today { history.has(event) }
    }
}

pub proof fn bears_out(
  request: Request,
  policy: Policy,
  history: [Event],
  events: [Event],
  today: Date,
) {
  require agrees(request, policy, steps_of(history, request.id)),
    is_history_of(history, events, today)
  claim is_borne_out(request, policy, events, today)

  kind = request.measure.kind
  steps = steps_of(history, request.id)
  file = file_of(events, request.id, today)
  steps_are_by_date(history, request.id)
  file_has_the_steps(history, events, request.id, today)
  objected_in_time(policy, kind, steps)
  ruling_is_on_file(steps)
  settled_by_a_step(policy, steps)
  prove file.has(steps[0])
  if request.clock.period is some(period) {
    start_was_complete(policy, kind, steps, period.start)
    complete_in_any_order(policy, kind, steps, file, period.start)
    prove every event in steps {
      time_is_up(policy, kind, steps, event.date) == (event.date > period.last_day)
    } by {
      ends_on_time(request.clock, policy, kind, steps, event.date)
    }

    prove if request.decision is :undecided and period.is_over(today) {
      was_silent(policy, kind, file, period.start, today)
    }
  }

  prove if request.decision is :objected(_) { shows_objection(policy, file, request) }
  prove if request.has_consent(today) {
    shows_consent(policy, file, request.id, request.measure, today)
  }
}

// Events from this day on can't spoil the evidence for a consent that had been given by then.
proof fn consent_stays_shown(
  policy: Policy,
  then: [Event],
  now: [Event],
  id: Name,
  measure: Measure,
  day: Date,
  today: Date,
) {
  require shows_consent(policy, then, id, measure, day), day <= today
  require every event in then { now.has(event) }
  require every event in now { then.has(event) or day <= event.date }
  claim shows_consent(policy, now, id, measure, today)

  prove every start: Date {
    if was_silent(policy, measure.kind, then, start, day) {
      was_silent(policy, measure.kind, now, start, today)
    }
  }
}

// `done` is the part of the journal that has been taken on reaching this day.
pub spec fn is_taken_by(done: [Event], events: [Event], day: Date) -> Bool {
  is_by_date(done)
    and (every event in done { event.date <= day and events.has(event) })
    and every event in events { done.has(event) or day <= event.date }
}

pub proof fn closed_consent_was_given(
  request: Request,
  consent: EarlierConsent,
  policy: Policy,
  done: [Event],
  events: [Event],
  day: Date,
  today: Date,
) {
  require agrees(request, policy, steps_of(done, request.id)), request.has_consent(day)
  require consent.request == request.id, request.until == consent.until
  require is_taken_by(done, events, day), day <= today
  claim was_given(consent, policy, events, request.measure, today)

  bears_out(request, policy, done, done, day)
  (then, now) = (file_of(done, request.id, day), file_of(events, request.id, today))
  consent_stays_shown(policy, then, now, request.id, request.measure, day, today)
}

pub proof fn is_taken_so_far(history: [Event], events: [Event], at: Size, today: Date) {
  require is_history_of(history, events, today), at < history.size
  claim is_taken_by(history[..at], events, history[at].date)
}
