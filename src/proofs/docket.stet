// The lemmas that `replay` uses.
part of docket

proof fn takes_one_more(
  after: Docket,
  before: Docket,
  policy: Policy,
  history: [Event],
  event: Event,
) {
  require before.results_from(policy, history), after.follows(before, policy, event)
  claim after.results_from(policy, history + [event])
}

proof fn verdicts_agree(docket: Docket, policy: Policy, history: [Event]) {
  require all_agree(docket.open, policy, history)
  claim every measure: Measure {
    (docket.finding(measure).verdict is :allowed)
      == is_allowed(policy, history, measure, docket.today)
  } by {
    if docket.open.get(measure) is some(request) {
      consent_agrees(request, policy, steps_of(history, request.id), docket.today)
    }
  }
}

// A claim that was in time is on record unless it was barred or came after consent. Urgency that
// was contested either still shows it, or is barred.
spec fn Docket.remembers_contest(self, policy: Policy, history: [Event], measure: Measure) -> Bool {
  if @barred.has(measure) { return true }

  contested = contested_under(policy, history, measure)
  request = @open.get(measure) else return contested is none
  last = history.last() else return false
  if request.has_consent(last.date) { return true }
  (contested is none or (contested == request.id and request.urgency.is_contested()))
    and (request.urgency is not :unclaimed or not is_claimed(policy, history, measure))
}

proof fn keeps_contest(
  after: Docket,
  before: Docket,
  policy: Policy,
  history: [Event],
  event: Event,
  measure: Measure,
) {
  require before.remembers_contest(policy, history, measure), after.follows(before, policy, event)
  require entry_agrees(before.open.get(measure), policy, history, measure)
  require entry_agrees(after.open.get(measure), policy, history + [event], measure)
  require before.in_force.get(measure)?.since == in_force_since(history, measure)
  require comes_next(history, event)
  claim after.remembers_contest(policy, history + [event], measure)

  if before.open.get(measure) is some(was) {
    consent_agrees(was, policy, steps_of(history, was.id), event.date)
    last = history.last() else return
    prove last.date <= event.date
    prove if was.has_consent(last.date) { was.has_consent(event.date) }
    if after.open.get(measure) is some(request) {
      prove if was.has_consent(event.date) {
        request.has_consent(event.date) or request.urgency is :struck_down
      }

      prove if request.urgency is :unclaimed { was.urgency is :unclaimed }
      prove if request.urgency is :unclaimed
          and not request.has_consent(event.date)
          and not before.barred.has(measure) {
        not is_claimed(policy, history, measure)
      }

      prove if request.urgency is :unclaimed
          and not request.has_consent(event.date)
          and not before.barred.has(measure) {
        not is_claimed(policy, history + [event], measure)
      }
    }
  }
}
