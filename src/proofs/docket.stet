// The lemmas that `replay` uses.
part of docket

proof fn takes_one_more(
  after: Docket,
  before: Docket,
  policy: Policy,
  history: [Event],
  event: Event,
) {
  require before.results_from(policy, history), after.follows(before, policy, event)
  claim after.results_from(policy, history + [event])
}

proof fn verdicts_agree(docket: Docket, policy: Policy, history: [Event]) {
  require all_agree(docket.open, policy, history)
  claim every measure: Measure {
    (docket.finding(measure).verdict is :allowed)
      == is_allowed(policy, history, measure, docket.today)
  } by {
    if docket.open.get(measure) is some(request) {
      consent_agrees(request, policy, steps_of(history, request.id), docket.today)
    }
  }
}
