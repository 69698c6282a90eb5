// What one event does to the request or measure that it names, and then what an event or a wait
// does to the whole docket. These are terms for claims, and never run.
import time { Date }
import ./calendar { Period }
import ./clock { ReplyClock }
import ./docket { Docket }
import ./finding { EarlierConsent, InForce }
import ./journal { Event, Outcome, Submission }
import ./listing { mentioned, mentions, names_an_entry }
import ./policy { Kind, Measure, Name, Policy }
import ./request { Request }

pub spec fn names(event: Event, id: Name) -> Bool {
  match event.action {
    :request(step) => step.request == id
    :disclosure(step) => step.request == id
    :question(step) => step.request == id
    :objection(step) => step.request == id
    :consent(step) | :dispute(step) => step.request == id
    :urgency(step) => step.request == id
    :ruling(step) => step.request == id
    :application(step) | :application_dropped(step) | :withdrawal(step) => step.request == id
    :start(_) | :end(_) => false
  }
}

pub spec fn is_adopted_consent(policy: Policy, event: Event) -> Bool {
  event.action is :consent(step) and policy.council_on(event.date).adopts(step.vote)
}

// Properly adopted, and on a ground that's listed for this kind of measure. It may still be late.
pub spec fn is_proper_objection(policy: Policy, kind: Kind, event: Event) -> Bool {
  event.action is :objection(step)
    and policy.council_on(event.date).adopts(step.vote)
    and names_an_entry(step.grounds, policy.procedure(kind).grounds)
}

pub spec fn is_final(event: Event, outcome: Outcome) -> Bool {
  event.action is :ruling(step) and step.final and step.outcome == outcome
}

spec fn rules_on_consent(event: Event) -> Bool {
  is_final(event, :consent_replaced) or is_final(event, :consent_refused)
}

// The council's consent settles a request, and so does a final ruling on consent. An objection is a
// decision too, but it leaves the request unsettled.
pub spec fn settles(policy: Policy, event: Event) -> Bool {
  is_adopted_consent(policy, event) or rules_on_consent(event)
}

// An event reaches the request that it names, and leaves every other as it was. Only a `request`
// opens one, for just its own measure, and it replaces only one that it can extend.
pub spec fn is_routed(
  after: Map<Measure, Request>,
  before: Map<Measure, Request>,
  earlier: Map<Measure, EarlierConsent>,
  policy: Policy,
  event: Event,
) -> Bool {
  every measure: Measure {
    match before.get(measure) {
      none if event.action is :request(step) and step.measure == measure =>
        after.get(measure) is some(request) and is_fresh(request, policy, event.date, step)
      none => not after.has(measure)
      some(was) if event.action is :request(step) and step.measure == measure => was.has_consent(
        event.date
      )
        and was.until is not none
        and not was.is_before_tribunal
        and after.get(measure) is some(request)
        and is_fresh(request, policy, event.date, step)
      some(was) if closes(event, was, earlier.get(measure)) => not after.has(measure)
      some(was) if names(event, was.id) =>
        after.get(measure) is some(request) and follows(request, was, policy, event)
      some(was) => after.get(measure) == was
    }
  }
}

// The request as it's made, with nothing decided.
pub spec fn is_fresh(request: Request, policy: Policy, date: Date, step: Submission) -> Bool {
  procedure = policy.procedure(step.measure.kind)
  request.id == step.request
    and request.measure == step.measure
    and request.until == step.until
    and request.covers(date)
    and request.decision is :undecided
    and request.urgency is :unclaimed
    and not request.is_before_tribunal
    and request.ruled_on is none
    and request.clock.reply_days == procedure.reply_days
    and request.clock.starts_on(policy.calendar, date)
    and every item: Name {
      request.clock.required.has(item) == procedure.required_information.has(item)
        and request.clock.missing.has(item)
          == (request.clock.required.has(item) and not mentions(step.enclosed, item))
    }
}

// The request has taken this event, as of the event's own date.
pub spec fn follows(after: Request, before: Request, policy: Policy, event: Event) -> Bool {
  after.id == before.id
    and after.measure == before.measure
    and after.until == before.until
    and clock_follows(
      after.clock,
      before.clock,
      before.decision is :consented(_) | :replaced(_) | :refused(_),
      policy,
      before.measure.kind,
      event,
    )
    and decision_follows(after, before, policy, event)
    and after.is_before_tribunal == is_pending_after(before.is_before_tribunal, event)
    and after.ruled_on == (if rules_on_consent(event) { event.date } else { before.ruled_on })
    and urgency_follows(after, before, policy, event)
}

pub spec fn clock_follows(
  after: ReplyClock,
  before: ReplyClock,
  is_settled: Bool,
  policy: Policy,
  kind: Kind,
  event: Event,
) -> Bool {
  required = policy.procedure(kind).required_information
  match event.action {
    :disclosure(step) if not is_settled or before.period is none =>
      after.follows_disclosure(before, policy.calendar, event.date, mentioned(required, step.items))
    :question(step) if not is_settled =>
      after.follows_question_about(before, event.date, required, step.item)
    else => after == before
  }
}

spec fn decision_follows(after: Request, before: Request, policy: Policy, event: Event) -> Bool {
  if before.decision is :consented(_) { return after.decision == before.decision }
  if is_adopted_consent(policy, event) { return after.decision == :consented(event.date) }
  if is_final(event, :consent_replaced) { return after.decision == :replaced(event.date) }
  if is_final(event, :consent_refused) { return after.decision == :refused(event.date) }
  if not counts(policy, event, before) { return after.decision == before.decision }

  kind = before.measure.kind
  match before.decision {
    :undecided => after.decision is :objected(objection)
      and objection.date == event.date
      and adds_grounds(objection.grounds, [], policy, kind, event)
    :objected(was) => after.decision is :objected(objection)
      and objection.date == was.date
      and adds_grounds(objection.grounds, was.grounds, policy, kind, event)
    else => after.decision == before.decision
  }
}

// Every ground is kept, and just those of the event's that are listed are added.
spec fn adds_grounds(
  after: [Name],
  before: [Name],
  policy: Policy,
  kind: Kind,
  event: Event,
) -> Bool {
  :objection(step) = event.action else return false
  every ground: Name {
    after.has(ground)
      == (before.has(ground)
        or (mentions(step.grounds, ground) and policy.procedure(kind).grounds.has(ground)))
  }
}

spec fn counts(policy: Policy, event: Event, request: Request) -> Bool {
  is_proper_objection(policy, request.measure.kind, event)
    and not request.clock.has_run_out(event.date)
}

spec fn blocks(policy: Policy, event: Event, request: Request) -> Bool {
  request.decision is :undecided and counts(policy, event, request)
}

pub spec fn is_pending_after(was_pending: Bool, event: Event) -> Bool {
  if event.action is :application(_) { return true }
  was_pending and event.action is not :application_dropped(_) and not rules_on_consent(event)
}

spec fn urgency_follows(after: Request, before: Request, policy: Policy, event: Event) -> Bool {
  if (is_final(event, :consent_refused) or is_final(event, :not_urgent))
      and before.decision is not :consented(_) {
    return after.urgency is :struck_down
  }

  is_challenged = if before.is_before_tribunal {
    after.urgency is :defended
  } else {
    after.urgency is :challenged(period)
      and policy.calendar.is_period(period, event.date, policy.filing_days)
  }

  // Whether a notice comes in time depends on other events, so `tracks_notice` says that.
  takes_notice = event.action is :urgency(_) and after.urgency is not :unclaimed
  is_disputed = event.action is :dispute(step) and policy.council_on(event.date).adopts(step.vote)
  match before.urgency {
    :unclaimed if takes_notice and before.decision is :objected(_) => is_challenged
    :unclaimed if takes_notice => after.urgency is :unchallenged
    :unchallenged if blocks(policy, event, before) => is_challenged
    :unchallenged if is_disputed and not before.has_consent(event.date) => is_challenged
    :challenged(filing) if event.action is :application(_) and not filing.is_over(event.date) =>
      after.urgency is :defended
    :defended if event.action is :application_dropped(_) => after.urgency is :abandoned
    else => after.urgency == before.urgency
  }
}

// A withdrawal closes a request, and so do its extension and the end of a measure that has consent,
// unless that's on the earlier consent's last day.
pub spec fn closes(event: Event, request: Request, earlier: EarlierConsent?) -> Bool {
  match event.action {
    :request(step) => step.measure == request.measure
    :withdrawal(step) => step.request == request.id
    :end(change) => change.measure == request.measure
      and request.has_consent(event.date)
      and earlier?.until != event.date
    else => false
  }
}

// Closing a request that has consent lifts its measure's bar. Closing any other sets the bar if its
// urgency was challenged or ruled out.
spec fn leaves_bar(request: Request, was_barred: Bool, date: Date) -> Bool {
  not request.has_consent(date)
    and (was_barred or request.urgency is not :unclaimed | :unchallenged)
}

// An event changes a bar only by closing a request.
pub spec fn tracks_bars(
  after: Set<Measure>,
  before: Set<Measure>,
  open: Map<Measure, Request>,
  earlier: Map<Measure, EarlierConsent>,
  event: Event,
) -> Bool {
  every measure: Measure {
    after.has(measure) == match open.get(measure) {
      some(request) if closes(event, request, earlier.get(measure)) =>
        leaves_bar(request, before.has(measure), event.date)
      else => before.has(measure)
    }
  }
}

// An extension makes the open request's consent the earlier one, and the measure's end uses that
// up. No other event changes it.
pub spec fn tracks_earlier(
  after: Map<Measure, EarlierConsent>,
  before: Map<Measure, EarlierConsent>,
  open: Map<Measure, Request>,
  event: Event,
) -> Bool {
  every measure: Measure {
    after.get(measure) == match event.action {
      :request(step) if step.measure == measure and open.get(measure) is some(extended) =>
        consent_of(extended)
      :end(change) if change.measure == measure => none
      else => before.get(measure)
    }
  }
}

pub spec fn consent_of(request: Request) -> EarlierConsent? {
  EarlierConsent { request: request.id, until: try request.until }
}

// An earlier consent is remembered while it lasts, and afterwards while its measure is in force.
pub spec fn remembered(earlier: EarlierConsent?, is_in_force: Bool, day: Date) -> EarlierConsent? {
  if is_in_force or (earlier is some(consent) and day <= consent.until) { earlier } else { none }
}

// The notice period counts from the day after an earlier consent, or else from the measure's start.
pub spec fn is_past_notice(
  policy: Policy,
  earlier: EarlierConsent?,
  since: Date?,
  day: Date,
) -> Bool {
  if earlier is some(consent) {
    return policy.calendar.has_passed(consent.until, policy.notice_days + 1, day)
  }

  since is some(start) and policy.calendar.has_passed(start, policy.notice_days, day)
}

// Only a `start` puts a measure in force, as of its own date, and only an `end` takes it out.
// Starting gives no time to undo it.
pub spec fn tracks_starts(
  after: Map<Measure, InForce>,
  before: Map<Measure, InForce>,
  event: Event,
) -> Bool {
  every measure: Measure {
    match event.action {
      :start(change) if change.measure == measure => after.get(measure)
        == InForce { since: event.date, undo_by: none }
      :end(change) if change.measure == measure => not after.has(measure)
      else => after.get(measure)?.since == before.get(measure)?.since
    }
  }
}

// For a measure that has no permission after this event. Only a ruling that takes permission away
// gives time to undo it, which stops at `until`, and nothing extends that time.
spec fn gets_time_to_undo(
  after: InForce,
  before: InForce,
  was_permitted: Bool,
  until: Date?,
  policy: Policy,
  event: Event,
) -> Bool {
  if not was_permitted { return after.undo_by == before.undo_by }
  if event.action is not :ruling(_) { return after.undo_by is none }
  last_day = after.undo_by else return false
  if until is some(end) and not policy.calendar.has_passed(event.date, policy.undo_days, end) {
    return last_day == end
  }

  policy.calendar.is_period(Period { start: event.date, last_day }, event.date, policy.undo_days)
}

// No open request's term ended before this date.
pub spec fn has_reached(docket: Docket, date: Date) -> Bool {
  every _, request in docket.open { request.covers(date) }
}

// What the days up to this date do to the docket, if they bring no event.
pub spec fn has_waited(after: Docket, before: Docket, date: Date) -> Bool {
  after.today == before.today
    and identical(after.ids, before.ids)
    and every measure: Measure { follows_wait(after, before, measure, date) }
}

// A request whose term is over is closed as if it had been withdrawn on its last day, except that
// any consent becomes the earlier one. The measure doesn't end, and gets no time to be undone.
pub spec fn follows_wait(after: Docket, before: Docket, measure: Measure, date: Date) -> Bool {
  (in_force, earlier) = (before.in_force.get(measure), before.earlier.get(measure))
  if before.open.get(measure) is some(was) and was.until is some(until) and until < date {
    latest = if was.has_consent(until) { consent_of(was) } else { earlier }
    return not after.open.has(measure)
      and after.barred.has(measure) == leaves_bar(was, before.barred.has(measure), until)
      and after.earlier.get(measure) == remembered(latest, in_force is not none, date)
      and after.in_force.get(measure)?.since == in_force?.since
      and after.in_force.get(measure)?.undo_by
        == if was.has_consent(until) { none } else { in_force?.undo_by }
  }

  after.open.get(measure) == before.open.get(measure)
    and after.barred.has(measure) == before.barred.has(measure)
    and after.earlier.get(measure) == remembered(earlier, in_force is not none, date)
    and after.in_force.get(measure) == in_force
}

// What one event does to the docket.
pub spec fn docket_follows(after: Docket, before: Docket, policy: Policy, event: Event) -> Bool {
  is_routed(after.open, before.open, before.earlier, policy, event)
    and tracks_starts(after.in_force, before.in_force, event)
    and tracks_bars(after.barred, before.barred, before.open, before.earlier, event)
    and tracks_earlier(after.earlier, before.earlier, before.open, event)
    and tracks_undoing(after, before, policy, event)
    and tracks_ids(after, before, event)
    and tracks_notice(after, before, policy, event)
}

pub spec fn results_from(docket: Docket, policy: Policy, history: [Event], today: Date) -> Bool {
  any before: Docket {
    has_taken(before, policy, history) and has_waited(docket, before, today)
  }
}

// The docket has taken just these events, each once and in this order, after waiting for its date.
pub spec fn has_taken(docket: Docket, policy: Policy, history: [Event]) -> Bool {
  last = history.last()
    else return docket.open.is_empty()
      and docket.earlier.is_empty()
      and docket.in_force.is_empty()
      and docket.ids.is_empty()
      and docket.barred.is_empty()

  any before: Docket {
    has_taken(before, policy, history[..history.size - 1]) and any waited: Docket {
      has_waited(waited, before, last.date) and docket_follows(docket, waited, policy, last)
    }
  }
}

// A first claim of urgency is ignored exactly when the notice period has passed, there's consent,
// or the measure is barred.
pub spec fn tracks_notice(after: Docket, before: Docket, policy: Policy, event: Event) -> Bool {
  :urgency(notice) = event.action else return true
  every measure, was in before.open {
    if was.id == notice.request and was.urgency is :unclaimed {
      since = before.in_force.get(measure)?.since
      is_late = is_past_notice(policy, before.earlier.get(measure), since, event.date)
      after.open.get(measure) is some(request)
        and (request.urgency is :unclaimed)
          == (is_late or was.has_consent(event.date) or before.barred.has(measure))
    }
  }
}

pub spec fn tracks_undoing(after: Docket, before: Docket, policy: Policy, event: Event) -> Bool {
  every measure, was in before.in_force {
    match after.in_force.get(measure) {
      none => true
      some(in_force) if permits(after, measure, event.date) =>
        in_force.undo_by is none or in_force == was
      some(in_force) => {
        until = before.open.get(measure)?.until
        gets_time_to_undo(in_force, was, permits(before, measure, event.date), until, policy, event)
      }
    }
  }
}

pub spec fn permits(docket: Docket, measure: Measure, date: Date) -> Bool {
  (docket.open.get(measure) is some(request) and request.is_permitted(date))
    or (docket.earlier.get(measure) is some(consent) and date <= consent.until)
}

// No id is used twice, and nothing names an id before its request does.
pub spec fn tracks_ids(after: Docket, before: Docket, event: Event) -> Bool {
  if event.action is :request(step) and before.ids.has(step.request) { return false }

  every id: Name {
    after.ids.has(id) == (before.ids.has(id) or names(event, id))
  }
}
