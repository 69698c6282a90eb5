// The lemmas that `replay` uses.
part of docket

// All that `replay` keeps true from one event to the next. `taken` is the events so far.
spec fn Docket.is_up_to_date(self, policy: Policy, events: [Event], taken: [Event]) -> Bool {
  has_taken(self, policy, taken)
    and (every id: Name { @ids.has(id) == taken.any(event => names(event, id)) })
    and (every measure: Measure { @agrees(policy, taken, measure) })
    and (every measure: Measure { @remembers_contest(policy, taken, measure) })
    and (every measure: Measure { @honours_extended(policy, taken, measure) })
    and @has_evidence(policy, events, @today)
}

// One turn of `replay`'s loop, which waits for the date of `history[at]` and then takes it.
proof fn event_keeps_up_to_date(
  after: Docket,
  waited: Docket,
  before: Docket,
  policy: Policy,
  events: [Event],
  history: [Event],
  at: Size,
) {
  require is_history_of(history, events, before.today), at < history.size
  require before.is_up_to_date(policy, events, history[..at])
  require has_waited(waited, before, history[at].date)
  require docket_follows(after, waited, policy, history[at]), after.today == before.today
  claim after.is_up_to_date(policy, events, history[..at + 1])

  (taken, event, today) = (history[..at], history[at], before.today)
  prove history[..at + 1] == taken + [event]
  prove comes_next(taken, event)

  // Nothing that's dated before this event is still to come, which the evidence relies on.
  is_taken_so_far(history, events, at, today)

  waiting_agrees(waited, before, policy, taken, event.date)
  waiting_keeps_evidence(waited, before, policy, taken, events, event.date, today)
  event_keeps_evidence(after, waited, policy, taken, events, event, today)
  prove every measure: Measure { after.agrees(policy, history[..at + 1], measure) } by {
    event_agrees(after, waited, policy, taken, event, measure)
  }

  prove every measure: Measure { after.honours_extended(policy, history[..at + 1], measure) } by {
    waiting_honours_extended(waited, before, policy, taken, event.date, measure)
    event_honours_extended(after, waited, policy, taken, event, measure)
  }

  prove every measure: Measure { after.remembers_contest(policy, history[..at + 1], measure) } by {
    waiting_keeps_contest(waited, before, policy, taken, event.date, measure)
    event_keeps_contest(after, waited, policy, taken, event, measure)
  }
}

// The end of `replay`, which has taken the whole history and then waits for today.
proof fn last_wait_agrees(
  waited: Docket,
  before: Docket,
  policy: Policy,
  events: [Event],
  history: [Event],
) {
  spec today = waited.today

  require is_history_of(history, events, today), before.is_up_to_date(policy, events, history)
  require has_waited(waited, before, today)

  claim every measure: Measure { waited.agrees_on(policy, history, measure, today) }
  claim every measure: Measure { waited.honours_extended(policy, history, measure) } by {
    waiting_honours_extended(waited, before, policy, history, today, measure)
  }

  claim every measure: Measure { waited.remembers_contest_on(policy, history, measure, today) } by {
    waiting_keeps_contest(waited, before, policy, history, today, measure)
  }

  claim waited.has_evidence(policy, events, today)
  claim every _, request in waited.open { is_borne_out(request, policy, events, today) }

  waiting_agrees(waited, before, policy, history, today)
  waiting_keeps_evidence(waited, before, policy, history, events, today, today)
  prove every measure, request in waited.open { is_borne_out(request, policy, events, today) } by {
    prove waited.open.get(measure) == request
    bears_out(request, policy, history, events, today)
  }
}

spec fn Docket.is_same_for(self, before: Docket, measure: Measure) -> Bool {
  @open.get(measure) == before.open.get(measure)
    and @barred.has(measure) == before.barred.has(measure)
    and @earlier.get(measure) == before.earlier.get(measure)
    and @in_force.get(measure) == before.in_force.get(measure)
}

// The diary has every day after which waiting would change something for this measure.
spec fn Docket.is_in_diary(self, term_ends: Diary, measure: Measure) -> Bool {
  if @open.get(measure)?.until is some(until) and not term_ends.has(until, measure) { return false }
  consent = @earlier.get(measure) else return true
  @in_force.has(measure) or term_ends.has(consent.until, measure)
}

// The docket has what the history says of this measure, at the time of its last event.
spec fn Docket.agrees(self, policy: Policy, history: [Event], measure: Measure) -> Bool {
  entry_agrees(@open.get(measure), open_id(policy, history, measure), policy, history, measure)
    and @earlier.get(measure) == earlier_consent(policy, history, measure)
    and @in_force.get(measure)?.since == in_force_since(history, measure)
}

// The same on a day that may be later.
spec fn Docket.agrees_on(
  self,
  policy: Policy,
  history: [Event],
  measure: Measure,
  day: Date,
) -> Bool {
  entry_agrees(@open.get(measure), open_on(policy, history, measure, day), policy, history, measure)
    and @earlier.get(measure) == earlier_on(policy, history, measure, day)
    and @in_force.get(measure)?.since == in_force_since(history, measure)
}

proof fn waiting_agrees(
  waited: Docket,
  before: Docket,
  policy: Policy,
  history: [Event],
  day: Date,
) {
  require has_waited(waited, before, day)
  require every measure: Measure { before.agrees(policy, history, measure) }
  claim every measure: Measure { waited.agrees_on(policy, history, measure, day) } by {
    if before.open.get(measure) is some(was) and was.until is some(until) {
      consent_agrees(was, policy, steps_of(history, was.id), until)
    }
  }
}

proof fn event_agrees(
  after: Docket,
  waited: Docket,
  policy: Policy,
  history: [Event],
  event: Event,
  measure: Measure,
) {
  require waited.agrees_on(policy, history, measure, event.date),
    docket_follows(after, waited, policy, event)
  require comes_next(history, event)
  claim after.agrees(policy, history + [event], measure)

  measure_keeps_up(after.open, waited.open, waited.earlier, policy, history, event, measure)
  if waited.open.get(measure) is some(was) {
    consent_agrees(was, policy, steps_of(history, was.id), event.date)
  }
}

proof fn verdicts_agree(docket: Docket, policy: Policy, history: [Event]) {
  require every measure: Measure { docket.agrees_on(policy, history, measure, docket.today) }
  claim every measure: Measure {
    (docket.finding(measure).verdict is :allowed)
      == is_allowed(policy, history, measure, docket.today)
  } by {
    if docket.open.get(measure) is some(request) {
      consent_agrees(request, policy, steps_of(history, request.id), docket.today)
    }
  }
}

spec fn Docket.has_evidence(self, policy: Policy, events: [Event], today: Date) -> Bool {
  every measure: Measure {
    if @earlier.get(measure) is some(consent) { was_given(consent, policy, events, measure, today) }
  }
}

proof fn verdicts_are_borne_out(docket: Docket, policy: Policy, events: [Event]) {
  require docket.has_evidence(policy, events, docket.today), has_reached(docket, docket.today)
  require every _, request in docket.open { is_borne_out(request, policy, events, docket.today) }
  claim every _, request in docket.open {
    shows_cover(
      file_of(events, request.id, docket.today),
      request.id,
      request.measure,
      docket.today,
    )
  }

  claim every measure: Measure {
    if docket.finding(measure).verdict is :allowed {
      any id: Name {
        file = file_of(events, id, docket.today)
        shows_consent(policy, file, id, measure, docket.today)
          and shows_cover(file, id, measure, docket.today)
      }
    }
  }
}

proof fn waiting_keeps_evidence(
  waited: Docket,
  before: Docket,
  policy: Policy,
  history: [Event],
  events: [Event],
  day: Date,
  today: Date,
) {
  require before.has_evidence(policy, events, today), has_waited(waited, before, day)
  require every measure: Measure { before.agrees(policy, history, measure) }
  require is_taken_by(history, events, day), day <= today
  claim waited.has_evidence(policy, events, today)

  prove every measure: Measure {
    if waited.earlier.get(measure) is some(consent) and before.earlier.get(measure) != consent {
      was_given(consent, policy, events, measure, today)
    }
  } by {
    if before.open.get(measure) is some(was) and consent_of(was) is some(run_out) {
      closed_consent_was_given(was, run_out, policy, history, events, day, today)
    }
  }
}

proof fn event_keeps_evidence(
  after: Docket,
  waited: Docket,
  policy: Policy,
  history: [Event],
  events: [Event],
  event: Event,
  today: Date,
) {
  require waited.has_evidence(policy, events, today), docket_follows(after, waited, policy, event)
  require every measure: Measure { waited.agrees_on(policy, history, measure, event.date) }
  require is_taken_by(history, events, event.date), event.date <= today
  claim after.has_evidence(policy, events, today)

  if event.action is :request(step)
      and waited.open.get(step.measure) is some(was)
      and consent_of(was) is some(consent) {
    closed_consent_was_given(was, consent, policy, history, events, event.date, today)
  }
}

// The earlier consent reaches today just when some extended consent does.
spec fn Docket.honours_extended(self, policy: Policy, history: [Event], measure: Measure) -> Bool {
  has_extended_consent(policy, history, measure, @today)
    == (@earlier.get(measure) is some(consent) and @today <= consent.until)
}

proof fn waiting_honours_extended(
  waited: Docket,
  before: Docket,
  policy: Policy,
  history: [Event],
  day: Date,
  measure: Measure,
) {
  require before.honours_extended(policy, history, measure)
  require has_waited(waited, before, day), day <= before.today
  claim waited.honours_extended(policy, history, measure)
}

proof fn event_honours_extended(
  after: Docket,
  waited: Docket,
  policy: Policy,
  history: [Event],
  event: Event,
  measure: Measure,
) {
  require waited.honours_extended(policy, history, measure), after.today == waited.today
  require waited.agrees_on(policy, history, measure, event.date),
    docket_follows(after, waited, policy, event)
  claim after.honours_extended(policy, history + [event], measure)

  if waited.open.get(measure) is some(was) {
    consent_agrees(was, policy, steps_of(history, was.id), event.date)
  }
}

// A claim that was in time is on record unless it was barred or came after consent. Urgency that
// was contested either still shows it, or is barred.
spec fn Docket.shows_contest(
  self,
  measure: Measure,
  contested: Name?,
  was_claimed: Bool,
  day: Date,
) -> Bool {
  if @barred.has(measure) { return true }

  request = @open.get(measure) else return contested is none
  if request.covers(day) and request.has_consent(day) { return true }
  (contested is none or (contested == request.id and request.urgency.is_contested()))
    and (request.urgency is not :unclaimed or not was_claimed)
}

spec fn Docket.remembers_contest(self, policy: Policy, history: [Event], measure: Measure) -> Bool {
  last = history.last() else return not @open.has(measure)
  contested = contested_under(policy, history, measure)
  @shows_contest(measure, contested, is_claimed(policy, history, measure), last.date)
}

// The same on a day that may be later.
spec fn Docket.remembers_contest_on(
  self,
  policy: Policy,
  history: [Event],
  measure: Measure,
  day: Date,
) -> Bool {
  if run_out_by(policy, history, measure, day) is not none { return not @open.has(measure) }
  contested = contested_under(policy, history, measure)
  @shows_contest(measure, contested, is_claimed(policy, history, measure), day)
}

proof fn waiting_keeps_contest(
  waited: Docket,
  before: Docket,
  policy: Policy,
  history: [Event],
  day: Date,
  measure: Measure,
) {
  require before.remembers_contest(policy, history, measure),
    before.agrees(policy, history, measure)
  require follows_wait(waited, before, measure, day), every event in history { event.date <= day }
  claim waited.remembers_contest_on(policy, history, measure, day)

  was = before.open.get(measure) else return
  last = history.last() else return
  prove last.date <= day
  if was.until is some(until) {
    consent_agrees(was, policy, steps_of(history, was.id), until)
  }
}

proof fn event_keeps_contest(
  after: Docket,
  waited: Docket,
  policy: Policy,
  history: [Event],
  event: Event,
  measure: Measure,
) {
  require waited.remembers_contest_on(policy, history, measure, event.date),
    docket_follows(after, waited, policy, event)
  require waited.agrees_on(policy, history, measure, event.date)
  require after.agrees(policy, history + [event], measure)
  require comes_next(history, event)
  claim after.remembers_contest(policy, history + [event], measure)

  if event.action is :request(step) and step.measure == measure {
    if waited.open.get(measure) is some(was) {
      consent_agrees(was, policy, steps_of(history, was.id), event.date)
    }
  } else if waited.open.get(measure) is some(was) {
    consent_agrees(was, policy, steps_of(history, was.id), event.date)
    if after.open.get(measure) is some(request) {
      prove if was.has_consent(event.date) {
        request.has_consent(event.date) or request.urgency is :struck_down
      }

      prove if request.urgency is :unclaimed { was.urgency is :unclaimed }
      prove if request.urgency is :unclaimed
          and not request.has_consent(event.date)
          and not waited.barred.has(measure) {
        not is_claimed(policy, history, measure)
      }

      prove if request.urgency is :unclaimed
          and not request.has_consent(event.date)
          and not waited.barred.has(measure) {
        not is_claimed(policy, history + [event], measure)
      }
    }
  }
}
