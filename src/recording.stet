// What each event of the journal does to the docket.
part of docket

// A mistake in the journal. Skipping such an event could lose an objection, so the replay stops.
pub table Mistake   | text: Str {
  unknown_request   | "no request with this id has been made by then"
  reused_id         | "another request already has this id"
  term_already_over | "the term ends before the request's date"
  already_requested | "a request for this measure is still open"
  extends_nothing   | "an extension must end later than the consent it extends"
  too_many_present  | "more members were present than the council has seats"
  past_calendar     | "a period would end after 9999-12-31"
  already_in_force  | "this measure has already started"
  not_in_force      | "this measure isn't in force"
  no_application    | "no application about this request is before the tribunal"
}

// The event names a request that has been closed, which is remarked on but is no mistake.
type Closed {}

fn Docket.record(edit self, policy: Policy, event: Event) {
  proved require has_reached(self, event.date)
  claim if succeeds { docket_follows(self, old self, policy, event) }

  outcome = @apply(policy, event) catch Closed(_) { Remark.closed }
  if outcome is some(remark) { @notes.push(Note { event, remark }) }
}

fn Docket.apply(edit self, policy: Policy, event: Event) -> Remark? {
  proved require has_reached(self, event.date)
  claim if succeeds or fails Closed(_) { is_routed(@open, old @open, old @earlier, policy, event) }
  claim if succeeds or fails Closed(_) { tracks_starts(@in_force, old @in_force, event) }
  claim if succeeds or fails Closed(_) {
    tracks_bars(@barred, old @barred, old @open, old @earlier, event)
  }

  claim if succeeds or fails Closed(_) { tracks_earlier(@earlier, old @earlier, old @open, event) }
  claim if succeeds or fails Closed(_) { tracks_undoing(self, old self, policy, event) }
  claim if succeeds or fails Closed(_) { tracks_ids(self, old self, event) }
  claim if succeeds or fails Closed(_) { tracks_notice(self, old self, policy, event) }

  date = event.date
  match event.action {
    :request(step) => @submit(policy, date, step)
    :disclosure(step) => @request(step.request).disclose(policy, date, step.items)
    :question(step) => @request(step.request).question(policy, date, step.item)
    :objection(step) => {
      check_attendance(policy, date, step.vote)
      @request(step.request).object(policy, date, step.vote, step.grounds)
    }
    :consent(step) => {
      check_attendance(policy, date, step.vote)
      @request(step.request).consent(policy, date, step.vote)
    }
    :urgency(step) => @claim_urgency(policy, date, step.request)
    :dispute(step) => {
      check_attendance(policy, date, step.vote)
      @request(step.request).dispute(policy, date, step.vote)
    }
    :application(step) => @request(step.request).apply_to_tribunal(date)
    :application_dropped(step) => {
      check_application(@request(step.request))
      @request(step.request).drop_application()
    }
    :ruling(step) => @rule(policy, date, step)
    :withdrawal(step) => @withdraw(date, step.request)
    :start(change) => @start(date, change.measure)
    :end(change) => @end(date, change.measure)
  }
}

fn check_attendance(policy: Policy, date: Date, vote: Vote) {
  if vote.present > policy.council_on(date).seats { fail Mistake.too_many_present }
}

fn check_application(request: Request) {
  if not request.is_before_tribunal { fail Mistake.no_application }
}

// A step that names a closed request never reaches a later request for the same measure.
fn Docket.request(self, id: Name) -> edit Request fails Mistake | Closed {
  measure = @ids.get(id) else fail Mistake.unknown_request
  edit request = @open.get(measure) else fail Closed {}
  if request.id != id { fail Closed {} }
  request
}

fn Docket.submit(edit self, policy: Policy, date: Date, step: Submission) -> Remark? {
  proved require has_reached(self, date)
  claim if succeeds {
    docket_follows(self, old self, policy, Event { date, action: :request(step) })
  }

  if @ids.has(step.request) { fail Mistake.reused_id }
  if step.until is some(until) and until < date { fail Mistake.term_already_over }
  if @open.get(step.measure) is some(open) {
    if not open.can_be_extended(date) { fail Mistake.already_requested }
    @retire(step.measure, date)
  }

  if step.until is some(until) and @has_earlier_consent(step.measure, until) {
    fail Mistake.extends_nothing
  }

  @open[step.measure] =
    Request.new(policy, date, step.request, step.measure, step.enclosed, step.until)
  @ids[step.request] = step.measure
  none
}

// Urgency can't be claimed as an afterthought for a measure that has long been in force.
fn Docket.claim_urgency(edit self, policy: Policy, date: Date, id: Name) -> Remark? {
  claim if succeeds or fails Closed(_) {
    every reason: Name {
      docket_follows(self, old self, policy, Event {
        date,
        action: :urgency(Notice { request: id, reason }),
      })
    }
  }

  measure = @request(id).measure
  if @notice_is_over(policy, measure, date) { return :late_notice }

  is_barred = @barred.has(measure)
  @request(id).claim_urgency(policy, date, is_barred)
}

fn Docket.notice_is_over(self, policy: Policy, measure: Measure, date: Date) -> Bool {
  claim if succeeds {
    result == is_past_notice(policy, @earlier.get(measure), @in_force.get(measure)?.since, date)
  }

  start = @notice_start(measure, date) else return false
  policy.calendar.period(start, policy.notice_days).is_over(date)
}

// The day from which the notice period counts, if that has come by this date.
fn Docket.notice_start(self, measure: Measure, date: Date) -> Date? {
  earlier = @earlier.get(measure) else return @in_force.get(measure)?.since
  if earlier.lasts(date) { none } else { earlier.until.plus_days(1) }
}

// Only an employer who was acting with permission gets time to undo the measure, and never beyond
// the request's term. There's nothing to undo yet while an earlier consent lasts.
fn Docket.rule(edit self, policy: Policy, date: Date, ruling: Ruling) -> Remark? {
  proved require has_reached(self, date)
  claim if succeeds or fails Closed(_) {
    docket_follows(self, old self, policy, Event { date, action: :ruling(ruling) })
  }

  edit request = @request(ruling.request)

  // One judgment may decide both points, and its ruling on consent has ended the application.
  completes_judgment = ruling.final and ruling.outcome is :not_urgent and request.ruled_on == date
  if not completes_judgment { check_application(request) }
  if not ruling.final { return :not_final }

  earlier = @earlier.get(request.measure)
  was_permitted = permission_on(date, request, earlier) is not none
  remark = request.rule(date, ruling.outcome)
  is_permitted = permission_on(date, request, earlier) is not none
  if was_permitted and not is_permitted and edit @in_force.get(request.measure) is some(in_force) {
    last_day = policy.calendar.period(date, policy.undo_days).last_day
    in_force.undo_by = if request.until is some(end) and end < last_day { end } else { last_day }
  }

  remark
}

fn Docket.withdraw(edit self, date: Date, id: Name) -> Remark? {
  _ = @close(@request(id).measure, date)
  none
}

// Closes the open request, and keeps any consent that it has as the measure's earlier consent.
fn Docket.retire(edit self, measure: Measure, date: Date) {
  request = @close(measure, date)
  if request.until is some(until) and request.has_consent(date) {
    @earlier[measure] = EarlierConsent { request: request.id, until }
  }
}

// Closing a request that has consent lifts its measure's bar on urgency. Closing any other sets the
// bar if its urgency was contested.
fn Docket.close(edit self, measure: Measure, date: Date) -> Request {
  request = @open.swap_remove(measure) else panic("only an open request is closed")
  if request.has_consent(date) {
    // A ruling's time to undo a measure is spent once the measure has been permitted again.
    if edit @in_force.get(measure) is some(in_force) { in_force.undo_by = none }
    _ = @barred.swap_remove(measure)
  } else if request.urgency.is_contested() {
    @barred.add(measure)
  }

  request
}

fn Docket.start(edit self, date: Date, measure: Measure) -> Remark? {
  claim if succeeds {
    @in_force.get(measure) == InForce { since: date, undo_by: none }
  }

  if @in_force.has(measure) { fail Mistake.already_in_force }

  @in_force[measure] = InForce { since: date }
  if @has_permission(measure, date) { none } else { :without_permission }
}

// A consent is used up when its measure ends, and so is an earlier one. A request that has none yet
// stays open, so that an employer who started too soon can undo the measure and wait. An end on the
// earlier consent's last day only ends that term, and leaves the open request alone.
fn Docket.end(edit self, date: Date, measure: Measure) -> Remark? {
  // Ending a term on its last day costs the employer no permission for any later day.
  claim if (old @earlier).get(measure)?.until == date {
    every later: Date {
      if date < later {
        permits(self, measure, later) == permits(old self, measure, later)
      }
    }
  }

  _ = @in_force.swap_remove(measure) else fail Mistake.not_in_force
  earlier = @earlier.swap_remove(measure)
  if earlier?.until == date { return none }

  if @open.get(measure) is some(request) and request.has_consent(date) { _ = @close(measure, date) }

  none
}
