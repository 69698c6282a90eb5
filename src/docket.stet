// The library's entry point, which replays a journal and answers for each measure.
import time { Date }
import ./calendar { PastCalendar }
import ./journal { Action, Event, Submission }
import ./policy { Measure, Name, Policy, Vote }
import ./remark { Remark }
import ./request { Request }

// A mistake in the journal. Skipping such an event could lose an objection, so the replay stops.
pub table Mistake   | text: Str {
  unknown_request   | "no request with this id has been made by then"
  reused_id         | "another request already has this id"
  already_requested | "a request for this measure is still open"
  too_many_present  | "more members were present than the council has seats"
  past_calendar     | "a period would end after 9999-12-31"
}

// `index` is the event's position in the list that was given to `replay`.
pub data BadEvent { index: Size, mistake: Mistake }

pub data Note { event: Event, remark: Remark }

// How things stand at the end of `today`.
pub type Docket {
  pub readonly today: Date,
  pub readonly open: Map<Measure, Request> = Map(),
  pub readonly notes: List<Note> = [],
  pub readonly later_events: Size,  // How many events are dated after today, and so left out.
  ids: Map<Name, Measure> = Map(),  // Closed requests stay here, so that no id is used twice.
}
  // A request is only ever found under the measure that it submitted.
  claim every measure, request in @open { request.measure == measure }

// Events are taken by date, and those of one day in the order given.
pub fn replay(policy: Policy, events: [Event], today: Date) -> Docket {
  var due = List<Size>()
  for index, event in events {
    if event.date <= today { due.push(index) }
  }

  due.sort_by(index => events[index].date)

  var docket = Docket { today, later_events: events.size - due.size }
  for index in due {
    docket.record(policy, events[index]) catch e {
      fail match e {
        Mistake(mistake) => BadEvent { index, mistake }
        PastCalendar(_) => BadEvent { index, mistake: :past_calendar }
      }
    }
  }

  docket
}

type Closed {}

fn Docket.record(edit self, policy: Policy, event: Event) {
  outcome = @apply(policy, event.date, event.action) catch Closed(_) { Remark.closed }
  if outcome is some(remark) { @notes.push(Note { event, remark }) }
}

fn Docket.apply(edit self, policy: Policy, date: Date, action: Action) -> Remark? {
  match action {
    :request(step) => @submit(policy, date, step)
    :disclosure(step) => @request(step.request).disclose(policy, date, step.items)
    :question(step) => @request(step.request).question(date, step.item)
    :objection(step) => {
      check_attendance(policy, step.vote)
      @request(step.request).object(policy, date, step.vote, step.grounds)
    }
    :consent(step) => {
      check_attendance(policy, step.vote)
      @request(step.request).consent(policy, date, step.vote)
    }
    :withdrawal(step) => @withdraw(step.request)
  }
}

fn check_attendance(policy: Policy, vote: Vote) {
  if vote.present > policy.council.seats { fail Mistake.too_many_present }
}

// A step that names a closed request never reaches a later request for the same measure.
fn Docket.request(self, id: Name) -> edit Request fails Mistake | Closed {
  measure = @ids.get(id) else fail Mistake.unknown_request
  edit request = @open.get(measure) else fail Closed {}
  if request.id != id { fail Closed {} }
  request
}

fn Docket.submit(edit self, policy: Policy, date: Date, step: Submission) -> Remark? {
  if @ids.has(step.request) { fail Mistake.reused_id }
  if @open.has(step.measure) { fail Mistake.already_requested }

  @open[step.measure] = Request.new(policy, date, step.request, step.measure, step.enclosed)
  @ids[step.request] = step.measure
  none
}

fn Docket.withdraw(edit self, id: Name) -> Remark? {
  measure = @request(id).measure
  _ = @open.swap_remove(measure)
  none
}

pub fn Docket.may_go_ahead(self, measure: Measure) -> Bool {
  // Consent covers exactly what was submitted.
  claim result == any _, request in @open {
    request.measure.kind == measure.kind
      and request.measure.person == measure.person
      and request.measure.post == measure.post
      and request.measure.grade == measure.grade
      and request.has_consent(@today)
  }

  @open.get(measure) is some(request) and request.has_consent(@today)
}
