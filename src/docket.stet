// The library's entry point, which replays a journal and answers for each measure.
import time { Date }
import ./calendar { PastCalendar }
import ./contest { contested_under, is_claimed }
import ./diary { Diary }
import ./duties { Task, tasks_for }
import ./effects {
  consent_of, docket_follows, follows_wait, has_reached, has_taken, has_waited, is_routed, names,
  permits, results_from, tracks_bars, tracks_earlier, tracks_ids, tracks_notice, tracks_starts,
  tracks_undoing,
}
import ./evidence {
  bears_out, closed_consent_was_given, file_of, is_borne_out, is_history_of, is_taken_by,
  is_taken_so_far, shows_consent, shows_cover, was_given,
}
import ./finding { EarlierConsent, Finding, InForce }
import ./history {
  all_agree, comes_next, consent_agrees, earlier_consent, earlier_on, entry_agrees,
  has_extended_consent, in_force_since, is_allowed, may_be_urgent, measure_keeps_up, open_id,
  open_on, run_out_by, steps_of,
}
import ./journal { Event, Notice, Ruling, Submission }
import ./lapse { Lapse, Watch }
import ./permission { permission_on }
import ./policy { Measure, Name, Policy, Vote }
import ./remark { Remark }
import ./request { Request }

part due, recording, proofs/docket

// `index` is the event's position in the list that was given to `replay`.
pub data BadEvent { index: Size, mistake: Mistake }

pub data Note { event: Event, remark: Remark }

// How things stand at the end of `today`.
pub type Docket {
  pub readonly today: Date,
  pub readonly open: Map<Measure, Request> = Map(),
  pub readonly earlier: Map<Measure, EarlierConsent> = Map(),
  pub readonly in_force: Map<Measure, InForce> = Map(),
  pub readonly notes: List<Note> = [],
  pub readonly lapses: List<Lapse> = [],  // By date, and then in the order of the findings.
  pub readonly later_events: Size,        // How many events are dated after today, and so left out.
  // Closed requests stay here, so that no id is used twice.
  internal readonly ids: Map<Name, Measure> = Map(),
  // Measures whose urgency was challenged or ruled out under a request that's been closed. One
  // stays here until a request with consent is closed, as a claim can't count before then anyway.
  internal readonly barred: Set<Measure> = Set(),
}
  // A request is only ever found under the measure that it submitted.
  claim every measure, request in @open { request.measure == measure }
  // Its id leads to it, so no two open requests share one.
  claim every measure, request in @open { @ids.get(request.id) == measure }
  // A request outlasts the earlier consent, so replacing that consent with its own loses no day.
  claim every measure, request in @open {
    if @earlier.get(measure) is some(consent) and request.until is some(until) {
      consent.until < until
    }
  }

  // A barred measure is never urgent.
  claim every measure, request in @open {
    if @barred.has(measure) { request.urgency is :unclaimed | :struck_down }
  }

  // Nor is one that has time to be undone, so urgency that lapses leaves no such time.
  claim every measure: Measure {
    if @in_force.get(measure) is some(in_force) and in_force.undo_by is not none {
      @barred.has(measure)
        or (@open.get(measure) is some(request) and request.urgency is :struck_down)
    }
  }

// The positions of the events up to today. They're taken by date, and those of one day in the order
// given.
fn due_in_order(events: [Event], today: Date) -> List<Size> {
  claim every index in result { index < events.size }
  claim every index, event in events { result.has(index) == (event.date <= today) }
  claim every later in 0..result.size {
    every earlier in 0..later {
      (first, second) = (result[earlier], result[later])
      events[first].date < events[second].date
        or (events[first].date == events[second].date and first < second)
    }
  }

  var due = List<Size>()
  for index, event in events {
    invariant every later in 0..due.size {
      every earlier in 0..later { due[earlier] < due[later] }
    }

    if event.date <= today { due.push(index) }
  }

  due.sort_by(index => events[index].date)
  due
}

pub fn replay(policy: Policy, events: [Event], today: Date) -> Docket {
  spec history = due_in_order(events, today).map(index => events[index])
  claim if succeeds {
    result.today == today and results_from(result, policy, history, today)
  }

  // The right requests are open, and each is what the events that name it make it.
  claim if succeeds { all_agree(result.open, policy, history, today) }
  claim if succeeds {
    every measure: Measure {
      result.earlier.get(measure) == earlier_on(policy, history, measure, today)
    }
  }

  claim if succeeds {
    every measure: Measure {
      (result.finding(measure).verdict is :allowed) == is_allowed(policy, history, measure, today)
    }
  }

  claim if succeeds {
    every measure: Measure {
      if result.finding(measure).verdict is :provisional {
        open_on(policy, history, measure, today) is some(id)
          and may_be_urgent(steps_of(history, id))
      }
    }
  }

  // Until there's consent, no later request gets back urgency that was challenged or ruled out.
  claim if succeeds {
    every measure: Measure {
      if result.finding(measure).verdict is :provisional
          and contested_under(policy, history, measure) is some(id) {
        open_on(policy, history, measure, today) == id
      }
    }
  }

  claim if succeeds {
    every measure: Measure {
      result.in_force.get(measure)?.since == in_force_since(history, measure)
    }
  }

  claim if succeeds { has_reached(result, today) }

  // No period, objection or consent is made up, or borrowed from another request or measure.
  claim if succeeds {
    every _, request in result.open { is_borne_out(request, policy, events, today) }
  }

  claim if succeeds {
    every measure: Measure {
      if result.finding(measure).verdict is :allowed {
        any id: Name {
          file = file_of(events, id, today)
          shows_consent(policy, file, id, measure, today) and shows_cover(file, id, measure, today)
        }
      }
    }
  }

  // Like consent, urgency permits nothing after the last day of its own request.
  claim if succeeds {
    every measure: Measure {
      if result.finding(measure).verdict is :provisional {
        open_on(policy, history, measure, today) is some(id)
          and shows_cover(file_of(events, id, today), id, measure, today)
      }
    }
  }

  // Nothing that happens to an extension takes away or lengthens the earlier consent.
  claim if succeeds {
    every measure: Measure {
      has_consent = result.open.get(measure) is some(request) and request.has_consent(today)
      (result.finding(measure).verdict is :allowed)
        == (has_consent or has_extended_consent(policy, history, measure, today))
    }
  }

  due = due_in_order(events, today)
  prove is_history_of(history, events, today)
  var docket = Docket { today, later_events: events.size - due.size }
  var term_ends = Diary(), watch = Watch()
  for at, index in due {
    invariant docket.today == today
    invariant has_taken(docket, policy, history[..at])
    invariant every id: Name {
      docket.ids.has(id) == history[..at].any(event => names(event, id))
    }

    invariant every measure: Measure { docket.is_in_diary(term_ends, measure) }
    invariant every measure: Measure { docket.agrees(policy, history[..at], measure) }
    invariant every measure: Measure { docket.remembers_contest(policy, history[..at], measure) }
    invariant docket.has_evidence(policy, events, today)
    invariant every measure: Measure { docket.honours_extended(policy, history[..at], measure) }

    event = events[index]
    if event.date.plus_days(-1) is some(eve) { watch.look_through(docket, eve) }
    spec before = docket
    docket.end_terms(edit term_ends, event.date)
    spec waited = docket
    docket.record(policy, event) catch e {
      fail match e {
        Mistake(mistake) => BadEvent { index, mistake }
        PastCalendar(_) => BadEvent { index, mistake: :past_calendar }
      }
    }

    enter_term(edit term_ends, event)
    watch.observe(docket, event)

    prove history[..at + 1] == history[..at] + [event]
    prove comes_next(history[..at], event)
    prove is_taken_by(history[..at], events, event.date) by {
      is_taken_so_far(history, events, at, today)
    }

    proof takes_one_more(docket, waited, before, policy, history[..at], event)
    proof waiting_agrees(waited, before, policy, history[..at], event.date)
    proof waiting_keeps_evidence(waited, before, policy, history[..at], events, event.date, today)
    proof event_keeps_evidence(docket, waited, policy, history[..at], events, event, today)
    prove every measure: Measure { docket.agrees(policy, history[..at + 1], measure) } by {
      event_agrees(docket, waited, policy, history[..at], event, measure)
    }

    prove every measure: Measure {
      docket.honours_extended(policy, history[..at + 1], measure)
    } by {
      waiting_honours_extended(waited, before, policy, history[..at], event.date, measure)
      event_honours_extended(docket, waited, policy, history[..at], event, measure)
    }

    prove every measure: Measure {
      docket.remembers_contest(policy, history[..at + 1], measure)
    } by {
      event_agrees(docket, waited, policy, history[..at], event, measure)
      waiting_keeps_contest(waited, before, policy, history[..at], event.date, measure)
      event_keeps_contest(docket, waited, policy, history[..at], event, measure)
    }
  }

  prove history[..due.size] == history
  watch.look_through(docket, today)
  spec before = docket
  docket.end_terms(edit term_ends, today)
  docket.lapses = watch.lapses

  proof waiting_agrees(docket, before, policy, history, today)
  proof waiting_keeps_evidence(docket, before, policy, history, events, today, today)
  prove every measure, request in docket.open { is_borne_out(request, policy, events, today) } by {
    prove docket.open.get(measure) == request
    bears_out(request, policy, history, events, today)
  }

  prove every measure: Measure { docket.honours_extended(policy, history, measure) } by {
    waiting_honours_extended(docket, before, policy, history, today, measure)
  }

  proof verdicts_agree(docket, policy, history)
  proof verdicts_are_borne_out(docket, policy, events)
  docket
}

// Enters the last day of a request. The entry stays even if the request is closed early.
fn enter_term(edit term_ends: Diary, event: Event) {
  claim if event.action is :request(step) and step.until is some(until) {
    term_ends.has(until, step.measure)
  }

  claim every day: Date {
    every measure: Measure {
      if (old term_ends).has(day, measure) { term_ends.has(day, measure) }
    }
  }

  if event.action is :request(step) and step.until is some(until) {
    term_ends.add(until, step.measure)
  }
}

// Removes and returns the measures that have a term which ends before this date.
fn take_ended(edit term_ends: Diary, date: Date) -> List<Measure> {
  claim every until: Date {
    every measure: Measure {
      if (old term_ends).has(until, measure) {
        if until < date { result.has(measure) } else { term_ends.has(until, measure) }
      }
    }
  }

  var ended = List<Measure>()
  eve = date.plus_days(-1) else return ended
  loop {
    invariant every until: Date {
      every measure: Measure {
        if (old term_ends).has(until, measure) {
          term_ends.has(until, measure) or (until < date and ended.has(measure))
        }
      }
    }

    (_, measures) = term_ends.take_first_by(eve) else return ended
    ended.append(measures)
  }
}

// Moves on to this date, past the end of every term before it.
fn Docket.end_terms(edit self, edit term_ends: Diary, date: Date) {
  proved require every measure: Measure { @is_in_diary(term_ends, measure) }
  claim every measure: Measure { @is_in_diary(term_ends, measure) }
  claim has_waited(self, old self, date)

  ended = take_ended(edit term_ends, date)
  for at, measure in ended {
    invariant every other: Measure {
      if ended[..at].has(other) {
        follows_wait(self, old self, other, date)
      } else {
        @is_same_for(old self, other)
      }
    }

    @end_term(measure, date)
  }
}

// A request is closed as of its last day, so silence that would become consent later never does.
fn Docket.end_term(edit self, measure: Measure, date: Date) {
  claim @today == old @today and identical(@ids, old @ids)
  claim follows_wait(self, old self, measure, date)
  claim every other: Measure { other == measure or @is_same_for(old self, other) }

  if @open.get(measure)?.until is some(until) and until < date { @retire(measure, until) }
  if not @has_earlier_consent(measure, date) and not @in_force.has(measure) {
    _ = @earlier.swap_remove(measure)
  }
}

fn Docket.has_earlier_consent(self, measure: Measure, date: Date) -> Bool {
  @earlier.get(measure) is some(earlier) and earlier.lasts(date)
}

fn Docket.has_permission(self, measure: Measure, date: Date) -> Bool {
  claim result == permits(self, measure, date)

  permission_on(date, @open.get(measure), @earlier.get(measure)) is not none
}

// The verdict at the end of this day, if no event comes before then.
internal fn Docket.must_undo(self, measure: Measure, date: Date) -> Bool {
  claim result == (@in_force.has(measure) and not permits(self, measure, date))

  @in_force.has(measure) and not @has_permission(measure, date)
}

// Answers for any measure, even one that the journal never mentions.
pub fn Docket.finding(self, measure: Measure) -> Finding {
  claim result.measure == measure
  claim result.request == @open.get(measure) and result.earlier == @earlier.get(measure)
  claim result.in_force?.since == @in_force.get(measure)?.since
  claim if result.verdict is :must_undo {
    @in_force.get(measure) is some(in_force)
      and result.in_force == in_force
      and result.next.first() == Task { duty: :undo, by: in_force.undo_by }
  }

  // Consent covers exactly what was submitted.
  spec earlier_lasts = @earlier.get(measure) is some(consent) and @today <= consent.until
  claim (result.verdict is :allowed)
    == (earlier_lasts or any _, request in @open {
      request.measure.kind == measure.kind
        and request.measure.person == measure.person
        and request.measure.post == measure.post
        and request.measure.grade == measure.grade
        and request.covers(@today)
        and request.has_consent(@today)
    })

  // So does urgency.
  claim (result.verdict is :allowed | :provisional)
    == (earlier_lasts
      or any _, request in @open { request.measure == measure and request.is_permitted(@today) })

  // What's in force without permission has to be undone.
  claim (result.verdict is :must_undo)
    == (@in_force.has(measure) and result.verdict is not :allowed | :provisional)

  // Somebody acts next on every known measure that has no consent.
  claim if result.verdict is not :allowed
      and (@open.has(measure) or @in_force.has(measure))
      and has_reached(self, @today) {
    not result.next.is_empty()
  }

  claim if @open.get(measure) is some(request) {
    every task in tasks_for(request, @today) { result.next.has(task) }
  }

  claim if result.next.any(task => task.duty is :go_ahead) { result.verdict is :allowed }

  // An employer is shown the day after which a measure that's in force loses its permission.
  spec last_day = if @open.get(measure) is some(request) and request.is_permitted(@today) {
    request.until
  } else {
    @earlier.get(measure)?.until
  }

  claim if @in_force.has(measure) and result.verdict is not :must_undo and last_day is not none {
    result.next.last() == Task { duty: :end, by: last_day }
  } else {
    result.next.all(task => task.duty is not :end)
  }

  Finding.new(measure, @open.get(measure), @earlier.get(measure), @in_force.get(measure), @today)
}

// One finding for each measure that's requested, in force or has an earlier consent, in order of
// person.
pub fn Docket.findings(self) -> List<Finding> {
  claim every measure, _ in @in_force { result.any(finding => finding.measure == measure) }
  claim every measure, _ in @open { result.any(finding => finding.measure == measure) }
  claim every measure, _ in @earlier { result.any(finding => finding.measure == measure) }
  claim every finding in result { finding == @finding(finding.measure) }
  claim every finding in result {
    @open.has(finding.measure) or @in_force.has(finding.measure) or @earlier.has(finding.measure)
  }

  var measures = @open.keys() + @in_force.keys().filter(measure => not @open.has(measure))
  measures += @earlier.keys()
    .filter(measure => not @open.has(measure) and not @in_force.has(measure))
  measures.sort_by(measure => measure.listing_key())
  measures.map(measure => @finding(measure))
}

// The measure that an event is about, once the docket has taken it.
internal fn Docket.measure_of(self, event: Event) -> Measure {
  match event.action.target() {
    :request(id) => @ids.get(id) else panic("the event's request has been made")
    :measure(measure) => measure
  }
}
