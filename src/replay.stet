// Builds a docket from a journal, by taking its events in order and passing the days between them.
part of docket

// `index` is the event's position in the list that was given to `replay`.
pub data BadEvent { index: Size, mistake: Mistake }

// How things stand at the end of `today`. Other projects reach it through consent.stet.
pub fn replay(policy: Policy, events: [Event], today: Date) -> Docket {
  spec history = due_in_order(events, today).map(index => events[index])
  claim if succeeds {
    result.today == today and results_from(result, policy, history, today)
  }

  // The right requests are open, and each is what the events that name it make it.
  claim if succeeds { all_agree(result.open, policy, history, today) }
  claim if succeeds {
    every measure: Measure {
      result.earlier.get(measure) == earlier_on(policy, history, measure, today)
    }
  }

  claim if succeeds {
    every measure: Measure {
      (result.finding(measure).verdict is :allowed) == is_allowed(policy, history, measure, today)
    }
  }

  claim if succeeds {
    every measure: Measure {
      if result.finding(measure).verdict is :provisional {
        open_on(policy, history, measure, today) is some(id)
          and may_be_urgent(steps_of(history, id))
      }
    }
  }

  // Until there's consent, no later request gets back urgency that was challenged or ruled out.
  claim if succeeds {
    every measure: Measure {
      if result.finding(measure).verdict is :provisional
          and contested_under(policy, history, measure) is some(id) {
        open_on(policy, history, measure, today) == id
      }
    }
  }

  claim if succeeds {
    every measure: Measure {
      result.in_force.get(measure)?.since == in_force_since(history, measure)
    }
  }

  claim if succeeds { has_reached(result, today) }

  // No period, objection or consent is made up, or borrowed from another request or measure.
  claim if succeeds {
    every _, request in result.open { is_borne_out(request, policy, events, today) }
  }

  claim if succeeds {
    every measure: Measure {
      if result.finding(measure).verdict is :allowed {
        any id: Name {
          file = file_of(events, id, today)
          shows_consent(policy, file, id, measure, today) and shows_cover(file, id, measure, today)
        }
      }
    }
  }

  // Like consent, urgency permits nothing after the last day of its own request.
  claim if succeeds {
    every measure: Measure {
      if result.finding(measure).verdict is :provisional {
        open_on(policy, history, measure, today) is some(id)
          and shows_cover(file_of(events, id, today), id, measure, today)
      }
    }
  }

  // Nothing that happens to an extension takes away or lengthens the earlier consent.
  claim if succeeds {
    every measure: Measure {
      has_consent = result.open.get(measure) is some(request) and request.has_consent(today)
      (result.finding(measure).verdict is :allowed)
        == (has_consent or has_extended_consent(policy, history, measure, today))
    }
  }

  due = due_in_order(events, today)
  var docket = Docket { today, later_events: events.size - due.size }
  var term_ends = Diary(), watch = Watch()
  prove is_history_of(history, events, today)
  for at, index in due {
    invariant docket.today == today and docket.is_up_to_date(policy, events, history[..at])
    invariant every measure: Measure { docket.is_in_diary(term_ends, measure) }

    // The watch judges the days since the last event by the requests that were open on them. So it
    // has to look before `end_terms` closes any, or it would miss a lapse or date it too early.
    event = events[index]
    watch.look_through(docket, limit: event.date)
    spec before = docket
    docket.end_terms(edit term_ends, event.date)

    spec waited = docket
    docket.record(policy, event) catch e {
      fail match e {
        Mistake(mistake) => BadEvent { index, mistake }
        PastCalendar(_) => BadEvent { index, mistake: :past_calendar }
      }
    }

    enter_term(edit term_ends, event)
    watch.observe(docket, event)
    proof event_keeps_up_to_date(docket, waited, before, policy, events, history, at)
  }

  // The days after the last event pass in the same way, up to and including today.
  watch.look_through(docket, limit: none)
  spec before = docket
  docket.end_terms(edit term_ends, today)
  docket.lapses = watch.lapses

  proof {
    prove history[..due.size] == history
    last_wait_agrees(docket, before, policy, events, history)
    verdicts_agree(docket, policy, history)
    verdicts_are_borne_out(docket, policy, events)
  }

  docket
}

// The positions of the events up to today. They're taken by date, and those of one day in the order
// given.
fn due_in_order(events: [Event], today: Date) -> List<Size> {
  claim every index in result { index < events.size }
  claim every index, event in events { result.has(index) == (event.date <= today) }
  claim every later in 0..result.size {
    every earlier in 0..later {
      (first, second) = (result[earlier], result[later])
      events[first].date < events[second].date
        or (events[first].date == events[second].date and first < second)
    }
  }

  var due = List<Size>()
  for index, event in events {
    invariant every later in 0..due.size {
      every earlier in 0..later { due[earlier] < due[later] }
    }

    if event.date <= today { due.push(index) }
  }

  due.sort_by(index => events[index].date)
  due
}

// Enters the last day of a request. The entry stays even if the request is closed early.
fn enter_term(edit term_ends: Diary, event: Event) {
  claim if event.action is :request(step) and step.until is some(until) {
    term_ends.has(until, step.measure)
  }

  claim every day: Date {
    every measure: Measure {
      if (old term_ends).has(day, measure) { term_ends.has(day, measure) }
    }
  }

  if event.action is :request(step) and step.until is some(until) {
    term_ends.add(until, step.measure)
  }
}

// Removes and returns the measures that have a term which ends before this date.
fn take_ended(edit term_ends: Diary, date: Date) -> List<Measure> {
  claim every until: Date {
    every measure: Measure {
      if (old term_ends).has(until, measure) {
        if until < date { result.has(measure) } else { term_ends.has(until, measure) }
      }
    }
  }

  var ended = List<Measure>()
  loop {
    invariant every until: Date {
      every measure: Measure {
        if (old term_ends).has(until, measure) {
          term_ends.has(until, measure) or (until < date and ended.has(measure))
        }
      }
    }

    (_, measures) = term_ends.take_first_before(date) else return ended
    ended.append(measures)
  }
}

// Moves on to this date, past the end of every term before it.
fn Docket.end_terms(edit self, edit term_ends: Diary, date: Date) {
  proved require every measure: Measure { @is_in_diary(term_ends, measure) }
  claim every measure: Measure { @is_in_diary(term_ends, measure) }
  claim has_waited(self, old self, date)

  ended = take_ended(edit term_ends, date)
  for at, measure in ended {
    invariant every other: Measure {
      if ended[..at].has(other) {
        follows_wait(self, old self, other, date)
      } else {
        @is_same_for(old self, other)
      }
    }

    @end_term(measure, date)
  }
}

// A request is closed as of its last day, so silence that would become consent later never does.
fn Docket.end_term(edit self, measure: Measure, date: Date) {
  claim @today == old @today and identical(@ids, old @ids)
  claim follows_wait(self, old self, measure, date)
  claim every other: Measure { other == measure or @is_same_for(old self, other) }

  if @open.get(measure)?.until is some(until) and until < date { @retire(measure, until) }
  if not @has_earlier_consent(measure, date) and not @in_force.has(measure) {
    _ = @earlier.swap_remove(measure)
  }
}
