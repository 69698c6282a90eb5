// How things stand on a day, and the answer for each measure. The module's other jobs are in its
// parts: replay.stet walks through the journal, recording.stet applies one event, and due.stet
// chooses what `--due-by` keeps.
import time { Date }
import ./calendar { PastCalendar }
import ./contest { contested_under, is_claimed }
import ./diary { Diary }
import ./duties { Task, tasks_for }
import ./effects {
  consent_of, docket_follows, follows_wait, has_reached, has_taken, has_waited, is_past_notice,
  is_routed, names, permits, results_from, tracks_bars, tracks_earlier, tracks_ids, tracks_notice,
  tracks_starts, tracks_undoing,
}
import ./evidence {
  bears_out, closed_consent_was_given, file_of, is_borne_out, is_history_of, is_taken_by,
  is_taken_so_far, shows_consent, shows_cover, was_given,
}
import ./finding { EarlierConsent, Finding, InForce }
import ./history {
  all_agree, comes_next, consent_agrees, earlier_consent, earlier_on, entry_agrees,
  has_extended_consent, in_force_since, is_allowed, may_be_urgent, measure_keeps_up, open_id,
  open_on, run_out_by, steps_of,
}
import ./journal { Event, Notice, Ruling, Submission }
import ./lapse { Lapse, Watch }
import ./permission { permission_on }
import ./policy { Measure, Name, Policy, Vote }
import ./remark { Remark }
import ./request { Request }

part due, recording, replay, proofs/docket

pub data Note { event: Event, remark: Remark }

// How things stand at the end of `today`.
pub type Docket {
  pub readonly today: Date,
  pub readonly open: Map<Measure, Request> = Map(),
  pub readonly earlier: Map<Measure, EarlierConsent> = Map(),
  pub readonly in_force: Map<Measure, InForce> = Map(),
  pub readonly notes: List<Note> = [],
  pub readonly lapses: List<Lapse> = [],  // By date, and then in the order of the findings.
  pub readonly later_events: Size,        // How many events are dated after today, and so left out.
  // Closed requests stay here, so that no id is used twice.
  internal readonly ids: Map<Name, Measure> = Map(),
  // Measures whose urgency was challenged or ruled out under a request that's been closed. One
  // stays here until a request with consent is closed, as a claim can't count before then anyway.
  internal readonly barred: Set<Measure> = Set(),
}
  // A request is only ever found under the measure that it submitted.
  claim every measure, request in @open { request.measure == measure }
  // Its id leads to it, so no two open requests share one.
  claim every measure, request in @open { @ids.get(request.id) == measure }
  // A request outlasts the earlier consent, so replacing that consent with its own loses no day.
  claim every measure, request in @open {
    if @earlier.get(measure) is some(consent) and request.until is some(until) {
      consent.until < until
    }
  }

  // A barred measure is never urgent.
  claim every measure, request in @open {
    if @barred.has(measure) { request.urgency is :unclaimed | :struck_down }
  }

  // Nor is one that has time to be undone, so urgency that lapses leaves no such time.
  claim every measure: Measure {
    if @in_force.get(measure) is some(in_force) and in_force.undo_by is not none {
      @barred.has(measure)
        or (@open.get(measure) is some(request) and request.urgency is :struck_down)
    }
  }

fn Docket.has_earlier_consent(self, measure: Measure, date: Date) -> Bool {
  @earlier.get(measure) is some(earlier) and earlier.lasts(date)
}

fn Docket.has_permission(self, measure: Measure, date: Date) -> Bool {
  claim result == permits(self, measure, date)

  permission_on(date, @open.get(measure), @earlier.get(measure)) is not none
}

// The verdict at the end of this day, if no event comes before then.
internal fn Docket.must_undo(self, measure: Measure, date: Date) -> Bool {
  claim result == (@in_force.has(measure) and not permits(self, measure, date))

  @in_force.has(measure) and not @has_permission(measure, date)
}

// Answers for any measure, even one that the journal never mentions.
pub fn Docket.finding(self, measure: Measure) -> Finding {
  claim result.measure == measure
  claim result.request == @open.get(measure) and result.earlier == @earlier.get(measure)
  claim result.in_force?.since == @in_force.get(measure)?.since
  claim if result.verdict is :must_undo {
    @in_force.get(measure) is some(in_force)
      and result.in_force == in_force
      and result.next.first() == Task { duty: :undo, by: in_force.undo_by }
  }

  // Consent covers exactly what was submitted.
  spec earlier_lasts = @earlier.get(measure) is some(consent) and @today <= consent.until
  claim (result.verdict is :allowed)
    == (earlier_lasts or any _, request in @open {
      request.measure.kind == measure.kind
        and request.measure.person == measure.person
        and request.measure.post == measure.post
        and request.measure.grade == measure.grade
        and request.covers(@today)
        and request.has_consent(@today)
    })

  // So does urgency.
  claim (result.verdict is :allowed | :provisional)
    == (earlier_lasts
      or any _, request in @open { request.measure == measure and request.is_permitted(@today) })

  // What's in force without permission has to be undone.
  claim (result.verdict is :must_undo)
    == (@in_force.has(measure) and result.verdict is not :allowed | :provisional)

  // Somebody acts next on every known measure that has no consent.
  claim if result.verdict is not :allowed
      and (@open.has(measure) or @in_force.has(measure))
      and has_reached(self, @today) {
    not result.next.is_empty()
  }

  claim if @open.get(measure) is some(request) {
    every task in tasks_for(request, @today) { result.next.has(task) }
  }

  claim if result.next.any(task => task.duty is :go_ahead) { result.verdict is :allowed }

  // An employer is shown the day after which a measure that's in force loses its permission.
  spec last_day = if @open.get(measure) is some(request) and request.is_permitted(@today) {
    request.until
  } else {
    @earlier.get(measure)?.until
  }

  claim if @in_force.has(measure) and result.verdict is not :must_undo and last_day is not none {
    result.next.last() == Task { duty: :end, by: last_day }
  } else {
    result.next.all(task => task.duty is not :end)
  }

  Finding.new(measure, @open.get(measure), @earlier.get(measure), @in_force.get(measure), @today)
}

// One finding for each measure that's requested, in force or has an earlier consent, in order of
// person.
pub fn Docket.findings(self) -> List<Finding> {
  claim every measure, _ in @in_force { result.any(finding => finding.measure == measure) }
  claim every measure, _ in @open { result.any(finding => finding.measure == measure) }
  claim every measure, _ in @earlier { result.any(finding => finding.measure == measure) }
  claim every finding in result { finding == @finding(finding.measure) }
  claim every finding in result {
    @open.has(finding.measure) or @in_force.has(finding.measure) or @earlier.has(finding.measure)
  }

  var measures = @open.keys() + @in_force.keys().filter(measure => not @open.has(measure))
  measures += @earlier.keys()
    .filter(measure => not @open.has(measure) and not @in_force.has(measure))
  measures.sort_by(measure => measure.listing_key())
  measures.map(measure => @finding(measure))
}

// The measure that an event is about, once the docket has taken it.
internal fn Docket.measure_of(self, event: Event) -> Measure {
  match event.action.target() {
    :request(id) => @ids.get(id) else panic("the event's request has been made")
    :measure(measure) => measure
  }
}
