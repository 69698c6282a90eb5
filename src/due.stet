// Chooses what `--due-by` keeps of the report. A reply is "unheard" if it's an objection or a
// question that had no effect, so that the council only seemed to be silent.
part of docket

// The findings that are kept, how many are not, and the remarks about the kept ones' measures.
internal data Shortlist {
  findings: List<Finding>,
  not_shown: Int,
  notes: List<Note>,
  lapses: List<Lapse>,
}

internal fn Docket.shortlist(self, due_by: Date) -> Shortlist {
  findings = @findings_due_by(due_by)
  not_shown = @findings().size - findings.size
  measures = Set.of(findings.map(finding => finding.measure))
  lapses = @lapses.filter(lapse => measures.has(lapse.measure))
  Shortlist { findings, not_shown, notes: @notes_about(measures), lapses }
}

// The notes on these measures' starts and ends, and on any request for them, open or closed.
internal fn Docket.notes_about(self, measures: Set<Measure>) -> List<Note> {
  @notes.filter(note => measures.has(@measure_of(note.event)))
}

// The findings that have a task with a last day on or before this date, all that must be undone,
// and those that have consent by silence though an objection or a question had no effect.
pub fn Docket.findings_due_by(self, date: Date) -> List<Finding> {
  // They're as in the full list, and in the same order.
  claim result == @findings()
    .filter(finding => is_due_or_unpermitted(finding, date) or @rests_on_unheard_reply(finding))
  claim every finding in result { finding == @finding(finding.measure) }

  // No measure at all is left out if it has a task that's due.
  claim every measure: Measure {
    every task in @finding(measure).next {
      if task.by is some(last_day) and last_day <= date { result.has(@finding(measure)) }
    }
  }

  // The council never loses its say to a reply period that it wasn't shown.
  claim every measure, request in @open {
    if request.decision is :undecided
        and request.clock.period is some(period)
        and @today <= period.last_day <= date {
      result.any(finding => finding.measure == measure)
    }
  }

  // No date hides a measure that's in force without permission.
  claim every measure, _ in @in_force {
    permits(self, measure, @today)
      or result.any(finding => finding.measure == measure and finding.verdict is :must_undo)
  }

  unheard = @unheard_requests()
  prove every finding: Finding {
    needs_attention_by(finding, date, @today, unheard)
      == (is_due_or_unpermitted(finding, date) or @rests_on_unheard_reply(finding))
  }

  @findings().filter(finding => needs_attention_by(finding, date, @today, unheard))
}

// A measure that must be undone always does, even if that has no last day or a later one.
fn needs_attention_by(finding: Finding, date: Date, today: Date, unheard: Set<Name>) -> Bool {
  finding.verdict is :must_undo
    or finding.next.any(task => task.by is some(last_day) and last_day <= date)
    or rests_on_unheard_reply(finding, today, unheard)
}

// That needs attention until the measure is in force from a start after the reply period.
fn rests_on_unheard_reply(finding: Finding, today: Date, unheard: Set<Name>) -> Bool {
  request = finding.request else return false
  :silent(last_day) = request.standing(today) else return false
  unheard.has(request.id) and not (finding.in_force?.since is some(start) and start > last_day)
}

// The ids of the requests that have an unheard reply. Every remark on a reply says that it had no
// effect, except `partly_unlisted`, which is made of an objection that did count.
fn Docket.unheard_requests(self) -> Set<Name> {
  claim every id: Name { result.has(id) == @has_unheard_reply(id) }

  Set.of(@notes.filter_map(note => match note.event.action {
    :objection(step) if note.remark is not :partly_unlisted => step.request
    :question(step) => step.request
    else => none
  }))
}

// The rest of this file is terms for the claims above, and never runs.

// The open request has consent by silence, though an objection or a question on it had no effect,
// and the measure isn't in force from a start after the reply period.
spec fn Docket.rests_on_unheard_reply(self, finding: Finding) -> Bool {
  request = finding.request else return false
  :silent(last_day) = request.standing(@today) else return false
  if finding.in_force is some(in_force) and last_day < in_force.since { return false }
  @has_unheard_reply(request.id)
}

spec fn Docket.has_unheard_reply(self, id: Name) -> Bool {
  opaque
  any note in @notes {
    note.event.action is :objection(_) | :question(_)
      and names(note.event, id)
      and not (note.event.action is :objection(_) and note.remark is :partly_unlisted)
  }
}

spec fn is_due_or_unpermitted(finding: Finding, date: Date) -> Bool {
  finding.verdict is :must_undo
    or any task in finding.next { task.by is some(last_day) and last_day <= date }
}
