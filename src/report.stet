// A docket as text for people to read.
import time { Date }
import ./clock { ReplyClock }
import ./docket { Docket, Note }
import ./duties { Task }
import ./finding { Finding, Verdict }
import ./lapse { Lapse }
import ./policy { Name }
import ./request { Standing }
import ./urgency { Urgency }

table heading(verdict: Verdict) -> Str {
  :allowed     => "ALLOWED"
  :provisional => "ALLOWED PROVISIONALLY"
  :blocked     => "BLOCKED"
  :must_undo   => "MUST BE UNDONE"
}

pub fn render(docket: Docket, due_by: Date? = none) -> Text {
  var text = "As of {docket.today}\n"
  if docket.later_events > 0 {
    text.add("Left out: {docket.later_events.with_noun("event", "events")} with a later date\n")
  }

  if due_by is some(date) {
    shortlist = docket.shortlist(date)
    not_shown = shortlist.not_shown.with_noun("measure", "measures")
    text.add("Not shown: {not_shown} with nothing due by {date}\n")
    add_sections(edit text, shortlist.findings, docket.today)
    add_remarks(edit text, shortlist.notes, shortlist.lapses)
  } else {
    add_sections(edit text, docket.findings(), docket.today)
    add_remarks(edit text, docket.notes, docket.lapses)
  }

  text
}

fn add_sections(edit text: Text, findings: [Finding], today: Date) {
  for verdict in Verdict.all {
    text.add("\n{heading(verdict)} ({findings.count(finding => finding.verdict == verdict)})\n")
    for finding in findings {
      if finding.verdict == verdict { text.add(describe_finding(finding, today)) }
    }
  }
}

// Both lists are by date. A lapse follows its day's notes.
fn add_remarks(edit text: Text, notes: [Note], lapses: [Lapse]) {
  if not notes.is_empty() or not lapses.is_empty() { text.add("\nREMARKS\n") }
  var written = 0
  for note in notes {
    while lapses.get(written) is some(lapse) and lapse.date < note.event.date {
      text.add("  {describe_lapse(lapse)}\n")
      written += 1
    }

    text.add("  {describe_note(note)}\n")
  }

  for lapse in lapses[written..] { text.add("  {describe_lapse(lapse)}\n") }
}

fn describe_finding(finding: Finding, today: Date) -> Text {
  has_consent = finding.request is some(open) and open.has_consent(today)
  var text = "  {finding.measure}\n"
  if finding.request is some(request) {
    text.add("    request   {request.id}: {describe_standing(request.standing(today))}\n")
    text.add("    clock     {describe_clock(request.clock)}\n")
    if request.until is some(until) { text.add("    term      until {until}\n") }
    if not has_consent and describe_urgency(request.urgency, today) is some(urgency) {
      text.add("    urgency   {urgency}\n")
    }
  } else {
    text.add("    request   none is open for exactly this measure\n")
  }

  if not has_consent and finding.earlier is some(earlier) {
    text.add("    earlier   {earlier.request}: consent until {earlier.until}\n")
  }

  if finding.in_force is some(in_force) { text.add("    in force  since {in_force.since}\n") }
  for task in finding.next { text.add("    next      {describe_task(task, today)}\n") }
  text
}

fn describe_standing(standing: Standing) -> Text {
  match standing {
    :awaiting_information => "waiting for information"
    :awaiting_reply(_) => "waiting for the council"
    :objected(objection) => "the council objected on {objection.date} ({listed(objection.grounds)})"
    :consented(date) => "the council consented on {date}"
    :silent(last_day) => "consent by silence after {last_day}"
    :replaced(date) => "the tribunal replaced consent on {date}"
    :refused(date) => "the tribunal refused consent on {date}"
  }
}

fn describe_clock(clock: ReplyClock) -> Text {
  period = clock.period else return "not started, missing: {listed(clock.missing)}"
  "started {period.start}, last day {period.last_day}"
}

fn listed(names: [Name]) -> Text { names.map(name => name.text()).join(", ") }

fn describe_urgency(urgency: Urgency, today: Date) -> Text? {
  match urgency {
    :unclaimed => none
    :unchallenged => "claimed, and not challenged"
    :challenged(filing) if filing.is_over(today) =>
      "lapsed, with no application by {filing.last_day}"
    :challenged(filing) => "challenged on {filing.start}"
    :defended => "challenged, and taken to the tribunal in time"
    :abandoned => "lapsed when the application was dropped"
    :struck_down => "ruled out by the tribunal"
  }
}

fn describe_task(task: Task, today: Date) -> Text {
  when: Text = match task.by {
    some(date) if date < today => ", overdue since the end of {date}"
    some(date) => " by {date}"
    none => if task.duty is :undo { " at once" } else { "" }
  }

  "{task.duty.actor.name}: {task.duty.text}{when}"
}

fn describe_note(note: Note) -> Text {
  action = note.event.action
  "{note.event.date} {action.label()} ({action.subject()}): {note.remark.text}"
}

fn describe_lapse(lapse: Lapse) -> Text {
  "{lapse.date} lapse ({lapse.measure}): in force without permission from this day"
}
