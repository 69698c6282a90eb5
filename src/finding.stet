// The answer for one measure.
import time { Date }
import ./duties { Task, tasks_for }
import ./permission { permission_on }
import ./policy { Measure, Name }
import ./request { Request }

// The employer has put a measure into effect, with or without permission.
// `undo_by` is set when a ruling takes that permission away. Without it, undoing is due at once.
pub data InForce { since: Date, undo_by: Date? = none }

// The consent of a request that was extended or has run out.
pub data EarlierConsent { request: Name, until: Date }

pub fn EarlierConsent.lasts(self, today: Date) -> Bool { today <= @until }

pub type Verdict = allowed | provisional | blocked | must_undo

// `request` is the open request for exactly this measure. `earlier` is given for as long as it's
// remembered, even if that request has consent of its own.
pub data Finding {
  measure: Measure,
  verdict: Verdict,
  request: Request?,
  earlier: EarlierConsent?,
  in_force: InForce?,
  next: List<Task>,
}

internal fn Finding.new(
  measure: Measure,
  request: Request?,
  earlier: EarlierConsent?,
  in_force: InForce?,
  today: Date,
) -> Finding {
  permission = permission_on(today, request, earlier)
  verdict: Verdict = match permission {
    some(given) => if given.is_provisional { :provisional } else { :allowed }
    none => if in_force is none { :blocked } else { :must_undo }
  }

  var next = List<Task>()
  if verdict is :must_undo {
    next.push(Task { duty: :undo, by: in_force?.undo_by else none })
  }

  if verdict is :allowed and in_force is none { next.push(Task { duty: :go_ahead }) }
  if request is some(open) { next.append(tasks_for(open, today)) }
  if in_force is not none and permission?.until is some(until) {
    next.push(Task { duty: :end, by: until })
  }

  // Permission that has come back leaves nothing to undo.
  shown = if verdict is :must_undo {
    in_force
  } else {
    in_force.map(it => InForce { since: it.since })
  }

  Finding { measure, verdict, request, earlier, in_force: shown, next }
}
