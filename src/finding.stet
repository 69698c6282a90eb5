// The answer for one measure.
import time { Date }
import ./policy { Measure }
import ./request { Request }

// The employer has put a measure into effect, with or without permission.
// `undo_by` is set when a ruling takes that permission away. Without it, undoing is due at once.
pub data InForce { since: Date, undo_by: Date? = none }

pub type Verdict = allowed | provisional | blocked | must_undo

// `request` is the open request for exactly this measure.
pub data Finding { measure: Measure, verdict: Verdict, request: Request?, in_force: InForce? }

pub fn Finding.new(
  measure: Measure,
  request: Request?,
  in_force: InForce?,
  today: Date,
) -> Finding {
  verdict: Verdict = if request is some(open) and open.has_consent(today) {
    :allowed
  } else if request is some(open) and open.urgency.holds(today) {
    :provisional
  } else if in_force is none {
    :blocked
  } else {
    :must_undo
  }

  Finding { measure, verdict, request, in_force }
}
