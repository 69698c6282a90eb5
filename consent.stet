// Replays an employer's requests to hire, transfer or regrade staff through a works council's
// questions and objections. This is all that other projects can use, and README.md describes it.

pub module

import time { Date }
import ./src/docket
import ./src/journal
import ./src/policy

// How things stand at the end of `today`. It fails if the journal has a mistake by then.
pub fn replay(
  workplace: policy.Policy,
  events: [journal.Event],
  today: Date,
) -> docket.Docket fails docket.BadEvent {
  docket.replay(workplace, events, today)
}
