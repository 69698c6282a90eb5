// Replays an employer's requests to hire, transfer or regrade staff through a works council's
// questions and objections. This is all that other projects can use, and README.md describes it.

pub module

import time { Date }
import ./src/calendar
import ./src/clock
import ./src/docket
import ./src/duties
import ./src/finding
import ./src/journal
import ./src/lapse
import ./src/listing
import ./src/policy
import ./src/remark
import ./src/request
import ./src/urgency

// How things stand at the end of `today`. It fails if the journal has a mistake by then.
pub fn replay(workplace: Policy, events: [Event], today: Date) -> Docket fails BadEvent {
  // So all that's proved of that function holds of this one.
  claim if succeeds { result == docket.replay(workplace, events, today) }

  docket.replay(workplace, events, today)
}

// The policy.
pub type Policy = policy.Policy
pub type Council = policy.Council
pub type Election = policy.Election
pub type Elections = policy.Elections
pub type Procedure = policy.Procedure
pub type Listing = listing.Listing
pub type Name = policy.Name
pub type Calendar = calendar.Calendar
pub type Days = calendar.Days
pub type Weekday = calendar.Weekday

// The journal.
pub type Event = journal.Event
pub type Action = journal.Action
pub type Submission = journal.Submission
pub type Disclosure = journal.Disclosure
pub type Question = journal.Question
pub type Opposition = journal.Opposition
pub type Resolution = journal.Resolution
pub type Notice = journal.Notice
pub type Reference = journal.Reference
pub type Ruling = journal.Ruling
pub type Outcome = journal.Outcome
pub type Change = journal.Change
pub type Measure = policy.Measure
pub type Kind = policy.Kind
pub type Vote = policy.Vote

// The answers.
pub type Docket = docket.Docket
pub type Finding = finding.Finding
pub type Verdict = finding.Verdict
pub type EarlierConsent = finding.EarlierConsent
pub type InForce = finding.InForce
pub type Request = request.Request
pub type Decision = request.Decision
pub type Standing = request.Standing
pub type Objection = request.Objection
pub type ReplyClock = clock.ReplyClock
pub type Period = calendar.Period
pub type Urgency = urgency.Urgency
pub type Task = duties.Task
pub type Duty = duties.Duty
pub type Actor = duties.Actor
pub type Note = docket.Note
pub type Lapse = lapse.Lapse
pub type Remark = remark.Remark
pub type BadEvent = docket.BadEvent
pub type Mistake = docket.Mistake
