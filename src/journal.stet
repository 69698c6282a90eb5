// What the secretary records, and how it's written down: one JSON object on each line.
import format
import json { Json }
import time { Date }
import ./policy { Measure, Name, Vote }

// `date` is the day on which the event reached the other side.
pub data Event { date: Date, action: Action }

pub type Action =
  | request(Submission)
  | disclosure(Disclosure)
  | question(Question)
  | objection(Opposition)
  | consent(Resolution)
  | urgency(Notice)
  | dispute(Resolution)
  | application(Reference)
  | application_dropped(Reference)
  | ruling(Ruling)
  | withdrawal(Reference)
  | start(Change)
  | end(Change)

pub Action is Json { tag = :member("type") }

// `until` is the last day that the request covers.
pub data Submission {
  request: Name,
  measure: Measure,
  enclosed: List<Name> = [],
  until: Date? = none,
}

pub data Disclosure { request: Name, items: List<Name> }
pub data Question { request: Name, item: Name }
pub data Opposition { request: Name, vote: Vote, grounds: List<Name> }
pub data Resolution { request: Name, vote: Vote }
pub data Notice { request: Name, reason: Name }
pub data Reference { request: Name }

// A ruling is final once it can no longer be appealed.
pub data Ruling { request: Name, outcome: Outcome, final: Bool }
pub type Outcome = consent_replaced | consent_refused | not_urgent

// What the employer actually did. It names no request, since it may differ from every one of them.
pub data Change { measure: Measure }

// The action's "type" in the journal.
pub fn Action.label(self) -> Str {
  match self {
    :request(_) => "request"
    :disclosure(_) => "disclosure"
    :question(_) => "question"
    :objection(_) => "objection"
    :consent(_) => "consent"
    :urgency(_) => "urgency"
    :dispute(_) => "dispute"
    :application(_) => "application"
    :application_dropped(_) => "application_dropped"
    :ruling(_) => "ruling"
    :withdrawal(_) => "withdrawal"
    :start(_) => "start"
    :end(_) => "end"
  }
}

internal type Target = request(Name) | measure(Measure)

// The id of the request that the action names, or else the measure.
internal fn Action.target(self) -> Target {
  match self {
    :request(step) => :request(step.request)
    :disclosure(step) => :request(step.request)
    :question(step) => :request(step.request)
    :objection(step) => :request(step.request)
    :consent(step) | :dispute(step) => :request(step.request)
    :urgency(step) => :request(step.request)
    :ruling(step) => :request(step.request)
    :application(step) | :application_dropped(step) | :withdrawal(step) => :request(step.request)
    :start(change) | :end(change) => :measure(change.measure)
  }
}

// The same as text.
pub fn Action.subject(self) -> Text {
  match @target() {
    :request(id) => id.text()
    :measure(measure) => "{measure}"
  }
}

data Line { date: Date, action: format.Flat<Action> }

Line is Json

// Unknown fields are refused, since a misspelled one would otherwise be lost without a word.
pub fn Event.parse(text: [u8]) -> Event fails json.Error {
  line = json.decode_strict<Line>(text)
  Event { date: line.date, action: line.action.value }
}
