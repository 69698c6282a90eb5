import ./samples {
  applies, asks, consents, day, drops, ends, hire_ann, objects, on_day, remarks_on, rules, starts,
  undo_by, verdict_on, withdraws, workplace,
}

test "consent covers exactly the measure that was submitted" {
  events = [asks(1), consents(2)]
  expect verdict_on(2, events) == :allowed
  expect verdict_on(2, events, Measure { ..hire_ann, person: "Anne Weber" }) == :blocked
  expect verdict_on(2, events, Measure { ..hire_ann, post: "Foreman" }) == :blocked
  expect verdict_on(2, events, Measure { ..hire_ann, grade: "E4" }) == :blocked
  expect verdict_on(2, events, Measure { ..hire_ann, kind: :transfer }) == :blocked
}

test "people, posts, grades and ids keep their case" {
  events = [asks(1), consents(2)]
  expect verdict_on(2, events, Measure { ..hire_ann, person: "ANN WEBER" }) == :blocked
  expect verdict_on(2, events, Measure { ..hire_ann, post: "welder" }) == :blocked
  expect verdict_on(2, events, Measure { ..hire_ann, grade: "e5" }) == :blocked
  expect on_day(2, [asks(1), consents(2, "r1")]) fails BadEvent {
    index: 1,
    mistake: :unknown_request,
  }
}

test "events are taken by date, and those of one day as they're listed" {
  expect verdict_on(20, [objects(3), asks(1)]) == :blocked
  expect remarks_on(20, [objects(3), consents(3), asks(1)]) == []
  expect remarks_on(20, [consents(3), objects(3), asks(1)]) == [:already_decided]
}

test "later events are left out, and counted" {
  events = [asks(1), consents(3)]
  expect verdict_on(2, events) == :blocked
  expect on_day(2, events).later_events == 1
}

test "withdrawing a request gives up its consent" {
  expect verdict_on(20, [asks(1), consents(2), withdraws(3)]) == :blocked
}

test "a step on a closed request doesn't reach the one that followed it" {
  events = [asks(1), withdraws(2), asks(3, "R2"), consents(4), withdraws(4)]
  expect verdict_on(4, events) == :blocked
  expect on_day(4, events).open.size == 1
  expect remarks_on(4, events) == [:closed, :closed]
}

test "a mistake stops the replay, and says which event it's in" {
  expect on_day(9, [asks(2), objects(1)]) fails BadEvent { index: 1, mistake: :unknown_request }
  expect on_day(9, [asks(3), asks(1), withdraws(2)]) fails BadEvent {
    index: 0,
    mistake: :reused_id,
  }

  expect on_day(9, [asks(1), asks(2, "R2")]) fails BadEvent {
    index: 1,
    mistake: :already_requested,
  }

  crowd = Vote { convened: true, present: 8, in_favour: 8 }
  expect on_day(9, [
    asks(1),
    each(objects(2, vote: crowd), consents(2, vote: crowd)),
  ]) fails BadEvent { index: 1, mistake: :too_many_present }

  date = Date { year: 9999, month: 12, day: 30 }
  expect replay(workplace, [Event { ..asks(1), date }], date) fails BadEvent {
    index: 0,
    mistake: :past_calendar,
  }
}

test "a measure that was never requested has to be undone" {
  expect verdict_on(1, []) == :blocked
  expect verdict_on(1, [starts(1)]) == :must_undo
  expect on_day(2, [starts(1), ends(2)]).findings().is_empty()
}

test "a measure that's started at another grade has to be undone, and the consent stands" {
  lower = Measure { ..hire_ann, grade: "E4" }
  findings = on_day(3, [asks(1), consents(2), starts(3, lower)]).findings()
  expect findings.map(it => it.measure) == [lower, hire_ann]
  expect findings.map(it => it.verdict) == [:must_undo, :allowed]
}

test "a measure that's started too soon has to be undone until consent comes" {
  expect verdict_on(8, [asks(1), starts(8)]) == :must_undo
  expect verdict_on(9, [asks(1), starts(8)]) == :allowed
  expect remarks_on(9, [asks(1), starts(8)]) == [:without_permission]
  expect remarks_on(9, [asks(1), starts(9)]) == []
}

test "a consent is used once, but undoing an early start keeps the request" {
  expect verdict_on(30, [asks(1), starts(9), ends(20), starts(30)]) == :must_undo
  expect verdict_on(30, [asks(1), starts(2), ends(3), starts(30)]) == :allowed
}

test "a measure can't start twice, or end before it starts" {
  expect on_day(9, [starts(1), starts(2)]) fails BadEvent { index: 1, mistake: :already_in_force }
  expect on_day(9, [starts(2), ends(1)]) fails BadEvent { index: 1, mistake: :not_in_force }
}

test "only a final ruling replaces the council's consent" {
  events = [
    asks(1),
    objects(2),
    applies(3),
    rules(10, :consent_replaced, final: false),
    rules(40, :consent_replaced),
  ]
  expect verdict_on(39, events) == :blocked
  expect remarks_on(39, events) == [:not_final]
  expect verdict_on(40, events) == :allowed
}

test "a refusal outweighs silence, and leaves time to undo what was allowed" {
  events = [asks(1), applies(2), starts(9), rules(10, :consent_refused)]
  expect verdict_on(9, events) == :allowed
  expect undo_by(10, events) == day(24)
}

test "there's no time to undo what was never allowed, or started after the refusal" {
  expect undo_by(10, [asks(1), objects(2), applies(2), starts(9), rules(10, :consent_refused)])
    is none
  expect undo_by(10, [asks(1), applies(2), rules(10, :consent_refused), starts(10)]) is none
}

test "the council's own consent outweighs a refusal, before it or after" {
  expect verdict_on(9, [asks(1), applies(2), rules(4, :consent_refused), consents(each(3, 5))])
    == :allowed
}

test "a request permits its measure through its last day, and no longer" {
  events = [asks(1, until: 20), consents(2), starts(3)]
  expect verdict_on(20, events) == :allowed
  expect undo_by(21, events) is none
  expect on_day(20, events).open[hire_ann].is_permitted(day(20))
  expect not on_day(20, events).open[hire_ann].is_permitted(day(21))
}

test "the term of a withdrawn request doesn't close the one that followed it" {
  until = each<Int?>(none, 30)
  expect verdict_on(30, [asks(1, until: 10), withdraws(2), asks(2, "R2", until: until)]) == :allowed
}

test "a ruling's time to undo stops at the end of the term" {
  (until, last_day) = each((10, 10), (20, 20), (24, 24), (25, 24))
  events = [asks(1, until: until), applies(2), starts(9), rules(10, :consent_refused)]
  expect undo_by(each(10, 40), events) == day(last_day)
}

test "the tribunal's steps need an application" {
  step = each(rules(4, :consent_replaced), drops(4))
  expect on_day(9, [step, asks(1)]) fails BadEvent { index: 0, mistake: :no_application }
  expect on_day(9, [step, asks(1), applies(2), drops(3)]) fails BadEvent {
    index: 0,
    mistake: :no_application,
  }
}
