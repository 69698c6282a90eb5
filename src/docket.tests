import ./samples { asks, consents, day, hire_ann, objects, withdraws, workplace }

fn on_day(today: Int, events: [Event]) -> Docket { replay(workplace, events, day(today)) }

fn Docket.remarks(self) -> List<Remark> { @notes.map(note => note.remark) }

test "consent covers exactly the measure that was submitted" {
  docket = on_day(2, [asks(1), consents(2)])
  expect docket.may_go_ahead(hire_ann)
  expect not docket.may_go_ahead(Measure { ..hire_ann, person: "Anne" })
  expect not docket.may_go_ahead(Measure { ..hire_ann, post: "Foreman" })
  expect not docket.may_go_ahead(Measure { ..hire_ann, grade: "E4" })
  expect not docket.may_go_ahead(Measure { ..hire_ann, kind: :transfer })
}

test "events are taken by date, and those of one day as they're listed" {
  expect not on_day(20, [objects(3), asks(1)]).may_go_ahead(hire_ann)
  expect on_day(20, [objects(3), consents(3), asks(1)]).remarks() == []
  expect on_day(20, [consents(3), objects(3), asks(1)]).remarks() == [:already_decided]
}

test "later events are left out, and counted" {
  docket = on_day(2, [asks(1), consents(3)])
  expect not docket.may_go_ahead(hire_ann)
  expect docket.later_events == 1
}

test "withdrawing a request gives up its consent" {
  expect not on_day(20, [asks(1), consents(2), withdraws(3)]).may_go_ahead(hire_ann)
}

test "a step on a closed request doesn't reach the one that followed it" {
  docket = on_day(4, [asks(1), withdraws(2), asks(3, "R2"), consents(4), withdraws(4)])
  expect not docket.may_go_ahead(hire_ann)
  expect docket.open.size == 1
  expect docket.remarks() == [:closed, :closed]
}

test "a mistake stops the replay, and says which event it's in" {
  expect on_day(9, [asks(2), objects(1)]) fails BadEvent { index: 1, mistake: :unknown_request }
  expect on_day(9, [asks(3), asks(1), withdraws(2)]) fails BadEvent {
    index: 0,
    mistake: :reused_id,
  }

  expect on_day(9, [asks(1), asks(2, "R2")]) fails BadEvent {
    index: 1,
    mistake: :already_requested,
  }

  crowd = Vote { convened: true, present: 8, in_favour: 8 }
  expect on_day(9, [
    asks(1),
    each(objects(2, vote: crowd), consents(2, vote: crowd)),
  ]) fails BadEvent { index: 1, mistake: :too_many_present }

  date = Date { year: 9999, month: 12, day: 30 }
  expect replay(workplace, [Event { ..asks(1), date }], date) fails BadEvent {
    index: 0,
    mistake: :past_calendar,
  }
}
