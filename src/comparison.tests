// Plays histories on both the library and the model, and compares them at the end of every day.
import random
import ./calendar { Period }
import ./docket { replay }
import ./journal { Action, Disclosure, Event, Opposition, Question, Submission }
import ./model { Ballot, Item, Model, Move, Ruled }
import ./policy { Measure, Name, Vote }
import ./samples {
  applies, carried, consents, day, disputes, drops, ends, hire_ann, rules, starts, tied, urges,
  withdraws, workplace,
}

type Wait = Int where 0 <= it <= 9

// The two measures differ only in their grade.
data Step { move: Move, is_lower_grade: Bool, then_wait: Wait }

const measures: List<Measure> = [hire_ann, Measure { ..hire_ann, grade: "E4" }]

fn vote_for(ballot: Ballot) -> Vote {
  match ballot {
    :carried => carried
    :tied => tied
    :inquorate => Vote { convened: true, present: 3, in_favour: 3 }
    :unconvened => Vote { ..carried, convened: false }
  }
}

fn event_for(on: Int, move: Move, request: Name, measure: Measure) -> Event {
  date = day(on)
  match move {
    :ask(has_cv, has_pay) => {
      var enclosed = List<Name>()
      if has_cv { enclosed.push("cv") }
      if has_pay { enclosed.push("pay") }
      Event { date, action: :request(Submission { request, measure, enclosed }) }
    }
    :supply(item) => Event { date, action: :disclosure(Disclosure { request, items: [item.name] }) }
    :query(item) => Event { date, action: :question(Question { request, item: item.name }) }
    :object(ballot, is_listed) => {
      grounds: List<Name> = if is_listed { ["dislike", "unlawful"] } else { ["dislike"] }
      Event { date, action: :objection(Opposition { request, vote: vote_for(ballot), grounds }) }
    }
    :agree(ballot) => consents(on, request, vote_for(ballot))
    :urge => urges(on, request)
    :dispute(ballot) => disputes(on, request, vote_for(ballot))
    :apply => applies(on, request)
    :drop => drops(on, request)
    :rule(:replaced) => rules(on, :consent_replaced, request: request)
    :rule(:refused) => rules(on, :consent_refused, request: request)
    :rule(:not_urgent) => rules(on, :not_urgent, request: request)
    :rule(:appealed) => rules(on, :consent_replaced, final: false, request: request)
    :withdraw => withdraws(on, request)
    :start => starts(on, measure)
    :end => ends(on, measure)
  }
}

// Adds to `seen` each verdict that was compared.
fn compare(steps: [Step], edit seen: Set<Text>) {
  var models = [Model.new(), Model.new()], requests = [0, 0], events = List<Event>(), today = 1
  for step in steps {
    which = if step.is_lower_grade { 1 } else { 0 }
    if not models[which].can_take(step.move) { continue }
    if step.move is :ask(_, _) { requests[which] += 1 }
    models[which].play(today, step.move)
    events.push(event_for(today, step.move, "R{which}.{requests[which]}", measures[which]))

    for on in today..=today + step.then_wait {
      docket = replay(workplace, events, day(on))
      for at, model in models {
        finding = docket.finding(measures[at])
        expect finding.verdict.name == model.verdict(on)
        expect (finding.in_force?.undo_by else none) == model.undo_by(on).map(last => day(last))
        expect (finding.request?.clock.period else none)
          == model.clock().map(((start, last)) => Period { start: day(start), last_day: day(last) })
        seen.add(
          if model.undo_by(on) is none { finding.verdict.name } else { "given time to undo" }
        )
      }
    }

    today += step.then_wait
  }
}

test "generated histories agree with the model" (steps: List<Step>) {
  var seen = Set<Text>()
  compare(steps, edit seen)
}

// Generated histories seldom get as far as the tribunal, so these favour the moves that lead there.
const likely_moves: List<Move> = [
  :ask(true, true),
  :ask(true, true),
  :ask(true, false),
  :supply(:pay),
  :supply(:photo),
  :query(:pay),
  :object(:carried, true),
  :object(:carried, true),
  :object(:tied, true),
  :object(:carried, false),
  :agree(:carried),
  :urge,
  :urge,
  :urge,
  :dispute(:carried),
  :dispute(:inquorate),
  :apply,
  :apply,
  :drop,
  :rule(:replaced),
  :rule(:refused),
  :rule(:not_urgent),
  :rule(:appealed),
  :withdraw,
  :start,
  :end,
]

test "long histories agree with the model, and reach every verdict" {
  set_time_limit(120s)
  var rng = random.new(1), seen = Set<Text>()
  for _ in 0..1500 {
    steps = List.filled_by(40, _ => Step {
      move: likely_moves[rng.below(likely_moves.size)],
      is_lower_grade: rng.below(5) == 0,
      then_wait: [0, 0, 0, 1, 1, 2, 4][rng.below(7)],
    })

    compare(steps, edit seen)
  }

  expect seen.keys().sorted()
    == ["allowed", "blocked", "given time to undo", "must_undo", "provisional"]
}
