// Plays histories on both the library and the model, and compares them at the end of every day.
import random { Rng }
import time { Date }
import ./calendar { Calendar, Period, Weekday }
import ./docket { Docket, Mistake, replay }
import ./duties { Duty }
import ./finding { EarlierConsent, Finding }
import ./journal { Disclosure, Event, Opposition, Outcome, Submission }
import ./lapse { Lapse }
import ./model { Ballot, Bench, ElectionDay, Ground, House, Item, Model, Move, Rules, Terms }
import ./policy { Council, Election, Measure, Name, Policy, Procedure, Vote }
import ./remark { Remark }
import ./report { render }
import ./request { Objection }
import ./samples {
  applies, consents, day, disputes, drops, ends, hire_ann, questions, rules, starts, urges,
  withdraws,
}

// How items and grounds are written. The model never sees this, since it should make no difference.
type Casing = lower | upper | title

data Workplace { house: House, hire: Terms, transfer: Terms, regrade: Terms, casing: Casing }

// Each of the others differs from the first in one field.
const measures: List<Measure> = [
  hire_ann,
  Measure { ..hire_ann, grade: "E4" },
  Measure { ..hire_ann, kind: :transfer },
  Measure { ..hire_ann, kind: :regrade },
  Measure { ..hire_ann, person: "Bo" },
  Measure { ..hire_ann, post: "Foreman" },
]

// By person, and then by post, grade and kind.
const listing_order: List<Int> = [5, 1, 0, 2, 3, 4]

type Which = Int where 0 <= it <= 5
type Wait = Int where 0 <= it <= 9

// A step usually names the measure's latest request, or a new one if it asks.
type Naming = latest | earlier | unmade

data Step { move: Move, which: Which, names: Naming, casing: Casing, then_wait: Wait }

fn Casing.write(self, word: Str) -> Name {
  Name(match self {
    :lower => word
    :upper => word.upper_ascii()
    :title => word[..1].upper_ascii() + word[1..]
  })
}

fn Casing.items(self, items: [Item]) -> List<Name> { items.map(item => @write(item.name)) }

fn Casing.grounds(self, grounds: [Ground]) -> List<Name> {
  grounds.map(ground => @write(ground.name))
}

fn procedure_for(terms: Terms, casing: Casing) -> Procedure {
  Procedure {
    required_information: Set.of(casing.items(terms.required)),
    reply_days: terms.reply_days,
    grounds: Set.of(casing.grounds(terms.grounds)),
  }
}

fn Workplace.policy(self) -> Policy {
  Policy {
    council: Council { seats: @house.bench.seats, quorum: @house.bench.quorum },
    elections: @house.elected.map((from, bench) => Election {
      from: day(from),
      seats: bench.seats,
      quorum: bench.quorum,
    }),
    calendar: Calendar {
      closed_on: @house.closed_on.map(number => Weekday.all[number]),
      holidays: Set.of(@house.holidays.map(number => day(number))),
    },
    hire: procedure_for(@hire, @casing),
    transfer: procedure_for(@transfer, @casing),
    regrade: procedure_for(@regrade, @casing),
    notice_days: @house.notice_days,
    filing_days: @house.filing_days,
    undo_days: @house.undo_days,
  }
}

fn Workplace.model_of(self, measure: Measure) -> Model {
  terms = match measure.kind {
    :hire => @hire
    :transfer => @transfer
    :regrade => @regrade
  }

  Model.new(Rules { house: @house, terms })
}

fn vote_for(ballot: Ballot) -> Vote {
  Vote { convened: ballot.convened, present: ballot.ayes + ballot.others, in_favour: ballot.ayes }
}

fn event_for(on: Int, move: Move, request: Name, measure: Measure, casing: Casing) -> Event {
  date = day(on)
  match move {
    :ask(items, term) => {
      until = term.map(days => day(on + days))
      submission = Submission { request, measure, enclosed: casing.items(items), until }
      Event { date, action: :request(submission) }
    }
    :supply(items) => Event {
      date,
      action: :disclosure(Disclosure { request, items: casing.items(items) }),
    }
    :query(item) => questions(on, casing.write(item.name), request)
    :object(ballot, grounds) => {
      opposition = Opposition { request, vote: vote_for(ballot), grounds: casing.grounds(grounds) }
      Event { date, action: :objection(opposition) }
    }
    :agree(ballot) => consents(on, request, vote_for(ballot))
    :urge => urges(on, request)
    :dispute(ballot) => disputes(on, request, vote_for(ballot))
    :apply => applies(on, request)
    :drop => drops(on, request)
    :rule(:replaced) => rules(on, :consent_replaced, request: request)
    :rule(:refused) => rules(on, :consent_refused, request: request)
    :rule(:not_urgent) => rules(on, :not_urgent, request: request)
    :rule(:appealed) => rules(on, :consent_replaced, final: false, request: request)
    :withdraw => withdraws(on, request)
    :start => starts(on, measure)
    :end => ends(on, measure)
  }
}

fn id_for(which: Int, request: Int) -> Name { Name("R{which}.{request}") }

fn objection_in(finding: Finding) -> Objection? {
  :objected(objection) = try finding.request?.decision else return none
  objection
}

// Adds to `seen` each verdict and duty that was compared.
fn compare_day(docket: Docket, models: [Model], casing: Casing, on: Int, edit seen: Set<Text>) {
  for at, model in models {
    finding = docket.finding(measures[at])
    expect finding.verdict.name == model.verdict(on)
    expect (finding.in_force?.undo_by else none) == model.undo_by(on).map(last => day(last))
    expect (finding.request?.clock.period else none)
      == model.clock().map(((start, last)) => Period { start: day(start), last_day: day(last) })
    outcome = if model.undo_by(on) is none { finding.verdict.name } else { "given time to undo" }
    seen.add("{measures[at].kind.name} {outcome}")

    expect finding.request?.until == model.until().map(last => day(last))
    expect finding.earlier == model.earlier.map(it => EarlierConsent {
      request: id_for(at, it.request),
      until: day(it.until),
    })

    expect finding.in_force?.since == model.since.map(first => day(first))
    expect (finding.request?.clock.missing else []).sorted()
      == casing.items(model.missing()).sorted()
    expect objection_in(finding) == model.objection()
      .map(((first, grounds)) => Objection { date: day(first), grounds: casing.grounds(grounds) })
    expect finding.next.map(task => ("{task.duty.actor.name} {task.duty.name}", task.by))
      == model.next(on).map(turn => (turn.what, turn.by.map(last => day(last))))
    for task in finding.next { seen.add(task.duty.name) }
    if model.rests_on_unheard_reply(on) { seen.add("unheard reply") }
    if finding.earlier is not none { seen.add("{outcome} with an earlier consent") }
  }

  listed = listing_order.filter(at => models[at].is_listed(on))
  expect docket.findings() == listed.map(at => docket.finding(measures[at]))

  // From two days ago to ten days ahead, as the days go by.
  due_by = on - 2 + on % 13
  due = listing_order.filter(at => models[at].is_listed_by(on, due_by))
  expect docket.findings_due_by(day(due_by)) == due.map(at => docket.finding(measures[at]))
}

// The name of a remark that the model makes, and the measure that its step was drawn for.
data Remarked { event: Event, measure: Measure, name: Text }

fn compare_remarks(docket: Docket, remarks: [Remarked]) {
  expect docket.notes.map(note => (note.event, Text(note.remark.name)))
    == remarks.map(remark => (remark.event, remark.name))
}

// Each remark is about the measure that its step was drawn for, and no other.
fn compare_subjects(docket: Docket, remarks: [Remarked], edit rng: Rng) {
  chosen = Set.of(measures.filter(_ => rng.below(2) == 0))
  expect docket.notes_about(chosen).map(note => note.event)
    == remarks.filter(remark => chosen.has(remark.measure)).map(remark => remark.event)
}

// The same events in a random order, except that those of one day keep theirs.
fn shuffled(events: [Event], edit rng: Rng) -> List<Event> {
  var dates = events.map(event => event.date), left = copy events
  rng.shuffle(edit dates)
  dates.map(
    date => left.remove(
      left.find_where(event => event.date == date) else panic("one is left for each date")
    )
  )
}

// The mistake is in the last event of that date.
fn expect_refusal(policy: Policy, events: [Event], date: Date, mistake: Str) {
  _ = replay(policy, events, date) catch bad {
    expect bad.mistake.name == mistake
    expect events.find_last_where(event => event.date == date) == bad.index
    return
  }

  panic("the replay accepted a journal with the mistake {mistake}")
}

// A history as far as it has been played, and what the model has made of it.
type Play {
  policy: Policy,
  casing: Casing,       // That of the policy's items and grounds.
  models: List<Model>,  // One for each of `measures`.
  today: Int = 1,
  events: List<Event> = [],
  remarks: List<Remarked> = [],
  evenings: Map<Int, List<Model>> = Map(),  // The models at the end of each day.
}

fn Play.new(workplace: Workplace) -> Play {
  models = measures.map(measure => workplace.model_of(measure))
  Play { policy: workplace.policy(), casing: workplace.casing, models }
}

// The number of the request that the step names.
fn request_named(step: Step, model: Model) -> Int {
  latest = model.requests + if step.move is :ask(_, _) { 1 } else { 0 }
  match step.names {
    :latest => max(latest, 1)
    :earlier => max(latest - 1, 1)
    :unmade => model.requests + 1
  }
}

// A step that's a mistake has to be refused, and is then left out of the history.
fn Play.take_step(edit self, step: Step, edit rng: Rng, edit seen: Set<Text>) {
  edit model = @models[step.which]
  (measure, request) = (measures[step.which], request_named(step, model))
  event = event_for(@today, step.move, id_for(step.which, request), measure, step.casing)
  if model.mistake_in(@today, step.move, request) is some(mistake) {
    expect_refusal(@policy, shuffled(@events + [event], edit rng), event.date, mistake)
    seen.add(mistake)
    return
  }

  @events.push(event)
  is_closed = model.is_too_late_for(step.move, request)
  remark: Str? = if is_closed { "closed" } else { model.remark_on(@today, step.move) }
  if remark is some(name) {
    @remarks.push(Remarked { event, measure, name })
    seen.add(name)
  }

  compare_remarks(replay(@policy, @events, event.date), @remarks)
  if not is_closed { model.play(@today, step.move) }
  if step.move is :end and model.verdict(@today) == "allowed" { seen.add("allowed after an end") }
  @wait(step.then_wait, edit seen)
}

// Compares at the end of today, and of each day that's waited.
fn Play.wait(edit self, days: Wait, edit seen: Set<Text>) {
  for on in @today..=@today + days {
    if on > @today {
      for edit model in @models { model.end_day(on - 1) }
    }

    compare_day(replay(@policy, @events, day(on)), @models, @casing, on, edit seen)
    @evenings[on] = @models
  }

  @today += days
}

// The days at whose end a measure had to be undone, if that wasn't so the evening before.
fn Play.stretches(self) -> List<(Date, Measure)> {
  var first_days = List<(Date, Measure)>()
  for on, evening in @evenings {
    for at in listing_order {
      was_so = @evenings.get(on - 1) is some(eve) and eve[at].verdict(on - 1) == "must_undo"
      if evening[at].verdict(on) == "must_undo" and not was_so {
        first_days.push((day(on), measures[at]))
      }
    }
  }

  first_days
}

fn Play.has_remarked_start(self, date: Date, measure: Measure) -> Bool {
  @remarks.any(
    it => it.event.action is :start(_) and it.event.date == date and it.measure == measure
  )
}

fn Play.lapses(self) -> List<Lapse> {
  @stretches()
    .filter(((date, measure)) => not @has_remarked_start(date, measure))
    .map(((date, measure)) => Lapse { date, measure })
}

// Compares each day again, now from the finished journal, which has the later events too.
fn Play.look_back(self, journal: [Event], edit rng: Rng, edit seen: Set<Text>) {
  lapses = @lapses()
  if not lapses.is_empty() { seen.add("lapse") }
  for on, evening in @evenings {
    docket = replay(@policy, journal, day(on))
    remarks = @remarks.filter(remark => remark.event.date <= day(on))
    compare_day(docket, evening, @casing, on, edit seen)
    compare_remarks(docket, remarks)
    compare_subjects(docket, remarks, edit rng)
    expect docket.lapses == lapses.filter(lapse => lapse.date <= day(on))
    expect docket.later_events == @events.count(event => event.date > day(on))
  }
}

// Whatever caused a stretch, and whatever came after it, the report has a remark on its first day.
fn expect_traces(docket: Docket, stretches: [(Date, Measure)]) {
  report = render(docket)
  for (date, measure) in stretches {
    expect ["start", "lapse"].count(label => report.contains("{date} {label} ({measure}): ")) == 1
  }
}

// The events before an election have the same effects without it, even when seen long after it.
fn expect_no_hindsight(policy: Policy, journal: [Event], edit rng: Rng) {
  if policy.elections.is_empty() { return }
  election = policy.elections[rng.below(policy.elections.size)]
  without = Policy { ..policy, elections: policy.elections.filter(other => other != election) }
  earlier = journal.filter(event => event.date < election.from)
  expect replay(policy, earlier, day(400)) == replay(without, earlier, day(400))
}

// A mistake in either of the two rulings that begin at `judgment` is put down to the judgment.
fn report_or_mistake(policy: Policy, events: [Event], judgment: Size, today: Date) -> Text {
  docket = replay(policy, events, today) catch bad {
    return "{if bad.index == judgment + 1 { judgment } else { bad.index }}: {bad.mistake.name}"
  }

  render(docket)
}

// Puts a judgment on both consent and urgency somewhere after one of these events' applications.
// The order of its rulings makes no difference, on its own day or after all that follows.
fn expect_either_order(policy: Policy, events: [Event], edit rng: Rng) {
  filings = List.filled_by(events.size, at => at).filter(at => events[at].action is :application(_))
  filed = rng.choice(filings) else return
  :application(application) = events[filed].action else panic("that's an application")
  at = min(filed + rng.below(8), events.size - 1)
  on = time.days_between(day(0), events[at].date)

  outcome: Outcome = if rng.below(2) == 0 { :consent_replaced } else { :consent_refused }
  on_consent = rules(on, outcome, request: application.request)
  on_urgency = rules(on, :not_urgent, request: application.request)
  one = events[..at + 1] + [on_consent, on_urgency] + events[at + 1..]
  other = events[..at + 1] + [on_urgency, on_consent] + events[at + 1..]
  for today in [day(on), day(on + 1 + rng.below(10)), day(400)] {
    expect report_or_mistake(policy, one, at + 1, today)
      == report_or_mistake(policy, other, at + 1, today)
  }
}

// Three of the rules in NOTES.md that must always hold, which no single day's comparison shows.
fn expect_rules(play: Play, journal: [Event], edit rng: Rng) {
  expect_traces(replay(play.policy, journal, day(play.today)), play.stretches())
  expect_no_hindsight(play.policy, journal, edit rng)
  expect_either_order(play.policy, play.events, edit rng)
}

fn compare(workplace: Workplace, steps: [Step], edit rng: Rng, edit seen: Set<Text>) {
  var play = Play(workplace)
  for step in steps { play.take_step(step, edit rng, edit seen) }

  journal = shuffled(play.events, edit rng)
  play.look_back(journal, edit rng, edit seen)
  expect_rules(play, journal, edit rng)
}

test "generated histories agree with the model" (
  workplace: Workplace,
  steps: List<Step>,
  seed: u64,
) {
  var rng = random.new(seed), seen = Set<Text>()
  compare(workplace, steps, edit rng, edit seen)
}

const carried = Ballot { convened: true, ayes: 3, others: 2 }

// Generated histories seldom get as far as the tribunal, so these favour the moves that lead there.
const likely_moves: List<Move> = [
  :ask([:cv, :pay, :photo], none),
  :ask([:cv, :pay], none),
  :ask([:cv], none),
  :supply([:pay]),
  :supply([:photo]),
  :supply([:cv, :photo]),
  :query(:pay),
  :query(:cv),
  :object(carried, [:dislike, :unlawful]),
  :object(carried, [:unlawful, :unfair]),
  :object(Ballot { ..carried, others: 3 }, [:dislike, :unlawful]),
  :object(carried, [:dislike]),
  :object(carried, [:unfair, :dislike, :unfair]),
  :agree(carried),
  :agree(Ballot { ..carried, convened: false }),
  :agree(Ballot { convened: true, ayes: 4, others: 3 }),
  :urge,
  :urge,
  :urge,
  :dispute(carried),
  :dispute(Ballot { ..carried, others: 0 }),
  :apply,
  :apply,
  :drop,
  :rule(:replaced),
  :rule(:refused),
  :rule(:not_urgent),
  :rule(:appealed),
  :withdraw,
  :start,
  :end,
]

fn random_terms(edit rng: Rng) -> Terms {
  Terms {
    required: Item.all.filter(_ => rng.below(2) == 0),
    reply_days: 1 + rng.below(9),
    grounds: Ground.all.filter(_ => rng.below(3) > 0),
  }
}

fn random_bench(edit rng: Rng) -> Bench {
  Bench { seats: 5 + rng.below(4), quorum: 1 + rng.below(5) }
}

fn random_workplace(edit rng: Rng) -> Workplace {
  var elected = Map<ElectionDay, Bench>()
  for _ in 0..rng.below(5) { elected[rng.below(41)] = random_bench(edit rng) }

  house = House {
    bench: random_bench(edit rng),
    elected,
    closed_on: List.filled_by(rng.below(4), _ => rng.below(7)),
    holidays: List.filled_by(rng.below(6), _ => 1 + rng.below(40)),
    notice_days: rng.below(5),
    filing_days: rng.below(6),
    undo_days: rng.below(15),
  }

  Workplace {
    house,
    hire: random_terms(edit rng),
    transfer: random_terms(edit rng),
    regrade: random_terms(edit rng),
    casing: Casing.all[rng.below(3)],
  }
}

fn random_move(edit rng: Rng, has_terms: Bool) -> Move {
  move = likely_moves[rng.below(likely_moves.size)]
  if has_terms and move is :ask(items, _) and rng.below(8) > 0 {
    return :ask(items, rng.below(20) - 1)
  }

  move
}

// Most steps are about one measure, so that its request gets far.
fn random_steps(edit rng: Rng, has_terms: Bool) -> List<Step> {
  (main, other) = (rng.below(measures.size), rng.below(measures.size))
  List.filled_by(45, _ => Step {
    move: random_move(edit rng, has_terms),
    which: if rng.below(5) == 0 { other } else { main },
    names: match rng.below(20) {
      0 => :earlier
      1 => :unmade
      else => :latest
    },
    casing: Casing.all[rng.below(3)],
    then_wait: [0, 0, 0, 1, 1, 2, 4][rng.below(7)],
  })
}

test "long histories agree with the model, and reach every verdict, duty, remark and mistake" {
  set_time_limit(120s)
  var rng = random.new(1), seen = Set<Text>()
  for has_terms in [false, true] {
    for _ in 0..1500 {
      (workplace, steps) = (random_workplace(edit rng), random_steps(edit rng, has_terms))
      compare(workplace, steps, edit rng, edit seen)
    }
  }

  for remark in Remark.all { expect seen.has(remark.name) }
  for mistake in Mistake.all { expect seen.has(mistake.name) or mistake is :past_calendar }
  for duty in Duty.all { expect seen.has(duty.name) }
  expect seen.has("unheard reply") and seen.has("lapse")
  for kind in ["hire", "transfer", "regrade"] {
    for outcome in ["allowed", "blocked", "given time to undo", "must_undo", "provisional"] {
      expect seen.has("{kind} {outcome}")
    }
  }

  for outcome in ["allowed", "given time to undo", "must_undo", "provisional"] {
    expect seen.has("{outcome} with an earlier consent")
  }
}

test "long histories agree with the model in a generated workplace" (
  workplace: Workplace,
  has_terms: Bool,
  seed: u64,
) {
  var rng = random.new(seed), seen = Set<Text>()
  steps = random_steps(edit rng, has_terms)
  compare(workplace, steps, edit rng, edit seen)
}

fn step_of(move: Move, which: Which, then_wait: Wait = 0) -> Step {
  Step { move, which, names: :latest, casing: :lower, then_wait }
}

// Other histories hardly ever end an extended measure on the very day that its old term ends.
test "histories that end an extended term on or near its last day agree with the model" {
  var rng = random.new(1), seen = Set<Text>()
  for _ in 0..300 {
    later = random_steps(edit rng, has_terms: true)[..20]
    (which, term) = (later[0].which, 1 + rng.below(8))
    var moves: List<Move> = [:ask(Item.all, term), :agree(carried), :start]
    moves.push(:ask(Item.all, if rng.below(2) == 0 { none } else { 20 }))
    for _ in 0..rng.below(6) { moves.push(random_move(edit rng, has_terms: true)) }

    var steps = moves.map(move => step_of(move, which))
    steps[steps.size - 1].then_wait = term + [-1, 0, 0, 1][rng.below(4)]
    steps.push(step_of(:end, which))
    steps.extend(later)
    compare(random_workplace(edit rng), steps, edit rng, edit seen)
  }

  expect seen.has("allowed after an end")
}
