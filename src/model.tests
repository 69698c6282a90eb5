// A slow version of the rules in NOTES.md and README.md, which calls none of the library. It keeps
// no state but the history, and searches that for each answer. Its days are numbered as in
// samples.tests.

pub type Item = cv | pay | photo
pub type Ground = unlawful | unfair | dislike
pub type Ruled = replaced | refused | not_urgent | appealed

// The ranges are small, so that generated events fall on both sides of each limit.
pub type Members = Int where 0 <= it <= 4
pub type Seats = Int where 1 <= it <= 8
pub type Span = Int where 0 <= it <= 14
pub type ReplyDays = Int where 1 <= it <= 9
pub type Weekday = Int where 0 <= it <= 6  // 0 is Monday.
pub type Holiday = Int where 1 <= it <= 40

pub data Ballot { convened: Bool, ayes: Members, others: Members }

// What differs between a hire, a transfer and a regrade.
pub data Terms { required: List<Item>, reply_days: ReplyDays, grounds: List<Ground> }

pub type ElectionDay = Int where 0 <= it <= 40

pub data Bench { seats: Seats, quorum: Seats } where quorum <= seats

// What they share.
pub data House {
  bench: Bench,
  elected: Map<ElectionDay, Bench>,
  closed_on: List<Weekday>,
  holidays: List<Holiday>,
  notice_days: Span,
  filing_days: Span,
  undo_days: Span,
} where any weekday in 0..7 { not closed_on.has(weekday) }

// How many days after its request a term ends.
pub type Term = Int where -1 <= it <= 30

pub type Move =
  | ask(enclosed: List<Item>, term: Term?)
  | supply(List<Item>)
  | query(Item)
  | object(Ballot, List<Ground>)
  | agree(Ballot)
  | urge
  | dispute(Ballot)
  | apply
  | drop
  | rule(Ruled)
  | withdraw
  | start
  | end

pub data Entry { day: Int, move: Move }

pub data Rules { house: House, terms: Terms }

fn Rules.last_day(self, start: Int, days: Int) -> Int {
  var end = start + days
  while @house.closed_on.any(it => it == (end - 1) % 7) or @house.holidays.any(it => it == end) {
    end += 1
  }

  end
}

fn Rules.last_reply_day(self, start: Int) -> Int { @last_day(start, @terms.reply_days) }

fn Rules.bench_on(self, day: Int) -> Bench {
  var bench = @house.bench
  for from in @house.elected.keys().sorted() {
    if from <= day { bench = @house.elected[from] }
  }

  bench
}

fn Rules.carries(self, ballot: Ballot, day: Int) -> Bool {
  ballot.convened
    and ballot.ayes + ballot.others >= @bench_on(day).quorum
    and ballot.ayes > ballot.others
}

// The day since which the council has had this item, unquestioned.
fn held_since(history: [Entry], item: Item) -> Int? {
  for entry in reverse history {
    if entry.move == :query(item) { return none }
    if entry.move is :ask(items, _) | :supply(items) and items.has(item) { return entry.day }
  }

  none
}

fn Rules.complete_since(self, history: [Entry]) -> Int? {
  var since = try history.first()?.day
  for item in @terms.required { since = max(since, try held_since(history, item)) }
  since
}

// The first whole period that passed with the information complete and untouched is the real one.
fn Rules.clock_start(self, history: [Entry]) -> Int? {
  for at, entry in history {
    if @complete_since(history[..at]) is some(start) and entry.day > @last_reply_day(start) {
      return start
    }
  }

  @complete_since(history)
}

fn Rules.time_is_up(self, history: [Entry], today: Int) -> Bool {
  @clock_start(history) is some(start) and today > @last_reply_day(start)
}

// The listed grounds of the move at this position, if it's a timely objection that was carried.
fn Rules.good_grounds(self, history: [Entry], at: Size) -> List<Ground> {
  entry = history[at]
  :object(ballot, grounds) = entry.move else return []
  if not @carries(ballot, entry.day) or @time_is_up(history[..at], entry.day) { return [] }
  grounds.filter(ground => @terms.grounds.has(ground))
}

fn Rules.first_good_objection(self, history: [Entry]) -> Int? {
  for at in 0..history.size {
    if not @good_grounds(history, at).is_empty() { return at }
  }

  none
}

fn Rules.has_consent(self, history: [Entry], today: Int) -> Bool {
  if history.any(entry => entry.move is :agree(ballot) and @carries(ballot, entry.day)) {
    return true
  }

  if history.last_where(entry => entry.move is :rule(:replaced | :refused)) is some(ruling) {
    return ruling.move == :rule(:replaced)
  }

  @first_good_objection(history) is none and @time_is_up(history, today)
}

fn is_pending(history: [Entry]) -> Bool {
  last = history.last_where(entry => entry.move is :apply | :drop | :rule(:replaced | :refused))
  last?.move == :apply
}

// How long urgency lets the measure continue, if nothing more happens.
type Lease = no_longer | until(Int) | until_challenged | until_ruled_on

fn Rules.lease(self, history: [Entry]) -> Lease {
  if history.any(entry => entry.move is :rule(:refused | :not_urgent)) { return :no_longer }
  notice = history.find_where(entry => entry.move is :urge) else return :no_longer

  for at in notice..history.size {
    is_disputed = history[at].move is :dispute(ballot) and @carries(ballot, history[at].day)
    if not is_disputed and @first_good_objection(history[..at + 1]) is none { continue }

    deadline = @last_day(history[at].day, @house.filing_days)
    for filed in at..history.size {
      if history[filed].day <= deadline and is_pending(history[..filed + 1]) {
        is_dropped = history[filed..].any(entry => entry.move is :drop)
        return if is_dropped { :no_longer } else { :until_ruled_on }
      }
    }

    return :until(deadline)
  }

  :until_challenged
}

fn Rules.urgency_holds(self, history: [Entry], today: Int) -> Bool {
  lease = @lease(history)
  lease is :until_challenged | :until_ruled_on or (lease is :until(deadline) and today <= deadline)
}

fn Rules.is_contested(self, history: [Entry]) -> Bool {
  history.any(entry => entry.move is :rule(:refused | :not_urgent))
    or (history.any(entry => entry.move is :urge) and @lease(history) is not :until_challenged)
}

// `request` is the number of the request that got it.
pub data Consent { request: Int, until: Int }

// One measure. `history` is that of its open request, and is empty if it has none.
pub type Model {
  rules: Rules,
  pub readonly requests: Int = 0,
  history: List<Entry> = [],
  pub readonly earlier: Consent? = none,
  pub readonly since: Int? = none,
  ruled_undo_by: Int? = none,
  is_barred: Bool = false,
}

pub fn Model.new(rules: Rules) -> Model { Model { rules } }

pub fn Model.clock(self) -> (Int, Int)? {
  @rules.clock_start(@history).map(start => (start, @rules.last_reply_day(start)))
}

// The last day that the open request covers.
pub fn Model.until(self) -> Int? {
  first = try @history.first()
  :ask(_, some(term)) = first.move else return none
  first.day + term
}

fn Model.has_consent(self, today: Int) -> Bool { @rules.has_consent(@history, today) }

fn Model.earlier_lasts(self, today: Int) -> Bool { @earlier is some(it) and today <= it.until }

fn Model.request_permits(self, today: Int) -> Bool {
  @has_consent(today) or @rules.urgency_holds(@history, today)
}

// The last day of the consent that a new request would extend.
fn Model.extensible_until(self, today: Int) -> Int? {
  if @has_consent(today) and not is_pending(@history) { @until() } else { none }
}

pub fn Model.verdict(self, today: Int) -> Str {
  if @has_consent(today) or @earlier_lasts(today) { return "allowed" }
  if @rules.urgency_holds(@history, today) { return "provisional" }
  if @since is none { "blocked" } else { "must_undo" }
}

fn Model.is_permitted(self, today: Int) -> Bool { @verdict(today) is "allowed" | "provisional" }

pub fn Model.undo_by(self, today: Int) -> Int? {
  if @is_permitted(today) { none } else { @ruled_undo_by }
}

pub fn Model.is_listed(self, today: Int) -> Bool {
  not @history.is_empty() or @since is not none or @earlier_lasts(today)
}

pub fn Model.is_listed_by(self, today: Int, due_by: Int) -> Bool {
  earliest = @next(today).filter_map(turn => turn.by).min()
  (earliest is some(last) and last <= due_by)
    or (@since is not none and not @is_permitted(today))
    or @rests_on_unheard_reply(today)
}

// The request has consent by silence although the council spoke, and no start has relied on it.
pub fn Model.rests_on_unheard_reply(self, today: Int) -> Bool {
  (_, last_day) = @clock() else return false
  if not @has_consent(today) or @is_agreed() or @is_ruled() { return false }
  if @since is some(start) and start > last_day { return false }

  // An objection that had any effect would have prevented that consent.
  @history.any(entry => match entry.move {
    :object(_, _) => true
    :query(item) => entry.day > last_day or not @rules.terms.required.has(item)
    else => false
  })
}

// The required items that keep the clock from starting.
pub fn Model.missing(self) -> List<Item> {
  if @history.is_empty() or @clock() is not none { return [] }
  Item.all.filter(item => @rules.terms.required.has(item) and held_since(@history, item) is none)
}

// The day and the grounds of the objection that stands.
pub fn Model.objection(self) -> (Int, List<Ground>)? {
  if @is_agreed() or @is_ruled() { return none }
  first = try @rules.first_good_objection(@history)
  var shown = List<Ground>()
  for at in first..@history.size {
    for ground in @rules.good_grounds(@history, at) { shown.push_unique(ground) }
  }

  (@history[first].day, shown)
}

fn Model.is_agreed(self) -> Bool {
  @history.any(entry => entry.move is :agree(ballot) and @rules.carries(ballot, entry.day))
}

fn Model.is_ruled(self) -> Bool {
  @history.any(entry => entry.move is :rule(:replaced | :refused))
}

// `what` is an actor and a duty.
pub data Turn { what: Text, by: Int? = none }

pub fn Model.next(self, today: Int) -> List<Turn> {
  var turns = List<Turn>()
  verdict = @verdict(today)
  if verdict == "must_undo" {
    turns.push(Turn { what: "employer undo", by: @undo_by(today) })
  }

  if verdict == "allowed" and @since is none { turns.push(Turn { what: "employer go_ahead" }) }
  if not @has_consent(today) and not @history.is_empty() {
    must_defend = @request_permits(today) and @rules.lease(@history) is :until(_)
    if must_defend and @rules.lease(@history) is :until(by) {
      turns.push(Turn { what: "employer defend_urgency", by })
    }

    // Had a ruling replaced consent since, the request would have it.
    is_refused = @history.any(entry => entry.move is :rule(:refused))
    if not is_refused and @rules.first_good_objection(@history) is none {
      turns.push(match @clock() {
        some((_, by)) => Turn { what: "council reply", by }
        none => Turn { what: "employer supply_information" }
      })
    } else if not is_pending(@history) and not must_defend {
      turns.push(Turn {
        what: if is_refused { "employer withdraw" } else { "employer apply_or_withdraw" },
      })
    }
  }

  if is_pending(@history) { turns.push(Turn { what: "tribunal rule" }) }
  if @since is not none and @request_permits(today) {
    if @until() is some(by) { turns.push(Turn { what: "employer end", by }) }
  } else if @since is not none and @earlier_lasts(today) {
    turns.push(Turn { what: "employer end", by: @earlier?.until })
  }

  turns
}

// `request` is the number of the request that the move names. A measure's are numbered from 1.
pub fn Model.mistake_in(self, day: Int, move: Move, request: Int) -> Str? {
  if move is :object(ballot, _) | :agree(ballot) | :dispute(ballot)
      and ballot.ayes + ballot.others > @rules.bench_on(day).seats {
    return "too_many_present"
  }

  match move {
    :ask(_, _) if request <= @requests => "reused_id"
    :ask(_, some(term)) if term < 0 => "term_already_over"
    :ask(_, _) if not @history.is_empty() and @extensible_until(day) is none => "already_requested"
    :ask(_, some(term)) if @extensible_until(day) is some(until) and day + term <= until =>
      "extends_nothing"
    :ask(_, some(term))
      if @earlier_lasts(day) and @earlier is some(it) and day + term <= it.until =>
        "extends_nothing"
    :start if @since is not none => "already_in_force"
    :end if @since is none => "not_in_force"
    :ask(_, _) | :start | :end => none
    _ if request > @requests => "unknown_request"
    :rule(:not_urgent)
      if @history.any(entry => entry.day == day and entry.move is :rule(:replaced | :refused)) =>
        none
    :drop | :rule(_) if not @is_too_late_for(move, request) and not is_pending(@history) =>
      "no_application"
    else => none
  }
}

// The move names a request that has been closed.
pub fn Model.is_too_late_for(self, move: Move, request: Int) -> Bool {
  move is not :ask(_, _) | :start | :end and (request < @requests or @history.is_empty())
}

fn Rules.flaw_in(self, ballot: Ballot, day: Int) -> Str {
  if not ballot.convened { return "not_convened" }
  if ballot.ayes + ballot.others < @bench_on(day).quorum { "no_quorum" } else { "no_majority" }
}

fn Model.is_past_notice(self, day: Int) -> Bool {
  start = if @earlier is some(consent) { consent.until + 1 } else { @since else return false }
  day > @rules.last_day(start, @rules.house.notice_days)
}

// After consent or a ruling on it, no question counts, nor does a disclosure once the clock runs.
fn Model.is_past_mattering(self, move: Move) -> Bool {
  (@is_agreed() or @is_ruled()) and (move is :query(_) or @clock() is not none)
}

// What's said of a move that's no mistake, and that names no closed request.
pub fn Model.remark_on(self, day: Int, move: Move) -> Str? {
  terms = @rules.terms
  match move {
    :supply(_) | :query(_) | :object(_, _) if @rules.time_is_up(@history, day) => "late"
    :supply(items) if not items.any(item => terms.required.has(item)) => "not_required"
    :query(item) if not terms.required.has(item) => "not_required"
    :supply(_) | :query(_) if @is_past_mattering(move) => "already_decided"
    :object(ballot, _) | :agree(ballot) | :dispute(ballot) if not @rules.carries(ballot, day) =>
      @rules.flaw_in(ballot, day)
    :object(_, grounds) if not grounds.any(it => terms.grounds.has(it)) => "no_listed_ground"
    :object(_, _) if @is_agreed() or @is_ruled() => "already_decided"
    :object(_, grounds)
      if @objection() is some((_, shown))
        and grounds.all(it => shown.has(it) or not terms.grounds.has(it)) => "already_decided"
    :object(_, grounds) if grounds.any(it => not terms.grounds.has(it)) => "partly_unlisted"
    :rule(:appealed) => "not_final"
    :agree(_) | :rule(_) if @is_agreed() => "already_decided"
    :urge if @is_past_notice(day) => "late_notice"
    :urge | :dispute(_) if @has_consent(day) => "already_allowed"
    :urge if @history.any(it => it.move is :urge | :rule(:refused | :not_urgent)) =>
      "urgency_settled"
    :urge if @is_barred => "urgency_barred"
    :dispute(_) if @rules.lease(@history) is not :until_challenged => "nothing_to_dispute"
    :apply if not @request_permits(day) and @rules.lease(@history) is :until(_) => "filed_late"
    :start if not @is_permitted(day) => "without_permission"
    else => none
  }
}

pub fn Model.play(edit self, day: Int, move: Move) {
  was_permitted = @is_permitted(day)
  @ruled_undo_by = @undo_by(day)
  if @rules.has_consent(@history, day) {
    @is_barred = false
  } else if move is :withdraw and @rules.is_contested(@history) {
    @is_barred = true
  }

  match move {
    :ask(_, _) => {
      if @extensible_until(day) is some(until) { @earlier = Consent { request: @requests, until } }
      @requests += 1
      @history = [Entry { day, move }]
    }
    :start => @since = day
    :end => {
      if @rules.has_consent(@history, day) and @earlier?.until != day { @history.clear() }
      @earlier = none
      @since = none
      @ruled_undo_by = none
    }
    :withdraw => @history.clear()
    :urge if @is_past_notice(day) or @is_barred => {}
    :supply(_) | :query(_) if @is_past_mattering(move) => {}
    else => @history.push(Entry { day, move })
  }

  if move is :rule(_) and was_permitted and @verdict(day) == "must_undo" {
    last_day = @rules.last_day(day, @rules.house.undo_days)
    @ruled_undo_by = min(last_day, @until() else last_day)
  }

  @ruled_undo_by = @undo_by(day)
}

// What happens after the day's last event. It has to be called for every day.
pub fn Model.end_day(edit self, day: Int) {
  if @until() == day {
    if @rules.has_consent(@history, day) { @earlier = Consent { request: @requests, until: day } }
    @play(day, :withdraw)
  }

  if @earlier?.until == day and @since is none { @earlier = none }
}
