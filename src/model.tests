// A slow version of the rules in NOTES.md and README.md, which calls none of the library. It keeps
// no state but the history, and searches that for each answer. Its policy is that of the sample
// hire, and its days are numbered as in samples.tests.

pub type Item = cv | pay | photo  // The photo isn't required.
pub type Ballot = carried | tied | inquorate | unconvened
pub type Ruled = replaced | refused | not_urgent | appealed

pub type Move =
  | ask(has_cv: Bool, has_pay: Bool)
  | supply(Item)
  | query(Item)
  | object(Ballot, is_listed: Bool)
  | agree(Ballot)
  | urge
  | dispute(Ballot)
  | apply
  | drop
  | rule(Ruled)
  | withdraw
  | start
  | end

pub data Entry { day: Int, move: Move }

fn last_day(start: Int, days: Int) -> Int {
  var end = start + days
  while (end - 1) % 7 >= 5 or end == 26 or end == 29 { end += 1 }
  end
}

// The day since which the council has had this item, unquestioned.
fn held_since(history: [Entry], item: Item) -> Int? {
  for entry in reverse history {
    if entry.move == :query(item) { return none }
    if entry.move == :supply(item) { return entry.day }
    if entry.move is :ask(cv, pay) and (if item is :cv { cv } else { pay }) { return entry.day }
  }

  none
}

fn complete_since(history: [Entry]) -> Int? {
  max(try held_since(history, :cv), try held_since(history, :pay))
}

// The first whole period that passed with the information complete and untouched is the real one.
fn clock_start(history: [Entry]) -> Int? {
  for at, entry in history {
    if complete_since(history[..at]) is some(start) and entry.day > last_day(start, 7) {
      return start
    }
  }

  complete_since(history)
}

fn time_is_up(history: [Entry], today: Int) -> Bool {
  clock_start(history) is some(start) and today > last_day(start, 7)
}

fn first_good_objection(history: [Entry]) -> Int? {
  for at, entry in history {
    if entry.move == :object(:carried, true) and not time_is_up(history[..at], entry.day) {
      return at
    }
  }

  none
}

fn has_consent(history: [Entry], today: Int) -> Bool {
  if history.any(entry => entry.move == :agree(:carried)) { return true }
  if history.last_where(entry => entry.move is :rule(:replaced | :refused)) is some(ruling) {
    return ruling.move == :rule(:replaced)
  }

  first_good_objection(history) is none and time_is_up(history, today)
}

fn is_pending(history: [Entry]) -> Bool {
  last = history.last_where(entry => entry.move is :apply | :drop | :rule(:replaced | :refused))
  last?.move == :apply
}

fn urgency_holds(history: [Entry], today: Int) -> Bool {
  if history.any(entry => entry.move is :rule(:refused | :not_urgent)) { return false }
  notice = history.find_where(entry => entry.move is :urge) else return false

  for at in notice..history.size {
    if history[at].move != :dispute(:carried) and first_good_objection(history[..at + 1]) is none {
      continue
    }

    deadline = last_day(history[at].day, 3)
    for filed in at..history.size {
      if history[filed].day <= deadline and is_pending(history[..filed + 1]) {
        return not history[filed..].any(entry => entry.move is :drop)
      }
    }

    return today <= deadline
  }

  true
}

// One measure. `history` is that of its open request, and is empty if it has none.
pub type Model { history: List<Entry> = [], since: Int? = none, ruled_undo_by: Int? = none }

pub fn Model.new() -> Model { Model {} }

pub fn Model.clock(self) -> (Int, Int)? {
  clock_start(@history).map(start => (start, last_day(start, 7)))
}

pub fn Model.verdict(self, today: Int) -> Str {
  if has_consent(@history, today) { return "allowed" }
  if urgency_holds(@history, today) { return "provisional" }
  if @since is none { "blocked" } else { "must_undo" }
}

fn Model.is_permitted(self, today: Int) -> Bool { @verdict(today) is "allowed" | "provisional" }

pub fn Model.undo_by(self, today: Int) -> Int? {
  if @is_permitted(today) { none } else { @ruled_undo_by }
}

// False for a move that would be a mistake in the journal, or that has no open request.
pub fn Model.can_take(self, move: Move) -> Bool {
  match move {
    :ask(_, _) => @history.is_empty()
    :start => @since is none
    :end => @since is not none
    :drop | :rule(_) => is_pending(@history)
    else => not @history.is_empty()
  }
}

pub fn Model.play(edit self, day: Int, move: Move) {
  was_permitted = @is_permitted(day)
  @ruled_undo_by = @undo_by(day)
  match move {
    :start => @since = day
    :end => {
      if has_consent(@history, day) { @history.clear() }
      @since = none
      @ruled_undo_by = none
    }
    :withdraw => @history.clear()
    :urge if @since is some(since) and day > last_day(since, 1) => {}
    else => @history.push(Entry { day, move })
  }

  if move is :rule(_) and was_permitted and @verdict(day) == "must_undo" {
    @ruled_undo_by = last_day(day, 14)
  }

  @ruled_undo_by = @undo_by(day)
}
