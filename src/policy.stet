// The rules of one workplace, as the council's secretary supplies them.
import json { Json }
import time { Date }
import unicode
import ./calendar { Calendar, Days }
import ./listing { Listing }
import ./remark { Remark }

// A name with a stray space would silently match nothing. Names are also
// printed, so a line break in one could forge a line of the report.
pub type Name = distinct Text where is_name(it)

pub Name is Shown, FromText {
  misfit = "must be one line of text, with no space at either end"

  fn text(self) -> Text { Text(self) }
  fn read(text: Str) -> Name? { Name.of(plainly_typed(text)) }
}

// Text that's pasted from a document can differ in ways that nobody sees. Joiners and variation
// selectors are kept, since they change how a name is drawn.
fn plainly_typed(text: Str) -> Text {
  if text.is_ascii() { return text }

  var plain = ""
  for char in text.chars {
    is_break_hint = char is '\u{ad}' | '\u{200b}' | '\u{2060}' | '\u{feff}'
    if is_break_hint { continue }
    plain.push_char(if unicode.category(char) is :space_separator { ' ' } else { char })
  }

  unicode.nfc(plain)
}

fn is_name(text: Str) -> Bool {
  not text.is_empty()
    and plainly_typed(text) == text
    and unicode.trim(text) == text
    and not text.char_list().any(char => char.is_unsafe_to_print())
}

pub type Kind = hire | transfer | regrade

// What the employer wants to do. Two measures are the same only if all four fields are.
pub data Measure { kind: Kind, person: Name, post: Name, grade: Name }

pub Measure is Json

pub Measure is Shown {
  fn text(self) -> Text { "{@kind.name} {@person} as {@post}, grade {@grade}" }
}

// Measures are listed by person, and then by post, grade and kind.
internal fn Measure.listing_key(self) -> (Str, Str, Str, Int) {
  (Str(@person), Str(@post), Str(@grade), Int(@kind))
}

// How the council is consulted about one kind of measure.
pub data Procedure { required_information: Listing, reply_days: Days, grounds: Listing }
  where reply_days >= 1, "needs a reply period of at least one day"

pub data Council { seats: Size, quorum: Size }
  where 1 <= quorum <= seats, "needs a quorum from 1 to the number of seats"

// The council that sits from this day on.
pub data Election { from: Date, seats: Size, quorum: Size }
  where 1 <= quorum <= seats, "needs a quorum from 1 to the number of seats"

pub type Elections = List<Election>
  where Set.of(it.map(election => election.from)).size == it.size, "has two from the same day"

pub data Policy {
  council: Council,  // Until the first election.
  elections: Elections = [],
  calendar: Calendar = Calendar {},
  hire: Procedure,
  transfer: Procedure,
  regrade: Procedure,
  notice_days: Days,  // To tell the council that a measure which has started is urgent.
  filing_days: Days,  // To apply to the tribunal once an urgent measure is challenged.
  undo_days: Days,    // To undo a measure that was allowed until the tribunal ruled against it.
}

pub Policy is Json

pub fn Policy.procedure(self, kind: Kind) -> read Procedure {
  claim if kind is :hire { result == @hire }
  claim if kind is :transfer { result == @transfer }
  claim if kind is :regrade { result == @regrade }

  match kind {
    :hire => @hire
    :transfer => @transfer
    :regrade => @regrade
  }
}

// The council of the latest election on or before this date, or else the first one.
pub fn Policy.council_on(self, date: Date) -> Council {
  spec held = @elections.filter(election => election.from <= date)
  claim if held.is_empty() { result == @council }
  claim every election in held {
    if held.all(other => other.from <= election.from) {
      result.seats == election.seats and result.quorum == election.quorum
    }
  }

  latest = @elections.filter(election => election.from <= date).max_by(election => election.from)
    else return @council
  Council { seats: latest.seats, quorum: latest.quorum }
}

// An election never changes who judges a vote that's dated before it.
pub proof fn later_elections_are_ignored(one: Policy, other: Policy, date: Date) {
  require one.council == other.council
  require every election: Election {
    if election.from <= date { one.elections.has(election) == other.elections.has(election) }
  }

  claim one.council_on(date) == other.council_on(date)
}

// How a resolution was voted on. `convened` says that the meeting was properly called.
pub data Vote { convened: Bool, present: Size, in_favour: Size }
  where in_favour <= present, "has more votes in favour than members present"

pub Vote is Json

// Returns why a resolution wasn't properly adopted, or none if it was.
pub fn Council.flaw_in(self, vote: Vote) -> Remark? {
  claim (result is none) == @adopts(vote)

  if not vote.convened { return :not_convened }
  if vote.present < @quorum { return :no_quorum }
  if vote.in_favour <= vote.present / 2 { return :no_majority }
  none
}

// Those in favour have to outnumber everyone else who is present, so a tie fails.
pub spec fn Council.adopts(self, vote: Vote) -> Bool {
  vote.convened and vote.present >= @quorum and vote.in_favour > vote.present - vote.in_favour
}
