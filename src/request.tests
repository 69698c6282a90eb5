import ./policy { Procedure }
import ./samples { carried, day, hire_ann, tied, workplace }

// The reply period of this request ends on day 8.
fn complete_request() -> Request {
  Request.new(workplace, day(1), "R1", hire_ann, ["cv", "pay"])
}

fn incomplete_request() -> Request { Request.new(workplace, day(1), "R1", hire_ann, ["cv"]) }

test "silence becomes consent on the day after the period" {
  expect complete_request().standing(day(8)) == :awaiting_reply(day(8))
  expect complete_request().standing(day(9)) == :silent(day(8))
}

test "silence about an incomplete request is never consent" {
  expect incomplete_request().standing(day(9000)) == :awaiting_information
}

test "an objection on the last day blocks for good, on its listed grounds" {
  var request = complete_request()
  expect request.object(workplace, day(8), carried, ["dislike", "unlawful"]) == :partly_unlisted
  expect request.standing(day(9000)) == :objected(Objection { date: day(8), grounds: ["unlawful"] })
}

test "an objection that's late, not adopted or on no listed ground doesn't prevent consent" {
  var request = complete_request()
  expect request.object(workplace, day(2), tied, ["unlawful"]) == :no_majority
  expect request.object(workplace, day(2), carried, ["dislike"]) == :no_listed_ground
  expect request.object(workplace, day(2), carried, []) == :no_listed_ground
  expect request.object(workplace, day(9), carried, ["unlawful"]) == :late
  expect request.standing(day(9)) == :silent(day(8))
}

test "a ground that's listed for a hire doesn't block a transfer" {
  var request = Request.new(workplace, day(1), "R1", Measure { ..hire_ann, kind: :transfer }, [])
  expect request.object(workplace, day(2), carried, ["not advertised"]) == :no_listed_ground
}

test "an objection before the clock starts is timely, and outlasts the period" {
  var request = incomplete_request()
  expect request.object(workplace, day(30), carried, ["unlawful"]) is none
  expect request.disclose(workplace, day(31), ["pay"]) is none
  expect request.standing(day(90)) is :objected(_)
}

test "consent lifts an objection, and can't be taken back" {
  var request = complete_request()
  expect request.object(workplace, day(2), carried, ["unlawful"]) is none
  expect request.consent(workplace, day(3), tied) == :no_majority
  expect not request.has_consent(day(3))
  expect request.consent(workplace, day(4), carried) is none
  expect request.object(workplace, day(5), carried, ["unlawful"]) == :already_decided
  expect request.standing(day(5)) == :consented(day(4))
}

test "a question that leaves the clock alone says why" {
  var request = complete_request()
  expect request.question(workplace, day(2), "photo") == :not_required
  expect request.question(workplace, day(9), "pay") == :late
}

test "a question stops the clock, and a disclosure supplies only what it lists" {
  var request = complete_request()
  expect request.question(workplace, day(2), "cv") is none
    and request.question(workplace, day(2), "pay") is none
  expect request.disclose(workplace, day(3), ["cv"]) is none
  expect request.clock.missing == ["pay"]
  expect request.standing(day(90)) == :awaiting_information
  expect request.disclose(workplace, day(4), ["pay"]) is none
  expect request.standing(day(4)) == :awaiting_reply(day(11))
}

test "a settled request ignores questions, but still takes the items that it lacks" {
  var request = Request.new(workplace, day(1), "R1", hire_ann, ["cv"])
  expect request.rule(day(2), each(:consent_replaced, :consent_refused)) is none
  expect request.question(workplace, day(3), each("cv", "pay")) == :already_decided
  expect request.question(workplace, day(3), "photo") == :not_required
  expect request.disclose(workplace, day(3), ["cv"]) is none
  expect request.disclose(workplace, day(4), ["pay"]) is none
  expect request.disclose(workplace, day(5), ["pay"]) == :already_decided
  expect request.disclose(workplace, day(12), ["pay"]) == :late
  expect request.clock.period?.start == day(4)
}

// A letter in three cases. None of these is a case of another.
table Letter  | listed: Str | other: Str       | third: Str {
  k           | "k"         | "K"              | "\u{212a}"
  o           | "O"         | "o"              | "O"
  umlaut      | "\u{f6}"    | "\u{d6}"         | "O\u{308}"
  sharp_s     | "\u{df}"    | "SS"             | "\u{1e9e}"
  ligature    | "fi"        | "\u{fb01}"       | "FI"
  sigma       | "\u{3c2}"   | "\u{3a3}"        | "\u{3c3}"
  two_accents | "\u{390}"   | "\u{3aa}\u{301}" | "\u{399}\u{308}\u{301}"
  two         | "2"         | "2"              | "2"
  squared     | "\u{b2}"    | "\u{b2}"         | "\u{b2}"
}

fn word(letters: [Str]) -> Name {
  Name.read("({letters.join("")})") else panic("that's a name")
}

test "a word in any script matches the policy's in any case, but not with another letter" (
  letters: List<(Letter, Bool)>,
  right: Letter,
  wrong: Letter,
) {
  listed = word(letters.map(((letter, _)) => letter.listed) + [right.listed])
  recased = letters.map(((letter, is_other)) => if is_other { letter.other } else { letter.third })
  hire = Procedure {
    required_information: Set.of([listed]),
    reply_days: 7,
    grounds: Set.of([listed]),
  }

  policy = Policy { ..workplace, hire }

  typed = word(recased + [right.other])
  var request = Request.new(policy, day(1), "R1", hire_ann, [typed])
  expect request.clock.missing == []
  if wrong != right {
    misspelled = word(recased + [wrong.other])
    expect request.object(policy, day(2), carried, [misspelled]) == :no_listed_ground
  }

  expect request.object(policy, day(2), carried, [typed, listed]) is none
  expect request.standing(day(2)) == :objected(Objection { date: day(2), grounds: [listed] })
}
