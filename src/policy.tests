const council = Council { seats: 7, quorum: 4 }

fn flaw(present: Size, in_favour: Size) -> Remark? {
  council.flaw_in(Vote { convened: true, present, in_favour })
}

test "a resolution needs a proper meeting, a quorum and a majority of those present" {
  expect flaw(present: 4, in_favour: 3) is none
  expect flaw(present: 7, in_favour: 4) is none
  expect flaw(present: 3, in_favour: 3) == :no_quorum
  expect flaw(present: 6, in_favour: 3) == :no_majority
  expect flaw(present: 7, in_favour: 3) == :no_majority
  expect council.flaw_in(Vote { convened: false, present: 7, in_favour: 7 }) == :not_convened
}

test "a name is one trimmed line" {
  expect Name.of("Zoë van Dijk") is not none
  expect Name.of(each("", " ", "Ann ", "\u{a0}Ann", "Ann\nALLOWED", "\u{1b}[2J")) is none
  expect Name.read(each("", "\u{200b}", "Ann\u{a0}", "Ann \u{ad}", "A\u{202e}nn")) is none
}

test "a caller can't make a name that isn't plainly typed" {
  expect Name.of(each("Zoe\u{308}", "Zo\u{ad}ë", "van\u{a0}Dijk")) is none
}

test "impossible numbers are refused as they're read" {
  expect json.try_decode<Vote>(`{"convened": true, "present": 3, "in_favour": 3}`) is not none
  expect json.try_decode<Vote>(`{"convened": true, "present": 3, "in_favour": 4}`) is none
  expect json.try_decode<Vote>(`{"convened": true, "present": 3, "in_favour": -1}`) is none
  expect json.try_decode<Vote>(`{"present": 3, "in_favour": 3}`) is none
}

// What a reader sees, and three ways to type it. No two of these look the same.
table Glyph | plain: Str        | other: Str              | third: Str {
  o         | "o"               | "o\u{ad}"               | "\u{feff}o"
  capital_o | "O"               | "O\u{200b}"             | "\u{2060}O"
  umlaut    | "\u{f6}"          | "o\u{308}"              | "o\u{ad}\u{308}"
  two_marks | "\u{1ec7}"        | "e\u{323}\u{302}"       | "e\u{302}\u{323}"
  angstrom  | "\u{c5}"          | "\u{212b}"              | "A\u{30a}"
  hangul    | "\u{d55c}"        | "\u{d558}\u{11ab}"      | "\u{1112}\u{1161}\u{11ab}"
  space     | " "               | "\u{a0}"                | "\u{202f}"
  two       | "2"               | "2\u{200b}"             | "2\u{ad}"
  squared   | "\u{b2}"          | "\u{b2}\u{200b}"        | "\u{b2}\u{ad}"
  unjoined  | "\u{6cc}\u{200c}" | "\u{ad}\u{6cc}\u{200c}" | "\u{6cc}\u{200c}\u{200b}"
}

type Typing = plain | other | third

// Every name in either file is read as a Name, so this covers people, posts, items and grounds.
test "a name is read as it looks, however it was typed" (glyphs: List<(Glyph, Typing)>) {
  seen = glyphs.map(((glyph, _)) => glyph.plain).join("")
  typed = glyphs
    .map(((glyph, typing)) => match typing {
      :plain => glyph.plain
      :other => glyph.other
      :third => glyph.third
    })
    .join("")
  name = json.decode_strict<Name>(json.quote("({typed})"))
  expect "{name}" == "({seen})"
}
