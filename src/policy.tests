const council = Council { seats: 7, quorum: 4 }

fn flaw(present: Size, in_favour: Size) -> Remark? {
  council.flaw_in(Vote { convened: true, present, in_favour })
}

test "a resolution needs a proper meeting, a quorum and a majority of those present" {
  expect flaw(present: 4, in_favour: 3) is none
  expect flaw(present: 7, in_favour: 4) is none
  expect flaw(present: 3, in_favour: 3) == :no_quorum
  expect flaw(present: 6, in_favour: 3) == :no_majority
  expect flaw(present: 7, in_favour: 3) == :no_majority
  expect council.flaw_in(Vote { convened: false, present: 7, in_favour: 7 }) == :not_convened
}

test "a name is one trimmed line" {
  expect Name.of("Zoë van Dijk") is not none
  expect Name.of(each("", " ", "Ann ", "\u{a0}Ann", "Ann\nALLOWED", "\u{1b}[2J")) is none
}

test "impossible numbers are refused as they're read" {
  expect json.try_decode<Vote>(`{"convened": true, "present": 3, "in_favour": 3}`) is not none
  expect json.try_decode<Vote>(`{"convened": true, "present": 3, "in_favour": 4}`) is none
  expect json.try_decode<Vote>(`{"convened": true, "present": 3, "in_favour": -1}`) is none
  expect json.try_decode<Vote>(`{"present": 3, "in_favour": 3}`) is none
}
