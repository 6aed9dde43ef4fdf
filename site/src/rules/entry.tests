fn read(size: Str, over: Str, under: Str) -> Limits { Entry { size, over, under }.read() }

test "an error may have its own sign, and not the other one" {
  expect read("8", "+0.2", "-0.1") == Limits { size: 8_000, over: 200, under: 100 }
  expect read("8", "±.2", " −0,1") == Limits { size: 8_000, over: 200, under: 100 }
  expect read("8", "-0.2", "0") fails Mistake { field: :over, .. }
  expect read("8", "0", "+0.1") fails Mistake { field: :under, .. }
}

test "a blank isn't taken for 0" {
  expect read("", "0", "0") fails Mistake { field: :size, .. }
  expect read("8", "", "0") fails Mistake { field: :over, .. }
}

test "a part always has some size left" {
  expect read("0", "0", "0") fails Mistake { field: :size, .. }
  expect read("1", "0", "1") fails Mistake { field: :under, .. }
  expect read("1", "0", "0.999").smallest() == 1
}

test "opening limits and saving them again changes nothing" (limits: Limits) {
  expect Entry.of(limits).read() == limits
}
