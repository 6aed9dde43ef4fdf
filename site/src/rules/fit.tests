const snug = Wanted { least: 100, most: 500 }

test "each verdict starts just past its boundary" {
  expect judge(100, 500, snug) == :fits
  expect judge(99, 500, snug) == :can_be_tight and judge(0, 500, snug) == :can_be_tight
  expect judge(100, 501, snug) == :can_be_loose
  expect judge(-1, 900, snug) == :can_overlap and judge(-5, 0, snug) == :can_overlap
  expect judge(-5, -1, snug) == :always_overlaps
  expect judge(0, 99_000, Wanted {}) == :fits
}

test "the remedy is the smallest move that works" {
  expect remedy(-50, 200, snug) == :move_gap(150)
  expect remedy(400, 700, snug) == :move_gap(-200)
  expect remedy(-50, 350, snug) == :move_gap(150)
  expect remedy(-50, 351, snug) == :cut_errors(1)
  expect remedy(100, 500, snug) == :nothing
}

test "a part that closes the gap shrinks to open it, but never to nothing" {
  washer = Limits { size: 1_000, over: 50, under: 100 }
  expect resized(washer, false, 300)?.size == 700 and resized(washer, true, 300)?.size == 1_300
  expect resized(washer, false, 900) is none and resized(washer, false, 5_000) is none
}
