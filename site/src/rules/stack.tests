import ./helpers { sized, span, touch }

fn totals(marked: [Link], gap: Span) -> (Int, Int, Int)? {
  :solved(stack) = solve(marked, gap) else return none
  (stack.tightest, stack.as_designed, stack.loosest)
}

// A slot of 20 +0.3/−0.1 holds a block of 19.8 +0.25/−0.02.
fn block_in_slot() -> List<Link> {
  [
    sized(0, 3, 20_000, over: 300, under: 100),
    touch(0, 1),
    sized(1, 2, 19_800, over: 250, under: 20),
  ]
}

test "the gap is tightest with the smallest slot and the largest block" {
  // Those are 19.9 − 20.05, 20 − 19.8 and 20.3 − 19.78.
  expect totals(block_in_slot(), span(2, 3)) == (-150, 200, 520)
}

test "a sloppy dimension outside the chain changes nothing" {
  marked = [sized(3, 4, 9_000, over: 5_000, under: 5_000)] + block_in_slot()
  expect totals(marked, span(2, 3)) == (-150, 200, 520)
}

test "a dimension that closes one gap can open another" {
  expect totals(block_in_slot(), span(0, 2)) == (19_780, 19_800, 20_050)
}

test "a chain of touches alone has no totals, however long it is" {
  expect solve(block_in_slot(), span(0, 1)) is :touching([step]) and step.link == touch(0, 1)
  expect solve([touch(0, 2), touch(1, 2)], span(0, 1)) is :touching([_, _])
}

test "a chain with dimensions has its totals, even if they're all zero" {
  expect totals([sized(0, 3), touch(0, 1), sized(1, 2)], span(2, 3)) == (0, 0, 0)
}

test "there are no totals for a broken chain, or for two that compete, even if they agree" {
  expect totals(block_in_slot()[..2], span(2, 3)) is none
  expect totals(block_in_slot() + [sized(0, 3, 20_000, over: 300, under: 100)], span(2, 3)) is none
}
