// Says how much of a gap's spread comes from each dimension, and which are worth discussing first.
import ./chain { Step }
import ./length
import ./links { Link }
import ./stack { Outcome, Stack, term }

pub fn spread_of(step: Step) -> Int {
  claim result == term(step, :loosest) - term(step, :tightest)

  step.link.dimension()?.limits.spread() else 0
}

// The chain's dimensions, with the widest limits first, and ties in the order of their letters.
pub fn ranked(stack: Stack) -> List<Step> {
  claim is_permutation(result, stack.steps.filter(step => step.link.tie is :dimension(_)))
  claim every i in 1..result.size { spread_of(result[i - 1]) >= spread_of(result[i]) }

  // Between them, they account for all of the spread.
  claim result.sum(spread_of) == stack.spread()

  var steps = stack.steps.filter(step => step.link.tie is :dimension(_))
  steps.sort_by(step => (-spread_of(step), step.link.dimension()?.number else 0))
  steps
}

// The biggest contributors are the fewest that make up half of the spread, and any that tie with
// them.
pub fn is_major(step: Step, stack: Stack) -> Bool {
  claim never panics

  own = spread_of(step)
  larger = stack.steps.sum(other => if spread_of(other) > own { spread_of(other) } else { 0 })
  own > 0 and 2 * larger < stack.spread()
}

// Nobody is sent after a small error while a larger one goes unmarked.
pub proof fn larger_errors_are_marked_first(stack: Stack, small: Step, large: Step) {
  require spread_of(small) <= spread_of(large)
  claim if is_major(small, stack) { is_major(large, stack) }
}

// The marked errors make up at least half of the spread, so some are marked unless there's none.
pub proof fn marked_errors_make_up_half(stack: Stack) {
  claim 2 * stack.steps.sum(step => if is_major(step, stack) { spread_of(step) } else { 0 })
    >= stack.spread()
  claim (any step in stack.steps { is_major(step, stack) }) == (stack.spread() > 0)

  if stack.spread() > 0 { raise_the_bar(stack, 0) }
}

// Going down the ranking, marking stops as soon as half is reached, unless the next error ties.
pub proof fn marking_stops_at_half(stack: Stack, count: Size) {
  claim if ranked(stack) returns ranking and count < ranking.size {
    next = ranking[count]
    is_tie = count > 0 and spread_of(next) == spread_of(ranking[count - 1])
    is_major(next, stack)
      == if is_tie {
        is_major(ranking[count - 1], stack)
      } else {
        2 * ranking[..count].sum(spread_of) < stack.spread()
      }
  }

  if ranked(stack) returns ranking and count < ranking.size {
    own = spread_of(ranking[count])
    prove wider_than(own, ranking) == wider_than(own, stack.steps)
    prove is_major(ranking[count], stack)
      == (own > 0 and 2 * wider_than(own, stack.steps) < stack.spread())
    wider_ones_come_first(ranking, count)
  }
}

// The link's percentage of the spread, if it's one of the biggest contributors.
pub fn major_percent(link: Link, outcome: Outcome?) -> Int? {
  claim (result is not none)
    == (outcome is some(:solved(stack))
      and any step in stack.steps { step.link == link and is_major(step, stack) })
  claim if result is some(share) {
    outcome is some(:solved(stack))
      and link.tie is :dimension(it)
      and is_nearest_percent(
        share,
        it.limits.over + it.limits.under,
        stack.loosest - stack.tightest,
      )
  }

  some(:solved(stack)) = outcome else return none
  step = try stack.steps.first_where(step => step.link == link)
  if is_major(step, stack) { percent(spread_of(step), stack.spread()) } else { none }
}

// A whole percentage, rounded to the nearest.
pub fn percent(part: Int, whole: Int) -> Int {
  claim if part >= 0 and whole > 0 { is_nearest_percent(result, part, whole) }

  if whole == 0 { 0 } else { (200 * part + whole) / (2 * whole) }
}

// It's out by no more than half of one percent, and an exact half goes up.
spec fn is_nearest_percent(share: Int, part: Int, whole: Int) -> Bool {
  -whole < 2 * (share * whole - 100 * part) <= whole
}

spec fn wider_than(bar: Int, steps: [Step]) -> Int {
  steps.sum(step => if spread_of(step) > bar { spread_of(step) } else { 0 })
}

// At the highest bar that leaves half of the spread above it, all that's above it is marked.
proof fn raise_the_bar(stack: Stack, bar: Int) {
  require 0 <= bar and 0 < stack.spread() <= 2 * wider_than(bar, stack.steps)
  decreases 2 * length.longest - bar
  claim 2 * stack.steps.sum(step => if is_major(step, stack) { spread_of(step) } else { 0 })
    >= stack.spread()

  if stack.spread() <= 2 * wider_than(bar + 1, stack.steps) {
    raise_the_bar(stack, bar + 1)
  } else {
    prove every step in stack.steps {
      if spread_of(step) > bar { is_major(step, stack) }
    }
  }
}

proof fn wider_ones_come_first(ranking: [Step], count: Size) {
  require count < ranking.size
  require every i in 1..ranking.size { spread_of(ranking[i - 1]) >= spread_of(ranking[i]) }

  spec own = spread_of(ranking[count])
  claim if count == 0 or spread_of(ranking[count - 1]) != own {
    wider_than(own, ranking) == ranking[..count].sum(spread_of)
  }

  claim if own == 0 { ranking[..count].sum(spread_of) == ranking.sum(spread_of) }

  prove every i in 0..count { spread_of(ranking[i]) >= spread_of(ranking[count - 1]) }
  prove every step in ranking[count..] { spread_of(step) <= own }
  prove ranking == ranking[..count] + ranking[count..]
}
