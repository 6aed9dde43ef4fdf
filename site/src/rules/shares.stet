// Says how much of a gap's spread comes from each dimension, and which are worth discussing first.
import ./chain { Step }
import ./links { Link }
import ./stack { Outcome, Stack, term }

pub fn spread_of(step: Step) -> Int {
  claim result == term(step, :loosest) - term(step, :tightest)

  step.link.dimension()?.limits.spread() else 0
}

// The chain's dimensions, with the widest limits first, and ties in the order of their letters.
pub fn ranked(stack: Stack) -> List<Step> {
  claim is_permutation(result, stack.steps.filter(step => step.link.tie is :dimension(_)))
  claim every i in 1..result.size { spread_of(result[i - 1]) >= spread_of(result[i]) }

  // Between them, they account for all of the spread.
  claim result.sum(spread_of) == stack.spread()

  var steps = stack.steps.filter(step => step.link.tie is :dimension(_))
  steps.sort_by(step => (-spread_of(step), step.link.dimension()?.number else 0))
  steps
}

// The biggest contributors are the fewest that make up half of the spread, and any that tie with
// them.
pub fn is_major(step: Step, stack: Stack) -> Bool {
  own = spread_of(step)
  larger = stack.steps.sum(other => if spread_of(other) > own { spread_of(other) } else { 0 })
  own > 0 and 2 * larger < stack.spread()
}

// Nobody is sent after a small error while a larger one goes unmarked.
pub proof fn larger_errors_are_marked_first(stack: Stack, small: Step, large: Step) {
  require spread_of(small) <= spread_of(large)
  claim if is_major(small, stack) { is_major(large, stack) }
}

// The link's percentage of the spread, if it's one of the biggest contributors.
pub fn major_percent(link: Link, outcome: Outcome?) -> Int? {
  some(:solved(stack)) = outcome else return none
  step = try stack.steps.first_where(step => step.link == link)
  if is_major(step, stack) { percent(spread_of(step), stack.spread()) } else { none }
}

// A whole percentage, rounded to the nearest.
pub fn percent(part: Int, whole: Int) -> Int {
  if whole == 0 { 0 } else { (200 * part + whole) / (2 * whole) }
}
