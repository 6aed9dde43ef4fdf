// Adds up a chain. A dimension that's crossed to the right opens the gap, and one that's crossed to
// the left closes it.
import ./chain { Step }
import ./links { Limits, Link, Span }

// Which way every part has come out.
pub table Case | label: Str {
  tightest     | "Tightest"
  as_designed  | "As designed"
  loosest      | "Loosest"
}

// The size that a dimension has in this case.
pub table size_in(limits: Limits, opens: Bool, case: Case) -> Int {
  _ | _     | :as_designed => limits.size
  _ | true  | :tightest    => limits.smallest()
  _ | true  | :loosest     => limits.largest()
  _ | false | :tightest    => limits.largest()
  _ | false | :loosest     => limits.smallest()
}

// What one step adds to the gap. Faces that touch add nothing.
pub fn term(step: Step, case: Case) -> Int {
  dimension = step.link.dimension() else return 0
  size = size_in(dimension.limits, step.is_rightward, case)
  if step.is_rightward { size } else { -size }
}

// A chain and its totals. Other files can only get one from `solve`.
pub type Stack {
  pub readonly steps: List<Step>,
  pub readonly tightest: Int,
  pub readonly as_designed: Int,
  pub readonly loosest: Int,
}
  claim @tightest == @steps.sum(step => term(step, :tightest))
  claim @as_designed == @steps.sum(step => term(step, :as_designed))
  claim @loosest == @steps.sum(step => term(step, :loosest))
  claim @tightest <= @as_designed <= @loosest
  // Every verdict and size comes from a Stack, so none is given unless a dimension was added up.
  claim any step in @steps { step.link.tie is :dimension(_) }
  // A chain visits each face once at most, so no sum over it comes near to overflowing.
  claim @steps.size <= 1000
  claim -20_000_000_000 <= @tightest and @loosest <= 20_000_000_000

pub fn Stack.spread(self) -> Int { @loosest - @tightest }

pub fn Stack.gap(self, case: Case) -> Int {
  match case {
    :tightest => @tightest
    :as_designed => @as_designed
    :loosest => @loosest
  }
}

// Only the first case has any numbers in it, so there's no answer to show for the others.
pub type Outcome =
  | solved(Stack)
  | touching(touches: List<Step>)
  | competing(first: List<Step>, second: List<Step>)
  | broken(from_left: List<links.FaceId>, from_right: List<links.FaceId>)

pub fn solve(marked: [Link], gap: Span) -> Outcome {
  claim match result {
    :solved(stack) => chain.is_only_chain(stack.steps, marked, gap)
    :touching(touches) => chain.is_only_chain(touches, marked, gap)
      and every step in touches { step.link.tie == :touch }
    :competing(first, second) => chain.find(marked, gap) == :competing(first, second)
    :broken(from_left, from_right) => chain.find(marked, gap) == :broken(from_left, from_right)
  }

  // A gap whose only chain has a dimension in it always gets its answer.
  claim every steps: List<Step> {
    has_dimension = any step in steps { step.link.tie is :dimension(_) }
    if chain.is_only_chain(steps, marked, gap) and has_dimension {
      result is :solved(stack) and stack.steps == steps
    }
  }

  // There's always a finding, whatever is marked.
  claim terminates
  claim never panics

  match chain.find(marked, gap) {
    :one(steps) if steps.all(step => step.link.tie == :touch) => :touching(steps)
    :one(steps) => :solved(add_up(steps))
    :competing(first, second) => :competing(first, second)
    :broken(from_left, from_right) => :broken(from_left, from_right)
  }
}

fn add_up(take steps: List<Step>) -> Stack {
  proved require any step in steps { step.link.tie is :dimension(_) }
  proved require steps.size <= 1000

  tightest = steps.sum(step => term(step, :tightest))
  as_designed = steps.sum(step => term(step, :as_designed))
  loosest = steps.sum(step => term(step, :loosest))
  Stack { steps, tightest, as_designed, loosest }
}
