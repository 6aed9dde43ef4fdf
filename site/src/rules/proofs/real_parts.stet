// What the totals mean for real parts. Nothing here runs. It describes a build by where each face
// ends up, without the signs and sums of stack.stet, and proves that the two agree.
import ../chain { Step, is_walk }
import ../links { FaceId, Link, Span }
import ../stack { Case, solve, term }

spec data Position { microns: Int }

// A build says how far each face is from the left edge of the bench.
type Build = SpecMap<FaceId, Position>

spec fn position(build: Build, face: FaceId) -> Int { build.get(face)?.microns else 0 }

spec fn measure(build: Build, span: Span) -> Int {
  position(build, span.right) - position(build, span.left)
}

spec fn is_within_limits(build: Build, link: Link) -> Bool {
  measured = measure(build, link.span)
  match link.tie {
    :touch => measured == 0
    :dimension(it) =>
      it.limits.size - it.limits.under <= measured <= it.limits.size + it.limits.over
  }
}

// If the parts in the chain are within their limits, the gap is never tighter or looser than the
// page says, however wrong every other dimension is.
pub proof fn no_build_is_outside_the_answer(marked: [Link], gap: Span, build: Build) {
  claim if solve(marked, gap) returns :solved(stack) {
    if every step in stack.steps { is_within_limits(build, step.link) } {
      stack.tightest <= measure(build, gap) <= stack.loosest
    }
  }

  if solve(marked, gap) returns :solved(stack) {
    walk_is_bounded(stack.steps, marked, gap.left, gap.right, build)
  }
}

// The answer isn't just cautious. Parts that are within their limits can reach each extreme.
pub proof fn some_build_reaches_each_extreme(marked: [Link], gap: Span, case: Case) {
  claim if solve(marked, gap) returns :solved(stack) {
    build = build_for(stack.steps, case)
    measure(build, gap) == stack.gap(case)
      and every step in stack.steps { is_within_limits(build, step.link) }
  }

  if solve(marked, gap) returns :solved(stack) {
    // Whichever case it is, its total is the sum of its terms.
    prove stack.gap(case) == stack.steps.sum(step => term(step, case))
    build_follows_chain(stack.steps, marked, gap.left, gap.right, case)
  }
}

// Lays the parts out one after another, from a start at 0.
spec fn build_for(steps: [Step], case: Case) -> Build {
  last = steps.last() else return Build()
  before = build_for(steps[..steps.size - 1], case)
  before.with_entry(last.to(), Position {
    microns: position(before, last.from()) + term(last, case),
  })
}

proof fn build_follows_chain(
  steps: [Step],
  marked: [Link],
  start: FaceId,
  end: FaceId,
  case: Case,
) {
  require chain.is_chain(steps, marked, start, end)
  claim position(build_for(steps, case), start) == 0
  claim position(build_for(steps, case), end) == steps.sum(step => term(step, case))
  claim every step in steps { is_within_limits(build_for(steps, case), step.link) }

  if steps.last() is some(last) {
    build_follows_chain(steps[..steps.size - 1], marked, start, last.from(), case)
  }
}

// Changing or adding links outside the chain can't turn one answer into another.
pub proof fn only_the_chain_matters(before: [Link], after: [Link], gap: Span) {
  claim if solve(before, gap) returns :solved(was) and solve(after, gap) returns :solved(now) {
    if every step in was.steps { after.get(step.at) == step.link } {
      now.tightest == was.tightest and now.loosest == was.loosest
    }
  }
}

proof fn walk_is_bounded(steps: [Step], marked: [Link], start: FaceId, end: FaceId, build: Build) {
  require is_walk(steps, marked, start, end)
  claim if every step in steps { is_within_limits(build, step.link) } {
    steps.sum(step => term(step, :tightest))
      <= position(build, end) - position(build, start)
      <= steps.sum(step => term(step, :loosest))
  }

  if steps.last() is some(last) {
    walk_is_bounded(steps[..steps.size - 1], marked, start, last.from(), build)
  }
}
