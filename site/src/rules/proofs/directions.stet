// What changing one dimension's size does to the answer. Nothing here runs. It proves that the
// direction that's shown for a dimension is the one in which it really moves the gap.
import ../chain { Step, is_chain, is_only_chain }
import ../links { FaceId, Link, Span }
import ../roles { role_of }
import ../stack { Case, solve, term }

// The marks are the same, except that the dimension at `at` is larger by `growth`.
pub spec fn has_grown(before: [Link], after: [Link], at: Int, growth: Int) -> Bool {
  0 <= at < before.size
    and have_same_faces(before, after)
    and (every i in 0..before.size { i == at or after[i] == before[i] })
    and before[at].tie is :dimension(was)
    and after[at].tie is :dimension(now)
    and now.limits.size == was.limits.size + growth
    and now.limits.over == was.limits.over
    and now.limits.under == was.limits.under
}

spec fn have_same_faces(one: [Link], other: [Link]) -> Bool {
  one.size == other.size and every i in 0..one.size { one[i].span == other[i].span }
}

// A dimension that's said to open the gap moves all three figures up by just as much as it grows,
// one that's said to close it moves them down, and any other moves nothing.
pub proof fn the_gap_moves_as_the_role_says(
  before: [Link],
  after: [Link],
  gap: Span,
  at: Size,
  growth: Int,
  case: Case,
) {
  require has_grown(before, after, at, growth)
  claim if solve(before, gap) returns :solved(was) and solve(after, gap) returns outcome {
    outcome is :solved(now)
      and now.gap(case) - was.gap(case) == match role_of(before[at], :solved(was)) {
        :opens => growth
        :closes => -growth
        else => 0
      }
  }

  if solve(before, gap) returns :solved(was) and solve(after, gap) returns outcome {
    steps = relinked(was.steps, after)
    stays_the_only_chain(was.steps, before, after, gap)
    prove every i, step in was.steps { (step.link.tie == :touch) == (steps[i].link.tie == :touch) }
    prove outcome is :solved(now) and now.steps == steps
    prove was.gap(case) == was.steps.sum(step => term(step, case))
    prove outcome is :solved(now) and now.gap(case) == steps.sum(step => term(step, case))
    twin_is_itself(was.steps, before, gap, at)
    sum_moves(was.steps, before, after, gap.left, gap.right, at, growth, case)
  }
}

// The same way round, through other marks between the same faces.
spec fn relinked(steps: [Step], marked: [Link]) -> List<Step> {
  steps.map(step => Step { ..step, link: marked.get(step.at) else step.link })
}

proof fn stays_a_chain(steps: [Step], before: [Link], after: [Link], gap: Span) {
  require have_same_faces(before, after) and is_chain(steps, before, gap.left, gap.right)
  claim is_chain(relinked(steps, after), after, gap.left, gap.right)

  moved = relinked(steps, after)
  prove every i, step in steps {
    moved[i].from() == step.from() and moved[i].to() == step.to()
  }
}

proof fn stays_the_only_chain(steps: [Step], before: [Link], after: [Link], gap: Span) {
  require have_same_faces(before, after) and is_only_chain(steps, before, gap)
  claim is_only_chain(relinked(steps, after), after, gap)

  prove every other: List<Step> {
    if is_chain(other, after, gap.left, gap.right) { other == relinked(steps, after) }
  } by {
    stays_a_chain(other, after, before, gap)
  }
}

// A second mark just like one in the chain would make a second chain.
proof fn twin_is_itself(steps: [Step], marked: [Link], gap: Span, at: Size) {
  require at < marked.size and steps.size <= 1000 and is_only_chain(steps, marked, gap)
  claim every i, step in steps {
    if step.link == marked[at] { step.at == at }
  } by {
    other = steps.with_item_at(i, Step { ..step, at })
    if step.link == marked[at] { prove is_chain(other, marked, gap.left, gap.right) }
  }
}

proof fn sum_moves(
  steps: [Step],
  before: [Link],
  after: [Link],
  start: FaceId,
  end: FaceId,
  at: Size,
  growth: Int,
  case: Case,
) {
  require has_grown(before, after, at, growth) and is_chain(steps, before, start, end)

  spec moved =
    relinked(steps, after).sum(step => term(step, case)) - steps.sum(step => term(step, case))
  claim every step in steps {
    if step.at == at {
      moved == if step.is_rightward { growth } else { -growth }
    }
  }

  claim if every step in steps { step.at != at } { moved == 0 }

  if steps.last() is some(last) {
    rest = steps[..steps.size - 1]
    sum_moves(rest, before, after, start, last.from(), at, growth, case)
    prove relinked(steps, after) == relinked(rest, after) + [Step { ..last, link: after[last.at] }]
    prove every step in rest { step.at != last.at }
  }
}
