// Proves that moving a part never changes the figures for a gap at a place. Nothing here runs. A
// chain that crosses one of the two parts has to cross the other the same way, so the swap only
// changes the order of two terms in its sum.
import ../chain { Step, is_chain, is_only_chain, is_walk }
import ../joint { Joint }
import ../links { FaceId, Link, Span }
import ../row_changes { move_part }
import ../section { Facing }
import ../stack { Case, solve, term }
import ../study { Study }
import ./lists { just_the_first_stay }
import ./row_terms { is_a_place, touches_only_at_places }

pub fn moving_keeps_the_figures(
  study: Study,
  joint: Joint,
  at: Size,
  toward: Facing,
  case: Case,
) -> Bool {
  proved require touches_only_at_places(study, joint)
  proved require study.gap is some(gap) and is_a_place(gap.span, study, joint)
  require at < joint.row_in(study).parts.size
  claim result

  gap = study.gap else return false
  var moved = copy study
  losses = move_part(edit moved, joint, at, toward) catch _ { return true }
  if not losses.dimensions.is_empty() { return true }

  faces = joint.faces_of(joint.row_in(study))
  first: Size = if toward == :left { at - 1 } else { at }
  pair = Pair { one: faces.across_part(first), two: faces.across_part(first + 1) }
  spec marked = study.links
  prove every link in marked { faces.outdated(link) is none }
  proof just_the_first_stay(
    marked,
    marked.size,
    link => faces.link_after(:swap(first), link, marked),
  )
  prove moved.links.size == marked.size
  prove every i, link in marked {
    faces.link_after(:swap(first), link, marked) == moved.links[i]
  }

  prove are_swapped(marked, moved.links, pair)

  (before, after) = (study.outcome(), moved.outcome())
  proof the_answer_stays(marked, moved.links, gap.span, pair, case)
  proof the_answer_stays(moved.links, marked, gap.span, pair, case)
  match (before, after) {
    (some(:solved(was)), some(:solved(now))) => now.gap(case) == was.gap(case)
    (some(:solved(_)), _) | (_, some(:solved(_))) => false
    else => true
  }
}

// The spans across two parts that are neighbours.
data Pair { one: Span, two: Span }

// The two faces at the place between the parts.
spec fn Pair.is_inner(self, face: FaceId) -> Bool { face == @one.right or face == @two.left }

spec fn Pair.keeps_sides(self, span: Span) -> Bool { @is_inner(span.left) == @is_inner(span.right) }

// The marks across the two parts have changed places, and no other leads to the inner faces.
spec fn are_swapped(before: [Link], after: [Link], pair: Pair) -> Bool {
  pair.one.right < pair.two.left and after.size == before.size and every i in 0..before.size {
    after[i].tie == before[i].tie
      and if before[i].span == pair.one {
        after[i].span == pair.two
      } else if before[i].span == pair.two {
        after[i].span == pair.one
      } else {
        after[i].span == before[i].span and pair.keeps_sides(before[i].span)
      }
  }
}

proof fn the_answer_stays(before: [Link], after: [Link], gap: Span, pair: Pair, case: Case) {
  require are_swapped(before, after, pair) and pair.keeps_sides(gap)
  claim if solve(before, gap) returns :solved(was) and solve(after, gap) returns outcome {
    outcome is :solved(now) and now.gap(case) == was.gap(case)
  }

  if solve(before, gap) returns :solved(was) and solve(after, gap) returns outcome {
    steps = swapped(was.steps, after, pair)
    stays_a_chain(was.steps, before, after, gap, pair, case)
    prove are_swapped(after, before, pair)
    prove every other: List<Step> {
      if is_chain(other, after, gap.left, gap.right) { other == steps }
    } by {
      stays_a_chain(other, after, before, gap, pair, case)
    }

    prove is_only_chain(steps, after, gap)
    prove outcome is :solved(now) and now.steps == steps
    prove was.gap(case) == was.steps.sum(step => term(step, case))
    prove outcome is :solved(now) and now.gap(case) == steps.sum(step => term(step, case))
  }
}

// The same way round, by the marks that are now across the two parts.
spec fn swapped(steps: [Step], marked: [Link], pair: Pair) -> List<Step> {
  i = steps.find_where(step => step.link.span == pair.one) else return steps
  j = steps.find_where(step => step.link.span == pair.two) else return steps
  steps
    .with_item_at(i, by_mark(steps[i], steps[j].at, marked))
    .with_item_at(j, by_mark(steps[j], steps[i].at, marked))
}

spec fn by_mark(step: Step, at: Size, marked: [Link]) -> Step {
  Step { ..step, at, link: marked.get(at) else step.link }
}

proof fn stays_a_chain(
  steps: [Step],
  before: [Link],
  after: [Link],
  gap: Span,
  pair: Pair,
  case: Case,
) {
  require are_swapped(before, after, pair) and pair.keeps_sides(gap)
  require is_chain(steps, before, gap.left, gap.right)

  spec moved = swapped(steps, after, pair)
  claim is_chain(moved, after, gap.left, gap.right)
  claim swapped(moved, before, pair) == steps
  claim moved.sum(step => term(step, case)) == steps.sum(step => term(step, case))
  claim if any step in steps { step.link.tie is :dimension(_) } {
    any step in moved { step.link.tie is :dimension(_) }
  }

  crosses_both_alike(steps, before, after, gap.left, gap.right, pair)
  crosses_once(steps, before, gap.left, gap.right, pair.one)
  crosses_once(steps, before, gap.left, gap.right, pair.two)
  if steps.find_where(step => step.link.span == pair.one) is some(i)
      and steps.find_where(step => step.link.span == pair.two) is some(j) {
    prove steps[i].is_rightward == steps[j].is_rightward
    prove every k, step in steps {
      k == i or k == j or (step.link.span != pair.one and step.link.span != pair.two)
    }

    prove moved.size == steps.size and every k, step in steps {
      moved[k].link.span == step.link.span and moved[k].is_rightward == step.is_rightward
    }

    prove every k, step in steps {
      moved[k].from() == step.from() and moved[k].to() == step.to()
    }

    prove moved.find_where(step => step.link.span == pair.one) == i
    prove moved.find_where(step => step.link.span == pair.two) == j
    prove moved[i].link.tie == steps[j].link.tie and moved[j].link.tie == steps[i].link.tie
  } else {
    prove every step in steps { step.link.span != pair.one and step.link.span != pair.two }
  }
}

// How many more times the steps cross the span to the right than to the left.
spec fn crossings(steps: [Step], span: Span) -> Int {
  steps.sum(step => if step.link.span != span { 0 } else if step.is_rightward { 1 } else { -1 })
}

proof fn crosses_both_alike(
  steps: [Step],
  before: [Link],
  after: [Link],
  start: FaceId,
  end: FaceId,
  pair: Pair,
) {
  require are_swapped(before, after, pair) and is_walk(steps, before, start, end)
  claim crossings(steps, pair.one) - crossings(steps, pair.two)
    == Int(pair.is_inner(end)) - Int(pair.is_inner(start))

  if steps.last() is some(last) {
    crosses_both_alike(steps[..steps.size - 1], before, after, start, last.from(), pair)
  }
}

proof fn crosses_once(steps: [Step], marked: [Link], start: FaceId, end: FaceId, span: Span) {
  require is_chain(steps, marked, start, end)
  claim every later in 0..steps.size {
    every earlier in 0..later {
      steps[earlier].link.span != span or steps[later].link.span != span
    }
  }

  claim every step in steps {
    if step.link.span == span {
      crossings(steps, span) == if step.is_rightward { 1 } else { -1 }
    }
  }

  claim if every step in steps { step.link.span != span } { crossings(steps, span) == 0 }

  if steps.last() is some(last) {
    rest = steps[..steps.size - 1]
    crosses_once(rest, marked, start, last.from(), span)
  }
}
