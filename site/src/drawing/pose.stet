// Pushes a drawing to one of its extremes. Real errors are too small to see, so they're magnified.
// This is only a picture, and no figure comes from it.
import ../rules/chain { Step }
import ../rules/links { FaceId, Span }
import ../rules/section { Face, Part, Point, Section }
import ../rules/stack { Case, Stack, term }

// How wide the gap is drawn at the extreme that's farther from zero.
const widest_gap = 20.0

// A gap or an overlap that's narrower than this would look like none.
const narrowest_gap = 3

// No part is stretched or squeezed by more than this fraction for its own error.
const most_stretch = 0.3

// How far to move each face, by its id.
pub fn shifts(section: Section, gap: Span, stack: Stack, case: Case) -> List<Int> {
  in_chain = chain_shifts(section, gap, stack, case)
  drift = in_chain.values().sum() / in_chain.size
  var all = List<Int>()
  for id, face in section.faces {
    all.push((in_chain.get(id) else follow(face, in_chain, section)) - drift)
  }

  all
}

// Walks round the chain, laying each part against the one before.
fn chain_shifts(section: Section, gap: Span, stack: Stack, case: Case) -> Map<FaceId, Int> {
  scale = magnification(section, gap, stack)
  strides = stack.steps.map(step => stride(step, section, case, scale))

  // The drawing isn't to scale, so the strides don't quite end at the gap's far face. The parts
  // share the difference by their widths.
  var slack = F64(drawn_gap(section, gap, stack, case, scale))
  for length in strides { slack -= length }
  total_width = max(stack.steps.sum(step => width_of(step, section)), 1)

  var found = Map<FaceId, Int>(), x = F64(section.faces[gap.left].x)
  found[gap.left] = 0
  for i, step in stack.steps {
    x += strides[i] + slack * F64(width_of(step, section)) / F64(total_width)
    found[step.to()] = nearest(x) - section.faces[step.to()].x
  }

  found
}

// In the drawing's units for each micron.
fn magnification(section: Section, gap: Span, stack: Stack) -> F64 {
  reach = if section.can_touch(gap) {
    max(stack.tightest.abs(), stack.loosest.abs())
  } else {
    stack.spread()
  }

  var scale = widest_gap / F64(max(reach, 1))
  for step in stack.steps {
    limits = step.link.dimension()?.limits else continue
    scale = min(scale, most_stretch * F64(width_of(step, section)) / F64(max(limits.spread(), 1)))
  }

  scale
}

// Faces that are close are drawn apart, together or overlapping, just as the sum says.
fn drawn_gap(section: Section, gap: Span, stack: Stack, case: Case, scale: F64) -> Int {
  size = stack.gap(case)
  if not section.can_touch(gap) {
    return section.width_of(gap) + nearest(scale * F64(size - stack.as_designed))
  }

  width = max(nearest(scale * F64(size.abs())), narrowest_gap)
  if size == 0 { 0 } else if size > 0 { width } else { -width }
}

fn width_of(step: Step, section: Section) -> Int {
  if step.link.tie == :touch { 0 } else { section.width_of(step.link.span) }
}

fn stride(step: Step, section: Section, case: Case, scale: F64) -> F64 {
  width = F64(width_of(step, section))
  error = F64(term(step, case) - term(step, :as_designed))
  (if step.is_rightward { width } else { -width }) + scale * error
}

// A face outside the chain moves with its own part, or else with whatever is round it.
fn follow(face: Face, in_chain: Map<FaceId, Int>, section: Section) -> Int {
  var own = List<Anchor>(), all = List<Anchor>()
  for id, shift in in_chain {
    anchor = Anchor { x: section.faces[id].x, shift }
    all.push(anchor)
    if section.faces[id].part == face.part { own.push(anchor) }
  }

  shift_at(face.x, if own.is_empty() { all } else { own })
}

data Anchor { x: Int, shift: Int }

// Between two anchors the material stretches evenly, and beyond them it's just carried along.
fn shift_at(x: Int, anchors: [Anchor]) -> Int {
  before = anchors.filter(anchor => anchor.x <= x).max_by(anchor => anchor.x)
  after = anchors.filter(anchor => anchor.x > x).min_by(anchor => anchor.x)
  (some(a), some(b)) = (before, after) else return before?.shift else after?.shift else 0
  a.shift + (b.shift - a.shift) * (x - a.x) / (b.x - a.x)
}

// The section with its faces moved, and its parts stretched to follow them.
pub fn apply(section: Section, shifts: [Int]) -> Section {
  var anchors = List.filled(section.parts.size, List<Anchor>())
  for id, face in section.faces {
    anchors[face.part].push(Anchor { x: face.x, shift: shifts[id] })
  }

  section.redrawn((part, x) => x + shift_at(x, anchors[part]))
}

// The shifts that are some fraction of the way from one pose to another.
pub fn between(from: [Int], to: [Int], fraction: F64) -> List<Int> {
  List.filled_by(to.size, i => from[i] + nearest(F64(to[i] - from[i]) * fraction))
}

fn nearest(x: F64) -> Int {
  x.round().to_int() else panic("a drawing's coordinates are finite")
}
