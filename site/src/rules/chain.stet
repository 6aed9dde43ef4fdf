// Finds the chain of links that leads from a gap's left face to its right face.
import ./links { FaceId, Link, Span }

// One link of a chain, in the direction that the chain crosses it. `at` is the link's position
// among those that were searched.
pub data Step { at: Size, link: Link, is_rightward: Bool }

pub fn Step.from(self) -> FaceId {
  if @is_rightward { @link.span.left } else { @link.span.right }
}

pub fn Step.to(self) -> FaceId {
  if @is_rightward { @link.span.right } else { @link.span.left }
}

pub type Finding =
  | one(chain: List<Step>)
  | competing(first: List<Step>, second: List<Step>)
  | broken(from_left: List<FaceId>, from_right: List<FaceId>)

// A walk is made of marked links, and each of its steps starts where the one before it ended.
pub spec fn is_walk(steps: [Step], links: [Link], start: FaceId, end: FaceId) -> Bool {
  (every step in steps { step.at < links.size and step.link == links[step.at] })
    and (every i in 1..steps.size { steps[i].from() == steps[i - 1].to() })
    and if steps.is_empty() {
      start == end
    } else {
      steps[0].from() == start and steps[steps.size - 1].to() == end
    }
}

// A chain is a walk that never comes back to a face.
pub spec fn is_chain(steps: [Step], links: [Link], start: FaceId, end: FaceId) -> Bool {
  is_walk(steps, links, start, end) and every later in 0..steps.size {
    every earlier in 0..=later { steps[earlier].from() != steps[later].to() }
  }
}

pub spec fn is_only_chain(chain: [Step], links: [Link], gap: Span) -> Bool {
  is_chain(chain, links, gap.left, gap.right) and every other: List<Step> {
    if is_chain(other, links, gap.left, gap.right) { other == chain }
  }
}

// Some walk leads from one face to the other. Every face is tied to itself.
pub spec fn are_tied(links: [Link], start: FaceId, end: FaceId) -> Bool {
  any steps: List<Step> { is_walk(steps, links, start, end) }
}

pub fn find(links: [Link], gap: Span) -> Finding {
  // One chain is given only if there's no other.
  claim if result is :one(chain) { is_only_chain(chain, links, gap) }

  // Chains are said to compete only if there really are two.
  claim if result is :competing(first, second) {
    is_chain(first, links, gap.left, gap.right)
      and is_chain(second, links, gap.left, gap.right)
      and first != second
  }

  // A chain is called broken only if there's no way across at all.
  claim if result is :broken(_, _) {
    every steps: List<Step> { not is_walk(steps, links, gap.left, gap.right) }
  }

  // Each side of a break lists just the faces that are tied to that side of the gap.
  claim if result is :broken(from_left, from_right) {
    every face: FaceId {
      from_left.has(face) == are_tied(links, gap.left, face)
        and from_right.has(face) == are_tied(links, gap.right, face)
    }
  }

  // No face is on both sides, and no link has one end on a side without the other.
  claim if result is :broken(from_left, from_right) {
    (every face in from_left { not from_right.has(face) }) and every link in links {
      from_left.has(link.span.left) == from_left.has(link.span.right)
        and from_right.has(link.span.left) == from_right.has(link.span.right)
    }
  }

  // There are only so many faces, and the search reaches a new one at each step.
  claim if result is :one(chain) { chain.size <= 1000 }
  claim terminates
  claim never panics

  routes = explore(links, gap.left, none)
  chain = routes.get(gap.right) else {
    back = explore(links, gap.right, none)
    prove every face, route in back { not routes.has(face) } by {
      stays_on_its_side(route, routes, links, gap.right, face)
    }

    return :broken(routes.keys(), back.keys())
  }

  // Any other chain would have to go round one of this one's links.
  for step in chain {
    detours = explore(links, gap.left, step.at)
    if detours.get(gap.right) is some(detour) { return :competing(chain, detour) }
    prove every steps: List<Step> {
      if is_walk(steps, links, gap.left, gap.right) { crosses(steps, step.at) }
    } by {
      leaves_by_skipped_link(steps, detours, links, step.at, gap.left, gap.right)
    }
  }

  prove every other: List<Step> {
    if is_chain(other, links, gap.left, gap.right) { other == chain }
  } by {
    same_links_make_same_chain(chain, other, links, gap.left, gap.right)
  }

  :one(chain)
}

// For each face that has been reached, a chain that leads there.
type Routes = Map<FaceId, List<Step>>

// Spreads out from `start` along every link, except for the one at `skipped`.
fn explore(links: [Link], start: FaceId, skipped: Size?) -> Routes {
  claim result.has(start) and is_closed(result, links, skipped)
  claim every face, route in result { is_chain(route, links, start, face) }
  claim every _, route in result {
    every step in route { skipped != step.at }
  }

  claim if skipped is none {
    every face: FaceId { result.has(face) == are_tied(links, start, face) }
  }

  claim every _, route in result { route.size <= 1000 }
  claim terminates
  claim never panics

  var routes = Routes()
  routes[start] = []
  while next_step(routes, links, skipped) is some(step) {
    invariant every face, route in routes { is_chain(route, links, start, face) }
    invariant every _, route in routes {
      every taken in route { skipped != taken.at and routes.has(taken.from()) }
    }

    invariant every _, route in routes { route.size < routes.size }
    invariant routes.size <= 1000
    decreases 1000 - routes.size

    routes[step.to()] = routes[step.from()] + [step]
    proof pigeonhole_in_range(routes.keys(), face => face, 0, 1000)
  }

  prove every face: FaceId {
    every steps: List<Step> {
      if skipped is none and is_walk(steps, links, start, face) { routes.has(face) }
    }
  } by {
    stays_on_its_side(steps, routes, links, start, face)
  }

  routes
}

// No link leads out of the faces that have been reached.
spec fn is_closed(routes: Routes, links: [Link], skipped: Size?) -> Bool {
  every at, link in links {
    skipped == at or routes.has(link.span.left) == routes.has(link.span.right)
  }
}

// A step from a face that has been reached to one that hasn't.
fn next_step(routes: Routes, links: [Link], skipped: Size?) -> Step? {
  claim if result is none { is_closed(routes, links, skipped) }
  claim if result is some(step) {
    step.at < links.size
      and step.link == links[step.at]
      and skipped != step.at
      and routes.has(step.from())
      and not routes.has(step.to())
  }

  for at, link in links {
    has_left = routes.has(link.span.left)
    if skipped != at and has_left != routes.has(link.span.right) {
      return Step { at, link, is_rightward: has_left }
    }
  }

  none
}

spec fn crosses(steps: [Step], at: Int) -> Bool {
  any step in steps { step.at == at }
}

// A walk can only get out of the faces that were reached by the link that was skipped.
proof fn leaves_by_skipped_link(
  steps: [Step],
  routes: Routes,
  links: [Link],
  skipped: Size?,
  start: FaceId,
  end: FaceId,
) {
  require is_closed(routes, links, skipped) and routes.has(start) and not routes.has(end)
  claim if is_walk(steps, links, start, end) { skipped is some(at) and crosses(steps, at) }

  if steps.first() is some(step) and routes.has(step.to()) {
    leaves_by_skipped_link(steps[1..], routes, links, skipped, step.to(), end)
  }
}

// If no link was skipped, a walk can't get into the faces that were reached, or out of them.
proof fn stays_on_its_side(
  steps: [Step],
  routes: Routes,
  links: [Link],
  start: FaceId,
  end: FaceId,
) {
  claim if is_closed(routes, links, none) and is_walk(steps, links, start, end) {
    routes.has(start) == routes.has(end)
  }

  if steps.first() is some(step) { stays_on_its_side(steps[1..], routes, links, step.to(), end) }
}

// A chain never returns to its start, so `other` has to cross the first link first, and so on.
proof fn same_links_make_same_chain(
  chain: [Step],
  other: [Step],
  links: [Link],
  start: FaceId,
  end: FaceId,
) {
  require is_chain(chain, links, start, end) and is_chain(other, links, start, end)
  require every step in chain { crosses(other, step.at) }
  claim other == chain

  if chain.first() is some(first) {
    prove every i in 0..other.size {
      if other[i].at == first.at { i == 0 }
    }

    same_links_make_same_chain(chain[1..], other[1..], links, first.to(), end)
  }
}
