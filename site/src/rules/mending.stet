// Guesses what's missing from a broken chain. A guess is only ever offered, and never added up.
import ./links { FaceId, Span }
import ./section { Section }
import ./study { Study }

pub type Missing = touch(Span) | dimension(Span)

// A way to get from one face to another, and how unlikely it is to be the one that was meant.
data Way { span: Span, cost: Int, missing: Missing? = none }
data Route { cost: Int, missing: List<Missing> }

// The likeliest marks that would complete the chain, in order from the gap's left face. There are
// none if it's complete already.
pub fn suggest(section: Section, study: Study) -> List<Missing> {
  gap = study.gap?.span else return []
  marked = study.links.map(link => Way { span: link.span, cost: 0 })
  ways = marked + section.spans().filter_map(span => unmarked_way(section, span, gap))

  var best = Map<FaceId, Route>()
  best[gap.left] = Route { cost: 0, missing: [] }
  for _ in section.faces {
    for way in ways {
      improve(edit best, way.span.left, way.span.right, way)
      improve(edit best, way.span.right, way.span.left, way)
    }
  }

  best.get(gap.right)?.missing else []
}

fn unmarked_way(section: Section, span: Span, gap: Span) -> Way? {
  if section.owner_of(span) is not none { return Way { span, cost: 3, missing: :dimension(span) } }

  if span == gap or not section.can_touch(span) { return none }

  // Faces that are drawn apart are pushed together only as a last resort.
  Way { span, cost: if section.width_of(span) == 0 { 2 } else { 100 }, missing: :touch(span) }
}

fn improve(edit best: Map<FaceId, Route>, from: FaceId, to: FaceId, way: Way) {
  var route = copy (best.get(from) else return)
  route.cost += way.cost
  if best.get(to) is some(known) and known.cost <= route.cost { return }

  if way.missing is some(missing) { route.missing.push(missing) }
  best[to] = route
}
