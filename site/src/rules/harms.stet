// What a new size can do to the rest of a joint, away from the gap that was picked.
import ./links { Link, Span }
import ./roles { role_of }
import ./section { Section }
import ./stack { Stack, solve }

// Some two faces that can touch have an answer, and at the tightest they overlap by more than they
// did.
pub spec fn binds_more(before: [Link], after: [Link], section: Section) -> Bool {
  any span: Span {
    span.right < section.faces.size
      and section.can_touch(span)
      and solve(before, span) is :solved(was)
      and solve(after, span) is :solved(now)
      and now.tightest < 0
      and now.tightest < was.tightest
  }
}

// Some two faces of one part have an answer, and at the tightest they've come closer, so that the
// right one is no longer to the right.
pub spec fn spoils_a_shape(before: [Link], after: [Link], section: Section) -> Bool {
  any span: Span {
    span.right < section.faces.size
      and section.faces[span.left].part == section.faces[span.right].part
      and section.can_be_gap(span)
      and solve(before, span) is :solved(was)
      and solve(after, span) is :solved(now)
      and now.tightest <= 0
      and now.tightest < was.tightest
  }
}

// The answers between faces that can touch. A new size changes no chain, so each is searched for
// once, however many sizes are tried.
pub fn clearances(marked: [Link], section: Section) -> List<Stack> {
  section.spans().filter(span => section.can_touch(span)).filter_map(span => match solve(marked, span) {
    :solved(stack) => stack
    else => none
  })
}

// Whether one of these would overlap, or overlap more, if the dimension grew by this much.
pub fn would_bind(link: Link, growth: Int, clearances: [Stack]) -> Bool {
  clearances.any(stack => {
    move = match role_of(link, :solved(stack)) {
      :opens => growth
      :closes => -growth
      else => 0
    }

    move < 0 and stack.tightest + move < 0
  })
}
