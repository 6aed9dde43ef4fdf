// What a new size can do to the rest of a joint, away from the gap that was picked.
import ./links { Link, Span }
import ./roles { role_of }
import ./section { Section }
import ./stack { Stack, solve }

// Some two faces that can touch have an answer, and at the tightest they overlap by more than they
// did.
pub spec fn binds_more(before: [Link], after: [Link], section: Section) -> Bool {
  any span: Span {
    span.right < section.faces.size
      and section.can_touch(span)
      and solve(before, span) is :solved(was)
      and solve(after, span) is :solved(now)
      and now.tightest < 0
      and now.tightest < was.tightest
  }
}

// Some two faces of one part have an answer, and at the tightest they've come closer, so that the
// right one is no longer to the right.
pub spec fn spoils_a_shape(before: [Link], after: [Link], section: Section) -> Bool {
  any span: Span {
    span.right < section.faces.size
      and section.faces[span.left].part == section.faces[span.right].part
      and section.can_be_gap(span)
      and solve(before, span) is :solved(was)
      and solve(after, span) is :solved(now)
      and now.tightest <= 0
      and now.tightest < was.tightest
  }
}

// `least` is the tightest that does no harm. Faces that can touch may meet, but a part needs
// something between its own.
pub table Harm  | least: Int {
  bind          | 0
  spoiled_shape | 1
}

// The answers in which a harm would show. A new size changes no chain, so each is searched for
// once, however many sizes are tried.
pub type Check { harm: Harm, answers: List<Stack> }

pub fn Check.new(harm: Harm, marked: [Link], section: Section) -> Check {
  spans = section.spans().filter(span => match harm {
    :bind => section.can_touch(span)
    :spoiled_shape => section.owner_of(span) is not none and section.can_be_gap(span)
  })

  answers = spans.filter_map(span => match solve(marked, span) {
    :solved(stack) => stack
    else => none
  })

  Check { harm, answers }
}

// Whether making this dimension larger by `growth` would cause the harm, or worsen it.
pub fn Check.forbids(self, link: Link, growth: Int) -> Bool {
  @answers.any(stack => {
    move = match role_of(link, :solved(stack)) {
      :opens => growth
      :closes => -growth
      else => 0
    }

    move < 0 and stack.tightest + move < @harm.least
  })
}
