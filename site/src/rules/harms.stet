// What a new size can do to a joint, besides moving the gap that was picked.
import ./links { Link, Span }
import ./proofs/directions { has_grown, the_gap_moves_as_the_role_says }
import ./roles { role_of }
import ./section { Section }
import ./stack { Stack, solve }

// Some two faces that can touch have an answer, and at the tightest they overlap by more than they
// did.
pub spec fn binds_more(before: [Link], after: [Link], section: Section) -> Bool {
  any span: Span {
    span.right < section.faces.size
      and section.can_touch(span)
      and solve(before, span) is :solved(was)
      and solve(after, span) is :solved(now)
      and now.tightest < 0
      and now.tightest < was.tightest
  }
}

// Some two faces of one part have an answer, and at the tightest they've come closer, so that the
// right one is no longer to the right.
pub spec fn spoils_a_shape(before: [Link], after: [Link], section: Section) -> Bool {
  any span: Span {
    span.right < section.faces.size
      and section.faces[span.left].part == section.faces[span.right].part
      and section.can_be_gap(span)
      and solve(before, span) is :solved(was)
      and solve(after, span) is :solved(now)
      and now.tightest <= 0
      and now.tightest < was.tightest
  }
}

// `least` is the tightest that does no harm. Faces that can touch may meet, but a part needs
// something between its own.
pub table Harm  | least: Int {
  bind          | 0
  spoiled_shape | 1
}

fn Harm.can_show_in(self, span: Span, section: Section) -> Bool {
  match self {
    :bind => section.can_touch(span)
    :spoiled_shape => section.owner_of(span) is not none and section.can_be_gap(span)
  }
}

// The answers in which a harm would show. A new size changes no chain, so each is searched for
// once, however many sizes are tried.
pub type Check { harm: Harm, answers: List<Stack> }

pub fn Check.new(harm: Harm, marked: [Link], section: Section) -> Check {
  claim result.harm == harm
  claim every stack in result.answers {
    any span: Span {
      span.right < section.faces.size
        and harm.can_show_in(span, section)
        and solve(marked, span) == :solved(stack)
    }
  }

  claim every span: Span {
    if span.right < section.faces.size
        and harm.can_show_in(span, section)
        and solve(marked, span) is :solved(stack) {
      result.answers.has(stack)
    }
  }

  spans = section.spans().filter(span => harm.can_show_in(span, section))
  answers = spans.filter_map(span => match solve(marked, span) {
    :solved(stack) => stack
    else => none
  })

  Check { harm, answers }
}

// Whether making this dimension larger by `growth` would cause the harm, or worsen it.
pub fn Check.forbids(self, link: Link, growth: Int) -> Bool {
  @answers.any(stack => {
    move = match role_of(link, :solved(stack)) {
      :opens => growth
      :closes => -growth
      else => 0
    }

    move < 0 and stack.tightest + move < @harm.least
  })
}

// A check finds just what would be found by making the change and solving every pair again.
pub proof fn forbids_just_what_harms(
  harm: Harm,
  before: [Link],
  after: [Link],
  at: Size,
  growth: Int,
  section: Section,
) {
  require has_grown(before, after, at, growth)
  claim if Check(harm, before, section) returns check
      and check.forbids(before[at], growth) returns is_forbidden {
    is_forbidden == match harm {
      :bind => binds_more(before, after, section)
      :spoiled_shape => spoils_a_shape(before, after, section)
    }
  }

  prove every span: Span {
    if solve(before, span) is :solved(was) {
      solve(after, span) is :solved(now)
        and now.tightest - was.tightest == match role_of(before[at], :solved(was)) {
          :opens => growth
          :closes => -growth
          else => 0
        }
    }
  } by {
    the_gap_moves_as_the_role_says(before, after, span, at, growth, :tightest)
  }
}
