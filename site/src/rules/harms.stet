// What a new size can do to a joint, besides moving the gap that was picked.
import ./links { Link, Span }
import ./roles { role_of }
import ./section { Section }
import ./stack { Stack, solve }

// `least` is the tightest that does no harm. Faces that can touch may meet, but a part needs
// something between its own.
pub table Harm  | least: Int {
  bind          | 0
  spoiled_shape | 1
}

fn Harm.can_show_in(self, span: Span, section: Section) -> Bool {
  match self {
    :bind => section.can_touch(span)
    :spoiled_shape => section.owner_of(span) is not none and section.can_be_gap(span)
  }
}

// The answers in which a harm would show. A new size changes no chain, so each is searched for
// once, however many sizes are tried.
pub type Check { harm: Harm, answers: List<Stack> }

pub fn Check.new(harm: Harm, marked: [Link], section: Section) -> Check {
  claim result.harm == harm
  claim every stack in result.answers {
    any span: Span {
      span.right < section.faces.size
        and harm.can_show_in(span, section)
        and solve(marked, span) == :solved(stack)
    }
  }

  claim every span: Span {
    if span.right < section.faces.size
        and harm.can_show_in(span, section)
        and solve(marked, span) is :solved(stack) {
      result.answers.has(stack)
    }
  }

  spans = section.spans().filter(span => harm.can_show_in(span, section))
  answers = spans.filter_map(span => match solve(marked, span) {
    :solved(stack) => stack
    else => none
  })

  Check { harm, answers }
}

// Whether making this dimension larger by `growth` would cause the harm, or worsen it.
pub fn Check.forbids(self, link: Link, growth: Int) -> Bool {
  @answers.any(stack => {
    move = match role_of(link, :solved(stack)) {
      :opens => growth
      :closes => -growth
      else => 0
    }

    move < 0 and stack.tightest + move < @harm.least
  })
}
