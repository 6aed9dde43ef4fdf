// What each link has to do with the gap, which decides how it's drawn and described.
import ./chain { Step }
import ./links { Link, Span }
import ./stack { Outcome }

pub table Role | description: Str {
  undecided    | "No gap picked"
  opens        | "Opens the gap"
  closes       | "Closes the gap"
  unused       | "Not in the chain"
  across_gap   | "Touching across the gap"
  first_only   | "Only in chain 1"
  second_only  | "Only in chain 2"
  shared       | "In both chains"
  neither      | "In neither chain"
  left_end     | "Tied to the gap's left face"
  right_end    | "Tied to the gap's right face"
  adrift       | "Tied to neither face"
}

pub fn role_of(link: Link, outcome: Outcome?) -> Role {
  claim match outcome {
    none => result == :undecided
    some(:solved(stack)) => match result {
      :opens => any step in stack.steps { step.link == link and step.to() > step.from() }
      :closes => any step in stack.steps { step.link == link and step.to() < step.from() }
      :unused => not is_in(link, stack.steps)
      else => false
    }
    some(:touching(touches)) => result == if is_in(link, touches) { :across_gap } else { :unused }
    some(:competing(first, second)) => (result is :first_only | :second_only | :shared | :neither)
      and is_in(link, first) == (result is :first_only | :shared)
      and is_in(link, second) == (result is :second_only | :shared)
    some(:broken(_, _)) => result is :left_end | :right_end | :adrift
  }

  match outcome else return :undecided {
    :solved(stack) => {
      step = stack.steps.first_where(step => step.link == link) else return :unused
      role_in_chain(step)
    }
    :touching(touches) => if crosses(touches, link) { :across_gap } else { :unused }
    :competing(first, second) => role_in_contest(crosses(first, link), crosses(second, link))
    :broken(from_left, from_right) =>
      role_in_break(from_left.has(link.span.left), from_right.has(link.span.left))
  }
}

spec fn is_in(link: Link, steps: [Step]) -> Bool {
  any step in steps { step.link == link }
}

// In a broken chain, a mark is shown on a side just when its faces are tied to that side of the
// gap.
pub proof fn each_side_shows_its_own_marks(marked: [Link], gap: Span, link: Link) {
  require marked.has(link)
  claim if stack.solve(marked, gap) returns :broken(from_left, from_right) {
    role = role_of(link, :broken(from_left, from_right))
    every face in [link.span.left, link.span.right] {
      (role == :left_end) == chain.are_tied(marked, gap.left, face)
        and (role == :right_end) == chain.are_tied(marked, gap.right, face)
    }
  }
}

// The chart and the sum take a direction from the step, and the drawing takes it from the link.
pub proof fn every_view_gives_the_same_direction(marked: [Link], gap: Span) {
  claim if stack.solve(marked, gap) returns :solved(solved) {
    every step in solved.steps { role_of(step.link, :solved(solved)) == role_in_chain(step) }
  }
}

pub fn role_in_chain(step: Step) -> Role {
  claim result == if step.to() > step.from() { :opens } else { :closes }

  if step.is_rightward { :opens } else { :closes }
}

fn crosses(steps: [Step], link: Link) -> Bool { steps.any(step => step.link == link) }

table role_in_contest(is_in_first: Bool, is_in_second: Bool) -> Role {
  true  | true  => :shared
  true  | false => :first_only
  false | true  => :second_only
  false | false => :neither
}

table role_in_break(is_tied_left: Bool, is_tied_right: Bool) -> Role {
  true  | _     => :left_end
  false | true  => :right_end
  false | false => :adrift
}
