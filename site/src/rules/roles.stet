// What each link has to do with the gap, which decides how it's drawn and described.
import ./chain { Step }
import ./links { Link }
import ./stack { Outcome }

pub table Role | description: Str {
  undecided    | "No gap picked"
  opens        | "Opens the gap"
  closes       | "Closes the gap"
  unused       | "Not in the chain"
  across_gap   | "Touching across the gap"
  first_only   | "Only in chain 1"
  second_only  | "Only in chain 2"
  shared       | "In both chains"
  neither      | "In neither chain"
  left_end     | "Tied to the gap's left face"
  right_end    | "Tied to the gap's right face"
  adrift       | "Tied to neither face"
}

pub fn role_of(link: Link, outcome: Outcome?) -> Role {
  match outcome else return :undecided {
    :solved(stack) => {
      step = stack.steps.first_where(step => step.link == link) else return :unused
      role_in_chain(step)
    }
    :touching(touches) => if crosses(touches, link) { :across_gap } else { :unused }
    :competing(first, second) => role_in_contest(crosses(first, link), crosses(second, link))
    :broken(from_left, from_right) =>
      role_in_break(from_left.has(link.span.left), from_right.has(link.span.left))
  }
}

pub fn role_in_chain(step: Step) -> Role {
  if step.is_rightward { :opens } else { :closes }
}

fn crosses(steps: [Step], link: Link) -> Bool { steps.any(step => step.link == link) }

table role_in_contest(is_in_first: Bool, is_in_second: Bool) -> Role {
  true  | true  => :shared
  true  | false => :first_only
  false | true  => :second_only
  false | false => :neither
}

table role_in_break(is_tied_left: Bool, is_tied_right: Bool) -> Role {
  true  | _     => :left_end
  false | true  => :right_end
  false | false => :adrift
}
