// The words in which the claims about changing a row are put. They call none of the code that
// renumbers faces.
import ../joint { Joint }
import ../links { Dimension, Link, Span }
import ../row { LoosePart }
import ../study { Study }

// What a face is, whatever its id. A fixed one is counted as if the row had no parts.
pub spec type Identity = fixed(Int) | left_of(LoosePart) | right_of(LoosePart)

pub spec fn parts_in(study: Study, joint: Joint) -> [LoosePart] {
  match study.row {
    some(row) => row.parts
    none => joint.row.parts
  }
}

// The position in the row of the part that has this face.
pub spec fn position(face: Int, study: Study, joint: Joint) -> Int? {
  from_wall = face - joint.wall - 1
  if 0 <= from_wall < 2 * parts_in(study, joint).size { from_wall / 2 } else { none }
}

spec fn identity(face: Int, study: Study, joint: Joint) -> Identity {
  parts = parts_in(study, joint)
  match position(face, study, joint) {
    some(at) => if face == joint.wall + 2 * at + 1 {
      :left_of(parts[at])
    } else {
      :right_of(parts[at])
    }
    none => :fixed(if face <= joint.wall { face } else { face - 2 * parts.size })
  }
}

spec fn are_same_faces(was: Span, before: Study, now: Span, after: Study, joint: Joint) -> Bool {
  identity(now.left, after, joint) == identity(was.left, before, joint)
    and identity(now.right, after, joint) == identity(was.right, before, joint)
}

// It runs from a part in the row to any other part.
pub spec fn is_between_parts(span: Span, study: Study, joint: Joint) -> Bool {
  position(span.left, study, joint) != position(span.right, study, joint)
}

// Each of these dimensions was there before, on the same faces and with the same letter, name and
// limits. None of them is between parts of the row.
pub spec fn none_is_altered(marked: [Link], before: Study, after: Study, joint: Joint) -> Bool {
  every now in marked {
    now.tie == :touch or any was in before.links {
      now.tie == was.tie
        and are_same_faces(was.span, before, now.span, after, joint)
        and not is_between_parts(was.span, before, joint)
    }
  }
}

// Every dimension is still there, unless it's between parts or on the part that was removed.
pub spec fn none_is_lost(before: Study, after: Study, joint: Joint, removed: Int?) -> Bool {
  every was in before.links {
    was.tie == :touch
      or is_between_parts(was.span, before, joint)
      or (removed is not none and position(was.span.left, before, joint) == removed)
      or any now in after.links {
        now.tie == was.tie and are_same_faces(was.span, before, now.span, after, joint)
      }
  }
}

pub spec fn are_those_between_parts(reported: [Dimension], study: Study, joint: Joint) -> Bool {
  every dimension: Dimension {
    reported.has(dimension) == any link in study.links {
      link.tie == :dimension(dimension) and is_between_parts(link.span, study, joint)
    }
  }
}

pub spec fn is_at(span: Span, place: Int, joint: Joint) -> Bool {
  span.left == joint.wall + 2 * place and span.right == span.left + 1
}

pub spec fn is_a_place(span: Span, study: Study, joint: Joint) -> Bool {
  place = (span.left - joint.wall) / 2
  0 <= place <= parts_in(study, joint).size and is_at(span, place, joint)
}

pub spec fn touches_at(place: Int, study: Study, joint: Joint) -> Bool {
  any link in study.links { link.tie == :touch and is_at(link.span, place, joint) }
}

pub spec fn has_gap_at(place: Int, study: Study, joint: Joint) -> Bool {
  study.gap is some(gap) and is_at(gap.span, place, joint)
}

// A gap that stays keeps its range, and its faces too unless it was at a place. One that goes
// wasn't at a place, and is reported.
pub spec fn gap_is_carried(before: Study, after: Study, joint: Joint, is_reported: Bool) -> Bool {
  was_at_place = before.gap is some(gap) and is_a_place(gap.span, before, joint)
  match (before.gap, after.gap) {
    (some(was), some(now)) => not is_reported
      and now.wanted == was.wanted
      and (was_at_place or are_same_faces(was.span, before, now.span, after, joint))
    (some(_), none) => is_reported and not was_at_place
    (none, now) => now is none and not is_reported
  }
}

pub spec fn is_free_name(name: Str, joint: Joint, others: [LoosePart]) -> Bool {
  1 <= name.char_count() <= 20
    and not name.has('\n')
    and not name.has('\r')
    and (every part in joint.fixed { not part.name.equals_no_case_ascii(name) })
    and every part in others { not part.name.equals_no_case_ascii(name) }
}

// A part in the row touches nothing but at a place. drafting.tests checks that the drawing
// allows no other touch.
pub spec fn touches_only_at_places(study: Study, joint: Joint) -> Bool {
  every link in study.links {
    link.tie != :touch
      or (position(link.span.left, study, joint) is none
        and position(link.span.right, study, joint) is none)
      or is_a_place(link.span, study, joint)
  }
}
