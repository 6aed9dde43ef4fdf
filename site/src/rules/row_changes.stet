// The changes that someone can make to a joint's row, and what each does to the marks.
import unicode
import ./joint { Joint }
import ./links { Dimension, Limits, Link }
import ./proofs/row_terms {
  are_those_between_parts, gap_is_carried, has_gap_at, is_free_name, none_is_altered, none_is_lost,
  parts_in, touches_at, touches_only_at_places,
}
import ./row { LoosePart, Refusal, Row, fault_in, most_parts }
import ./row_faces { Shift }
import ./section { Facing }
import ./study { Gap, Study }

// What a change took away that its maker didn't ask for, and has to be told of.
pub data Losses { dimensions: List<Dimension>, has_lost_gap: Bool }

pub fn add_part(
  edit study: Study,
  joint: Joint,
  place: Size,
  typed_name: Str,
  is_printed: Bool,
  limits: Limits,
) -> Losses {
  spec before = parts_in(old study, joint)
  spec name_given = unicode.trim(typed_name)
  require place <= joint.row_in(study).parts.size
  claim succeeds == (before.size < 8 and is_free_name(name_given, joint, before))
  claim if fails { identical(study, old study) }
  claim if succeeds {
    parts_in(study, joint).size == before.size + 1
      and parts_in(study, joint)[..place] == before[..place]
      and parts_in(study, joint)[place + 1..] == before[place..]
      and parts_in(study, joint)[place].name == name_given
      and parts_in(study, joint)[place].is_printed == is_printed
  }

  // The last mark is the part's own dimension.
  claim if succeeds {
    study.links.last() is some(link)
      and link.span.left == joint.wall + 2 * place + 1
      and link.span.right == link.span.left + 1
      and link.tie == :dimension(Dimension {
        number: (old study).first_free_number(),
        name: name_given,
        limits,
      })
  }

  claim if succeeds {
    none_is_altered(study.links[..study.links.size - 1], old study, study, joint)
      and none_is_lost(old study, study, joint, none)
      and are_those_between_parts(result.dimensions, old study, joint)
      and gap_is_carried(old study, study, joint, result.has_lost_gap)
  }

  // The part touches its left neighbour, and its right side has what the place had.
  claim if succeeds and touches_only_at_places(old study, joint) {
    touches_at(place, study, joint) and every was in 0..=before.size {
      now = if was < place { was } else { was + 1 }
      touches_at(now, study, joint) == touches_at(was, old study, joint)
        and if has_gap_at(was, old study, joint) { has_gap_at(now, study, joint) }
    }
  }

  var parts = joint.row_in(study).parts
  if parts.size == most_parts { fail Refusal.full_row }
  name = read_name(typed_name, joint.names_with(parts))
  parts.insert(place, LoosePart { name, is_printed, origin: :added(limits.size) })

  // This is chosen first, so that the part never gets a letter that's reported as removed.
  number = study.first_free_number()
  losses = rearrange(edit study, joint, :add(place), parts)
  faces = joint.faces_of(joint.row_in(study))
  study.links.push(Link { span: faces.at_place(place), tie: :touch })
  study.links.push(Link {
    span: faces.across_part(place),
    tie: :dimension(Dimension { number, name, limits }),
  })

  losses
}

pub fn remove_part(edit study: Study, joint: Joint, at: Size) -> Losses {
  spec before = parts_in(old study, joint)
  require at < joint.row_in(study).parts.size
  claim fails == (before.size == 1)
  claim if fails { identical(study, old study) }
  claim if succeeds {
    parts_in(study, joint) == before[..at] + before[at + 1..]
      and none_is_altered(study.links, old study, study, joint)
      and none_is_lost(old study, study, joint, at)
      and are_those_between_parts(result.dimensions, old study, joint)
      and gap_is_carried(old study, study, joint, result.has_lost_gap)
  }

  // Its two places become one, which touches only if both did, and is the gap if either was.
  claim if succeeds and touches_only_at_places(old study, joint) {
    every now in 0..before.size {
      first = if now <= at { now } else { now + 1 }
      last = if now < at { now } else { now + 1 }
      touches_at(now, study, joint)
          == (touches_at(first, old study, joint) and touches_at(last, old study, joint))
        and if has_gap_at(first, old study, joint) or has_gap_at(last, old study, joint) {
          has_gap_at(now, study, joint)
        }
    }
  }

  var parts = joint.row_in(study).parts
  if parts.size == 1 { fail Refusal.last_part }
  _ = parts.remove(at)
  rearrange(edit study, joint, :remove(at), parts)
}

pub fn move_part(edit study: Study, joint: Joint, at: Size, toward: Facing) -> Losses {
  spec before = parts_in(old study, joint)
  spec to = if toward == :left { at - 1 } else { at + 1 }
  require at < joint.row_in(study).parts.size
  claim succeeds == (0 <= to < before.size)
  claim if fails { identical(study, old study) }
  claim if succeeds {
    parts_in(study, joint).size == before.size and every i, part in parts_in(study, joint) {
      part == before[if i == to { at } else if i == at { to } else { i }]
    }
  }

  claim if succeeds {
    none_is_altered(study.links, old study, study, joint)
      and none_is_lost(old study, study, joint, none)
      and are_those_between_parts(result.dimensions, old study, joint)
      and gap_is_carried(old study, study, joint, result.has_lost_gap)
  }

  // Touches, and a gap that's at a place, stay where they are in the row.
  claim if touches_only_at_places(old study, joint) {
    every place in 0..=before.size {
      touches_at(place, study, joint) == touches_at(place, old study, joint)
        and if has_gap_at(place, old study, joint) { has_gap_at(place, study, joint) }
    }
  }

  var parts = joint.row_in(study).parts
  first = if toward == :left { at - 1 } else { at }
  if first < 0 or first == parts.size - 1 { fail Refusal.at_wall }
  parts.swap(first, first + 1)
  rearrange(edit study, joint, :swap(first), parts)
}

pub fn change_part(edit study: Study, joint: Joint, at: Size, typed_name: Str, is_printed: Bool) {
  spec before = parts_in(old study, joint)
  spec name_given = unicode.trim(typed_name)
  require at < joint.row_in(study).parts.size
  claim succeeds == is_free_name(name_given, joint, before[..at] + before[at + 1..])
  claim if fails { identical(study, old study) }

  // No mark changes, and each part stays where it is.
  claim identical(study, Study { ..old study, row: study.row })
  claim if succeeds {
    parts_in(study, joint).size == before.size and every i, part in parts_in(study, joint) {
      part
        == if i == at { LoosePart { ..before[i], name: name_given, is_printed } } else { before[i] }
    }
  }

  Row { parts, clearance } = joint.row_in(study)
  name = read_name(typed_name, joint.names_with(parts[..at] + parts[at + 1..]))
  var changed = copy parts
  changed[at] = LoosePart { ..parts[at], name, is_printed }
  study.row = joint.unless_sample(Row { parts: changed, clearance })
}

pub fn read_name(typed: Str, others: [Text]) -> Text {
  name = unicode.trim(typed)
  if fault_in(name, others) is some(refusal) { fail refusal }
  name
}

fn rearrange(edit study: Study, joint: Joint, shift: Shift, take parts: List<LoosePart>) -> Losses {
  faces = joint.faces_of(joint.row_in(study))
  clearance = shift.place_after(joint.row_in(study).clearance)
  gap = match study.gap {
    some(was) => faces.gap_or_touch_after(shift, was.span).map(span => Gap { ..was, span })
    none => none
  }

  losses = Losses {
    dimensions: study.links.filter_map(link => faces.outdated(link)),
    has_lost_gap: study.gap is not none and gap is none,
  }

  study.links = faces.links_after(shift, study.links)
  study.gap = gap
  study.row = joint.unless_sample(Row { parts, clearance })
  losses
}
