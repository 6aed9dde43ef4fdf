// The changes that someone can make to a joint's row, and what each does to the marks.
import unicode
import ./joint { Joint }
import ./links { Dimension, Limits, Link }
import ./row { LoosePart, Refusal, Row, fault_in, most_parts }
import ./section { Facing }
import ./shifts { RowFaces, Shift }
import ./study { Gap, Study }

// What a change took away that its maker didn't ask for, and has to be told of.
pub data Losses { dimensions: List<Dimension>, has_lost_gap: Bool }

pub fn add_part(
  edit study: Study,
  joint: Joint,
  place: Size,
  typed_name: Str,
  is_printed: Bool,
  limits: Limits,
) -> Losses {
  var parts = joint.row_in(study).parts
  if parts.size == most_parts { fail Refusal.full_row }
  name = read_name(typed_name, joint.names_with(parts))
  parts.insert(place, LoosePart { name, is_printed, origin: :added(limits.size) })

  // This is chosen first, so that the part never gets a letter that's reported as removed.
  number = study.first_free_number()
  losses = rearrange(edit study, joint, :add(place), parts)
  faces = faces_of(study, joint)
  study.links.push(Link { span: faces.at_place(place), tie: :touch })
  study.links.push(Link {
    span: faces.across_part(place),
    tie: :dimension(Dimension { number, name, limits }),
  })

  losses
}

pub fn remove_part(edit study: Study, joint: Joint, at: Size) -> Losses {
  var parts = joint.row_in(study).parts
  if parts.size == 1 { fail Refusal.last_part }
  _ = parts.remove(at)
  rearrange(edit study, joint, :remove(at), parts)
}

pub fn move_part(edit study: Study, joint: Joint, at: Size, toward: Facing) -> Losses {
  var parts = joint.row_in(study).parts
  first = if toward == :left { at - 1 } else { at }
  if first < 0 or first == parts.size - 1 { fail Refusal.at_wall }
  parts.swap(first, first + 1)
  rearrange(edit study, joint, :swap(first), parts)
}

pub fn change_part(edit study: Study, joint: Joint, at: Size, typed_name: Str, is_printed: Bool) {
  Row { parts, clearance } = joint.row_in(study)
  name = read_name(typed_name, joint.names_with(parts[..at] + parts[at + 1..]))
  var changed = copy parts
  changed[at] = LoosePart { ..parts[at], name, is_printed }
  study.row = joint.unless_sample(Row { parts: changed, clearance })
}

pub fn read_name(typed: Str, others: [Text]) -> Text {
  name = unicode.trim(typed)
  if fault_in(name, others) is some(refusal) { fail refusal }
  name
}

fn faces_of(study: Study, joint: Joint) -> RowFaces {
  RowFaces { wall: joint.wall, parts: joint.row_in(study).parts.size }
}

fn rearrange(edit study: Study, joint: Joint, shift: Shift, take parts: List<LoosePart>) -> Losses {
  faces = faces_of(study, joint)
  clearance = shift.place_after(joint.row_in(study).clearance)
  gap = match study.gap {
    some(was) => faces.gap_after(shift, was.span).map(span => Gap { ..was, span })
    none => none
  }

  losses = Losses {
    dimensions: study.links.filter_map(link => faces.outdated(link)),
    has_lost_gap: study.gap is not none and gap is none,
  }

  study.links = faces.links_after(shift, study.links)
  study.gap = gap
  study.row = joint.unless_sample(Row { parts, clearance })
  losses
}
