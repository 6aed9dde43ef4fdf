// Proves that adding a part and removing it again restores the marks.
import ../joint { Joint }
import ../links { Limits, Link, Span }
import ../row_changes { add_part, remove_part }
import ../row_faces { RowFaces }
import ../study { Study }
import ./lists { just_the_first_stay }
import ./row_terms { touches_only_at_places }

// The marks even keep their order, so the answer is found from just what it was before. Nothing
// calls this, which is here to be proved.
pub fn adding_and_removing_restores(
  study: Study,
  joint: Joint,
  place: Size,
  name: Str,
  is_printed: Bool,
  limits: Limits,
) -> Bool {
  proved require touches_only_at_places(study, joint)
  require place <= joint.row_in(study).parts.size
  claim result

  var changed = copy study
  losses = add_part(edit changed, joint, place, name, is_printed, limits) catch _ { return true }
  if not losses.dimensions.is_empty() { return true }

  faces = joint.faces_of(joint.row_in(study))
  longer = joint.faces_of(joint.row_in(changed))
  spec marked = study.links
  spec added = changed.links
  prove longer.wall == faces.wall and longer.part_count == faces.part_count + 1
  proof just_the_first_stay(
    marked,
    marked.size,
    link => faces.link_after(:add(place), link, marked),
  )
  prove added.size == marked.size + 2
  prove added.has(Link { span: longer.at_place(place), tie: :touch })

  _ = remove_part(edit changed, joint, place) catch _ { return false }
  prove every i, link in marked { longer.link_after(:remove(place), added[i], added) == link } by {
    a_mark_comes_back(link, added[i], place, faces, longer, marked, added)
  }

  proof just_the_first_stay(
    added,
    marked.size,
    link => longer.link_after(:remove(place), link, added),
  )
  proof {
    if study.gap is some(gap) { a_gap_comes_back(gap.span, place, faces, longer) }
  }

  changed.links == study.links
    and changed.gap == study.gap
    and changed.notes == study.notes
    and joint.row_in(changed) == joint.row_in(study)
}

proof fn a_gap_comes_back(span: Span, place: Size, faces: RowFaces, longer: RowFaces) {
  require place <= faces.part_count
    and longer.wall == faces.wall
    and longer.part_count == faces.part_count + 1
  claim if faces.gap_or_touch_after(:add(place), span) returns carried {
    carried is some(moved)
      and if longer.gap_or_touch_after(:remove(place), moved) returns back { back == span }
  }
}

proof fn a_mark_comes_back(
  link: Link,
  moved: Link,
  place: Size,
  faces: RowFaces,
  longer: RowFaces,
  marked: [Link],
  added: [Link],
) {
  require place <= faces.part_count
    and longer.wall == faces.wall
    and longer.part_count == faces.part_count + 1
  require added.has(Link { span: longer.at_place(place), tie: :touch })
  require faces.link_after(:add(place), link, marked) == moved
  claim if longer.link_after(:remove(place), moved, added) returns back { back == link }
}
