// Marks up a sample's example by its faces' names.
import ../rules/fit { Wanted }
import ../rules/length { Length }
import ../rules/links { Limits, Span }
import ../rules/section { Section }
import ../rules/study { Study }

pub data Marking { section: Section, study: Study = Study {} }

pub fn span_named(section: Section, one: Str, other: Str) -> Span {
  Span.between(section.face_named(one), section.face_named(other)) else panic("that's one face")
}

pub fn Marking.touch(edit self, one: Str, other: Str) {
  @study.toggle_touch(span_named(@section, one, other))
}

// The dimension runs between two faces of one part, and has its modeled size.
pub fn Marking.measure(
  edit self,
  name: Str,
  part: Str,
  faces: (Str, Str),
  over: Length,
  under: Length,
) {
  span = span_named(@section, "{part}, {faces.0}", "{part}, {faces.1}")
  @study.add_dimension(span, name, Limits { size: @section.modeled_size(span), over, under })
}

pub fn Marking.gap(edit self, one: Str, other: Str, wanted: Wanted) {
  @study.pick_gap(span_named(@section, one, other))
  @study.want(wanted)
}

pub const across: (Str, Str) = ("left face", "right face")
