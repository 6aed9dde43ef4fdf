// A section with all of its marks.
import ../rules/roles { role_of }
import ../rules/section { Section }
import ../rules/stack { Outcome }
import ../rules/study { Study }
import ./callouts { Layout, sheet_left, sheet_right }
import ./marks { CalloutLabel, CalloutLine, GapMark, MissingTouch, TouchMark }
import ./parts { PartNames, Parts }

pub view Drawing(
  section: Section,
  study: Study,
  outcome: Outcome?,
  layout: Layout,
  children: view(),
  ...svg,
) {
  <svg
    viewBox="{sheet_left} {layout.top} {sheet_right - sheet_left} {layout.bottom - layout.top}"
    ...
  >
    <Parts parts={section.parts}/>
    if study.gap is some(gap) { <GapMark span={gap.span} section={section}/> }
    for i, callout in layout.callouts key i { <CalloutLine callout={callout} section={section}/> }
    <PartNames parts={section.parts}/>
    for i, link in study.links key i {
      if link.tie == :touch {
        <TouchMark span={link.span} role={role_of(link, outcome)} section={section}/>
      }
    }
    for i, callout in layout.callouts key i { <CalloutLabel callout={callout} section={section}/> }
    for i, span in layout.missing_touches key i { <MissingTouch span={span} section={section}/> }
    children()
  </svg>
}
