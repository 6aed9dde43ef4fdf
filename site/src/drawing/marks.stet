// Draws the marks on a section: its dimension lines, its touches and its gap.
import ../rules/links { Span }
import ../rules/roles { Role }
import ../rules/section { Face, Point, Section }
import ./callouts { Callout, Subject, letter_width }

// A dimension in the chain has one arrowhead, which points the way that the chain crosses it.
pub view CalloutLine(callout: Callout, section: Section) {
  (left, right) = (section.faces[callout.span.left], section.faces[callout.span.right])
  y = callout.y

  // Where there's no room for two arrowheads, they point in from outside. A lone one never does,
  // since it would then point against the chain.
  is_cramped = callout.role is not (:opens | :closes) and 0 <= right.x - left.x < 24
  length = if is_cramped { -11 } else { 11 }

  <g
    class="line {kind_of(callout.subject)} role-{callout.role.name}"
    data-span="{left.x} {right.x}"
  >
    <path class="extension" d="{extension(left, callout)}{extension(right, callout)}"/>
    <path class="shaft" d="M{left.x} {y}H{right.x}"/>
    if callout.role == :opens {
      <circle class="end" cx={left.x} cy={y} r="3"/>
    } else {
      <path class="end leftward" d={arrowhead(left.x, left.x + length, y)}/>
    }
    if callout.role == :closes {
      <circle class="end" cx={right.x} cy={y} r="3"/>
    } else {
      <path class="end rightward" d={arrowhead(right.x, right.x - length, y)}/>
    }
  </g>
}

table kind_of(subject: Subject) -> Literal {
  :dimension(_) => "of-dimension"
  :gap          => "of-gap"
  :missing      => "of-missing"
}

// A thin line that carries a face out to its callout.
fn extension(face: Face, callout: Callout) -> Text {
  match callout.side {
    :above => "M{face.x} {face.top() - 3}V{callout.y - 5}"
    :below => "M{face.x} {face.bottom() + 3}V{callout.y + 5}"
  }
}

fn arrowhead(tip: Int, tail: Int, y: Int) -> Text { "M{tip} {y}L{tail} {y - 4}V{y + 4}Z" }

pub view CalloutLabel(callout: Callout, section: Section) {
  width = callout.label_width()

  <g
    class="label {kind_of(callout.subject)} role-{callout.role.name}"
    class.major={callout.is_major}
    transform="translate({callout.label_left(section)} {callout.label_y()})"
  >
    <rect y="-11" width={width} height="22" rx="11"/>
    if callout.subject is :dimension(dimension) {
      <circle cx="11" r="9"/>
      <text class="letter" x="11">{dimension.letter()}</text>
      <text class="figures" x={(width + letter_width - 4) / 2}>{callout.label}</text>
    } else {
      <text class="figures" x={width / 2}>{callout.label}</text>
    }
  </g>
}

// Touches are marked low on a face, which leaves its top free for picking it.
pub fn touch_point(span: Span, section: Section) -> Point {
  band = section.facing_bands(span).last() else panic("these faces can't touch")
  x = (section.faces[span.left].x + section.faces[span.right].x) / 2
  (x, band.bottom - 13)
}

// Two triangles that press against each other. A touch across the gap is on a disc, so that it
// stands out even on a printout with no color.
pub view TouchMark(span: Span, role: Role, section: Section) {
  (x, y) = touch_point(span, section)

  if role == :across_gap {
    <circle class="disc role-{role.name}" cx={x} cy={y} r="12"/>
  }
  <path class="touch role-{role.name}" transform="translate({x} {y})" d="M-7-6L7 6V-6L-7 6Z"/>
}

pub view MissingTouch(span: Span, section: Section) {
  (x, y) = touch_point(span, section)

  <g class="missing-touch" transform="translate({x} {y})"><circle r="10"/><text>"?"</text></g>
}

// Colors the gap's two faces, and the space between them if they look at each other.
pub view GapMark(span: Span, section: Section) {
  (left, right) = (section.faces[span.left], section.faces[span.right])

  <g class="gap" class.overlap={right.x < left.x}>
    for band in section.facing_bands(span) key band.top {
      <rect
        x={min(left.x, right.x)}
        y={band.top}
        width={(right.x - left.x).abs()}
        height={band.bottom - band.top}
      />
    }
    <path d="{face_path(left)}{face_path(right)}"/>
  </g>
}

pub fn face_path(face: Face) -> Text {
  face.bands.map(band => "M{face.x} {band.top}V{band.bottom}").join("")
}
