// Works out what's written round a section, and where.
import ../rules/length
import ../rules/links { Dimension, Link, Span }
import ../rules/mending
import ../rules/roles { Role, role_of }
import ../rules/section { Section, Side }
import ../rules/shares
import ../rules/stack { Case, Outcome, size_in }
import ../rules/study { Study }
import ./lanes { Extent }

pub const sheet_left = 84
pub const sheet_right = 816

const lane_height = 38

pub type Subject = dimension(Dimension) | gap | missing

// A line between two faces, and its label. `y` is the line's height on the sheet.
pub data Callout {
  subject: Subject,
  span: Span,
  label: Text,
  side: Side,
  role: Role = :undecided,
  is_major: Bool = false,
  y: Int = 0,
}

pub data Layout { callouts: List<Callout>, missing_touches: List<Span>, top: Int, bottom: Int }

pub fn lay_out(section: Section, study: Study, outcome: Outcome?) -> Layout {
  var callouts = study.links.filter_map(link => for_dimension(link, section, outcome))
  if study.gap is some(gap) { callouts.push(for_gap(gap.span, outcome)) }

  var missing_touches = List<Span>()
  for missing in mending.suggest(section, study) {
    match missing {
      :touch(span) => missing_touches.push(span)
      :dimension(span) => callouts.push(Callout {
        subject: :missing,
        span,
        label: "Missing?",
        side: side_for(span, section),
      })
    }
  }

  arrange(section, callouts, missing_touches)
}

fn arrange(
  section: Section,
  take callouts: List<Callout>,
  take missing_touches: List<Span>,
) -> Layout {
  // Short lines go nearest the parts, so that fewer lines cross.
  callouts.sort_by(callout => section.width_of(callout.span))
  above = stack_up(section, callouts.filter(it => it.side == :above), section.top() - 22, -1)
  below = stack_up(section, callouts.filter(it => it.side == :below), section.bottom() + 42, 1)
  Layout {
    top: (above.map(it => it.y).min() else section.top() - 22) - 38,
    bottom: (below.map(it => it.y).max() else section.bottom() + 42) + 18,
    callouts: above + below,
    missing_touches,
  }
}

fn stack_up(
  section: Section,
  take callouts: List<Callout>,
  first_y: Int,
  direction: Int,
) -> List<Callout> {
  for i, lane in lanes.assign(callouts.map(callout => callout.extent(section))) {
    callouts[i].y = first_y + direction * lane * lane_height
  }

  callouts
}

fn side_for(span: Span, section: Section) -> Side { section.part_of(span.left).dimensions_go }

fn for_dimension(link: Link, section: Section, outcome: Outcome?) -> Callout? {
  dimension = try link.dimension()
  share = shares.major_percent(link, outcome)
  suffix = share.map(percent => " · {percent}%") else ""
  Callout {
    subject: :dimension(dimension),
    span: link.span,
    label: "{dimension.limits.text()}{suffix}",
    side: side_for(link.span, section),
    role: role_of(link, outcome),
    is_major: share is not none,
  }
}

fn for_gap(span: Span, outcome: Outcome?) -> Callout {
  label = match outcome {
    some(:solved(stack)) => "Gap {length.show(stack.tightest)} to {length.show(stack.loosest)}"
    some(:touching(_)) => "Gap: marked as touching"
    some(:competing(_, _)) => "Gap: two chains"
    else => "Gap: chain broken"
  }

  Callout { subject: :gap, span, label, side: :above }
}

// The room that a dimension's letter takes, at the start of its label.
pub const letter_width = 22

// The page can't measure text, so this allows for a digit's width for each character.
pub fn Callout.label_width(self) -> Int {
  @label.char_count() * 7 + if @subject is :dimension(_) { letter_width + 8 } else { 18 }
}

// The label is centered between its faces, unless that would take it off the sheet.
pub fn Callout.label_left(self, section: Section) -> Int {
  middle = (section.faces[@span.left].x + section.faces[@span.right].x) / 2
  (middle - @label_width() / 2).clamp(sheet_left + 2, sheet_right - @label_width() - 2)
}

pub fn Callout.label_y(self) -> Int { @y - 17 }

fn Callout.extent(self, section: Section) -> Extent {
  Extent {
    left: min(section.faces[@span.left].x, @label_left(section) - 4),
    right: max(section.faces[@span.right].x, @label_left(section) + @label_width() + 4),
  }
}

// At an extreme, the chain's labels give the sizes that lead to it. They keep their lanes, unless
// the parts have been squeezed so much that two labels would meet.
pub fn Layout.relabeled(take self, outcome: Outcome?, case: Case, posed: Section) -> Layout {
  some(:solved(stack)) = outcome else return self
  if case == :as_designed { return self }

  for edit callout in @callouts {
    match callout.subject {
      :gap => callout.label = "Gap {length.show(stack.gap(case))}"
      :dimension(dimension) if callout.role != :unused =>
        callout.label = label_at_limit(dimension, callout.role == :opens, case)
      else => {}
    }
  }

  if @is_crowded(posed) { arrange(posed, @callouts, @missing_touches) } else { self }
}

fn Layout.is_crowded(self, section: Section) -> Bool {
  labels = @callouts.map(it => (it.y, it.label_left(section), it.label_width())).sorted()
  for at in 1..labels.size {
    (y, left, width) = labels[at - 1]
    if labels[at].0 == y and labels[at].1 < left + width { return true }
  }

  false
}

fn label_at_limit(dimension: Dimension, opens: Bool, case: Case) -> Text {
  limit = if opens == (case == :loosest) { "max" } else { "min" }
  "{length.show(size_in(dimension.limits, opens, case))} {limit}"
}
