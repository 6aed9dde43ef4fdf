// What someone is in the middle of: the tool that's in hand, a face that's held or a form that's
// open. It also makes the changes to the row, and keeps what the page has to say about the last.
import ./bench
import ./rules/entry { Entry, Process }
import ./rules/length { Length }
import ./rules/links { Dimension, FaceId, Limits, Link, Span }
import ./rules/mending { Missing }
import ./rules/row { Refusal, most_parts }
import ./rules/row_changes { Losses }
import ./rules/section { Facing }
import ./rules/study { Study }

pub table Tool | label: Str       | hint: Str {
  touch        | "Touching faces" | "Press a ring where two faces touch. Press it again if they don't."
  dimension    | "Add dimension"  | "Pick two faces by their half-round tabs, or press a label to change it."
  gap          | "Pick the gap"   | "Pick the face on each side of the gap that you care about."
}

// What the dimension form opens with. A new dimension has no `original`.
pub data Draft { span: Span, name: Text, typed: Entry, original: Dimension? = none }

pub var tool = Tool.dimension
pub var draft: Draft? = none

// The first of two faces, while the second is still to be picked.
pub var held: FaceId? = none

// Why the last face that was picked wouldn't do.
pub var refusal: Text? = none

// What came of the last try at changing the row.
pub type RowNews = refused(Refusal) | changed(Losses)
pub var row_news: RowNews? = none

// What the part form is open for.
pub type PartDraft = new(place: Size) | existing(at: Size)
pub var part_draft: PartDraft? = none

pub fn choose(chosen: Tool) {
  @tool = chosen
  let_go()
}

// Drops whatever is half done.
pub fn let_go() {
  @held = none
  @refusal = none
  @draft = none
  @part_draft = none
  @row_news = none
}

pub fn pick(face: FaceId) {
  first = @held else {
    @held = face
    return
  }

  span = Span.between(first, face) else return let_go()
  if not is_usable(span) {
    @refusal = if bench.section.can_touch(span) {
      "Those faces meet, so mark them under Touching faces. For a dimension, pick another."
    } else {
      "Those faces are level, with nothing between them to measure. Pick another."
    }

    return
  }

  let_go()
  if @tool == :gap { bench.change(study => study.pick_gap(span)) } else { start_dimension(span) }
}

pub fn can_pick(face: FaceId) -> Bool {
  span = Span.between(@held else return true, face) else return true
  is_usable(span)
}

fn is_usable(span: Span) -> Bool {
  if @tool == :gap { bench.section.can_be_gap(span) } else { bench.section.can_dimension(span) }
}

// A new dimension starts at its modeled size, with an error that suits how its part is made.
pub fn start_dimension(span: Span) {
  left = bench.section.part_of(span.left)
  right = bench.section.part_of(span.right)
  is_printed = left.material == :printed or right.material == :printed
  error = if is_printed { Process.printed.error } else { Process.bought.error }
  name = if left == right { left.name } else { "{left.name} to {right.name.lower_ascii()}" }

  // In an overfull row, the model can have these faces level, crossed or over 10 m apart.
  typed = match Length.of(bench.section.modeled_size(span)) {
    some(size) if size > 0 => Entry.of(Limits { size, over: error, under: min(error, size / 2) })
    else => Entry { size: "", over: length.show(error), under: length.show(error) }
  }

  let_go()
  @draft = Draft { span, name, typed }
}

pub fn supply(missing: Missing) {
  let_go()
  match missing {
    :touch(span) => bench.change(study => if not study.has_touch(span) { study.toggle_touch(span) })
    :dimension(span) => start_dimension(span)
  }
}

pub fn edit_dimension(span: Span, dimension: Dimension) {
  let_go()
  @draft = Draft {
    span,
    name: dimension.name,
    typed: Entry.of(dimension.limits),
    original: dimension,
  }
}

pub fn save_draft(name: Str, limits: Limits) {
  saved = @draft.take() else return
  bench.change(study => match saved.original {
    some(original) => study.change_dimension(Dimension { ..original, name, limits })
    none => study.add_dimension(saved.span, name, limits)
  })
}

pub fn remove_draft() {
  removed = @draft.take() else return
  original = removed.original else return
  bench.change(study => study.remove(Link { span: removed.span, tie: :dimension(original) }))
}

// A full row is refused now, before anyone has filled in the form.
pub fn start_part(place: Size) {
  let_go()
  if bench.row.parts.size == most_parts {
    @row_news = :refused(:full_row)
  } else {
    @part_draft = :new(place)
  }
}

pub fn edit_part(at: Size) {
  let_go()
  @part_draft = :existing(at)
}

pub fn add_part(place: Size, name: Str, is_printed: Bool, limits: Limits) {
  change_row(
    study => row_changes.add_part(edit study, bench.joint, place, name, is_printed, limits)
  )
}

pub fn change_part(at: Size, name: Str, is_printed: Bool) {
  change_row(study => {
    row_changes.change_part(edit study, bench.joint, at, name, is_printed)
    Losses { dimensions: [], has_lost_gap: false }
  })
}

pub fn remove_part(at: Size) {
  change_row(study => row_changes.remove_part(edit study, bench.joint, at)) catch refusal {
    @row_news = :refused(refusal)
  }
}

// Returns false if the part can't go that way.
pub fn move_part(at: Size, toward: Facing) -> Bool {
  change_row(study => row_changes.move_part(edit study, bench.joint, at, toward)) catch refusal {
    @row_news = :refused(refusal)
    return false
  }

  true
}

// This lets go of a held face too, since its id may now be another's.
fn change_row(make_change: fn(edit Study) -> Losses fails Refusal) {
  var changed = copy bench.study
  losses = make_change(edit changed)
  bench.replace_study(changed)
  @row_news = :changed(losses)
}
