// The tool that's in hand, and how far someone has got with it.
import ./bench
import ./rules/links { FaceId, Span }

pub table Tool | label: Str       | first_hint: Str {
  touch        | "Touching faces" | "Press a ring where two faces touch. Press it again if they don't."
  gap          | "Pick the gap"   | "Pick the face on one side of the gap that you care about."
}

pub var tool = Tool.gap

// The first of two faces, while the second is still to be picked.
pub var held: FaceId? = none

// Why the last face that was picked wouldn't do.
pub var refusal: Text? = none

pub fn choose(chosen: Tool) {
  @tool = chosen
  let_go()
}

pub fn let_go() {
  @held = none
  @refusal = none
}

pub fn pick(face: FaceId) {
  first = @held else {
    @held = face
    return
  }

  span = Span.between(first, face) else return let_go()
  if not is_usable(span) {
    @refusal = "Those faces are level, with nothing between them to measure. Pick another."
    return
  }

  let_go()
  bench.change(study => study.pick_gap(span))
}

pub fn can_pick(face: FaceId) -> Bool {
  span = Span.between(@held else return true, face) else return true
  is_usable(span)
}

fn is_usable(span: Span) -> Bool { bench.section.can_be_gap(span) }
