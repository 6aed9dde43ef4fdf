// Where a row's faces are among a section's. Marks name faces by their order, so a change to the
// row renumbers them, and this also carries the marks over.
import ./links { Dimension, FaceId, Link, Span }

// `wall` is the face on the row's left. Two faces for each part follow it, and then the far wall.
pub data RowFaces { wall: FaceId, part_count: Size }

pub fn RowFaces.far_wall(self) -> FaceId { @wall + 2 * @part_count + 1 }

pub fn RowFaces.at_place(self, place: Size) -> Span {
  Span { left: @wall + 2 * place, right: @wall + 2 * place + 1 }
}

pub fn RowFaces.across_part(self, at: Size) -> Span {
  Span { left: @wall + 2 * at + 1, right: @wall + 2 * at + 2 }
}

pub fn RowFaces.place_of(self, span: Span) -> Size? {
  from_wall = span.left - @wall
  is_place =
    0 <= from_wall <= 2 * @part_count and from_wall % 2 == 0 and span.right == span.left + 1
  if is_place { from_wall / 2 } else { none }
}

// It's none for a fixed part's face.
fn RowFaces.part_with(self, face: FaceId) -> Size? {
  if @wall < face <= @wall + 2 * @part_count { (face - @wall - 1) / 2 } else { none }
}

// A dimension from a part in the row to any other part is only true of the row that it was
// measured on.
pub fn RowFaces.outdated(self, link: Link) -> Dimension? {
  if @part_with(link.span.left) == @part_with(link.span.right) { none } else { link.dimension() }
}

// `swap` has the part at that position change places with the one on its right.
pub type Shift = add(place: Size) | remove(at: Size) | swap(at: Size)

// An added part leaves what was at its place on its right side.
pub fn Shift.place_after(self, place: Size) -> Size {
  match self {
    :add(at) if place >= at => place + 1
    :remove(at) if place > at => place - 1
    else => place
  }
}

fn RowFaces.face_after(self, shift: Shift, face: FaceId) -> FaceId? {
  match shift {
    :add(place) if face > @wall + 2 * place => face + 2
    :remove(at) if @part_with(face) == at => none
    :remove(at) if face > @wall + 2 * at => face - 2
    :swap(at) if @part_with(face) == at => face + 2
    :swap(at) if @part_with(face) == at + 1 => face - 2
    else => face
  }
}

// The same two faces, unless one has gone or they've changed order.
fn RowFaces.faces_after(self, shift: Shift, span: Span) -> Span? {
  (left, right) = (try @face_after(shift, span.left), try @face_after(shift, span.right))
  if left < right { Span { left, right } } else { none }
}

// A gap or a touch keeps its place if it's at one, and otherwise its faces.
pub fn RowFaces.gap_or_touch_after(self, shift: Shift, span: Span) -> Span? {
  place = @place_of(span) else return @faces_after(shift, span)
  @at_place(shift.place_after(place))
}

// The marks that outlast the shift, in the order that they had.
pub fn RowFaces.links_after(self, shift: Shift, marked: [Link]) -> List<Link> {
  marked.filter_map(link => @link_after(shift, link, marked))
}

pub fn RowFaces.link_after(self, shift: Shift, link: Link, marked: [Link]) -> Link? {
  if link.tie is :dimension(_) {
    if @outdated(link) is not none { return none }
    return Link { ..link, span: try @faces_after(shift, link.span) }
  }

  // Of the touches on each side of a removed part, the right one stays, if there were both.
  if shift is :remove(at) {
    on_left = Link { span: @at_place(at), tie: :touch }
    if link == on_left or (link.span == @at_place(at + 1) and not marked.has(on_left)) {
      return none
    }
  }

  Link { ..link, span: try @gap_or_touch_after(shift, link.span) }
}
