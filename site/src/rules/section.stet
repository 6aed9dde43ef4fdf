// A cross section through an assembly. Its coordinates are the drawing's own, with y running down,
// and they aren't to scale. They say what's left of what, and never enter a sum.
import ./links { FaceId, Span }

pub type Point = (Int, Int)
pub type Outline = List<Point>
pub type Facing = left | right
pub type Side = above | below

// Printed parts can be made again in another size. A shaft or a pin is drawn whole, and not cut.
pub type Material = printed | bought | shaft

pub data Part {
  name: Text,
  material: Material,
  tint: Literal,
  outlines: List<Outline>,
  balls: List<Point> = [],
  short_name: Text? = none,
  label_at: Point,
  is_label_sideways: Bool = false,
  dimensions_go: Side = :above,
  faces: List<PartFace> = [],
}

// `modeled_at` is where the face is in the CAD model, which gives a new dimension its first size.
pub data PartFace { name: Text, facing: Facing, x: Int, modeled_at: Int }

// A stretch of a face. One that has a hole through it is cut into two.
pub data Band { top: Int, bottom: Int }

pub data Face {
  part: Size,
  name: Text,
  name_in_part: Text,
  facing: Facing,
  x: Int,
  modeled_at: Int,
  bands: List<Band>,
}

// A face's id is its position in `faces`.
pub type Section { pub readonly parts: List<Part>, pub readonly faces: List<Face> }

pub fn Section.new(take parts: List<Part>) -> Section {
  // A span's left face is never drawn on the right, and that's what gives a dimension its
  // direction.
  claim every later in 0..result.faces.size {
    every earlier in 0..later { result.faces[earlier].x <= result.faces[later].x }
  }

  var faces = List<Face>()
  for at, part in parts {
    for face in part.faces {
      faces.push(Face {
        part: at,
        name: "{part.name}, {face.name}",
        name_in_part: face.name,
        facing: face.facing,
        x: face.x,
        modeled_at: face.modeled_at,
        bands: bands_at(part, face.x),
      })
    }
  }

  // Where two faces meet, the one that belongs to the part on the left comes first.
  faces.sort_by(face => (face.x, face.facing == :left))
  Section { parts, faces }
}

// The part's upright edges at x, from the top down.
pub fn bands_at(part: Part, x: Int) -> List<Band> {
  var bands = List<Band>()
  for outline in part.outlines {
    for i, (from_x, from_y) in outline {
      (to_x, to_y) = outline[(i + 1) % outline.size]
      if from_x == x and to_x == x {
        bands.push(Band { top: min(from_y, to_y), bottom: max(from_y, to_y) })
      }
    }
  }

  bands.sorted_by(band => band.top)
}

// A copy to draw, in which each point of each part has been moved sideways.
pub fn Section.redrawn(take self, move: fn(Size, Int) -> Int) -> Section {
  for edit face in @faces { face.x = move(face.part, face.x) }
  for at, edit part in @parts { part.move_points(x => move(at, x)) }

  self
}

pub fn Part.move_points(edit self, move: fn(Int) -> Int) {
  @label_at.0 = move(@label_at.0)
  for edit ball in @balls { ball.0 = move(ball.0) }
  for edit outline in @outlines {
    for edit point in outline { point.0 = move(point.0) }
  }
}

pub fn Section.face_named(self, name: Str) -> FaceId {
  @faces.find_where(face => face.name == name) else panic("no face is called {name}")
}

pub fn Section.part_of(self, face: FaceId) -> read Part { @parts[@faces[face].part] }

// The part that has both faces, if there is one.
pub fn Section.owner_of(self, span: Span) -> read Part? {
  if @faces[span.left].part == @faces[span.right].part { @part_of(span.left) } else { none }
}

pub fn Section.describe_touch(self, span: Span) -> Text {
  "{@faces[span.left].name} touches {@faces[span.right].name}"
}

pub fn Section.describe_span(self, span: Span) -> Text {
  (left, right) = (@faces[span.left], @faces[span.right])
  "{left.name} to {if left.part == right.part { right.name_in_part } else { right.name }}"
}

pub fn Section.width_of(self, span: Span) -> Int { @faces[span.right].x - @faces[span.left].x }

pub fn Section.modeled_size(self, span: Span) -> Int {
  @faces[span.right].modeled_at - @faces[span.left].modeled_at
}

// Where two faces of different parts look straight at each other, whatever lies between them.
pub fn Section.facing_bands(self, span: Span) -> List<Band> {
  (left, right) = (@faces[span.left], @faces[span.right])
  if left.part == right.part or left.facing != :right or right.facing != :left { return [] }

  var shared = List<Band>()
  for a in left.bands {
    for b in right.bands {
      band = Band { top: max(a.top, b.top), bottom: min(a.bottom, b.bottom) }
      if band.top < band.bottom { shared.push(band) }
    }
  }

  shared
}

// A sample draws its clearance no wider than this.
const widest_clearance = 20

pub fn Section.can_touch(self, span: Span) -> Bool {
  @width_of(span) <= widest_clearance and not @facing_bands(span).is_empty()
}

// A dimension needs one face to be left of the other, or it would have no direction.
pub fn Section.can_dimension(self, span: Span) -> Bool { @width_of(span) > 0 }

pub fn Section.can_be_gap(self, span: Span) -> Bool { @can_dimension(span) or @can_touch(span) }

pub fn Section.spans(self) -> List<Span> {
  claim every span: Span { result.has(span) == (span.right < @faces.size) }

  var spans = List<Span>()
  for left in 0..@faces.size {
    for right in left + 1..@faces.size {
      invariant every span: Span {
        spans.has(span)
          == ((span.left < left and span.right < @faces.size)
            or (span.left == left and span.right < right))
      }

      spans.push(Span { left, right })
    }
  }

  spans
}

pub fn Section.top(self) -> Int { @heights().min() else 0 }
pub fn Section.bottom(self) -> Int { @heights().max() else 0 }

fn Section.heights(self) -> List<Int> {
  @parts.flat_map(part => part.outlines.flat_map(outline => outline.map(point => point.1)))
}

pub fn Face.top(self) -> Int { @bands[0].top }
pub fn Face.bottom(self) -> Int { @bands[@bands.size - 1].bottom }
