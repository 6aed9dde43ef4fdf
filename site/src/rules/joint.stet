// A sample, taken apart into the parts that stay fixed and the row that can be changed.
import ./links { FaceId }
import ./row { LoosePart, Row }
import ./section { Part, Section }

// `wall` is the face on the left of the row. It has the same id whatever the row is, and is followed
// by two faces for each loose part and then by the right wall. `looks` has the sample's own loose
// parts as it draws them, from left to right.
pub data Joint { drawing: Section, wall: FaceId, row: Row, looks: List<Part>, fixed: List<Part> }

pub fn Joint.new(take drawing: Section, left_wall: Str, right_wall: Str) -> Joint {
  (wall, far_wall) = (drawing.face_named(left_wall), drawing.face_named(right_wall))
  var looks = List<Part>(), parts = List<LoosePart>(), clearance: Size = 0
  for face in wall + 1..far_wall by 2 {
    look = drawing.part_of(face)
    is_printed = look.material == :printed
    parts.push(LoosePart { name: look.name, is_printed, origin: :sample(parts.size) })
    looks.push(look)
    if drawing.faces[face + 1].x < drawing.faces[face + 2].x { clearance = parts.size }
  }

  fixed = drawing.parts.filter(part => not looks.has(part))
  Joint { drawing, wall, row: Row { parts, clearance }, looks, fixed }
}

// The face on the right of a row.
pub fn Joint.far_wall(self, row: Row) -> FaceId { @wall + 2 * row.parts.size + 1 }
