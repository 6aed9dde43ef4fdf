// A sample, taken apart into the parts that stay fixed and the row that can be changed.
import unicode
import ./drafting
import ./links { FaceId }
import ./row { LoosePart, Row, fault_in }
import ./row_faces { RowFaces }
import ./section { Face, Part, Section }
import ./study { Study }

// `wall` is the face on the left of the row, and has the same id whatever the row is. `looks` has
// the sample's own loose parts as it draws them, from left to right.
pub data Joint { drawing: Section, wall: FaceId, row: Row, looks: List<Part>, fixed: List<Part> }

pub fn Joint.new(take drawing: Section, left_wall: Str, right_wall: Str) -> Joint {
  (wall, far_wall) = (drawing.face_named(left_wall), drawing.face_named(right_wall))
  var looks = List<Part>(), parts = List<LoosePart>(), clearance: Size = 0
  for face in wall + 1..far_wall by 2 {
    look = drawing.part_of(face)
    is_printed = look.material == :printed
    parts.push(LoosePart { name: look.name, is_printed, origin: :sample(parts.size) })
    looks.push(look)
    if drawing.faces[face + 1].x < drawing.faces[face + 2].x { clearance = parts.size }
  }

  fixed = drawing.parts.filter(part => not looks.has(part))
  Joint { drawing, wall, row: Row { parts, clearance }, looks, fixed }
}

pub fn Joint.row_in(self, study: Study) -> Row { study.row else @row }

// A row that's back to the sample's isn't kept, so that the study can equal the example again.
pub fn Joint.unless_sample(self, take row: Row) -> Row? {
  if row == @row { none } else { row }
}

pub fn Joint.faces_of(self, row: Row) -> RowFaces {
  RowFaces { wall: @wall, part_count: row.parts.size }
}

// The faces on the left and the right of the row, which are drawn the same whatever is in it.
pub fn Joint.walls(self) -> (read Face, read Face) {
  (@drawing.faces[@wall], @drawing.faces[@faces_of(@row).far_wall()])
}

// A wall is called by its face, since the gripper's two are on one part.
pub fn Joint.describe_place(self, row: Row, place: Size) -> Text {
  (left, right) = @walls()
  neighbours = [left.name] + row.parts.map(part => part.name) + [right.name]
  "between {neighbours[place]} and {neighbours[place + 1]}"
}

// Whether someone could have made this row and these marks. A study that comes from storage or from
// a link has to pass before it's drawn.
pub fn Joint.admits(self, study: Study) -> Bool {
  if study.row is some(row) and not @could_have(row) { return false }
  study.suits(drafting.draw(self, study.row))
}

fn Joint.could_have(self, row: Row) -> Bool {
  // No change takes the clearance away from the right wall.
  if @row.clearance == @row.parts.size and row.clearance != row.parts.size { return false }

  for at, part in row.parts {
    earlier = row.parts[..at]
    if part.name != unicode.trim(part.name) { return false }
    if fault_in(part.name, @names_with(earlier)) is not none { return false }
    is_real = match part.origin {
      :sample(position) => position < @looks.size and earlier.all(it => it.origin != part.origin)
      :added(width) => width > 0
    }

    if not is_real { return false }
  }

  true
}

// The names of the fixed parts, and of these loose ones.
pub fn Joint.names_with(self, loose: [LoosePart]) -> List<Text> {
  @fixed.map(part => part.name) + loose.map(part => part.name)
}
