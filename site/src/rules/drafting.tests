import ../samples/samples { Sample }
import ./links { Span }
import ./row { most_parts }

fn added(name: Str, width: Int) -> LoosePart {
  LoosePart { name, is_printed: false, origin: :added(width) }
}

test "a sample's own row is drawn just as the sample is" {
  sample = each(Sample.elbow, :shoulder, :gripper)
  joint = samples.joint(sample)
  (drawn, original) = (draw(joint, joint.row), samples.drawing(sample))
  expect drawn.faces.map(it => (it.name[..], it.x, it.modeled_at, it.bands[..]))
    == original.faces.map(it => (it.name[..], it.x, it.modeled_at, it.bands[..]))
  for part in drawn.parts {
    same = original.parts.first_where(it => it.name == part.name) else panic("it's the sample's")
    expect Part { ..part, short_name: same.short_name, label_at: same.label_at } == same
    expect (part.short_name else part.name) == (same.short_name else same.name)
  }
}

type Width = Int where 1 <= it <= 10_000_000

// Each of the sample's parts is put in at its spot, if it has one and there's room.
fn row_of(joint: Joint, widths: [Width], spots: [u8?; 3], clearance: u8) -> Row {
  var parts = List<LoosePart>()
  for width in widths[..min(widths.size, most_parts)] { parts.push(added("{parts.size}", width)) }
  for at, spot in spots {
    if parts.size == most_parts { _ = parts.pop() }
    parts.insert(Int(spot else continue) % (parts.size + 1), joint.row.parts[at])
  }

  if parts.is_empty() { parts.push(joint.row.parts[0]) }
  Row { clearance: Int(clearance) % (parts.size + 1), parts }
}

fn expect_laid_out(joint: Joint, row: Row) {
  section = draw(joint, row)
  (wall, far_wall) = (joint.wall, joint.faces_of(row).far_wall())

  // The parts are in order between the walls, and the fixed faces are as they were.
  expect section.faces[wall + 1..far_wall].map(it => it.name)
    == row.parts.flat_map(part => ["{part.name}, left face", "{part.name}, right face"])
  was = joint.drawing.faces[..=wall] + joint.drawing.faces[joint.faces_of(joint.row).far_wall()..]
  expect (section.faces[..=wall] + section.faces[far_wall..]).map(it => (it.name[..], it.x))
    == was.map(it => (it.name[..], it.x))

  for face in wall + 1..far_wall by 2 {
    (left, right) = (section.faces[face].x, section.faces[face + 1].x)
    expect right - left >= 36
    part = section.part_of(face)
    expect part.outlines.all(outline => outline.all(point => left <= point.0 <= right))
    expect part.balls.all(ball => left + 17 <= ball.0 <= right - 17)
  }

  for place in 0..=row.parts.size {
    span = Span { left: wall + 2 * place, right: wall + 2 * place + 1 }
    expect section.width_of(span) == if place == row.clearance { 16 } else { 0 }
  }

  for span in section.spans() {
    if wall <= span.left <= far_wall or wall <= span.right <= far_wall {
      is_place = span.right == span.left + 1 and (span.left - wall) % 2 == 0
      expect section.can_touch(span) == is_place
    }
  }
}

test "any row fills the room between the walls, and touches just at its places" (
  sample: Sample,
  widths: List<Width>,
  spots: [u8?; 3],
  clearance: u8,
) {
  joint = samples.joint(sample)
  expect_laid_out(joint, row_of(joint, widths, spots, clearance))
}

test "so does a full row of the thinnest or the thickest parts" {
  joint = samples.joint(each(Sample.elbow, :shoulder, :gripper))
  widths = List.filled(most_parts, each<Width>(1, 10_000_000))
  spots: [u8?; 3] = each([none, none, none], [0, 1, 2], [0, none, 1])
  expect_laid_out(joint, row_of(joint, widths, spots, 8))
}

test "the model lays each part against the wall on its side of the clearance" {
  joint = samples.joint(:gripper)
  section = draw(joint, Row { parts: joint.row.parts + [added("Shim", 700)], clearance: 2 })
  expect section.faces[1..11].map(it => it.modeled_at)
    == [5_000, 5_000, 6_000, 6_000, 29_500, 29_300, 30_300, 30_300, 31_000, 31_000]
}
