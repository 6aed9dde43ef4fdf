// The forearm swings on a pin, between two cheeks that are screwed to the upper arm.
import ../rules/length { Length }
import ../rules/section { Part, Section }
import ../rules/fit { Wanted }
import ../rules/study { Study }
import ./marking { Marking, across }
import ./shapes { both_faces, box, broken_edge, facing_left, facing_right, shaft, turned }

pub fn drawing() -> Section {
  Section([
    left_cheek(),
    right_cheek(),
    upper_arm(),
    forearm(),
    washer("Left washer", 270, 12_000),
    washer("Right washer", 578, 42_100),
    Part {
      name: "Pin",
      material: :shaft,
      tint: "steel",
      outlines: [shaft(104, 796, 19)],
      label_at: (442, 0),
    },
  ])
}

// The chain is complete, and the joint can bind. The cheek's thickness has the largest error on the
// drawing, and makes no difference.
pub fn example() -> Study {
  var marks = Marking { section: drawing() }
  marks.touch("Left cheek, inside", "Upper arm, left face")
  marks.touch("Upper arm, right face", "Right cheek, inside")
  marks.touch("Left cheek, boss", "Left washer, left face")
  marks.touch("Left washer, right face", "Forearm, left face")
  marks.touch("Forearm, right face", "Right washer, left face")
  marks.measure("Upper arm width", "Upper arm", across, 100, 200)
  marks.measure("Forearm hub", "Forearm", across, 150, 50)
  marks.measure("Left boss", "Left cheek", ("inside", "boss"), 50, 50)
  marks.measure("Right boss", "Right cheek", ("boss", "inside"), 50, 50)
  marks.measure("Left washer", "Left washer", across, 20, 20)
  marks.measure("Right washer", "Right washer", across, 20, 20)
  marks.measure("Cheek thickness", "Left cheek", ("outside", "inside"), 300, 300)
  marks.gap("Right washer, right face", "Right cheek, boss", Wanted { least: 100, most: 1_000 })
  marks.study
}

fn left_cheek() -> Part {
  Part {
    name: "Left cheek",
    material: :printed,
    tint: "mint",
    outlines: [
      [(150, -118), (225, -118), (225, -66), (270, -66), (270, -19), (150, -19)],
      [(150, 19), (270, 19), (270, 66), (225, 66), (225, 150), (150, 150)],
    ],
    label_at: (187, 86),
    is_label_sideways: true,
    faces: [
      facing_left("outside", 150, 0),
      facing_right("inside", 225, 8_000),
      facing_right("boss", 270, 12_000),
    ],
  }
}

fn right_cheek() -> Part {
  Part {
    ..left_cheek(),
    name: "Right cheek",
    outlines: left_cheek().outlines.map(outline => outline.map(((x, y)) => (900 - x, y))),
    label_at: (713, 86),
    faces: [
      facing_left("boss", 630, 44_000),
      facing_left("inside", 675, 48_000),
      facing_right("outside", 750, 56_000),
    ],
  }
}

fn upper_arm() -> Part {
  Part {
    name: "Upper arm",
    material: :printed,
    tint: "sand",
    outlines: [box(225, 102, 675, 150)],
    label_at: (442, 126),
    dimensions_go: :below,
    faces: both_faces(225, 675, 8_000, 40_000),
  }
}

fn forearm() -> Part {
  Part {
    name: "Forearm",
    material: :printed,
    tint: "lilac",
    outlines: [
      broken_edge(382, 502, -118)
        + [(502, -86), (578, -86), (578, -19), (306, -19), (306, -86), (382, -86)],
      box(306, 19, 578, 86),
    ],
    label_at: (442, -58),
    faces: both_faces(306, 578, 13_600, 28_500),
  }
}

fn washer(name: Str, left: Int, modeled_at: Length) -> Part {
  Part {
    name,
    material: :bought,
    tint: "steel",
    outlines: turned(box(left, 19, left + 36, 78)),
    short_name: "Washer",
    label_at: (left + 18, 49),
    is_label_sideways: true,
    dimensions_go: :below,
    faces: both_faces(left, left + 36, modeled_at, 1_600),
  }
}
