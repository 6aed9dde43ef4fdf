// A gripper's finger slides toward the viewer, along a slot that's lined with slippery strips.
import ../rules/fit { Wanted }
import ../rules/length { Length }
import ../rules/section { Part, Section }
import ../rules/study { Study }
import ./marking { Marking, across }
import ./shapes { both_faces, box, broken_edge, facing_left, facing_right }

pub fn drawing() -> Section {
  Section([rail(), finger(), liner("Left liner", 255, 5_000), liner("Right liner", 609, 30_000)])
}

// The slot is dimensioned twice, by itself and as the rail less its walls, so two chains compete.
pub fn example() -> Study {
  var marks = Marking { section: drawing() }
  marks.touch("Rail, left of slot", "Left liner, left face")
  marks.touch("Left liner, right face", "Finger, left face")
  marks.touch("Right liner, right face", "Rail, right of slot")
  marks.measure("Slot width", "Rail", ("left of slot", "right of slot"), 100, 200)
  marks.measure("Finger foot", "Finger", across, 100, 100)
  marks.measure("Left liner", "Left liner", across, 30, 30)
  marks.measure("Right liner", "Right liner", across, 30, 30)
  marks.measure("Rail width", "Rail", ("left side", "right side"), 200, 200)
  marks.measure("Left wall", "Rail", ("left side", "left of slot"), 150, 150)
  marks.measure("Right wall", "Rail", ("right of slot", "right side"), 150, 150)
  marks.gap("Finger, right face", "Right liner, left face", Wanted { least: 100, most: 900 })
  marks.study
}

fn rail() -> Part {
  Part {
    name: "Rail",
    material: :printed,
    tint: "mint",
    outlines: [
      [
        (160, -50), (255, -50), (255, 70), (645, 70), (645, -50), (740, -50), (740, 125),
        (160, 125),
      ],
    ],
    label_at: (442, 98),
    dimensions_go: :below,
    faces: [
      facing_left("left side", 160, 0),
      facing_right("left of slot", 255, 5_000),
      facing_left("right of slot", 645, 31_000),
      facing_right("right side", 740, 36_000),
    ],
  }
}

fn finger() -> Part {
  Part {
    name: "Finger",
    material: :printed,
    tint: "lilac",
    outlines: [
      broken_edge(392, 492, -120) + [
        (492, -70), (522, -38), (593, -38), (593, 70), (291, 70), (291, -38), (362, -38),
        (392, -70),
      ],
    ],
    label_at: (442, 12),
    faces: both_faces(291, 593, 6_000, 23_500),
  }
}

fn liner(name: Str, left: Int, modeled_at: Length) -> Part {
  Part {
    name,
    material: :bought,
    tint: "sand",
    outlines: [box(left, -50, left + 36, 70)],
    short_name: "Liner",
    label_at: (left + 18, 14),
    is_label_sideways: true,
    faces: both_faces(left, left + 36, modeled_at, 1_000),
  }
}
