// Two bearings sit in a printed housing, and an end cap has to close without squeezing them.
import ../rules/fit { Wanted }
import ../rules/length { Length }
import ../rules/section { Part, Section }
import ../rules/study { Study }
import ./marking { Marking, across }
import ./shapes { both_faces, box, facing_left, facing_right, shaft, turned }

pub fn drawing() -> Section {
  Section([
    housing(),
    end_cap(),
    bearing("Left bearing", 240, 5_000),
    spacer(),
    bearing("Right bearing", 490, 22_000),
    Part {
      name: "Shaft",
      material: :shaft,
      tint: "steel",
      outlines: [shaft(104, 796, 26)],
      label_at: (415, 0),
    },
  ])
}

// Nobody has measured the spacer, so the chain is broken.
pub fn example() -> Study {
  var marks = Marking { section: drawing() }
  marks.touch("Housing, bore floor", "Left bearing, left face")
  marks.touch("Left bearing, right face", "Spacer, left face")
  marks.touch("Spacer, right face", "Right bearing, left face")
  marks.touch("Housing, rim", "End cap, flange")
  marks.measure("Bore depth", "Housing", ("bore floor", "rim"), 150, 150)
  marks.measure("Cap spigot", "End cap", ("spigot", "flange"), 50, 100)
  marks.measure("Left bearing", "Left bearing", across, 0, 120)
  marks.measure("Right bearing", "Right bearing", across, 0, 120)
  marks.gap("Right bearing, right face", "End cap, spigot", Wanted { least: 0, most: 1_200 })
  marks.study
}

fn housing() -> Part {
  Part {
    name: "Housing",
    material: :printed,
    tint: "mint",
    outlines: turned([(165, 62), (240, 62), (240, 98), (670, 98), (670, 136), (165, 136)]),
    label_at: (415, -117),
    faces: [
      facing_left("back", 165, 0),
      facing_right("bore floor", 240, 5_000),
      facing_right("rim", 670, 33_500),
    ],
  }
}

fn end_cap() -> Part {
  Part {
    name: "End cap",
    material: :printed,
    tint: "lilac",
    outlines: turned([(606, 62), (735, 62), (735, 136), (670, 136), (670, 98), (606, 98)]),
    label_at: (703, 99),
    is_label_sideways: true,
    faces: [
      facing_left("spigot", 606, 29_400),
      facing_left("flange", 670, 33_500),
      facing_right("outside", 735, 37_500),
    ],
  }
}

fn spacer() -> Part {
  Part {
    name: "Spacer",
    material: :printed,
    tint: "sand",
    outlines: turned(box(340, 62, 490, 98)),
    label_at: (415, -80),
    dimensions_go: :below,
    faces: both_faces(340, 490, 12_000, 10_000),
  }
}

fn bearing(name: Str, left: Int, modeled_at: Length) -> Part {
  Part {
    name,
    material: :bought,
    tint: "steel",
    outlines: turned(box(left, 26, left + 100, 98)),
    balls: [(left + 50, -54), (left + 50, 54)],
    short_name: "Bearing",
    label_at: (left + 50, -85),
    dimensions_go: :below,
    faces: both_faces(left, left + 100, modeled_at, 7_000),
  }
}
