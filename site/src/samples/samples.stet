// The joints that can be marked up. Each one's example shows one thing that can happen to a chain.
import json { Json }
import ../rules/joint { Joint }
import ../rules/section { Section }
import ../rules/study { Study }
import ./elbow
import ./gripper
import ./shoulder

pub table Sample | label: Str | title: Str {
  elbow          | "Elbow"    | "Elbow hinge"
  shoulder       | "Shoulder" | "Shoulder bearing block"
  gripper        | "Gripper"  | "Gripper slide"
}

pub Sample is Json

pub table drawing(sample: Sample) -> Section {
  :elbow    => elbow.drawing()
  :shoulder => shoulder.drawing()
  :gripper  => gripper.drawing()
}

pub table joint(sample: Sample) -> Joint {
  :elbow    => Joint(elbow.drawing(), "Left cheek, boss", "Right cheek, boss")
  :shoulder => Joint(shoulder.drawing(), "Housing, bore floor", "End cap, spigot")
  :gripper  => Joint(gripper.drawing(), "Rail, left of slot", "Rail, right of slot")
}

pub table example(sample: Sample) -> Study {
  :elbow    => elbow.example()
  :shoulder => shoulder.example()
  :gripper  => gripper.example()
}
