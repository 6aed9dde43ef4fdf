import ../rules/links { Dimension, Limits }
import ../samples/elbow

type Error = Int where 0 <= it <= 1_500

test "the picture agrees with the sum, whatever the hub's and a washer's limits are" (
  hub: Limits,
  over: Error,
  under: Error,
  case: Case,
) {
  var study = elbow.example()
  study.change_dimension(Dimension { number: 1, name: "", limits: hub })
  study.change_dimension(Dimension {
    number: 4,
    name: "",
    limits: Limits { size: 1_600, over, under },
  })

  some(:solved(stack)) = study.outcome() else panic("the elbow has one chain")
  gap = study.gap?.span else panic("the elbow has a gap")
  posed = apply(elbow.drawing(), shifts(elbow.drawing(), gap, stack, case))

  expect posed.width_of(gap).clamp(-1, 1) == stack.gap(case).clamp(-1, 1)
  for step in stack.steps {
    width = posed.width_of(step.link.span)
    expect if step.link.tie == :touch { width == 0 } else { width > 0 }
  }

  for face in posed.faces {
    expect posed.parts[face.part].outlines.any(outline => outline.any(point => point.0 == face.x))
  }
}
