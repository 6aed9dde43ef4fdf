import ../samples/marking { span_named }
import ../samples/samples { Sample }
import ./links { Limits }

test "the shoulder only lacks its spacer" {
  section = samples.drawing(:shoulder)
  spacer = span_named(section, "Spacer, left face", "Spacer, right face")
  expect suggest(section, samples.example(:shoulder)) == [:dimension(spacer)]
}

test "nothing is missing from a chain that's whole, or from two" {
  expect suggest(samples.drawing(:elbow), samples.example(:elbow)) == []
  expect suggest(samples.drawing(:gripper), samples.example(:gripper)) == []
}

test "on a bare drawing, the suggestions make one chain for any gap, and it adds up to the model" {
  for sample in Sample.all {
    section = samples.drawing(sample)
    for gap in section.spans().filter(span => section.can_dimension(span)) {
      var study = Study {}
      study.pick_gap(gap)
      for missing in suggest(section, study) {
        match missing {
          :touch(span) => study.toggle_touch(span)
          :dimension(span) => study.add_dimension(span, "", Limits {
            size: section.modeled_size(span),
            over: 0,
            under: 0,
          })
        }
      }

      expect study.suits(section)
      expect study.outcome() is some(:solved(stack))
        and stack.as_designed == section.modeled_size(gap)
    }
  }
}
