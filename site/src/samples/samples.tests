test "each example shows what it's meant to" {
  expect example(:elbow).outcome() is some(:solved(stack))
    and (stack.tightest, stack.as_designed, stack.loosest) == (-190, 300, 590)
  expect example(:shoulder).outcome() is some(:broken(_, _))
  expect example(:gripper).outcome() is some(:competing(_, _))
}

test "each section is drawn as it's modeled" {
  for sample in Sample.all {
    section = drawing(sample)
    expect example(sample).suits(section)
    for face in section.faces { expect not face.bands.is_empty() }
    for span in section.spans() {
      expect section.modeled_size(span) >= 0
      expect section.can_dimension(span) == (section.modeled_size(span) > 0)
    }
  }
}

// Two chains that differed only in their touches would compete, though they give the same answer.
// The warning for a gap that's marked as touching also speaks of just one touch.
test "touches alone can't make a loop" {
  for sample in Sample.all {
    section = drawing(sample)
    spots = section.spans().filter(span => section.can_touch(span))
    var study = Study {}
    for spot in spots { study.toggle_touch(spot) }
    for spot in spots {
      study.pick_gap(spot)
      expect study.outcome() is some(:touching([step])) and step.link.span == spot
    }
  }
}

// Saved studies and shared links name faces by their positions, so those mustn't change.
test "the faces keep their order" {
  expect drawing(:elbow).faces.map(face => face.part) == [0, 0, 2, 0, 4, 4, 3, 3, 5, 5, 1, 2, 1, 1]
  expect drawing(:shoulder).faces.map(face => face.part) == [0, 0, 2, 2, 3, 3, 4, 4, 1, 0, 1, 1]
  expect drawing(:gripper).faces.map(face => face.part) == [0, 0, 2, 2, 1, 1, 3, 3, 0, 0]
}
