// Compares what the page draws with the model, as a joint is marked up.
import test_tabs
import ./drawn { expect_drawing, expect_pose }
import ./model { Sizes }
import ./samples/samples { Sample }
import ./session { Session }
import ./written { expect_screen }

with test_tabs

fn expect_poses(at: Session) {
  if at.joint.terms().is_empty() { return }

  for pose in ["Tightest", "Loosest"] {
    at.show(pose)
    expect_pose(at.tab, at.joint, pose == "Tightest")
  }

  at.show("As drawn")
}

test "every gap of every joint is shown as the model has it" {
  set_time_limit(3m)
  var at = session.with_one_chain(each(Sample.elbow, :shoulder, :gripper))
  for right in 0..at.joint.faces.size {
    for left in 0..right {
      if at.joint.are_level(left, right) and not at.joint.are_facing(left, right) { continue }
      if (left + right) % 2 == 0 { at.pick_gap(left, right) } else { at.pick_gap(right, left) }
      expect_screen(at.tab, at.joint)
      if at.joint.are_facing(left, right) { expect_poses(at) }
    }
  }
}

test "a short dimension's arrow points the way that the chain crosses it" {
  var elbow = session.open(:elbow)
  clearance = Sizes { size: 300, over: 100, under: 50 }
  elbow.add_dimension(
    elbow.face("Right washer, right face"),
    elbow.face("Right cheek, boss"),
    clearance,
  )
  elbow.remove_dimension("B")
  expect elbow.joint.terms().map(term => (term.letter[..], term.opens)) == [("H", true)]
  _ = expect_drawing(elbow.tab, ".board", elbow.joint)

  // Any clearance comes out of the room for the hub.
  elbow.pick_gap(elbow.face("Forearm, left face"), elbow.face("Forearm, right face"))
  expect elbow.joint.terms().any(term => term.letter == "H" and not term.opens)
  _ = expect_drawing(elbow.tab, ".board", elbow.joint)
}
