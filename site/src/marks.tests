// Compares what the page draws with the model, as a joint is marked up.
import test_tabs
import ./drawn { expect_drawing }
import ./model { Sizes }
import ./session

with test_tabs

test "a short dimension's arrow points the way that the chain crosses it" {
  var elbow = session.open(:elbow)
  clearance = Sizes { size: 300, over: 100, under: 50 }
  elbow.add_dimension(
    elbow.face("Right washer, right face"),
    elbow.face("Right cheek, boss"),
    clearance,
  )
  elbow.remove_dimension("B")
  expect elbow.joint.terms().map(term => (term.letter[..], term.opens)) == [("H", true)]
  _ = expect_drawing(elbow.tab, ".board", elbow.joint)

  // Any clearance comes out of the room for the hub.
  elbow.pick_gap(elbow.face("Forearm, left face"), elbow.face("Forearm, right face"))
  expect elbow.joint.terms().any(term => term.letter == "H" and not term.opens)
  _ = expect_drawing(elbow.tab, ".board", elbow.joint)
}
