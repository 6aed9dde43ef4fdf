import test_tabs { css, open_tab, role }
import ./steps { elbow_figures, elbow_label, extremes, gap_label, press }

with test_tabs

const left_washer_touch = "Left washer, right face touches Forearm, left face"

test "unmarking a touch breaks the chain, and marking it again mends it" {
  tab = open_tab("/")
  tab.click("Touching faces")
  press(tab, left_washer_touch)
  expect gap_label(tab) == "Gap: chain broken"
  expect tab.count(css(".answer dd")) == 0 and tab.count(css(".board .touch")) == 4
  press(tab, left_washer_touch)
  expect gap_label(tab) == elbow_label
}

test "a gap is the same whichever face is picked first" {
  tab = open_tab("/")
  tab.click("Pick the gap")
  faces = ["Left cheek, boss", "Right cheek, boss"]
  for face in if each(true, false) { faces.reversed() } else { faces.list() } { press(tab, face) }

  // That's the upper arm, less the two bosses.
  expect extremes(tab) == ["31.70 mm", "32.00 mm", "32.20 mm"]
}

test "the forearm can be pushed the other way, and the gap is the same on that side" {
  tab = open_tab("/")
  tab.click("Touching faces")
  press(tab, "Left cheek, boss touches Left washer, left face")
  press(tab, "Right washer, right face touches Right cheek, boss")
  tab.click("Pick the gap")
  press(tab, "Left washer, left face")
  press(tab, "Left cheek, boss")
  expect extremes(tab) == elbow_figures
}

test "a distance between faces that can't collide isn't called a fit" {
  tab = open_tab("/")
  tab.click("Pick the gap")
  press(tab, "Left cheek, outside")
  press(tab, "Left cheek, boss")
  expect tab.texts(css(".answer .verdict > *"))
    == ["It stays in range", "It never reaches zero. To check more, give the range that you want."]
  expect extremes(tab) == ["11.65 mm", "12.00 mm", "12.35 mm"]
}

test "a held face is let go by Escape, by itself, by another tool and by another joint" {
  tab = open_tab("/")
  tab.click("Pick the gap")
  for way in 0..4 {
    press(tab, "Forearm, left face")
    expect tab.count(css(".face.held")) == 1
    match way {
      0 => tab.press("escape")
      1 => press(tab, "Forearm, left face")
      2 => {
        tab.click("Touching faces")
        tab.click("Pick the gap")
      }
      else => {
        tab.click("Gripper")
        tab.click("Elbow")
      }
    }

    expect tab.count(css(".face.held")) == 0
  }

  expect gap_label(tab) == elbow_label
}

test "faces can be picked with the keys" {
  tab = open_tab("/")
  tab.click("Pick the gap")
  tab.press_in("Forearm, left face", "enter")
  tab.press_in("Forearm, right face", "space")
  expect extremes(tab) == ["28.45 mm", "28.50 mm", "28.65 mm"]
}

test "pressing a handle twice in quick succession doesn't zoom the drawing" {
  tab = open_tab("/")
  before = tab.bounding_box(css(".board .part.sand"))
  tab.double_click(role(:button, "Forearm, left face"))
  test_tabs.wait(1s)
  expect tab.bounding_box(css(".board .part.sand")) == before
}

test "there's a ring just where two parts could rest against each other" {
  (joint, count) = each(("Elbow", 6), ("Shoulder", 5), ("Gripper", 4))
  tab = open_tab("/")
  tab.click(joint)
  tab.click("Touching faces")

  // Each example has every touch marked, except for the one across its gap.
  expect tab.count(css(".board .ring")) == count
    and tab.count(css(".board .ring.marked")) == count - 1
}

test "the room between the bosses isn't said to fit, when what's in it can bind" {
  tab = open_tab("/")
  expect tab.texts(css(".answer h2")) == ["It can bind"]
  steps.pick_gap(tab, "Left cheek, boss", "Right cheek, boss")
  expect tab.texts(css(".answer h2")) == ["It stays in range"]
}
