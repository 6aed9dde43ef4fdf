// A gap whose only chain is a touch, from the panel to the printout.
import test_tabs { BrowserTab, css, open_tab }
import ./steps { extremes, gap_label, pick_gap, press }

with test_tabs

const left_touch = "Left cheek, boss touches Left washer, left face"
const right_touch = "Right washer, right face touches Right cheek, boss"

fn expect_warning(tab: BrowserTab) {
  expect tab.texts(css(".answer h2")) == ["These faces are marked as touching"]
  expect extremes(tab) == [] and gap_label(tab) == "Gap: marked as touching"

  tab.set_printing(true)
  expect tab.texts(css(".paper .verdict > *")) == [
    "The fit hasn't been checked",
    "The gap's faces are marked as touching, so nothing has been added up.",
  ]
  expect tab.texts(css(".paper .label.of-gap")) == ["Gap: marked as touching"]
  expect tab.count(css(".paper dd")) == 0
  tab.set_printing(false)
}

test "an elbow with every touch and no dimensions isn't said to fit" {
  tab = open_tab("/")
  tab.click("Start over")
  tab.click("Clear all marks")
  for ring in [
    "Left cheek, inside touches Upper arm, left face",
    left_touch,
    "Left washer, right face touches Forearm, left face",
    "Forearm, right face touches Right washer, left face",
    right_touch,
    "Upper arm, right face touches Right cheek, inside",
  ] {
    press(tab, ring)
  }

  pick_gap(tab, "Right washer, right face", "Right cheek, boss")
  expect_warning(tab)
}

test "an elbow that can bind isn't said to fit on the side that it's pushed to" {
  tab = open_tab("/")
  pick_gap(tab, "Left cheek, boss", "Left washer, left face")
  expect_warning(tab)
}
