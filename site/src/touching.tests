// A gap whose only chain is a touch, from the panel to the printout.
import test_tabs { BrowserTab, css, open_tab, wait }
import ./steps {
  copy_address, elbow_figures, extremes, fill_limits, gap_label, headline, pick_gap, press, range,
  want,
}

with test_tabs

const left_touch = "Left cheek, boss touches Left washer, left face"
const right_touch = "Right washer, right face touches Right cheek, boss"

fn expect_warning(tab: BrowserTab, touch: Str) {
  expect tab.texts(css(".answer .verdict.doubtful > *")) == [
    "These faces are marked as touching",
    "No dimension is in the gap's chain, so nothing has been added up. You can remove the touch, or pick another gap.",
  ]
  expect tab.texts(css(".answer .what")) == [touch]
  expect extremes(tab) == [] and gap_label(tab) == "Gap: marked as touching"
  expect tab.count(css(".details .sum, .answer .chart, .answer .advice")) == 0
  expect tab.is_disabled("Tightest") and tab.is_disabled("Loosest")

  tab.set_printing(true)
  expect tab.texts(css(".paper .verdict > *")) == [
    "The fit hasn't been checked",
    "The gap's faces are marked as touching, so nothing has been added up.",
  ]
  expect tab.texts(css(".paper .label.of-gap")) == ["Gap: marked as touching"]
  expect tab.count(css(".paper dd")) == 0
  tab.set_printing(false)
}

test "an elbow with every touch and no dimensions isn't said to fit" {
  tab = open_tab("/")
  tab.click("Start over")
  tab.click("Clear all marks")
  for ring in [
    "Left cheek, inside touches Upper arm, left face",
    left_touch,
    "Left washer, right face touches Forearm, left face",
    "Forearm, right face touches Right washer, left face",
    right_touch,
    "Upper arm, right face touches Right cheek, inside",
  ] {
    press(tab, ring)
  }

  pick_gap(tab, "Right washer, right face", "Right cheek, boss")
  expect_warning(tab, right_touch)

  press(tab, "Remove {right_touch}")
  expect headline(tab) == "The chain is broken"
  expect tab.texts(css(".answer .what")).map(it => it.starts_with("A dimension")) == [true; 6]
  press(tab, "Undo")
  expect_warning(tab, right_touch)
}

test "an elbow that can bind isn't said to fit on the side that it's pushed to" {
  tab = open_tab("/")
  pick_gap(tab, "Left cheek, boss", "Left washer, left face")
  expect_warning(tab, left_touch)

  press(tab, "Remove {left_touch}")
  expect headline(tab) == "The chain is broken"
  tab.click("Touching faces")
  press(tab, right_touch)
  expect headline(tab) == "It can bind" and extremes(tab) == elbow_figures
}

test "a touch that's marked after the gap warns too, and removing it keeps what's wanted" {
  tab = open_tab("/")
  tab.click("Touching faces")
  press(tab, right_touch)
  expect headline(tab) == "Two chains compete"
  press(tab, left_touch)
  expect_warning(tab, right_touch)

  press(tab, "Remove {right_touch}")
  press(tab, left_touch)
  expect extremes(tab) == elbow_figures
  expect range(tab) == "0.10 to 1.00"
  expect tab.count(css(".details .sum, .answer .chart, .answer .advice")) == 3
}

test "the touch across the gap stands out from the others, on screen and on paper" {
  tab = open_tab("/")
  expect tab.count(css(".disc")) == 0
  pick_gap(tab, "Left cheek, boss", "Left washer, left face")
  for place in [".board", ".paper"] {
    tab.set_printing(place == ".paper")

    // The boss is at 270, and meets the washer down to 66.
    expect tab.attribute(css("{place} .touch.role-across_gap"), "transform") == "translate(270 53)"
    disc = css("{place} .disc.role-across_gap")
    expect (tab.attribute(disc, "cx"), tab.attribute(disc, "cy")) == (some("270"), some("53"))
    expect tab.count(css("{place} .touch.role-unused")) == 4
    expect tab.texts(css("{place} .legend li"))
      == ["Not in the chain", "Touching", "Touching across the gap"]
  }
}

test "the warning outlasts a reload, and shows in another browser from a link" {
  touch = "Left liner, right face touches Finger, left face"
  tab = open_tab("/")
  tab.click("Gripper")
  pick_gap(tab, "Left liner, right face", "Finger, left face")
  expect_warning(tab, touch)
  tab.reload()
  expect_warning(tab, touch)
  expect_warning(open_tab(copy_address(tab), browser: "other"), touch)
}

test "dimensions that add up to exactly nothing still get their answer" {
  tab = open_tab("/")
  for (letter, size) in [
    ("A", "40"), ("B", "28.80"), ("C", "4"), ("D", "4"), ("E", "1.6"), ("F", "1.6"),
  ] {
    press(tab, "Change {letter}")
    fill_limits(tab, size, "0", "0")
    tab.click("Save")
  }

  want(tab, "Smallest", "0")
  want(tab, "Largest", "")
  expect headline(tab) == "It fits" and extremes(tab) == ["0.00 mm", "0.00 mm", "0.00 mm"]
  tab.set_printing(true)
  expect tab.texts(css(".paper .verdict h2")) == ["It fits"]
  expect tab.texts(css(".paper dd")) == ["0.00 mm", "0.00 mm", "0.00 mm"]
}

test "a shoulder that fits has no answer at its rim, even if it was shown at its loosest" {
  tab = open_tab("/")
  tab.click("Shoulder")
  press(tab, "Add a dimension from Spacer, left face to right face")
  fill_limits(tab, "10.00", "0.20", "0.20")
  tab.click(css("dialog .primary"))
  expect headline(tab) == "It fits" and extremes(tab) == ["0.00 mm", "0.40 mm", "1.09 mm"]

  tab.click("Pick the gap")
  press(tab, each("As drawn", "Loosest"))
  wait(1s)
  press(tab, "Housing, rim")
  press(tab, "End cap, flange")
  wait(1s)
  expect_warning(tab, "Housing, rim touches End cap, flange")
  expect tab.attribute(css(".board .line.of-gap"), "data-span") == "670 670"
}
