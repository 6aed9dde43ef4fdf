import test_tabs { css, open_tab }
import ../steps { elbow_label, extremes, gap_label, press }

with test_tabs

test "the missing spacer is shown on the drawing, and can be added from there" {
  tab = open_tab("/")
  tab.click("Shoulder")
  expect tab.texts(css(".answer h2")) == ["The chain is broken"] and extremes(tab) == []
  expect tab.attribute(css(".board .line.of-missing"), "data-span") == "340 490"
  press(tab, "Add a dimension from Spacer, left face to right face")
  tab.click(css("dialog .primary"))
  expect gap_label(tab) == "Gap 0.00 to 1.09" and tab.count(css(".board .of-missing")) == 0
  expect tab.is_visible("At the tightest, the faces meet with nothing to spare.")
}

test "a missing touch is shown on the drawing, and can be marked from there" {
  tab = open_tab("/")
  tab.click("Touching faces")
  press(tab, "Upper arm, right face touches Right cheek, inside")
  expect tab.attribute(css(".board .missing-touch"), "transform") == "translate(675 137)"
  tab.click("Add dimension")
  press(tab, "Mark that Upper arm, right face touches Right cheek, inside")
  expect gap_label(tab) == elbow_label
}

test "a bare drawing can be marked up by following the suggestions" {
  tab = open_tab("/")
  tab.click("Gripper")
  tab.click("Start over")
  tab.click("Clear all marks")
  expect tab.texts(css(".answer h2")) == ["Which gap matters?"]
  tab.click("Pick the gap")
  press(tab, "Finger, right face")
  press(tab, "Right liner, left face")
  for left in reverse 1..=7 {
    expect tab.count(css(".marks li")) == left
    tab.click(css(".marks li:first-child button"))
    if tab.count(css("dialog")) == 1 { tab.click(css("dialog .primary")) }
  }

  // Two printed parts start at ±0.20, and two bought ones at ±0.05.
  expect extremes(tab) == ["0.00 mm", "0.50 mm", "1.00 mm"]
}

test "competing chains are listed, and either can be kept" {
  tab = open_tab("/")
  tab.click("Gripper")
  expect tab.texts(css(".answer .role-first_only .letter")) == ["A"]
  expect tab.texts(css(".answer .role-second_only .letter")) == ["F", "E", "G"]
  expect extremes(tab) == []
  press(tab, "Remove G")
  expect extremes(tab) == ["0.14 mm", "0.50 mm", "0.76 mm"]
  press(tab, "Undo")
  press(tab, "Remove A")
  expect extremes(tab) == ["−0.16 mm", "0.50 mm", "1.16 mm"]
}

test "marking the gap itself as touching competes with the chain round it" {
  tab = open_tab("/")
  tab.click("Touching faces")
  press(tab, "Right washer, right face touches Right cheek, boss")
  expect gap_label(tab) == "Gap: two chains"
  press(tab, "Remove Right washer, right face touches Right cheek, boss")
  expect gap_label(tab) == elbow_label
}
