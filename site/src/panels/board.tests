import test_tabs { BrowserTab, css, open_tab, wait }
import ../steps { gap_label, press }

with test_tabs

fn show(tab: BrowserTab, label: Str) {
  press(tab, label)
  wait(1s)
}

test "at its tightest the elbow is drawn overlapping, with the sizes that cause it" {
  tab = open_tab("/")
  show(tab, "Tightest")
  expect gap_label(tab) == "Gap −0.19" and tab.count(css(".board .gap.overlap")) == 1
  expect tab.texts(css(".board .role-opens .figures")) == ["39.80 min"]
  expect tab.texts(css(".board .role-closes .figures")).sorted()
    == ["1.62 max", "1.62 max", "28.65 max", "4.05 max", "4.05 max"]
  expect tab.texts(css(".board .role-unused .figures")) == ["8.00 ±0.30"]

  show(tab, "Loosest")
  expect gap_label(tab) == "Gap 0.59" and tab.count(css(".board .gap.overlap")) == 0
  expect tab.texts(css(".board .role-opens .figures")) == ["40.10 max"]

  show(tab, "As drawn")
  expect tab.attribute(css(".board .line.of-gap"), "data-span") == "614 630"
}

test "the drawing goes back to normal when its chain breaks" {
  tab = open_tab("/")
  show(tab, "Tightest")
  press(tab, "Change B, Forearm hub")
  show(tab, "Remove")
  expect tab.attribute(css(".board .line.of-gap"), "data-span") == "614 630"
  expect tab.is_disabled("Tightest")
}

test "another joint can be opened while the parts are moving" {
  tab = open_tab("/")
  press(tab, "Tightest")
  wait(100ms)
  tab.click("Gripper")
  wait(1s)
  expect tab.attribute(css(".board .line.of-gap"), "data-span") == "593 609"
}
