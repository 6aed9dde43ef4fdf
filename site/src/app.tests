import test_tabs { css, open_tab }
import ./steps { open_phone }

with test_tabs

fn letters(tab: test_tabs.BrowserTab, role: Str) -> List<Text> {
  tab.texts(css(".board .label.role-{role} .letter")).sorted()
}

test "the elbow's parts are drawn and named" {
  tab = open_tab("/")
  expect tab.count(css(".board .part")) == 7
  expect tab.texts(css(".board .part-name"))[..4]
    == ["Left cheek", "Right cheek", "Upper arm", "Forearm"]
}

test "the drawing shows each dimension's direction, and highlights the biggest" {
  tab = open_tab("/")
  expect letters(tab, "opens") == ["A"] and letters(tab, "closes") == ["B", "C", "D", "E", "F"]
  expect letters(tab, "unused") == ["G"]
  expect tab.attribute(css(".board .line.role-opens"), "data-span") == "225 675"
  expect tab.count(css(".board .role-opens .rightward")) == 1
  expect tab.count(css(".board .role-closes .leftward")) == 5
  expect tab.count(css(".board .role-opens .leftward, .board .role-closes .rightward")) == 0

  // Those are 0.20 and 0.30, out of 0.78.
  expect tab.texts(css(".board .major .figures"))
    == ["28.50 +0.15/−0.05 · 26%", "40.00 +0.10/−0.20 · 38%"]
  expect tab.texts(css(".board .label.of-gap")) == ["Gap −0.19 to 0.59"]
}

test "the drawing's lines, arrowheads and gap are on the right faces" {
  tab = open_tab("/")

  // The upper arm runs from 225 to 675, in the second lane below the parts.
  arm = ".board .line[data-span='225 675']"
  expect tab.attribute(css("{arm} .extension"), "d") == "M225 153V235M675 153V235"
  expect tab.attribute(css("{arm} .shaft"), "d") == "M225 230H675"
  expect tab.attribute(css("{arm} .rightward"), "d") == "M675 230L664 226V234Z"

  hub = ".board .line[data-span='306 578']"
  expect tab.attribute(css("{hub} .leftward"), "d") == "M306 -186L317 -190V-182Z"

  // The washer's face and the boss's are each cut in two by the pin.
  expect tab.attribute(css(".board .gap path"), "d")
    == "M614 -78V-19M614 19V78M630 -66V-19M630 19V66"
  expect tab.count(css(".board .gap rect[x='614'][width='16']")) == 2
}

test "a broken chain is drawn as two loose ends, with no answer" {
  tab = open_tab("/")
  tab.click("Shoulder")
  expect letters(tab, "left_end") == ["D"] and letters(tab, "right_end") == ["A", "B", "C"]
  expect tab.texts(css(".board .label.of-gap")) == ["Gap: chain broken"]
}

test "two competing chains are both drawn, with no answer" {
  tab = open_tab("/")
  tab.click("Gripper")
  expect letters(tab, "first_only") == ["A"] and letters(tab, "second_only") == ["E", "F", "G"]
  expect letters(tab, "shared") == ["B", "C", "D"]
  expect tab.texts(css(".board .label.of-gap")) == ["Gap: two chains"]
}

test "each joint fits a phone, and can be marked with a finger" {
  tab = open_phone("/", 740)
  for joint in ["Gripper", "Elbow", "Shoulder"] {
    tab.tap(joint)
    expect not tab.overflows_horizontally(css("html"))
  }

  tab.tap(test_tabs.role(:button, "Spacer, left face"))
  tab.tap(test_tabs.role(:button, "Spacer, right face"))
  expect tab.value("Name") == "Spacer"
}

test "a long name doesn't push the figures out of their tables" {
  tab = open_tab("/")
  tab.click("Change B")
  tab.type("Name", "W".repeat(40))
  tab.click("Save")
  expect not tab.overflows_horizontally(css(".details .sum"))
  expect not tab.overflows_horizontally(css(".details .dimensions"))
}

test "random use never breaks the page" {
  set_time_limit(2m)
  tab = open_tab("/")
  tab.click(each("Elbow", "Shoulder", "Gripper"))
  tab.run_random_steps(120)
}
