import test_tabs { BrowserTab, css, open_tab, role }
import ../steps {
  elbow_label, extremes, fill_limits, gap_label, heading, offers, press, resize, want,
}

with test_tabs

fn start_on_spacer() -> BrowserTab {
  tab = open_tab("/")
  tab.click("Shoulder")
  press(tab, "Spacer, right face")
  press(tab, "Spacer, left face")
  tab
}

test "a dimension picked from right to left mends the chain, in the right direction" {
  tab = start_on_spacer()
  expect tab.value("Name") == "Spacer" and tab.value(css("#dimension-size")) == "10.00"
  fill_limits(tab, "10.1", "0.03", "0.07")
  tab.click("Add")

  // The tightest is 28.35 − 4.15 − 14.00 − 10.13, and the loosest 28.65 − 4.00 − 13.76 − 10.03.
  expect extremes(tab) == ["0.07 mm", "0.30 mm", "0.86 mm"]
  expect tab.texts(css(".answer h2")) == ["It fits"]
}

test "a mistake is pointed out, and nothing is added until it's mended" {
  tab = start_on_spacer()
  fill_limits(tab, "10", "a bit", "0.1")
  tab.click("Add")
  expect tab.count(css("dialog [role=alert]")) == 1 and tab.is_focused(css("#dimension-over"))
  expect gap_label(tab) == "Gap: chain broken"
  tab.click("Tuned print ±0.10")
  expect tab.count(css("dialog [role=alert]")) == 0
  tab.click("Add")
  expect gap_label(tab) == "Gap 0.10 to 0.99"
}

test "a form that's abandoned leaves nothing behind" {
  tab = start_on_spacer()
  fill_limits(tab, "99", "1", "1")
  if each(true, false) { tab.click("Cancel") } else { tab.press("escape") }
  expect gap_label(tab) == "Gap: chain broken" and tab.count(css("dialog")) == 0
  press(tab, "Spacer, left face")
  press(tab, "Spacer, right face")
  expect tab.value(css("#dimension-size")) == "10.00"
}

test "a dimension is changed and removed from its label" {
  tab = open_tab("/")
  press(tab, "Change B, Forearm hub")
  tab.type("Name", "Hub")
  fill_limits(tab, "28.125", "0.15", "0.05")
  tab.click("Save")
  expect extremes(tab) == ["0.185 mm", "0.675 mm", "0.965 mm"]
  press(tab, "Change B, Hub")
  tab.click("Remove")
  expect gap_label(tab) == "Gap: chain broken"
}

test "dimensioning the same faces twice takes the answer away" {
  tab = open_tab("/")
  press(tab, "Forearm, left face")
  press(tab, "Forearm, right face")
  tab.click("Add")
  expect gap_label(tab) == "Gap: two chains" and extremes(tab) == []
}

test "faces that meet can't have a dimension, and the first stays picked" {
  tab = open_tab("/")
  press(tab, "Forearm, left face")
  press(tab, "Left washer, right face")
  expect tab.has_text(css(".hint"), "Those faces meet") and tab.count(css("dialog")) == 0
  press(tab, "Right washer, right face")
  expect tab.value("Name") == "Forearm to right washer"
  expect tab.value(css("#dimension-size")) == "30.10"
}

test "Enter on the second face opens the form, and adds nothing yet" {
  tab = open_tab("/")
  tab.click("Shoulder")
  tab.press_in(role(:button, "Spacer, left face"), "enter")
  tab.press_in(role(:button, "Spacer, right face"), "enter")
  expect gap_label(tab) == "Gap: chain broken"
  expect tab.is_focused(css("#dimension-size"))
}

const about_comma =
  "That comma could mark thousands. For decimals, use a point or add a 0 at the end."

test "a doubtful comma is explained in each of a dimension's fields" {
  (field, typed) = each(("size", "28,125"), ("over", "+1,250"), ("under", "−1,250 mm"))
  tab = open_tab("/")
  press(tab, "Change B, Forearm hub")
  tab.type(css("#dimension-{field}"), typed)
  tab.click("Save")
  expect tab.texts(css("dialog [role=alert]")) == [about_comma]
  expect tab.is_focused(css("#dimension-{field}")) and gap_label(tab) == elbow_label
}

test "a doubtful comma is explained at each end of the wanted range" {
  tab = open_tab("/")
  want(tab, each("Smallest", "Largest"), "1,200")
  expect tab.texts(css(".answer [role=alert]"))
    == ["{about_comma} The answer still uses 0.10 to 1.00 mm."]
}

test "a comma with a fourth digit is read, and another mistake keeps its message" {
  tab = open_tab("/")
  resize(tab, "B", "28,1250")
  expect extremes(tab) == ["0.185 mm", "0.675 mm", "0.965 mm"]
  resize(tab, "B", "28,12x")
  expect tab.texts(css("dialog [role=alert]"))
    == ["Give millimetres from 0 to 10000, such as 0.25, with up to three decimals."]
}

test "a name that's emptied stays as it was, and a rough guess replaces both errors" {
  tab = open_tab("/")
  press(tab, "Change B, Forearm hub")
  tab.type("Name", "")
  tab.click("Bought part ±0.05")
  tab.click("Save")
  expect tab.is_visible(role(:button, "Change B, Forearm hub"))
  expect tab.has_text(css(".board .label", showing: "28.50"), "28.50 ±0.05")
  expect extremes(tab) == ["−0.09 mm", "0.30 mm", "0.59 mm"]
  expect heading(tab) == "Open the gap by 0.19 mm"
  expect offers(tab) == ["A 40.19", "B 28.31", "C 3.81"]
}
