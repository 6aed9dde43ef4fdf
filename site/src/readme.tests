// Follows the example in README.md, step by step.
import test_tabs { css, open_tab, wait }
import ./steps { extremes, heading, headline, notes, offers, press, range }

with test_tabs

test "the example goes from a first visit to the printout of an elbow that fits" {
  tab = open_tab("/")
  expect range(tab) == "0.10 to 1.00" and headline(tab) == "It can bind"
  expect extremes(tab) == ["−0.19 mm", "0.30 mm", "0.59 mm"]
  expect tab.texts(css(".chart .major .letter, .chart .major .share")) == ["A", "38%", "B", "26%"]

  press(tab, "Tightest")
  wait(1s)
  expect tab.count(css(".board .gap.overlap")) == 1
  press(tab, "As drawn")
  wait(1s)

  press(tab, "Change B, Forearm hub")
  tab.click("Tuned print ±0.10")
  tab.click("Save")
  expect extremes(tab) == ["−0.14 mm", "0.30 mm", "0.64 mm"]
  expect heading(tab) == "Open the gap by 0.24 mm"

  tab.type("Layer height", "0.10 mm")
  expect offers(tab) == ["A 40.30", "B 28.20", "C 3.70"]

  press(tab, "Make B 28.20 mm, 282 layers")
  expect headline(tab) == "It fits" and extremes(tab) == ["0.16 mm", "0.60 mm", "0.94 mm"]

  tab.type(notes, "Print the forearm in PETG")
  tab.click("Print")
  tab.set_printing(true)
  expect tab.is_visible(css(".paper .frame"))
    and tab.texts(css(".paper .verdict h2")) == ["It fits"]
  expect tab.texts(css(".paper dd")) == ["0.16 mm", "0.60 mm", "0.94 mm"]
  expect tab.texts(css(".paper .notes")) == ["Notes: Print the forearm in PETG"]
  expect tab.texts(css(".paper tbody tr:nth-child(2) > *"))[1..4] == ["28.20", "28.10", "28.30"]
}
