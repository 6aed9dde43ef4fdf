import test_tabs { css, open_tab, wait }
import ../steps { press }

with test_tabs

test "the printout has the marked drawing, the answer, the limits and the notes" {
  tab = open_tab("/")
  tab.type("Notes for whoever makes the parts", "Use PETG.")
  press(tab, "Tightest")
  wait(1s)
  expect not tab.is_visible(css(".paper"))
  tab.set_printing(true)
  expect tab.is_visible(css(".paper")) and not tab.is_visible(css(".board"))

  // It's drawn as designed, whatever the screen was showing.
  expect tab.attribute(css(".paper .line.of-gap"), "data-span") == "614 630"
  expect tab.texts(css(".paper .label.major .figures"))
    == ["28.50 +0.15/−0.05 · 26%", "40.00 +0.10/−0.20 · 38%"]
  expect tab.texts(css(".paper .verdict h2")) == ["It can bind"]
  expect tab.texts(css(".paper dd")) == ["−0.19 mm", "0.30 mm", "0.59 mm"]
  expect tab.texts(css(".paper .about"))
    == ["Gap: Right washer, right face to Right cheek, boss. Wanted: 0.10 to 1.00 mm."]
  expect tab.texts(css(".paper tbody tr:first-child > *"))[1..4] == ["40.00", "39.80", "40.10"]
  expect tab.count(css(".paper .blank")) == 7
  expect tab.texts(css(".paper .notes")) == ["Notes: Use PETG."]
}

test "a printout with no answer says so" {
  tab = open_tab("/")
  tab.click(each("Shoulder", "Gripper"))
  tab.set_printing(true)
  expect tab.texts(css(".paper .verdict h2")) == ["The fit hasn't been checked"]
  expect tab.count(css(".paper dd")) == 0
}
