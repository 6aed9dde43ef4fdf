import test_tabs { css, open_tab, wait }
import ../model
import ../samples/samples { Sample }
import ../session
import ../steps { change_part, notes, press }
import ../written { expect_printout }

with test_tabs

test "the printout has the marked drawing, the answer, the limits and the notes" {
  tab = open_tab("/")
  tab.type(notes, "Use PETG.")
  press(tab, "Tightest")
  wait(1s)
  expect not tab.is_visible(css(".paper"))
  tab.set_printing(true)
  expect tab.is_visible(css(".paper")) and not tab.is_visible(css(".board"))

  // It's drawn as designed, whatever the screen was showing.
  expect tab.attribute(css(".paper .line.of-gap"), "data-span") == "614 630"
  expect tab.texts(css(".paper .label.major .figures"))
    == ["28.50 +0.15/−0.05 · 26%", "40.00 +0.10/−0.20 · 38%"]
  expect tab.texts(css(".paper .verdict h2")) == ["It can bind"]
  expect tab.texts(css(".paper dd")) == ["−0.19 mm", "0.30 mm", "0.59 mm"]
  expect tab.texts(css(".paper .about"))
    == ["Gap: Right washer, right face to Right cheek, boss. Wanted: 0.10 to 1.00 mm."]
  expect tab.texts(css(".paper tbody tr:first-child > *"))[1..4] == ["40.00", "39.80", "40.10"]
  expect tab.count(css(".paper .blank")) == 7
  expect tab.texts(css(".paper .notes")) == ["Notes: Use PETG."]
}

test "a printout with no answer says so" {
  tab = open_tab("/")
  tab.click(each("Shoulder", "Gripper"))
  tab.set_printing(true)
  expect tab.texts(css(".paper .verdict h2")) == ["The fit hasn't been checked"]
  expect tab.count(css(".paper dd")) == 0
}

// A test can't see the browser's dialog. But the sheet takes its date when the browser starts to
// print, so a new date shows that it did.
test "Print has the browser print, on a sheet with that day's date" {
  tab = open_tab("/")
  wait(48h)
  tab.click("Gripper")
  expect tab.attribute(css(".paper time"), "datetime") == "2027-03-01"
  tab.click("Print")
  expect tab.attribute(css(".paper time"), "datetime") == "2027-03-03"
  tab.set_printing(true)
  expect tab.texts(css(".paper header > *"))
    == ["Gripper slide", "Millimetres. Not to scale.", "Mar 3, 2027"]
}

test "each example is printed as the model has it" {
  at = session.open(each(Sample.elbow, :shoulder, :gripper))
  expect_printout(at.tab, at.joint)
}

test "each joint's printout follows its marks and its gap, and not its pose" {
  set_time_limit(2m)
  var at = session.with_one_chain(each(Sample.elbow, :shoulder, :gripper))
  at.show("Loosest")
  expect_printout(at.tab, at.joint)
  at.want(700, none)
  expect_printout(at.tab, at.joint)

  // Next comes a long distance, and then two faces that are marked as touching.
  at.pick_gap(0, at.joint.faces.size - 2)
  expect_printout(at.tab, at.joint)
  touch = at.joint.marks.first_where(mark => mark.sizes is none) else panic("each has a touch")
  at.pick_gap(touch.left, touch.right)
  expect_printout(at.tab, at.joint)
}

test "a range that was typed just before Print is the one that's printed" {
  tab = open_tab("/")
  tab.type("Largest gap wanted", "0.95")
  expect_printout(tab, model.Model { ..model.example(:elbow), most: 950 })
}

test "a drawing with no gap is printed with its limits, and no answer" {
  tab = open_tab("/")
  tab.click("Start over")
  tab.click("Clear all marks")
  tab.click("Add dimension")
  press(tab, "Forearm, left face")
  press(tab, "Forearm, right face")
  tab.click("Add")
  tab.set_printing(true)
  expect tab.texts(css(".paper .verdict > *"))
    == ["The fit hasn't been checked", "No gap has been picked."]
  expect tab.texts(css(".paper .figures")) == ["28.50 ±0.20"] and tab.count(css(".paper dd")) == 0
  expect tab.texts(css(".paper tbody tr > *"))[1..5] == ["28.50", "28.30", "28.70", "No gap picked"]
}

test "a changed row is printed with its names in full" {
  tab = open_tab("/")
  expect tab.count(css(".paper .in-row")) == 0
  change_part(tab, "Left washer", "Thrust washer, brass", "Printed")
  tab.set_printing(true)
  expect tab.texts(css(".paper .part-name"))[4..] == ["Thrust…", "Forearm", "Washer"]
  expect tab.texts(css(".paper .in-row")) == [
    "Parts in the row, from the left: Thrust washer, brass (printed), Forearm (printed), Right washer (bought).",
  ]
}
