import test_tabs { BrowserTab, css, open_tab }
import ../steps { heading, move_to_chromium, notes, range, resize, size_of, want }

with test_tabs

test "Ctrl+Z in a field of the range undoes the range, and leaves the notes" {
  set_time_limit(2m)
  (least, shown, advice) =
    each(("0.2", "0.20", "Open the gap by 0.39 mm"), ("0.25", "0.25", "Cut the errors by 0.03 mm"))
  tab = open_tab("/")
  tab.type(notes, "Print the hub in PETG")
  want(tab, "Smallest", least)
  expect heading(tab) == advice
  tab.press("ctrl+z")
  expect range(tab) == "0.10 to 1.00" and heading(tab) == "Open the gap by 0.29 mm"
  expect tab.value(notes) == "Print the hub in PETG"
  tab.press("ctrl+shift+z")
  expect range(tab) == "{shown} to 1.00" and heading(tab) == advice
}

test "Ctrl+Z first takes back typing that isn't entered, and then the latest change" {
  tab = open_tab("/")
  tab.type(notes, "PETG")
  resize(tab, "B", "28.21")
  tab.type("Largest gap wanted", "1.2")
  tab.press("ctrl+z")
  expect range(tab) == "0.10 to 1.00" and size_of(tab, "B") == "28.21"
  tab.press("ctrl+z")
  expect size_of(tab, "B") == "28.50" and tab.value(notes) == "PETG"
}

// Chromium sends no `change` for the text that a field had before the typing that was dropped.
test "a range is entered even if it's what the field had before Redo replaced some typing" {
  tab = open_tab("/")
  move_to_chromium(tab)
  want(tab, "Smallest", "0.2")
  tab.press("ctrl+z")
  tab.type("Smallest gap wanted", "0.7")
  tab.press("ctrl+shift+z")
  expect heading(tab) == "Open the gap by 0.39 mm"
  tab.type("Smallest gap wanted", "0.10")
  tab.press(each("enter", "tab"))
  expect range(tab) == "0.10 to 1.00" and heading(tab) == "Open the gap by 0.29 mm"
}

test "a field that goes while it has the focus gives its range to no other gap" {
  (tab, other) = (open_tab("/"), open_tab("/"))

  // It's the browser that decides what a field hears as it's removed.
  move_to_chromium(tab)
  tab.type("Smallest gap wanted", each("0.10", "0.2"))
  steps.pick_gap(other, "Left cheek, boss", "Right cheek, boss")
  expect range(tab) == "0.00 to " and range(other) == "0.00 to "
  expect tab.is_disabled("Undo") and other.is_enabled("Undo")
}

test "Ctrl+Z goes on back, even when a step takes away the field that it was pressed in" {
  tab = open_tab("/")

  // It's the browser that decides where the keys go once their field has gone.
  move_to_chromium(tab)
  resize(tab, "B", "28.21")
  steps.pick_gap(tab, "Left cheek, boss", "Right cheek, boss")
  want(tab, "Smallest", "2")
  tab.type("Largest gap wanted", "50")
  for _ in 0..4 { tab.press("ctrl+z") }
  expect size_of(tab, "B") == "28.50" and range(tab) == "0.10 to 1.00"
}
