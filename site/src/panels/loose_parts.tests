import test_tabs { BrowserTab, css, open_tab, role, wait }
import ../steps {
  add_part, add_shim, change_part, copy_address, elbow_figures, extremes, fill_limits, gap_label,
  headline, offers, pick_gap, press, range, remove_dimension, remove_part, row_names, row_news,
  size_of,
}

with test_tabs

const no_gap = "No gap is picked now, since its faces have changed order or one has gone."

// The gap's faces, and whether they're marked as touching, as the ring on the drawing has them.
fn expect_gap_at(tab: BrowserTab, left: Str, right: Str) {
  tab.click("Touching faces")
  ring = role(:button, "{left} touches {right}")
  expect tab.attribute(ring, "aria-pressed") == "false"
  ends = tab.attribute(css(".board .line.of-gap"), "data-span") else panic("a gap is picked")
  middle = ends.split_text(" ").filter_map(it => it.to_int()).sum() / 2
  expect (tab.attribute(ring, "transform") else "").starts_with("translate({middle} ")
}

test "the gripper's gap stays at its place as the finger moves, and as a liner goes" {
  tab = open_tab("/")
  tab.click("Gripper")
  press(tab, "Move Finger right")
  expect row_names(tab) == ["Left liner", "Right liner", "Finger"] and row_news(tab) == []
  expect_gap_at(tab, "Right liner, right face", "Finger, left face")
  expect headline(tab) == "Two chains compete"
  press(tab, "Remove E")
  expect headline(tab) == "It fits" and extremes(tab) == ["0.14 mm", "0.50 mm", "0.76 mm"]
  press(tab, "Move Finger left")
  expect extremes(tab) == ["0.14 mm", "0.50 mm", "0.76 mm"]
  remove_part(tab, "Right liner")
  expect_gap_at(tab, "Finger, right face", "Rail, right of slot")
  expect extremes(tab) == ["1.17 mm", "1.50 mm", "1.73 mm"]
}

test "a change names the dimensions that it removed and the gap that it lost, until it's undone" {
  tab = open_tab("/")
  for face in ["Left cheek, outside", "Left washer, left face", "Right cheek, boss"] {
    press(tab, face)
    press(tab, "Forearm, right face")
    tab.click("Add")
  }

  pick_gap(tab, "Left cheek, boss", "Left washer, right face")
  remove_part(tab, "Left washer")
  expect row_news(tab)
    == ["Dimensions H, I and J were removed, since they were measured on the old row.", no_gap]
  expect tab.texts(css(".details .dimensions .letter")) == ["A", "B", "C", "D", "F", "G"]
  press(tab, "Undo")
  expect row_news(tab) == [] and tab.count(css(".details .dimensions .letter")) == 10
}

test "a part can't be moved through a wall, and trying isn't a step" {
  tab = open_tab("/")
  press(tab, each("Move Left washer left", "Move Right washer right"))
  expect row_news(tab) == ["That part is already next to the wall."] and tab.is_disabled("Undo")
}

test "a refusal outlasts taking an offer, and Escape puts it away" {
  tab = open_tab("/")
  press(tab, "Move Left washer left")
  press(tab, "Make B 28.21 mm")
  expect size_of(tab, "B") == "28.21"
  expect row_news(tab) == ["That part is already next to the wall."]
  tab.press("escape")
  expect row_news(tab) == [] and size_of(tab, "B") == "28.21"
}

test "one key moves a part along the row, and the focus stays in the row as parts go" {
  tab = open_tab("/")
  tab.press_in(role(:button, "Move Left washer right"), "enter")
  tab.press("space")
  expect row_names(tab) == ["Forearm", "Right washer", "Left washer"]
  tab.press_in(role(:button, "Remove Left washer from the row"), "enter")
  expect tab.is_focused(css(".loose-parts"))
  tab.press("ctrl+z")
  expect row_names(tab) == ["Forearm", "Right washer", "Left washer"]
}

test "a change lets go of a held face, and the row can change while the parts are moving" {
  tab = open_tab("/")
  press(tab, "Right cheek, outside")
  press(tab, "Tightest")
  wait(100ms)
  remove_part(tab, "Right washer")
  expect tab.count(css(".held")) == 0 and gap_label(tab) == "Gap 1.43"
  press(tab, "Loosest")
  wait(100ms)
  press(tab, "Undo")
  wait(1s)
  expect gap_label(tab) == "Gap 0.59" and tab.count(css(".board .part")) == 7
}

fn dimensions(tab: BrowserTab) -> List<Text> { tab.texts(css(".details .dimensions .named")) }

const by_forearm = "Left washer and Forearm"
const with_shim: List<Text> = ["−0.41 mm", "0.10 mm", "0.41 mm"]

test "a shim closes the elbow's gap, and removing it brings back the example" {
  tab = open_tab("/")
  example = copy_address(tab)
  add_shim(tab, by_forearm)
  expect row_names(tab) == ["Left washer", "Shim", "Forearm", "Right washer"]
    and row_news(tab) == []
  tab.click("Touching faces")
  for touch in [
    "Left washer, right face touches Shim, left face",
    "Shim, right face touches Forearm, left face",
  ] {
    expect tab.attribute(role(:button, touch), "aria-pressed") == "true"
  }

  expect dimensions(tab).last() == "H Shim Shim, left face to right face"
  expect tab.texts(css(".board .role-closes .letter")).has("H")
  expect extremes(tab) == with_shim and offers(tab) == ["A 40.51", "B 27.99", "C 3.49"]

  remove_part(tab, "Shim")
  expect extremes(tab) == elbow_figures and copy_address(tab) == example
  press(tab, "Undo")
  expect extremes(tab) == with_shim and dimensions(tab).size == 8 and row_names(tab)[1] == "Shim"
}

test "a spacer takes a washer's letter and gap, and can be switched and renamed" {
  tab = open_tab("/")
  remove_part(tab, "Right washer")
  expect tab.texts(css(".details .dimensions .letter")) == ["A", "B", "C", "D", "E", "G"]
  expect_gap_at(tab, "Forearm, right face", "Right cheek, boss")
  expect range(tab) == "0.10 to 1.00"
  expect headline(tab) == "It can be too loose"
    and extremes(tab) == ["1.43 mm", "1.90 mm", "2.17 mm"]

  add_part(tab, "Forearm and Right cheek, boss", "Spacer", "Printed", "1.30", "0.08")
  expect_gap_at(tab, "Spacer, right face", "Right cheek, boss")
  expect headline(tab) == "It can be too tight"
    and extremes(tab) == ["0.05 mm", "0.60 mm", "0.95 mm"]
  expect offers(tab) == ["A 40.05", "B 28.45", "F 1.25"]

  change_part(tab, "Spacer", "Spacer", "Bought")
  expect offers(tab) == ["A 40.05", "B 28.45", "C 3.95"]
  change_part(tab, "Spacer", "Bush", "Bought")
  expect_gap_at(tab, "Bush, right face", "Right cheek, boss")
  expect dimensions(tab)[5] == "F Spacer Bush, left face to right face"
}

test "the shoulder's guess and figures follow its row" {
  tab = open_tab("/")
  tab.click("Shoulder")
  add_shim(tab, "Right bearing and End cap, spigot")
  expect dimensions(tab).last() == "E Shim Shim, left face to right face"
  expect headline(tab) == "The chain is broken"
  expect tab.texts(css(".answer .what")) == ["A dimension from Spacer, left face to right face"]
  remove_part(tab, "Spacer")
  expect extremes(tab) == ["9.98 mm", "10.20 mm", "10.71 mm"]
  add_part(tab, "Left bearing and Right bearing", "Sleeve", "Printed", "9.80", "0.10")
  expect headline(tab) == "It fits" and extremes(tab) == ["0.08 mm", "0.40 mm", "1.01 mm"]
  expect tab.texts(css(".chart .major .letter")) == ["A", "F"]
}

test "a dimension over two parts goes when a third is put between them" {
  tab = open_tab("/")
  for letter in ["B", "E"] { remove_dimension(tab, letter) }
  press(tab, "Left washer, left face")
  press(tab, "Forearm, right face")
  fill_limits(tab, "30.10", "0.10", "0.10")
  tab.click("Add")
  before = dimensions(tab)
  expect extremes(tab) == ["−0.12 mm", "0.30 mm", "0.62 mm"]

  add_shim(tab, by_forearm)
  expect dimensions(tab)[3] == "E Shim Shim, left face to right face"
  expect row_news(tab) == ["Dimension B was removed, since it was measured on the old row."]
  expect headline(tab) == "The chain is broken"
  press(tab, "Undo")
  expect row_names(tab).size == 3 and dimensions(tab) == before
  expect extremes(tab) == ["−0.12 mm", "0.30 mm", "0.62 mm"]
}

test "a distance stays on its faces until they change order" {
  tab = open_tab("/")
  pick_gap(tab, "Left washer, left face", "Forearm, right face")
  expect extremes(tab) == ["30.03 mm", "30.10 mm", "30.27 mm"]
  add_shim(tab, by_forearm)
  expect extremes(tab) == ["30.21 mm", "30.30 mm", "30.49 mm"]
    and headline(tab) == "It stays in range"
  press(tab, "Move Forearm left")
  expect extremes(tab) == ["30.03 mm", "30.10 mm", "30.27 mm"] and row_news(tab) == []
  press(tab, "Move Forearm left")
  expect headline(tab) == "Which gap matters?" and row_news(tab) == [no_gap]
}

test "a bad name or width is refused in the form, and changes nothing" {
  (name, size, why) = each(
    ("", "", "Give the part a name."),
    (" forearm ", "0.20", "Another part in this joint has that name."),
    ("Pin", "0.20", "Another part in this joint has that name."),
    ("Twenty-one characters", "0.20", "A name can have 20 characters at most."),
    ("Shim", "0.05", "A part can't be under by its whole size or more."),
  )

  tab = open_tab("/")
  add_part(tab, by_forearm, name, "Bought", size, "0.05")
  expect tab.texts(css("dialog [role=alert]")) == [why]
  tab.click("Cancel")
  if name != "Shim" {
    change_part(tab, "Left washer", name, "Printed")
    expect tab.texts(css("dialog [role=alert]")) == [why]
    tab.click("Cancel")
  }

  expect row_names(tab).size == 3 and tab.stored(:local, "studies") is none
}

test "a row has one to eight parts" {
  set_time_limit(2m)
  tab = open_tab("/")
  for number in 1..=5 {
    add_part(
      tab,
      "Left cheek, boss and {row_names(tab)[0]}",
      "Shim {number}",
      "Bought",
      "0.10",
      "0.01",
    )
  }

  expect headline(tab) == "It can bind" and extremes(tab) == ["−0.74 mm", "−0.20 mm", "0.14 mm"]
  tab.click("Touching faces")
  expect tab.count(css(".board .ring")) == 11
  tab.set_printing(true)
  expect tab.texts(css(".paper .part-name"))[4..]
    == ["Shim 5", "Shim 4", "Shim 3", "Shim 2", "Shim 1", "Washer", "Forearm", "Washer"]
  expect tab.texts(css(".paper .dimensions .letter")).join("") == "ABCDEFGHIJKL"
  tab.set_printing(false)

  press(tab, "Add a part between {by_forearm}")
  expect row_news(tab) == ["A row can have eight parts at most. Remove one to make room."]
  expect tab.count(css("dialog")) == 0
  for name in row_names(tab) { remove_part(tab, name) }
  expect row_news(tab) == ["A row needs at least one part, so the last can't be removed."]
  expect row_names(tab) == ["Right washer"]
}

test "the row outlasts a reload and clearing the marks, and reaches other tabs and browsers" {
  (tab, second) = (open_tab("/"), open_tab("/"))
  press(second, "Rename or switch Right washer")
  add_shim(tab, by_forearm)
  expect second.count(css("dialog")) == 0
  linked = open_tab(copy_address(tab), browser: "fresh")
  tab.reload()
  for it in [tab, second, linked] {
    expect row_names(it) == ["Left washer", "Shim", "Forearm", "Right washer"]
    expect extremes(it) == with_shim
  }

  tab.click("Start over")
  tab.click("Clear all marks")
  expect row_names(tab).size == 4
  tab.click("Start over")
  tab.click("Restore the example")
  expect row_names(tab).size == 3 and row_names(second).size == 3
}

test "saving a part as it was isn't a step" {
  tab = open_tab("/")
  press(tab, each("Rename or switch Forearm", "Rename or switch Left washer"))
  tab.click("Save")
  expect tab.count(css("dialog")) == 0 and tab.is_disabled("Undo")
}

test "what's half done is dropped when another tab shortens the row" {
  (tab, other) = (open_tab("/"), open_tab("/"))
  press(
    tab,
    each(
      "Rename or switch Right washer",
      "Add a part between Right washer and Right cheek, boss",
      "Change D",
      "Right cheek, outside",
    ),
  )
  expect tab.count(css("dialog, .held")) == 1
  remove_part(other, "Forearm")
  expect tab.count(css("dialog, .held")) == 0 and row_names(tab) == ["Left washer", "Right washer"]
}

test "a part can be added by the keys alone, and the focus comes back to its place" {
  (left, right) = each(("Left washer", "Forearm"), ("Right washer", "Right cheek, boss"))
  tab = open_tab("/")
  tab.press_in(role(:button, "Add a part between {left} and {right}"), "enter")
  expect tab.is_focused("Name")
  tab.type("Name", "Shim")
  fill_limits(tab, "0.20", "0.02", "0.02")
  tab.press("enter")
  expect extremes(tab) == with_shim
  expect tab.is_focused(role(:button, "Add a part between {left} and Shim"))
}
