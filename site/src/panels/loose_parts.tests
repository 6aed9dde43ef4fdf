import test_tabs { BrowserTab, css, open_tab, role, wait }
import ../steps {
  extremes, gap_label, pick_gap, press, remove_dimension, remove_part, row_names, row_news,
}

with test_tabs

const no_gap = "No gap is picked now, since its faces have changed order or one has gone."

fn headline(tab: BrowserTab) -> Text { tab.texts(css(".answer h2")).join("") }

// The gap's faces, and whether they're marked as touching, as the ring on the drawing has them.
fn expect_gap_at(tab: BrowserTab, left: Str, right: Str) {
  tab.click("Touching faces")
  ring = role(:button, "{left} touches {right}")
  expect tab.attribute(ring, "aria-pressed") == "false"
  ends = tab.attribute(css(".board .line.of-gap"), "data-span") else panic("a gap is picked")
  middle = ends.split_text(" ").filter_map(it => it.to_int()).sum() / 2
  expect (tab.attribute(ring, "transform") else "").starts_with("translate({middle} ")
}

test "the gripper's gap stays at its place as the finger moves, and as a liner goes" {
  tab = open_tab("/")
  tab.click("Gripper")
  press(tab, "Move Finger right")
  expect row_names(tab) == ["Left liner", "Right liner", "Finger"] and row_news(tab) == []
  expect_gap_at(tab, "Right liner, right face", "Finger, left face")
  expect headline(tab) == "Two chains compete"
  press(tab, "Remove E")
  expect headline(tab) == "It fits" and extremes(tab) == ["0.14 mm", "0.50 mm", "0.76 mm"]
  press(tab, "Move Finger left")
  expect extremes(tab) == ["0.14 mm", "0.50 mm", "0.76 mm"]
  remove_part(tab, "Right liner")
  expect_gap_at(tab, "Finger, right face", "Rail, right of slot")
  expect extremes(tab) == ["1.17 mm", "1.50 mm", "1.73 mm"]
}

test "a change names the dimensions that it removed and the gap that it lost, until it's undone" {
  tab = open_tab("/")
  for face in ["Left cheek, outside", "Left washer, left face", "Right cheek, boss"] {
    press(tab, face)
    press(tab, "Forearm, right face")
    tab.click("Add")
  }

  pick_gap(tab, "Left cheek, boss", "Left washer, right face")
  remove_part(tab, "Left washer")
  expect row_news(tab)
    == ["Dimensions H, I and J were removed, since they were measured on the old row.", no_gap]
  expect tab.texts(css(".details .dimensions .letter")) == ["A", "B", "C", "D", "F", "G"]
  press(tab, "Undo")
  expect row_news(tab) == [] and tab.count(css(".details .dimensions .letter")) == 10
}

test "a part can't be moved through a wall, and trying isn't a step" {
  tab = open_tab("/")
  press(tab, each("Move Left washer left", "Move Right washer right"))
  expect row_news(tab) == ["That part is already next to the wall."] and tab.is_disabled("Undo")
}

test "one key moves a part along the row, and the focus stays in the row as parts go" {
  tab = open_tab("/")
  tab.press_in(role(:button, "Move Left washer right"), "enter")
  tab.press("space")
  expect row_names(tab) == ["Forearm", "Right washer", "Left washer"]
  tab.press_in(role(:button, "Remove Left washer from the row"), "enter")
  expect tab.is_focused(css(".loose-parts"))
  tab.press("ctrl+z")
  expect row_names(tab) == ["Forearm", "Right washer", "Left washer"]
}

test "a change lets go of a held face, and the row can change while the parts are moving" {
  tab = open_tab("/")
  press(tab, "Right cheek, outside")
  press(tab, "Tightest")
  wait(100ms)
  remove_part(tab, "Right washer")
  expect tab.count(css(".held")) == 0 and gap_label(tab) == "Gap 1.43"
  press(tab, "Loosest")
  wait(100ms)
  press(tab, "Undo")
  wait(1s)
  expect gap_label(tab) == "Gap 0.59" and tab.count(css(".board .part")) == 7
}
