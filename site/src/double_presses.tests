// A double click or tap is one press, whatever has come under the pointer by its second half.
import test_tabs { BrowserTab, css, open_tab, role, wait }
import ./steps { elbow_figures, extremes, move_to_chromium, press, row_names }

with test_tabs

fn press_twice(tab: BrowserTab, label: Str, by_touch: Bool) {
  target = role(:button, label)
  tab.hover(target)
  box = tab.bounding_box(target)
  if by_touch {
    // The finger comes down on the same spot of the screen, even if the page has scrolled.
    for _ in 0..2 {
      page = tab.bounding_box(css(".app"))
      tab.finger_down(
        css(".app"),
        box.x + box.width / 2.0 - page.x,
        box.y + box.height / 2.0 - page.y,
      )
      tab.finger_up()
    }
  } else {
    tab.double_click(target)
  }

  wait(1s)
}

test "a double click or tap removes one part, or moves it one place" {
  by_touch = each(false, true)
  tab = open_tab("/")
  press_twice(tab, "Remove Left washer from the row", by_touch)
  expect row_names(tab) == ["Forearm", "Right washer"]
  expect extremes(tab) == ["1.43 mm", "1.90 mm", "2.17 mm"]
  press(tab, "Undo")
  expect extremes(tab) == elbow_figures and tab.is_disabled("Undo")

  press_twice(tab, "Move Left washer right", by_touch)
  expect row_names(tab) == ["Forearm", "Left washer", "Right washer"]
}

test "two clicks on one spot, a second apart, remove two parts" {
  tab = open_tab("/")
  tab.hover(role(:button, "Remove Left washer from the row"))

  // The next part only slides under the pointer where there's layout.
  move_to_chromium(tab)
  for _ in 0..2 {
    tab.pointer_down()
    tab.pointer_up()
    wait(1s)
  }

  expect row_names(tab) == ["Right washer"]
  expect extremes(tab) == ["30.08 mm", "30.40 mm", "30.62 mm"]
}

// The shoulder's and gripper's buttons are tried on a phone, and the elbow's on a wide screen.
fn open_joint(joint: Str, browser: Str) -> BrowserTab {
  tab = open_tab("/", browser: browser)
  if joint != "Elbow" { tab.resize(360, 640) }
  tab.click(joint)
  tab
}

// What's shown, and what's saved.
fn state(tab: BrowserTab) -> (List<Text>, Text?) {
  (tab.texts(css("main, dialog")), tab.stored(:local, "studies"))
}

fn expect_one_press(once: BrowserTab, twice: BrowserTab, label: Str, by_touch: Bool) {
  if by_touch { once.tap(role(:button, label)) } else { once.click(role(:button, label)) }
  press_twice(twice, label, by_touch)
  expect state(twice) == state(once)
}

test "on every part's arrows and remove button, a double press does just what one press does" {
  set_time_limit(3m)
  (by_touch, joint) = (each(false, true), each("Elbow", "Shoulder", "Gripper"))
  (once, twice) = (open_joint(joint, "once"), open_joint(joint, "twice"))
  for name in row_names(once) {
    for label in ["Move {name} left", "Move {name} right", "Remove {name} from the row"] {
      expect_one_press(once, twice, label, by_touch)
      for tab in [once, twice] { tab.press("ctrl+z") }
    }
  }
}

test "so it does on an offer that the first press changes, and on one of several competing marks" {
  set_time_limit(2m)
  by_touch = each(false, true)
  (once, twice) = (open_joint("Elbow", "once"), open_joint("Elbow", "twice"))
  label = each("Make B 28.21 mm", "Remove H")
  for tab in [once, twice] {
    if label != "Remove H" {
      tab.type("Smallest gap wanted", "0.2")
      continue
    }

    for _ in 0..2 {
      press(tab, "Forearm, left face")
      press(tab, "Forearm, right face")
      tab.click(css("dialog .primary"))
    }
  }

  expect_one_press(once, twice, label, by_touch)
}

test "after one click or a double one, the keyboard goes on from the same button" {
  (is_double, (label, left)) = (
    each(false, true),
    each(
      ("Move Left washer right", "Forearm, Right washer, Left washer"),
      ("Remove Left washer from the row", "Right washer"),
    ),
  )
  tab = open_tab("/")
  if is_double { press_twice(tab, label, false) } else { press(tab, label) }
  tab.press("enter")
  expect row_names(tab).join(", ") == left
}
