// A double click or tap is one press, whatever has come under the pointer by its second half.
import test_tabs { BrowserTab, css, open_tab, role, wait }
import ./steps { extremes, press, row_names }

with test_tabs

// A spot on the screen, measured from the corner of the page as it's scrolled now.
fn on_page(tab: BrowserTab, target: Str) -> (F64, F64) {
  tab.hover(target)
  (page, box) = (tab.bounding_box(css(".app")), tab.bounding_box(target))
  (box.x + box.width / 2.0 - page.x, box.y + box.height / 2.0 - page.y)
}

fn press_twice(tab: BrowserTab, label: Str, by_touch: Bool) {
  target = role(:button, label)
  (x, y) = on_page(tab, target)
  if by_touch {
    for _ in 0..2 {
      tab.finger_down(css(".app"), x, y)
      tab.finger_up()
    }
  } else {
    tab.double_click(target)
  }

  wait(1s)
}

test "a double click or tap removes one part, or moves it one place" {
  by_touch = each(false, true)
  tab = open_tab("/")
  press_twice(tab, "Remove Left washer from the row", by_touch)
  expect row_names(tab) == ["Forearm", "Right washer"]
  expect extremes(tab) == ["1.43 mm", "1.90 mm", "2.17 mm"]
  press(tab, "Undo")
  expect extremes(tab) == ["−0.19 mm", "0.30 mm", "0.59 mm"] and tab.is_disabled("Undo")

  press_twice(tab, "Move Left washer right", by_touch)
  expect row_names(tab) == ["Forearm", "Left washer", "Right washer"]
}

test "two clicks on one spot, a second apart, remove two parts" {
  tab = open_tab("/")
  tab.hover(role(:button, "Remove Left washer from the row"))
  expect tab.bounding_box(css(".app")).width > 0.0
  for _ in 0..2 {
    tab.pointer_down()
    tab.pointer_up()
    wait(1s)
  }

  expect row_names(tab) == ["Right washer"]
  expect extremes(tab) == ["30.08 mm", "30.40 mm", "30.62 mm"]
}
