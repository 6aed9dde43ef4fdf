// A field for a length shows all that's in it, as Chromium lays it out.
import test_tabs { BrowserTab, css }
import ./steps { press }

with test_tabs

const size = "#dimension-size"
const over = "#dimension-over"
const under = "#dimension-under"

fn open_at(width: Int, has_touch: Bool) -> BrowserTab {
  tab = test_tabs.open_blank_tab()
  if has_touch { tab.add_touch_screen() }
  tab.resize(width, 640)
  tab.visit("/")
  tab
}

// Gives what the field holds, and fails if any of that is cut off.
fn shown_in(tab: BrowserTab, field: Str) -> Text {
  expect not tab.overflows_horizontally(css(field))
  tab.value(css(field))
}

fn limits_shown(tab: BrowserTab) -> List<Text> { [size, over, under].map(it => shown_in(tab, it)) }

test "a form shows the whole of its size and errors, on a phone too" {
  set_time_limit(2m)
  width = each(320, 360, 390, 412, 480, 1400)
  tab = open_at(width, width < 1400)
  press(tab, "Change B")
  expect limits_shown(tab) == ["28.50", "0.15", "0.05"]
  tab.click("Cancel")

  press(tab, "Add a part between Left washer and Forearm")
  tab.type("Name", "Spacer")
  tab.type(css(size), "12.75")
  tab.click("3D print ±0.20")
  expect limits_shown(tab) == ["12.75", "0.20", "0.20"]
  tab.click("Add")
  expect steps.row_names(tab)[1] == "Spacer"
}
