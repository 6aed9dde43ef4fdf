// A field for a length shows all that's in it, as Chromium lays it out.
import test_tabs { BrowserTab, css }
import ./steps { open_on_screen, press }

with test_tabs

const size = "#dimension-size"
const over = "#dimension-over"
const under = "#dimension-under"

// Gives what the field holds, and fails if any of that is cut off.
fn shown_in(tab: BrowserTab, field: Str) -> Text {
  expect not tab.overflows_horizontally(css(field))
  tab.value(css(field))
}

fn limits_shown(tab: BrowserTab) -> List<Text> { [size, over, under].map(it => shown_in(tab, it)) }

test "a form shows the whole of its size and errors, on a phone too" {
  set_time_limit(2m)
  width = each(320, 360, 390, 412, 480, 1400)
  tab = open_on_screen("/", width, 640, has_touch: width < 1400)
  press(tab, "Change B")
  expect limits_shown(tab) == ["28.50", "0.15", "0.05"]
  tab.click("Cancel")

  press(tab, "Add a part between Left washer and Forearm")
  tab.type("Name", "Spacer")
  tab.type(css(size), "12.75")
  tab.click("3D print ±0.20")
  expect limits_shown(tab) == ["12.75", "0.20", "0.20"]
  tab.click("Add")
  expect steps.row_names(tab)[1] == "Spacer"
}

// Every field that asks for a number, so one that's added later is measured too.
const length_field = "input[inputmode=decimal]"

const common_widths: List<Int> = [320, 360, 390, 412, 480, 1400]
const many_widths = List.filled_by(30, i => 320 + 10 * i) + [768, 991, 992, 1400, 2560]

test "at any width, every length of eight characters shows whole, and every button can be reached" {
  set_time_limit(3m)
  tab = open_on_screen("/", 320, 640, has_touch: each(true, false))
  opener = each("Change B", "Add a part between Left washer and Forearm")

  // A unit's letters are wider than digits, so the last of these is the widest length.
  for (typed, widths) in [("9999.999", common_widths), ("000000mm", many_widths)] {
    for bound in ["Smallest", "Largest"] { steps.want(tab, bound, typed) }
    press(tab, opener)
    steps.fill_limits(tab, typed, typed, typed)
    expect tab.count(css(length_field)) == 5
    for width in widths {
      tab.resize(width, 640)
      expect not tab.overflows_horizontally(css("{length_field}, .input, dialog, html"))
      for box in tab.bounding_boxes(css("{length_field}, dialog button")) {
        expect 0.0 <= box.x and box.x + box.width <= F64(width)
      }
    }

    // Chromium refuses a click on something that it can't scroll to.
    tab.resize(320, 480)
    tab.click("Cancel")
  }
}
