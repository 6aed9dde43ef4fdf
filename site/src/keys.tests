// Wherever the focus is, the keys for undo and redo are compared with a plain record of the
// changes.
import random
import test_tabs { BrowserTab, css, open_tab, role }
import ./history { Past }
import ./model { mm }
import ./steps { notes, press, size_of }

with test_tabs

const fields = ["Smallest gap wanted", "Largest gap wanted"]

data Version { notes: Text = "", hub: Int = 28_500, range: List<Int> = [100, 1000] }

fn check(tab: BrowserTab, past: Past<Version>) {
  now = past.now()
  expect tab.value(notes) == now.notes and size_of(tab, "B") == mm(now.hub)
  expect fields.map(field => tab.value(field)) == now.range.map(it => mm(it))
  expect tab.is_enabled(role(:button, "Undo")) == past.can_undo()
  expect tab.is_enabled(role(:button, "Redo")) == past.can_redo()
}

// The largest is always over 1, and the smallest is always under.
fn enter_range(tab: BrowserTab, edit past: Past<Version>, end: Int, tenths: Int) {
  tab.type(fields[end], "{end}.{tenths}")
  tab.press("enter")
  var changed = past.now()
  changed.range[end] = 1000 * end + 100 * tenths
  past.change_to(changed)
}

fn change_hub(tab: BrowserTab, edit past: Past<Version>, size: Int) {
  steps.resize(tab, "B", mm(size))
  past.change_to(Version { ..past.now(), hub: size })
}

test "the keys take changes back latest first, and skip none, wherever they're pressed" {
  set_time_limit(3m)
  var rng = random.new(each(0..4))
  tab = open_tab("/")
  var past = Past { versions: [Version {}] }
  for turn in 0..40 {
    end = rng.below(2)
    match rng.below(10) {
      // Another change follows, which ends the run of typing and leaves nothing for the notes'
      // keys.
      0 | 1 => {
        tab.type(notes, "{turn}")
        past.change_to(Version { ..past.now(), notes: "{turn}" })
        if rng.below(2) == 0 {
          change_hub(tab, edit past, 28_000 + turn)
        } else {
          enter_range(tab, edit past, end, (past.now().range[end] / 100 + 1) % 10)
        }
      }
      2 => enter_range(tab, edit past, end, rng.below(3))
      3 => {
        tab.type(fields[end], ["0.7", "0.2x", "", "5"][rng.below(4)])
        tab.press("ctrl+z")
      }
      4 => {
        tab.type(fields[end], "0.2x")
        tab.press("enter")
        tab.press_in(fields[rng.below(2)], "ctrl+z")
      }
      5 | 6 => {
        tab.press_in([fields[end], fields[end], "Print"][rng.below(3)], "ctrl+z")
        past.undo()
      }
      7 => {
        if rng.below(2) == 0 { tab.type(fields[end], "0.7") }
        tab.press_in(fields[end], ["ctrl+shift+z", "ctrl+y"][rng.below(2)])
        past.redo()
      }
      8 => for key in ["ctrl+z", "ctrl+z", "ctrl+shift+z"] {
        tab.press_in(notes, key)
        check(tab, past)
      }
      else => {
        press(tab, "Change B")
        for _ in 0..2 { tab.press("ctrl+z") }
        tab.click("Cancel")
      }
    }

    check(tab, past)
  }
}

test "in the notes, the keys cover the typing since the last other change, and stop there" {
  tab = open_tab("/")
  tab.type(notes, "PETG")
  if each(true, false) {
    steps.resize(tab, "B", "28.21")
  } else {
    steps.want(tab, "Smallest", "0.2")
  }

  answer = tab.texts(css(".answer"))
  tab.focus(notes)
  tab.press("x")
  expect tab.value(notes) == "PETGx"
  for _ in 0..3 {
    tab.press("ctrl+z")
    expect tab.value(notes) == "PETG" and tab.is_focused(notes)
  }

  tab.press("ctrl+shift+z")
  expect tab.value(notes) == "PETGx" and tab.texts(css(".answer")) == answer
}

test "notes that are erased by mistake come back with Ctrl+Z" {
  tab = open_tab("/")
  tab.type(notes, "PETG")
  for key in ["ctrl+a", "backspace"] { tab.press(key) }
  expect tab.value(notes) == ""
  tab.press("ctrl+z")
  expect tab.value(notes) == "PETG"
}
