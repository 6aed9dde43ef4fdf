import test_tabs { BrowserTab, open_tab }
import ../steps { notes, press }

with test_tabs

test "redoing in one joint's notes doesn't bring in another's" {
  tab = open_tab("/")
  tab.type(notes, "PETG")
  tab.press("ctrl+z")
  tab.click("Gripper")
  tab.press_in(notes, "ctrl+shift+z")
  expect tab.value(notes) == ""
}

type Replacement = other_joint | undo_button | start_over | link | other_tab

fn replace_notes(tab: BrowserTab, way: Replacement) {
  match way {
    :other_joint => tab.click("Gripper")
    :undo_button => press(tab, "Undo")
    :start_over => {
      tab.click("Start over")
      tab.click("Restore the example")
    }
    :link => {
      sender = open_tab("/", browser: "sender")
      sender.type(notes, "ABS")
      tab.visit(steps.copy_address(sender))
      tab.click("Replace")
    }
    :other_tab => open_tab("/").type(notes, "ABS")
  }
}

test "however the notes are replaced, the field's own undo covers only what's typed afterward" {
  set_time_limit(2m)
  way = each(Replacement.other_joint, :undo_button, :start_over, :link, :other_tab)
  tab = open_tab("/")

  // This leaves the field with something to undo, and something to redo.
  tab.type(notes, "PETG")
  tab.press("home")
  tab.press("x")
  tab.press("ctrl+z")
  expect tab.value(notes) == "PETG"

  replace_notes(tab, way)
  replaced = tab.value(notes)
  expect replaced != "PETG"
  for key in ["ctrl+shift+z", "ctrl+z", "ctrl+z", "ctrl+shift+z", "ctrl+shift+z"] {
    tab.press_in(notes, key)
    expect tab.value(notes) == replaced
  }

  tab.type(notes, "TPU")
  tab.press("ctrl+z")
  expect tab.value(notes) != "TPU" and tab.is_focused(notes)
  tab.press("ctrl+shift+z")
  tab.reload()
  expect tab.value(notes) == "TPU"
}
