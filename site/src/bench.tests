import test_tabs { css, open_tab }
import ./steps { elbow_label, gap_label, notes, press, resize }

with test_tabs

test "marks and the open joint outlast a reload" {
  tab = open_tab("/")
  resize(tab, "B", "28")
  tab.click("Gripper")
  tab.reload()
  expect gap_label(tab) == "Gap: two chains"
  tab.click("Elbow")
  expect gap_label(tab) == "Gap 0.31 to 1.09"
}

test "each joint has its own history, and saving no change isn't a step" {
  tab = open_tab("/")
  resize(tab, "B", "28.5")
  expect tab.is_disabled("Undo")
  resize(tab, "B", "28")
  tab.click("Shoulder")
  expect tab.is_disabled("Undo")
  tab.click("Elbow")
  tab.press("ctrl+z")
  expect gap_label(tab) == elbow_label and tab.is_disabled("Undo")
  press(tab, "Redo")
  expect gap_label(tab) == "Gap 0.31 to 1.09" and tab.is_disabled("Redo")
}

test "starting over can be undone" {
  tab = open_tab("/")
  resize(tab, "B", "28")
  tab.click("Start over")
  tab.click("Clear all marks")
  expect tab.count(css(".board .label, .board .touch")) == 0
  tab.click("Start over")
  tab.click("Restore the example")
  expect gap_label(tab) == elbow_label
  press(tab, "Undo")
  press(tab, "Undo")
  expect gap_label(tab) == "Gap 0.31 to 1.09"
}

test "clearing the marks keeps the notes, and restoring the example doesn't" {
  tab = open_tab("/")
  tab.type(notes, "PETG, 0.2 layers")
  tab.click("Start over")
  tab.click("Clear all marks")
  expect tab.count(css(".board .label, .board .touch")) == 0
  expect tab.is_visible("Which gap matters?") and tab.value(notes) == "PETG, 0.2 layers"
  press(tab, "Undo")
  expect gap_label(tab) == elbow_label and tab.value(notes) == "PETG, 0.2 layers"
  press(tab, "Redo")
  tab.reload()
  expect tab.is_visible("Which gap matters?") and tab.value(notes) == "PETG, 0.2 layers"
  tab.click("Start over")
  tab.click("Restore the example")
  expect gap_label(tab) == elbow_label and tab.value(notes) == ""
}

test "one tab can't undo or save over what another has done" {
  first = open_tab("/")
  second = open_tab("/")
  resize(first, "B", "28")
  press(first, "Change B, Forearm hub")
  resize(second, "B", "28.2")
  expect gap_label(first) == "Gap 0.11 to 0.89"
  expect first.is_disabled("Undo") and first.count(css("dialog")) == 0
  second.click("Gripper")
  expect gap_label(first) == "Gap 0.11 to 0.89"
}

test "saved marks that don't suit the drawing are set aside" {
  damaged = `{"studies":[["elbow",{"links":[{"span":{"left":0,"right":99},"tie":"touch"}]}]]}`
  tab = open_tab("/")
  tab.store(:local, "studies", damaged)
  tab.reload()
  expect gap_label(tab) == elbow_label
  resize(tab, "B", "28")
  expect tab.stored(:local, "studies.unread") == damaged
}

test "the page goes on working when the browser won't save" {
  tab = open_tab("/")
  tab.set_storage_full(true)
  resize(tab, "B", "28")
  expect gap_label(tab) == "Gap 0.31 to 1.09"
}

test "a run of typing in the notes is kept, and undone as one step" {
  tab = open_tab("/")
  resize(tab, "B", "28")
  tab.type(notes, "PETG")
  tab.type(notes, "PETG, please")
  press(tab, "Undo")
  expect tab.value(notes) == "" and gap_label(tab) == "Gap 0.31 to 1.09"
  press(tab, "Redo")
  tab.reload()
  expect tab.value(notes) == "PETG, please"
}

test "a run of typing goes on after another tool is chosen, and ends when another joint is opened" {
  tab = open_tab("/")
  tab.type(notes, "PETG")
  tab.click("Pick the gap")
  tab.type(notes, "PETG, blue")
  for joint in ["Gripper", "Elbow"] { tab.click(joint) }
  tab.type(notes, "PETG, blue, two")
  press(tab, "Undo")
  expect tab.value(notes) == "PETG, blue"
  press(tab, "Undo")
  expect tab.value(notes) == ""
}
