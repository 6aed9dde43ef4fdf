// Two tabs share what's saved. Neither may undo the other's work, or lose its own for no reason.
import random
import test_tabs { BrowserTab, css, open_tab, role }
import ./history { Past }
import ./samples/samples { Sample }
import ./steps { notes, press }

with test_tabs

test "a tab can undo and redo its work on a joint until another changes that same joint" {
  set_time_limit(2m)
  var rng = random.new(each(0..3))
  tabs = [open_tab("/"), open_tab("/")]

  // Each joint's notes after each step that can be undone or redone, and the tab that took those.
  var pasts = Sample.all.map(_ => Past<Text> { versions: [""] })
  var authors = List.filled<Int?>(Sample.all.size, none)
  for turn in 0..30 {
    (who, joint) = (rng.below(2), Sample.all[rng.below(3)])
    tab = tabs[who]
    edit past = pasts[Int(joint)]
    tab.click(joint.label)

    is_author = authors[Int(joint)] == who
    (can_undo, can_redo) = (is_author and past.can_undo(), is_author and past.can_redo())
    expect tab.is_enabled(role(:button, "Undo")) == can_undo
    expect tab.is_enabled(role(:button, "Redo")) == can_redo

    if can_redo and rng.below(2) == 0 {
      press(tab, "Redo")
      past.redo()
    } else if can_undo and rng.below(3) > 0 {
      press(tab, "Undo")
      past.undo()
    } else {
      write(tab, "{turn}")
      if not is_author { past = Past { versions: [past.now()] } }
      past.change_to("{turn}")
      authors[Int(joint)] = who
    }

    expect tab.value(notes) == past.now()
  }
}

// Visiting another joint ends the run of typing, so that the next is a step of its own.
fn write(tab: BrowserTab, text: Str) {
  tab.type(notes, text)
  [shown] = tab.texts(css("[role=tab][aria-selected=true]")) else panic("one joint is open")
  tab.click(if shown == "Elbow" { "Gripper" } else { "Elbow" })
  tab.click(shown)
}

test "a form or a held face is dropped just when another tab changes its joint" {
  (mine, theirs) = (each(Sample.elbow, :shoulder), each(Sample.elbow, :shoulder, :gripper))
  (control, half_done) =
    each(("[aria-label='Change B']", "dialog"), (":nth-child(1 of .face) > .pressable", ".held"))
  (tab, other) = (open_tab("/"), open_tab("/"))
  tab.click(mine.label)
  tab.click(css(control))
  expect tab.count(css(half_done)) == 1
  other.click(theirs.label)
  other.type(notes, "PLA")
  expect tab.count(css(half_done)) == Int(mine != theirs)
}

test "a change that's only noticed while saving takes away Undo for its own joint alone" {
  elsewhere = open_tab("/", browser: "elsewhere")
  elsewhere.click("Gripper")
  elsewhere.type(notes, "theirs")

  tab = open_tab("/")
  tab.click("Gripper")
  tab.type(notes, "mine")
  tab.click("Elbow")
  tab.store(:local, "studies", elsewhere.stored(:local, "studies"), is_heard: false)
  tab.type(notes, "PLA")
  expect tab.is_enabled(role(:button, "Undo"))
  tab.click("Gripper")
  expect tab.value(notes) == "theirs" and tab.is_disabled(role(:button, "Undo"))
}
