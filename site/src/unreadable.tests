// What the page says when the marks that it saved can't be read.
import test_tabs { BrowserTab, css, open_tab, wait }
import ./steps { copy_address, elbow_label, gap_label, notes, press, resize }

with test_tabs

const notice = "Your saved marks couldn't be read, so the joints have gone back to their examples."
const with_hub_cut = "Gap 0.10 to 0.88"

// Makes a change, and gives the saved text with its end cut off.
fn damaged_save(tab: BrowserTab) -> Text {
  resize(tab, "B", "28")
  saved = tab.stored(:local, "studies") else panic("the change was saved")
  saved[..saved.size - 5]
}

fn open_damaged() -> BrowserTab {
  tab = open_tab("/")
  tab.store(:local, "studies", damaged_save(tab), is_heard: false)
  tab.reload()
  tab
}

test "the notice lasts for the visit, and the damaged text is kept" {
  tab = open_damaged()
  damaged = tab.stored(:local, "studies")
  expect gap_label(tab) == elbow_label and tab.is_visible(notice)
  resize(tab, "B", "28.21")
  tab.click("Gripper")
  tab.click("Elbow")
  tab.press("escape")
  wait(1h)
  expect tab.is_visible(notice)

  tab.reload()
  expect gap_label(tab) == with_hub_cut and not tab.is_visible(notice)
  expect tab.stored(:local, "studies.unread") == damaged
}

test "a notice that's dismissed stays away" {
  tab = open_damaged()
  press(tab, "Dismiss")
  resize(tab, "B", "28.21")
  wait(1s)
  expect not tab.is_visible(notice)
}

test "there's no notice on a first visit, or when only the choice of joint is unreadable" {
  tab = open_tab("/")
  expect not tab.is_visible(notice)
  resize(tab, "B", "28.21")
  tab.store(:local, "last-opened", "elb")
  tab.reload()
  expect gap_label(tab) == with_hub_cut and not tab.is_visible(notice)
}

test "the notice shows for any text that can't be used" {
  off_the_drawing =
    `{"studies":[["elbow",{"links":[{"span":{"left":0,"right":99},"tie":"touch"}]}]]}`
  tab = open_tab("/")
  tab.store(:local, "studies", each("", "null", off_the_drawing), is_heard: false)
  tab.reload()
  expect tab.is_visible(notice)
}

test "a link that saves over the damaged text as the page opens doesn't hide the notice" {
  sender = open_tab("/", browser: "sender")
  resize(sender, "B", "28.21")
  first = open_tab("/")
  first.store(:local, "studies", damaged_save(first))
  first.close()
  tab = open_tab(copy_address(sender))
  expect gap_label(tab) == with_hub_cut and tab.is_visible(notice)
}

test "a tab that still has its marks when the text goes bad keeps them, with no notice" {
  tab = open_tab("/")
  damaged = damaged_save(tab)
  tab.store(:local, "studies", damaged, is_heard: each(true, false))
  expect gap_label(tab) == "Gap 0.31 to 1.09"
  tab.click("Gripper")
  tab.type(notes, "PLA")
  tab.click("Elbow")
  expect gap_label(tab) == "Gap 0.31 to 1.09" and not tab.is_visible(notice)
  tab.reload()
  expect gap_label(tab) == "Gap 0.31 to 1.09" and not tab.is_visible(notice)
}

test "the notice is in view without scrolling" {
  (width, height) = each((1280, 720), (360, 640))
  tab = open_damaged()
  tab.resize(width, height)
  wait(1s)
  box = tab.bounding_box(css(".toast", showing: notice))
  expect box.x >= 0.0 and box.x + box.width <= F64(width)
  expect box.y >= 0.0 and box.y + box.height <= F64(height)
}

test "the notice isn't printed, even with a form open" {
  tab = open_damaged()
  if each(false, true) { press(tab, "Change B") }
  expect tab.is_visible(notice)
  tab.set_printing(true)
  expect not tab.is_visible(notice)
}
