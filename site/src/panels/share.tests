import codec
import test_tabs { css, open_tab }
import ../steps { copy_address, elbow_label, extremes, gap_label, notes, press, range, resize }

with test_tabs

// The address of an elbow whose hub is 28.00.
fn shared_address() -> Text {
  sender = open_tab("/", browser: "sender")
  resize(sender, "B", "28")
  copy_address(sender)
}

test "a link opens the sender's marks, and doesn't come back at a reload" {
  tab = open_tab(shared_address())
  expect gap_label(tab) == "Gap 0.31 to 1.09"
  resize(tab, "B", "28.2")
  tab.reload()
  expect gap_label(tab) == "Gap 0.11 to 0.89" and tab.count(css("dialog")) == 0
}

test "a link asks before it replaces someone's own marks" {
  address = shared_address()
  tab = open_tab("/")
  resize(tab, "B", "28.2")
  tab.visit(address)
  tab.click("Keep mine")
  expect gap_label(tab) == "Gap 0.11 to 0.89"
  tab.visit(address)
  tab.click("Replace")
  expect gap_label(tab) == "Gap 0.31 to 1.09"
  press(tab, "Undo")
  expect gap_label(tab) == "Gap 0.11 to 0.89"
}

test "it asks in a new tab too" {
  address = shared_address()
  resize(open_tab("/"), "B", "28.2")
  tab = open_tab(address)
  expect gap_label(tab) == "Gap 0.11 to 0.89"
  tab.click("Replace")
  expect gap_label(tab) == "Gap 0.31 to 1.09" and tab.address() == "/"
}

test "a damaged link says so, and changes nothing" {
  tab = open_tab(shared_address().first_bytes(200))
  expect tab.is_visible("That link is damaged, so its marks weren't opened.")
  expect gap_label(tab) == elbow_label
}

// Links that have been sent can't be updated, so this one is written out, and not made by the page.
test "a link in today's format keeps its faces, its limits and its range" {
  marks = `{"sample":"gripper","study":{"links":[`
    + `{"span":{"left":1,"right":2},"tie":"touch"},`
    + `{"span":{"left":1,"right":8},"tie":{"dimension":{"number":2,"name":"Slot",`
    + `"limits":{"size":26000,"over":100,"under":205}}}}],`
    + `"gap":{"span":{"left":2,"right":8},"wanted":{"least":25900,"most":27000}},"notes":"PLA"}}`
  tab = open_tab("/#marks={codec.base64_url(marks)}")
  expect gap_label(tab) == "Gap 25.795 to 26.10"
  expect tab.texts(css(".details .dimensions .named"))
    == ["C Slot Rail, left of slot to right of slot"]
  expect range(tab) == "25.90 to 27.00"
  expect tab.value(notes) == "PLA"
}

test "Undo brings back marks that a link replaced, after work on another joint in another tab" {
  address = shared_address()
  first = open_tab("/")
  resize(first, "B", "28.2")
  second = open_tab(address)
  second.click("Replace")
  first.click("Gripper")
  press(first, "Remove G")
  press(second, "Undo")
  expect gap_label(second) == "Gap 0.11 to 0.89"
}

// The address of a joint's example, with another size for B.
fn link_to(joint: Str, size: Str) -> Text {
  sender = open_tab("/", browser: "{joint} {size}")
  sender.click(joint)
  resize(sender, "B", size)
  copy_address(sender)
}

test "one Undo brings back my marks, after a link that I declined and one that changed nothing" {
  (first, second) = (link_to("Elbow", "28.21"), link_to("Elbow", "28.10"))
  tab = open_tab("/")
  resize(tab, "A", "41")
  tab.type(notes, "PETG")
  tab.visit(first)
  tab.click("Replace")
  expect extremes(tab) == ["0.10 mm", "0.59 mm", "0.88 mm"]
  tab.visit(second)
  tab.click("Keep mine")
  tab.visit(first)
  press(tab, "Undo")
  expect extremes(tab) == ["0.81 mm", "1.30 mm", "1.59 mm"] and tab.value(notes) == "PETG"
  expect (steps.size_of(tab, "A"), steps.size_of(tab, "B")) == ("41.00", "28.50")
}

test "each link that replaces my marks is a step, which outlasts a link to another joint" {
  links = [link_to("Elbow", "28.21"), link_to("Elbow", "28.10")]
  gripper = link_to("Gripper", "23.40")
  tab = open_tab("/")
  resize(tab, "A", "41")
  for link in links {
    tab.visit(link)
    tab.click("Replace")
  }

  expect extremes(tab) == ["0.21 mm", "0.70 mm", "0.99 mm"]
  tab.visit(gripper)
  expect steps.size_of(tab, "B") == "23.40"
  tab.click("Elbow")
  for figures in ["0.10 0.59 0.88", "0.81 1.30 1.59", "−0.19 0.30 0.59"] {
    press(tab, "Undo")
    expect extremes(tab).join(" ").replace(" mm", "") == figures
  }

  expect tab.is_disabled("Undo")
}
