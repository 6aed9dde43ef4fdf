// Rows that come from storage or from a link. They're written out, since those that people already
// have can't be updated.
import codec
import test_tabs { BrowserTab, css, open_tab }
import ./steps { elbow_label, extremes, gap_label, press }

with test_tabs

const damaged_link = "That link is damaged, so its marks weren't opened."

const unreadable =
  "Your saved marks couldn't be read, so the joints have gone back to their examples."

fn open_linked(sample: Str, study: Str) -> BrowserTab {
  open_tab("/#marks={codec.base64_url(`{"sample":"` + sample + `","study":` + study + `}`)}")
}

fn open_saved(sample: Str, study: Str) -> BrowserTab {
  tab = open_tab("/")
  tab.store(:local, "studies", `{"studies":[["` + sample + `",` + study + `]]}`, is_heard: false)
  tab.reload()
  tab
}

fn part(name: Str, origin: Str = `{"added":200}`) -> Text {
  `{"name":"` + name + `","is_printed":false,"origin":` + origin + `}`
}

fn row(parts: [Text], clearance: Int) -> Text {
  `"row":{"parts":[` + parts.join(",") + `],"clearance":` + "{clearance}}"
}

fn drawn_names(tab: BrowserTab) -> List<Text> { tab.texts(css(".board .part-name"))[4..] }

fn shims(count: Size) -> List<Text> { List.filled_by(count, i => part("Shim {i}")) }

test "a row opens with the marks that are on it, and outlasts clearing them" {
  study = "\{{row([part("Shim"), part("Arm", `{"sample":1}`)], 2)},"
    + `"links":[{"span":{"left":4,"right":5},"tie":{"dimension":{"number":0,"name":"Shim",`
    + `"limits":{"size":200,"over":20,"under":20}}}}],"gap":{"span":{"left":4,"right":5}}}`
  tab = if each(true, false) { open_linked("elbow", study) } else { open_saved("elbow", study) }
  expect drawn_names(tab) == ["Shim", "Arm"] and gap_label(tab) == "Gap 0.18 to 0.22"
  expect tab.texts(css(".details .named small")) == ["Shim, left face to right face"]

  press(tab, "Tightest")
  tab.click("Start over")
  tab.click("Clear all marks")
  expect drawn_names(tab) == ["Shim", "Arm"] and tab.is_visible("Which gap matters?")
  tab.click("Start over")
  tab.click("Restore the example")
  expect drawn_names(tab) == ["Washer", "Washer", "Pin"]
}

test "a row that couldn't have been made is damaged" {
  fields = each(
    row(shims(9), 9),
    row([], 0),
    row([part("Shim"), part("sHIM")], 2),
    row([part("pin")], 1),
    row([part("")], 1),
    row([part(" Shim")], 1),
    row([part(`Sh\nim`)], 1),
    row([part("x".repeat(21))], 1),
    row([part("Shim", `{"added":0}`)], 1),
    row([part("Shim", `{"sample":3}`)], 1),
    row([part("One", `{"sample":1}`), part("Two", `{"sample":1}`)], 2),
    row(shims(2), 3),
    row(shims(2), 1),
    row(shims(1), 1) + `,"gap":{"span":{"left":0,"right":13}}`,
  )

  study = "\{{fields}}"
  is_linked = each(true, false)
  tab = if is_linked { open_linked("elbow", study) } else { open_saved("elbow", study) }
  expect tab.is_visible(if is_linked { damaged_link } else { unreadable })
  expect gap_label(tab) == elbow_label
}

test "a full row isn't damaged, and nor is a gripper's clearance at any place" {
  tab = open_linked("gripper", "\{{row(shims(8), each(0, 3, 8))}}")
  expect tab.count(css(".board .part")) == 9 and not tab.is_visible(damaged_link)
}

// The elbow with B at 28.21, as the page wrote it before a row could be changed.
const before_rows = `{"links":[`
  + `{"span":{"left":1,"right":2},"tie":"touch"},`
  + `{"span":{"left":11,"right":12},"tie":"touch"},`
  + `{"span":{"left":3,"right":4},"tie":"touch"},`
  + `{"span":{"left":5,"right":6},"tie":"touch"},`
  + `{"span":{"left":7,"right":8},"tie":"touch"},`
  + `{"span":{"left":2,"right":11},"tie":{"dimension":{"number":0,"name":"Upper arm width",`
  + `"limits":{"size":40000,"over":100,"under":200}}}},`
  + `{"span":{"left":6,"right":7},"tie":{"dimension":{"number":1,"name":"Forearm hub",`
  + `"limits":{"size":28210,"over":150,"under":50}}}},`
  + `{"span":{"left":1,"right":3},"tie":{"dimension":{"number":2,"name":"Left boss",`
  + `"limits":{"size":4000,"over":50,"under":50}}}},`
  + `{"span":{"left":10,"right":12},"tie":{"dimension":{"number":3,"name":"Right boss",`
  + `"limits":{"size":4000,"over":50,"under":50}}}},`
  + `{"span":{"left":4,"right":5},"tie":{"dimension":{"number":4,"name":"Left washer",`
  + `"limits":{"size":1600,"over":20,"under":20}}}},`
  + `{"span":{"left":8,"right":9},"tie":{"dimension":{"number":5,"name":"Right washer",`
  + `"limits":{"size":1600,"over":20,"under":20}}}},`
  + `{"span":{"left":0,"right":1},"tie":{"dimension":{"number":6,"name":"Cheek thickness",`
  + `"limits":{"size":8000,"over":300,"under":300}}}}],`
  + `"gap":{"span":{"left":9,"right":10},"wanted":{"least":100,"most":1000}},"notes":""}`

test "marks from before rows could be changed open on the sample's parts" {
  tab = if each(true, false) {
    open_linked("elbow", before_rows)
  } else {
    open_saved("elbow", before_rows)
  }

  expect extremes(tab) == ["0.10 mm", "0.59 mm", "0.88 mm"]
  expect tab.count(css(".board .part")) == 7
}

test "a new dimension starts blank if the row's widths give it no size" {
  parts = [part("Shim"), part("Block", `{"added":10000000}`)]
  tab = open_linked("elbow", "\{{row(parts, 2)}}")
  tab.click("Add dimension")
  (one, other, size) = each(
    ("Shim, left face", "Shim, right face", "0.20"),
    ("Shim, left face", "Block, right face", ""),
    ("Block, right face", "Right cheek, boss", ""),
  )

  press(tab, one)
  press(tab, other)
  expect tab.value(css("#dimension-size")) == size
}
