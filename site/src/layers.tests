// Offers in whole layers, as the page shows them.
import test_tabs { BrowserTab, css, open_tab, role }
import ./model { mm }
import ./samples/samples { Sample }
import ./session
import ./steps {
  add_part, copy_address, elbow_figures, extremes, heading, offers, open_phone, pick_gap, press,
  remove_dimension, remove_part, resize, sentences, want,
}
import ./written { about_binding, about_distance, about_layers, expect_screen, some_offers }

with test_tabs

const exact_offers: List<Text> = ["A 40.29", "B 28.21", "C 3.71"]
const in_tenths: List<Text> = ["A 40.30", "B 28.20", "C 3.70"]

fn choose(tab: BrowserTab, height: Str) { tab.type("Layer height", height) }
fn layers(tab: BrowserTab) -> List<Text> { tab.texts(css(".offer .layers")) }

test "the elbow's offers come in whole layers, and taking one is a step for Undo" {
  tab = open_tab("/")
  expect tab.texts(css(".advice option"))
    == ["Any size", "0.10 mm", "0.15 mm", "0.20 mm", "0.30 mm"]
  expect tab.value("Layer height") == "any_size" and offers(tab) == exact_offers
  choose(tab, "0.10 mm")
  expect offers(tab) == in_tenths and layers(tab) == ["403 layers", "282 layers", "37 layers"]
  expect heading(tab) == "Open the gap by 0.29 mm" and sentences(tab) == [some_offers]
  expect extremes(tab) == elbow_figures and tab.is_disabled(role(:button, "Undo"))

  press(tab, "Make B 28.20 mm, 282 layers")
  expect tab.has_text(css(".board .label", showing: "28.20"), "28.20 +0.15/−0.05")
  expect extremes(tab) == ["0.11 mm", "0.60 mm", "0.89 mm"]

  press(tab, "Undo")
  expect tab.has_text(css(".board .label", showing: "28.50"), "28.50 +0.15/−0.05")
  expect tab.value("Layer height") == "microns_100" and tab.is_disabled(role(:button, "Undo"))
  choose(tab, "Any size")
  expect offers(tab) == exact_offers and layers(tab) == []
}

test "it's the new size that's in whole layers, and not the change" {
  tab = open_tab("/")
  resize(tab, "B", "28.40")
  expect offers(tab) == ["A 40.19", "B 28.21", "C 3.81"]
  choose(tab, "0.20 mm")
  expect offers(tab) == ["A 40.20", "B 28.20", "C 3.80"]
  expect layers(tab) == ["201 layers", "141 layers", "19 layers"]
  press(tab, "Make C 3.80 mm, 19 layers")
  expect extremes(tab) == ["0.11 mm", "0.60 mm", "0.89 mm"]
}

fn open_gripper_with_offers(tab: BrowserTab) {
  tab.click("Gripper")
  remove_dimension(tab, "E")
  want(tab, "Smallest", "0.20")
}

test "the gripper's gap is opened or closed in whole layers" {
  tab = open_tab("/")
  open_gripper_with_offers(tab)
  expect offers(tab) == ["A 26.06", "B 23.44"]
  choose(tab, "0.15 mm")
  expect offers(tab) == ["A 26.10", "B 23.40"] and layers(tab) == ["174 layers", "156 layers"]
  choose(tab, "0.30 mm")
  expect offers(tab) == ["A 26.10", "B 23.40"] and layers(tab) == ["87 layers", "78 layers"]
  choose(tab, "0.10 mm")
  want(tab, "Smallest", "0.00")
  want(tab, "Largest", "0.70")
  expect heading(tab) == "Close the gap by 0.06 mm" and offers(tab) == ["A 25.90", "B 23.60"]
}

test "a tie goes to the size that's further from the present one" {
  tab = open_tab("/")
  remove_part(tab, "Right washer")
  add_part(tab, "Forearm and Right cheek, boss", "Spacer", "Printed", "1.30", "0.08")
  want(tab, "Largest", "1.20")
  expect offers(tab) == ["A 40.05", "B 28.45", "F 1.25"]
  choose(tab, "0.10 mm")
  expect offers(tab) == ["A 40.10", "B 28.40", "F 1.20"]
  press(tab, "Make F 1.20 mm, 12 layers")
  expect extremes(tab) == ["0.15 mm", "0.70 mm", "1.05 mm"]
}

test "a size that's already whole stays, and one that's typed isn't rounded" {
  tab = open_tab("/")
  want(tab, "Smallest", "0.11")
  expect offers(tab) == in_tenths
  choose(tab, "0.10 mm")
  expect offers(tab) == in_tenths
  resize(tab, "B", "28.123")
  expect tab.has_text(css(".board .label", showing: "28.123"), "28.123 +0.15/−0.05")
  expect extremes(tab) == ["0.187 mm", "0.677 mm", "0.967 mm"] and tab.is_visible("It fits")
}

test "a nearer size that would leave the gap too tight isn't offered" {
  tab = open_tab("/")
  choose(tab, "0.15 mm")

  // C at 3.75 is nearer to 3.71, and would give 0.06 at the tightest.
  expect offers(tab) == ["A 40.35", "B 28.20", "C 3.60"]
  press(tab, "Make C 3.60 mm, 24 layers")
  expect extremes(tab) == ["0.21 mm", "0.70 mm", "0.99 mm"] and tab.is_visible("It fits")
}

test "a reprint that no whole number of layers would suit is left out, and the page says so" {
  tab = open_tab("/")
  choose(tab, "0.30 mm")

  // A at 40.20 is too tight, and at 40.50 too loose. That makes room for D.
  expect offers(tab) == ["B 28.20", "C 3.60", "D 3.60"]
  expect sentences(tab) == [some_offers, about_layers("0.30 mm")]

  // B at 28.20 gives 0.89 at the loosest.
  want(tab, "Largest", "0.89")
  expect offers(tab) == ["B 28.20"]
  want(tab, "Largest", "0.889")
  expect offers(tab) == [] and sentences(tab) == [about_layers("0.30 mm")]
  choose(tab, "Any size")
  expect offers(tab) == exact_offers and sentences(tab) == [some_offers]
}

test "a reprint that would bind only once it's in whole layers is left out" {
  tab = open_tab("/")
  resize(tab, "B", "28.21")
  pick_gap(tab, "Left cheek, boss", "Right cheek, boss")
  want(tab, "Largest", "32.10")
  expect offers(tab) == ["A 39.90", "C 4.10", "D 4.10"]

  // The elbow has 0.10 to spare, and C or D at 4.20 would take 0.20.
  choose(tab, "0.15 mm")
  expect offers(tab) == ["A 39.90"]
  expect sentences(tab) == [some_offers, about_distance, about_binding]
}

test "one layer is written in the singular" {
  tab = open_tab("/")
  resize(tab, "B", "31.60")
  choose(tab, "0.30 mm")
  want(tab, "Largest", "")
  expect offers(tab)[2] == "C 0.60" and layers(tab)[2] == "2 layers"
  resize(tab, "B", "31.70")
  expect offers(tab)[2] == "C 0.30" and layers(tab)[2] == "1 layer"
}

test "choosing a height changes the offers, and no mark, figure or verdict" {
  set_time_limit(2m)
  var at = session.with_one_chain(each(Sample.elbow, :shoulder, :gripper))
  totals = model.totals(at.joint.terms())
  at.want(1_230, 1_230 + totals[2] - totals[0] + 120)
  saved = at.tab.stored(:local, "studies")
  for layer in [100, 150, 200, 300] {
    choose(at.tab, "{mm(layer)} mm")
    expect_screen(at.tab, at.joint, layer: layer)
    expect at.tab.stored(:local, "studies") == saved
  }

  at.undo()
  expect_screen(at.tab, at.joint, layer: 300)
}

test "choosing a height leaves a step that can be redone" {
  tab = open_tab("/")
  press(tab, "Make B 28.21 mm")
  press(tab, "Undo")
  choose(tab, "0.10 mm")
  press(tab, "Redo")
  expect extremes(tab) == ["0.10 mm", "0.59 mm", "0.88 mm"]
}

test "the height outlasts a reload and starting over, and serves every joint" {
  tab = open_tab("/")
  choose(tab, "0.10 mm")
  tab.reload()
  expect tab.value("Layer height") == "microns_100" and offers(tab) == in_tenths
  for way in ["Clear all marks", "Restore the example"] {
    tab.click("Start over")
    tab.click(way)
  }

  expect tab.value("Layer height") == "microns_100" and offers(tab) == in_tenths
  open_gripper_with_offers(tab)
  expect tab.value("Layer height") == "microns_100" and offers(tab) == ["A 26.10", "B 23.40"]
}

test "a link neither carries the height nor changes it" {
  sender = open_tab("/", browser: "sender")
  address = copy_address(sender)
  choose(sender, "0.10 mm")
  expect copy_address(sender) == address

  tab = open_tab(address)
  expect tab.value("Layer height") == "any_size" and offers(tab) == exact_offers
  choose(tab, "0.15 mm")
  resize(sender, "B", "28.40")
  tab.visit(copy_address(sender))
  expect offers(tab) == ["A 40.20", "B 28.20", "C 3.75"]
}

test "the height isn't on the printout" {
  tab = open_tab("/")
  printed = printout(tab)
  expect printed.contains("28.50")
  choose(tab, "0.10 mm")
  expect printout(tab) == printed
}

fn printout(tab: BrowserTab) -> Text {
  tab.click("Print")
  tab.set_printing(true)
  printed = tab.screen()
  tab.set_printing(false)
  printed
}

// The page from before there were layers saved this, for an elbow whose hub is 28.40.
const earlier_marks: Text =
  `{"studies":[["elbow",{"links":[{"span":{"left":1,"right":2},"tie":"touch"},`
    + `{"span":{"left":11,"right":12},"tie":"touch"},{"span":{"left":3,"right":4},"tie":"touch"},`
    + `{"span":{"left":5,"right":6},"tie":"touch"},{"span":{"left":7,"right":8},"tie":"touch"},`
    + `{"span":{"left":2,"right":11},"tie":{"dimension":{"number":0,"name":"Upper arm width",`
    + `"limits":{"size":40000,"over":100,"under":200}}}},`
    + `{"span":{"left":6,"right":7},"tie":{"dimension":{"number":1,"name":"Forearm hub",`
    + `"limits":{"size":28400,"over":150,"under":50}}}},`
    + `{"span":{"left":1,"right":3},"tie":{"dimension":{"number":2,"name":"Left boss",`
    + `"limits":{"size":4000,"over":50,"under":50}}}},`
    + `{"span":{"left":10,"right":12},"tie":{"dimension":{"number":3,"name":"Right boss",`
    + `"limits":{"size":4000,"over":50,"under":50}}}},`
    + `{"span":{"left":4,"right":5},"tie":{"dimension":{"number":4,"name":"Left washer",`
    + `"limits":{"size":1600,"over":20,"under":20}}}},`
    + `{"span":{"left":8,"right":9},"tie":{"dimension":{"number":5,"name":"Right washer",`
    + `"limits":{"size":1600,"over":20,"under":20}}}},`
    + `{"span":{"left":0,"right":1},"tie":{"dimension":{"number":6,"name":"Cheek thickness",`
    + `"limits":{"size":8000,"over":300,"under":300}}}}],`
    + `"gap":{"span":{"left":9,"right":10},"wanted":{"least":100,"most":1000}},"notes":""}]]}`

test "saved marks open at Any size if there's no height, or it can't be read" {
  tab = open_tab("/")
  tab.store(:local, "studies", earlier_marks, is_heard: false)
  if each(none, some(""), some("null"), some("100"), some(`"microns_250"`)) is some(text) {
    tab.store(:local, "layer-height", text, is_heard: false)
  }

  tab.reload()
  expect tab.value("Layer height") == "any_size"
  expect offers(tab) == ["A 40.19", "B 28.21", "C 3.81"]
  expect tab.count(css(".toast")) == 0
  choose(tab, "0.10 mm")
  tab.reload()
  expect offers(tab) == ["A 40.20", "B 28.20", "C 3.80"]
}

test "the height is kept when the marks can't be read" {
  tab = open_tab("/")
  choose(tab, "0.10 mm")
  tab.store(:local, "studies", "null", is_heard: false)
  tab.reload()
  expect tab.count(css(".toast")) == 1 and offers(tab) == in_tenths
}

test "a height can be chosen when the browser has no room to save it" {
  tab = open_tab("/")
  tab.set_storage_full(true)
  choose(tab, "0.10 mm")
  expect tab.value("Layer height") == "microns_100" and offers(tab) == in_tenths
}

test "two tabs share the height, and choosing it costs neither its Undo or its open form" {
  (one, other) = (open_tab("/"), open_tab("/"))
  resize(one, "B", "28.40")
  press(one, "Change A")
  choose(other, "0.20 mm")
  expect one.count(css("dialog")) == 1
  one.press("escape")
  expect offers(one) == ["A 40.20", "B 28.20", "C 3.80"]
  choose(one, "0.10 mm")
  press(one, "Undo")
  expect offers(one) == in_tenths and offers(other) == in_tenths
}

test "the keyboard steps through the heights, and Ctrl+Z still undoes from there" {
  tab = open_tab("/")
  tab.resize(1280, 900)
  resize(tab, "B", "28.40")
  tab.focus("Make A 40.19 mm")
  tab.press("shift+tab")
  for count in ["402 layers", "268 layers", "201 layers", "134 layers"] {
    tab.press("down")
    expect layers(tab)[0] == count and tab.is_focused("Layer height")
  }

  tab.press("ctrl+z")
  expect extremes(tab) == elbow_figures and tab.value("Layer height") == "microns_300"
}

test "the longest offers fit a phone, and can be taken with a finger" {
  tab = open_phone("/", 740)
  choose(tab, "0.10 mm")
  want(tab, "Largest", "")
  want(tab, "Smallest", "9959.76")
  expect not tab.overflows_horizontally(css(".offer"))
  expect not tab.overflows_horizontally(css("html"))
  tab.tap("Make A 10000.00 mm, 100,000 layers")
  expect tab.is_visible("It fits")
}
