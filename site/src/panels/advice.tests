import test_tabs { BrowserTab, css, open_tab }
import ../steps {
  extremes, fill_limits, heading, headline, offers, pick_gap, press, range, resize, sentences,
  size_of, want,
}
import ../written {
  about_binding, about_new_offers, about_distance, about_shape, no_offers, some_offers,
}

with test_tabs

fn verdict(tab: BrowserTab) -> List<Text> { tab.texts(css(".answer .verdict > *")) }

test "each reprint that's offered makes the elbow fit" {
  tab = open_tab("/")
  expect tab.texts(css(".advice h3")) == ["Open the gap by 0.29 mm"]
  expect tab.texts(css(".offer b")) == ["40.29", "28.21", "3.71"]
  expect sentences(tab) == [some_offers]
  press(tab, each("Make A 40.29 mm", "Make B 28.21 mm", "Make C 3.71 mm"))
  expect extremes(tab) == ["0.10 mm", "0.59 mm", "0.88 mm"]
  expect verdict(tab)[0] == "It fits" and tab.count(css(".advice")) == 0
}

test "the verdict says by how much a gap misses" {
  tab = open_tab("/")
  resize(tab, "B", "28")
  expect verdict(tab)
    == ["It can be too loose", "At the loosest, the gap is 0.09 mm more than you want."]
  expect tab.texts(css(".advice h3")) == ["Close the gap by 0.09 mm"]
  resize(tab, "B", "28.25")
  expect verdict(tab)
    == ["It can be too tight", "At the tightest, the gap is 0.04 mm less than you want."]
  resize(tab, "B", "29.5")
  expect verdict(tab) == ["It always binds", "Even at the loosest, the faces overlap by 0.41 mm."]
}

test "a bought part is never offered for resizing" {
  tab = open_tab("/")
  tab.click("Gripper")
  press(tab, "Remove G")
  want(tab, "Smallest", "0.2")
  expect tab.texts(css(".offer .name")) == ["Slot width", "Finger foot"]
}

test "when the errors are wider than what's wanted, no size is offered" {
  tab = open_tab("/")
  want(tab, "Largest", "0.6")
  expect tab.texts(css(".advice > *")) == [
    "Cut the errors by 0.28 mm",
    "They add up to 0.78 mm, and you've allowed 0.50 mm, so no change of size will be enough. Start with A, B.",
  ]

  want(tab, "Largest", "")
  expect tab.texts(css(".advice h3")) == ["Open the gap by 0.29 mm"]
}

test "a range that's backward is held until it's mended, and Undo puts the fields back" {
  tab = open_tab("/")
  want(tab, "Smallest", "2")
  expect tab.is_visible("The smaller gap has to come first. The answer still uses 0.10 to 1.00 mm.")
  want(tab, "Largest", "3")
  expect tab.count(css(".answer [role=alert]")) == 0
  expect tab.texts(css(".advice h3")) == ["Open the gap by 2.19 mm"]
  press(tab, "Undo")
  expect range(tab) == "0.10 to 1.00"
}

fn pick_bosses(tab: BrowserTab) { pick_gap(tab, "Left cheek, boss", "Right cheek, boss") }

test "no reprint is offered that would make a good elbow bind" {
  tab = open_tab("/")
  resize(tab, "B", "28.21")
  pick_bosses(tab)
  want(tab, "Largest", "31.70")
  expect tab.texts(css(".advice h3")) == ["Close the gap by 0.50 mm"]
  expect offers(tab) == [] and sentences(tab) == [about_binding]

  // The elbow has 0.10 to spare, and may use up just that much.
  want(tab, "Largest", "32.099")
  expect offers(tab) == [] and sentences(tab) == [about_binding]
  want(tab, "Largest", "32.10")
  expect offers(tab) == ["A 39.90", "C 4.10", "D 4.10"]
  expect sentences(tab) == [some_offers, about_distance]
}

test "when there's no reprint to leave out, the page says to look at the other parts" {
  tab = open_tab("/")
  pick_gap(tab, "Left washer, left face", "Left washer, right face")
  want(tab, "Smallest", "2")
  expect offers(tab) == [] and sentences(tab) == [no_offers]
}

test "a reprint may leave an overlap that's no worse, or one that the marks can't show" {
  tab = open_tab("/")
  pick_bosses(tab)

  // These cut the overlap from 0.19 to 0.09, and the next would make it 0.20.
  want(tab, "Smallest", "31.80")
  expect offers(tab) == ["A 40.10", "C 3.90", "D 3.90"]
  expect sentences(tab) == [some_offers, about_distance]
  want(tab, "Smallest", "0")
  want(tab, "Largest", "32.19")
  expect offers(tab) == [] and sentences(tab) == [about_binding]

  // Without the hub, the fit can't be worked out.
  press(tab, "Change B, Forearm hub")
  tab.click("Remove")
  expect offers(tab) == ["A 39.99", "C 4.01", "D 4.01"]
  expect sentences(tab) == [some_offers, about_distance]
}

test "a reprint that leaves the fit alone is still offered" {
  tab = open_tab("/")
  resize(tab, "B", "28.21")
  pick_gap(tab, "Left cheek, outside", "Right cheek, inside")
  want(tab, "Largest", "48.00")
  expect offers(tab) == ["G 7.60"]
  expect sentences(tab) == [some_offers, about_distance, about_binding]
}

// The left cheek is 8 thick, and C becomes the 12 over its boss.
fn measure_over_the_boss(tab: BrowserTab) {
  press(tab, "Change C, Left boss")
  tab.click("Remove")
  press(tab, "Left cheek, outside")
  press(tab, "Left cheek, boss")
  fill_limits(tab, "12.00", "0.05", "0.05")
  tab.click("Add")
}

test "no reprint is offered that would bury a boss" {
  tab = open_tab("/")
  measure_over_the_boss(tab)
  want(tab, "Largest", "")
  resize(tab, "B", "33.00")
  expect offers(tab) == ["A 45.09", "B 27.91"]
  expect sentences(tab) == [some_offers, about_shape]

  // With G at 11.65 the boss could come out flush, and at 11.64 it always stands out.
  resize(tab, "B", "31.56")
  expect offers(tab) == ["A 43.65", "B 27.91", "D 0.35"]
  expect sentences(tab) == [some_offers, about_shape]
  resize(tab, "B", "31.55")
  expect offers(tab) == ["G 11.64", "A 43.64", "B 27.91"]
  expect sentences(tab) == [some_offers]
}

test "both reasons can be given at once, and a size that's left out can still be typed" {
  tab = open_tab("/")
  press(tab, "Right cheek, boss")
  press(tab, "Right cheek, outside")
  tab.click("Add")
  pick_gap(tab, "Left cheek, inside", "Right cheek, outside")

  // A at 32 would bind, H at 4 would leave the right cheek no thickness, and D at 12 would do both.
  want(tab, "Largest", "40.35")
  expect tab.texts(css(".advice h3")) == ["Close the gap by 8.00 mm"]
  expect offers(tab) == [] and sentences(tab) == [about_binding, about_shape]
  press(tab, "Change A")
  fill_limits(tab, "32", "0.1", "0.2")
  tab.click("Save")
  expect extremes(tab) == ["39.55 mm", "40.00 mm", "40.35 mm"]
  expect verdict(tab)[0] == "It stays in range"
}

fn press_hub_offer(tab: BrowserTab, by_touch: Bool) {
  offer = css(".offer", showing: "Forearm hub")
  if by_touch { tab.tap(offer) } else { tab.click(offer) }
  test_tabs.wait(1s)
}

test "an offer that's pressed after typing a range that changes it sets no size, and says so" {
  set_time_limit(2m)
  by_touch = each(false, true)
  (height, new_offers, hub, figures) = each(
    ("0.10 mm", "A 40.40, B 28.10, C 3.60", "28.10", "0.21 mm, 0.70 mm, 0.99 mm"),
    ("Any size", "A 40.39, B 28.11, C 3.61", "28.11", "0.20 mm, 0.69 mm, 0.98 mm"),
  )
  tab = open_tab("/")
  tab.type("Layer height", height)
  tab.type("Smallest gap wanted", "0.2")
  press_hub_offer(tab, by_touch)
  expect size_of(tab, "B") == "28.50" and range(tab) == "0.20 to 1.00"
  expect tab.is_visible(about_new_offers) and offers(tab).join(", ") == new_offers
  press_hub_offer(tab, by_touch)
  expect size_of(tab, "B") == hub and extremes(tab).join(", ") == figures
  expect not tab.is_visible(about_new_offers)
}

test "a typed range that leaves the offers alone is a step of its own, and a refused one stops them" {
  by_touch = each(false, true)
  tab = open_tab("/")
  tab.type("Largest gap wanted", "1.2")
  press_hub_offer(tab, by_touch)
  expect size_of(tab, "B") == "28.21" and range(tab) == "0.10 to 1.20"
  expect verdict(tab)[0] == "It fits" and extremes(tab) == ["0.10 mm", "0.59 mm", "0.88 mm"]
  press(tab, "Undo")
  expect size_of(tab, "B") == "28.50" and range(tab) == "0.10 to 1.20"
  press(tab, "Undo")
  expect range(tab) == "0.10 to 1.00"

  tab.type("Smallest gap wanted", "0.2x")
  for _ in 0..2 {
    press_hub_offer(tab, by_touch)
    expect size_of(tab, "B") == "28.50"
      and tab.texts(css(".answer [role=alert]")) == [
        "Give millimetres from 0 to 10000, such as 0.25, with up to three decimals. The answer still uses 0.10 to 1.00 mm.",
      ]
  }
}

test "an offer is taken at one press after a refused range has been typed back as it was" {
  by_touch = each(false, true)
  tab = open_tab("/")
  want(tab, "Smallest", "0.2x")
  tab.type("Smallest gap wanted", "0.10")
  press_hub_offer(tab, by_touch)
  expect size_of(tab, "B") == "28.21" and tab.count(css(".answer [role=alert]")) == 0
}

test "the notice of new offers outlasts a choice of layers, and never comes back after Undo" {
  tab = open_tab("/")
  tab.type("Smallest gap wanted", "0.2")
  press_hub_offer(tab, false)
  expect tab.is_visible(about_new_offers)
  tab.type("Layer height", "0.10 mm")
  expect tab.is_visible(about_new_offers) and offers(tab) == ["A 40.40", "B 28.10", "C 3.60"]
  press(tab, "Undo")
  expect range(tab) == "0.10 to 1.00" and not tab.is_visible(about_new_offers)
  press(tab, "Redo")
  expect range(tab) == "0.20 to 1.00" and not tab.is_visible(about_new_offers)
}

test "that notice outlasts Escape and another tool, and goes with any change or another joint" {
  tab = open_tab("/")
  tab.type("Smallest gap wanted", "0.2")
  press_hub_offer(tab, false)
  tab.press("escape")
  for label in ["Pick the gap", "Elbow"] { tab.click(label) }
  expect tab.is_visible(about_new_offers)
  match each(0..3) {
    0 => tab.type(steps.notes, "PETG")
    1 => open_tab("/").type(steps.notes, "PETG")
    else => for joint in ["Gripper", "Elbow"] { tab.click(joint) }
  }

  expect not tab.is_visible(about_new_offers)
}

test "a refused range is dropped when another joint is opened, and stops no offer after that" {
  alerts = css(".answer [role=alert]")
  tab = open_tab("/")
  tab.click("Gripper")
  press(tab, "Remove E")
  tab.click("Elbow")
  want(tab, "Smallest", "2")
  expect tab.texts(alerts)
    == ["The smaller gap has to come first. The answer still uses 0.10 to 1.00 mm."]
  press_hub_offer(tab, false)
  expect size_of(tab, "B") == "28.50"

  tab.click("Gripper")
  expect range(tab) == "0.10 to 0.90" and tab.count(alerts) == 0
  expect extremes(tab) == ["0.14 mm", "0.50 mm", "0.76 mm"]
  tab.click("Elbow")
  expect range(tab) == "0.10 to 1.00" and tab.count(alerts) == 0
  press_hub_offer(tab, false)
  expect size_of(tab, "B") == "28.21" and extremes(tab) == ["0.10 mm", "0.59 mm", "0.88 mm"]
}

test "faces that can swap sides get offers, with the reminder to check the fit" {
  tab = open_tab("/")
  resize(tab, "B", "31")
  pick_gap(tab, "Forearm, right face", "Right cheek, boss")
  expect headline(tab) == "The faces can swap sides"
  expect extremes(tab) == ["−1.07 mm", "−0.60 mm", "−0.33 mm"]
  expect heading(tab) == "Open the gap by 1.07 mm"
  expect offers(tab) == ["A 41.07", "B 29.93", "C 2.93"]
  expect sentences(tab) == [some_offers, about_distance]
}
