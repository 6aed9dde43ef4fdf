// Reads the answer and the tables back from the page, and compares them with the model.
import test_tabs { BrowserTab, css }
import ./drawn { expect_drawing }
import ./model { Model, mm }

// `layer` is the layer height in microns, if one is chosen.
pub fn expect_screen(tab: BrowserTab, joint: Model, layer: Int? = none) {
  roles = expect_drawing(tab, ".board", joint)
  expect_dimensions(tab, ".details", joint, roles)
  expect_answer(tab, ".answer", joint)
  if joint.terms().is_empty() {
    expect tab.texts(css(".answer h2")) == [why_unanswered(joint).0]
  }

  expect_sum(tab, joint)
  expect_chart(tab, joint)
  expect_offers(tab, joint, layer)
}

// Presses Print, and reads the sheet with the styles that it has on paper.
pub fn expect_printout(tab: BrowserTab, joint: Model) {
  tab.click("Print")
  tab.set_printing(true)
  roles = expect_drawing(tab, ".paper", joint)
  expect_dimensions(tab, ".paper", joint, roles)
  expect tab.count(css(".paper .blank")) == joint.marks.count(mark => mark.sizes is not none)
  expect_answer(tab, ".paper", joint)

  about = tab.texts(css(".paper .about"))
  if joint.terms().is_empty() {
    expect tab.texts(css(".paper .verdict > *"))
      == ["The fit hasn't been checked", why_unanswered(joint).1]
    expect about == []
  } else {
    wanted = if joint.most is some(most) { "to {mm(most)} mm" } else { "mm or more" }
    expect about
      == ["Gap: {faces_of(joint.gap.0, joint.gap.1, joint)}. Wanted: {mm(joint.least)} {wanted}."]
  }

  tab.set_printing(false)
}

// What the screen says, and what the printout does.
fn why_unanswered(joint: Model) -> (Text, Text) {
  match joint.chains().size {
    0 => ("The chain is broken", "The chain of dimensions across the gap is broken.")
    1 => (
      "These faces are marked as touching",
      "The gap's faces are marked as touching, so nothing has been added up.",
    )
    else => ("Two chains compete", "Two chains of dimensions compete across the gap.")
  }
}

fn faces_of(left: Int, right: Int, joint: Model) -> Text {
  (from, to) = (joint.faces[left], joint.faces[right])
  "{from.name} to {if from.part == to.part { to.name_in_part } else { to.name }}"
}

fn column(tab: BrowserTab, table: Str, number: Int) -> List<Text> {
  tab.texts(css("{table} tbody tr:has(.letter, .total) > :nth-child({number})"))
}

table effect(role: Str) -> Str {
  "opens"       => "Opens the gap"
  "closes"      => "Closes the gap"
  "unused"      => "Not in the chain"
  "first_only"  => "Only in chain 1"
  "second_only" => "Only in chain 2"
  "shared"      => "In both chains"
  "neither"     => "In neither chain"
  "left_end"    => "Tied to the gap's left face"
  "right_end"   => "Tied to the gap's right face"
  else          => "Tied to neither face"
}

fn expect_dimensions(tab: BrowserTab, place: Str, joint: Model, roles: [Text]) {
  var rows = List<List<Text>>()
  for at, mark in joint.marks {
    it = mark.sizes else continue
    limits = [it.size, it.size - it.under, it.size + it.over].map(mm)
    rows.push([mark.letter] + limits + [effect(roles[at]), faces_of(mark.left, mark.right, joint)])
  }

  rows.sort()
  table = "{place} .dimensions"
  expect tab.texts(css("{table} .letter")) == rows.map(row => row[0])
  expect tab.texts(css("{table} .named small")) == rows.map(row => row[5])
  for i in 1..5 { expect column(tab, table, i + 1) == rows.map(row => row[i]) }
  expect tab.texts(css("{table} .named:has(.major) .letter"))
    == model.biggest(joint.terms()).sorted()
}

fn expect_answer(tab: BrowserTab, place: Str, joint: Model) {
  figures = tab.texts(css("{place} dd"))
  verdict = tab.texts(css("{place} .verdict > *"))
  if joint.terms().is_empty() {
    expect figures == []
    return
  }

  totals = model.totals(joint.terms())
  expect tab.texts(css("{place} dt")) == ["Tightest", "As designed", "Loosest"]
  expect figures == totals.map(total => "{mm(total)} mm")

  (as_a_fit, as_a_distance, miss) = verdict_on(totals[0], totals[2], joint)
  expect verdict[0]
    == if joint.can_collide(joint.gap.0, joint.gap.1) { as_a_fit } else { as_a_distance }
  if miss is some(by) { expect verdict[1].contains(" {mm(by)} mm") }
}

// The headline for faces that can collide, the one for any others, and by how much the gap misses.
fn verdict_on(tightest: Int, loosest: Int, joint: Model) -> (Text, Text, Int?) {
  if loosest < 0 {
    return ("It always binds", "The faces can swap sides", -loosest)
  }

  if tightest < 0 {
    return ("It can bind", "The faces can swap sides", -tightest)
  }

  if tightest < joint.least {
    return ("It can be too tight", "It can be too short", joint.least - tightest)
  }

  if joint.most is some(most) and loosest > most {
    return ("It can be too loose", "It can be too long", loosest - most)
  }

  ("It fits", "It stays in range", none)
}

fn expect_sum(tab: BrowserTab, joint: Model) {
  terms = joint.terms()
  expect tab.count(css(".details .sum")) == Int(not terms.is_empty())
  if terms.is_empty() { return }

  expect tab.texts(css(".sum .letter")) == terms.map(term => term.letter)
  expect tab.texts(css(".sum .letter.role-opens"))
    == terms.filter(term => term.opens).map(term => term.letter)
  for case, total in model.totals(terms) {
    added = terms.map(term => "{if term.opens { "+" } else { "" }}{mm(term.adds[case])}")
    expect column(tab, ".sum", case + 2) == added + [mm(total)]
  }
}

fn expect_chart(tab: BrowserTab, joint: Model) {
  terms = joint.terms()
  charted = if terms.any(term => term.spread() > 0) { model.widest_first(terms) } else { [] }
  expect tab.texts(css(".chart .letter")) == charted.map(term => term.letter)
  expect tab.texts(css(".chart .share")) == charted.map(term => model.share(term, terms))
  expect tab.texts(css(".chart .major .letter")) == model.biggest(terms)
}

pub const some_offers = "Any one of these reprints would do it."

pub const no_offers =
  "No one printed part in the chain can take all of that, so look at the others."

pub const about_distance =
  "These only put this distance right. Check the joint's fit before you reprint."

pub const about_new_offers =
  "The offers have changed for the range that you typed, so no size was changed."

pub const about_binding = "Reprints that could make the joint bind, or bind more, are left out."
pub const about_shape = "Reprints that could spoil a part's shape are left out."

pub fn about_layers(height: Str) -> Text {
  "Reprints that can't do it in whole layers of {height} are left out."
}

fn expect_offers(tab: BrowserTab, joint: Model, layer: Int?) {
  reprints = joint.reprints(layer: layer)
  harmless = reprints.filter(it => it.is_offered())
  shown = harmless[..min(harmless.size, 3)]
  expect tab.texts(css(".offer .letter")) == shown.map(it => it.letter)
  expect tab.texts(css(".offer b")) == shown.map(it => mm(it.size))
  expect tab.texts(css(".offer .layers"))
    == shown.filter_map(it => (it.size / try layer).with_noun("layer"))
  if joint.move() is none { return }

  var said = List<Text>()
  if reprints.is_empty() { said.push(no_offers) }
  if not shown.is_empty() { said.push(some_offers) }
  if not shown.is_empty() and not joint.can_collide(joint.gap.0, joint.gap.1) {
    said.push(about_distance)
  }

  if layer is some(height) and reprints.any(it => it.misses) {
    said.push(about_layers("{mm(height)} mm"))
  }

  if reprints.any(it => it.binds) { said.push(about_binding) }
  if reprints.any(it => it.spoils) { said.push(about_shape) }
  expect tab.texts(css(".advice p")) == said
}
