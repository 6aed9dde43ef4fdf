// Reads a drawing's marks back from the page, and compares them with the model. A `place` is
// ".board" for the one on the screen, or ".paper" for the printout's.
import test_tabs { BrowserTab, css }
import ./model { Mark, Model, Term, mm }
import ./samples/samples

// A label and its line, as someone would see them.
data Drawn {
  letter: Text,
  figures: Text,
  role: Text,
  is_major: Bool,
  from_x: Int,
  to_x: Int,
  arrows: Text,
}

fn attribute(tab: BrowserTab, selector: Str, name: Str) -> Text {
  tab.attribute(css(selector), name) else panic("{selector} has no {name}")
}

// The numbers in a path or a transform.
fn numbers(written: Str) -> List<Int> {
  separators = ascii_set_where(c => c != '-' and not c.is_digit())
  written.split_in(separators).filter_map(part => part.to_int())
}

fn role_in(classes: Str) -> Text {
  classes.split_text(" ").filter_map(class => class.strip_prefix("role-")).join(" ")
}

// Which way each arrowhead points, by its shape, from the line's left end to its right.
fn arrows_on(tab: BrowserTab, line: Str, ends: [Int], y: Int) -> Text {
  var arrows = ""
  for i, end in ["leftward", "rightward"] {
    if tab.count(css("{line} .{end}")) == 0 { continue }
    [tip_x, tip_y, tail_x, ..] =
      numbers(attribute(tab, "{line} .{end}", "d")) else panic("that's no arrowhead")
    expect (tip_x, tip_y) == (ends[i], y)
    arrows.add(if tip_x > tail_x { "→" } else { "←" })
  }

  arrows
}

fn read_callout(tab: BrowserTab, place: Str, kind: Str, number: Int) -> Drawn {
  label = "{place} .label.{kind}:nth-child({number} of .label.{kind})"
  line = "{place} .line.{kind}:nth-child({number} of .line.{kind})"
  [from_x, y, to_x] = numbers(attribute(tab, "{line} .shaft", "d")) else panic("that's no line")

  // The label is just above the middle of this line, and so belongs to it.
  [label_x, label_y] = numbers(attribute(tab, label, "transform")) else panic("that's no place")
  width = numbers(attribute(tab, "{label} rect", "width"))[0]
  expect label_y == y - 17 and label_x < (from_x + to_x) / 2 < label_x + width

  classes = attribute(tab, label, "class")
  expect role_in(attribute(tab, line, "class")) == role_in(classes)
  Drawn {
    letter: tab.texts(css("{label} .letter")).join(""),
    figures: tab.texts(css("{label} .figures")).join(""),
    role: role_in(classes),
    is_major: classes.split_text(" ").has("major"),
    from_x,
    to_x,
    arrows: arrows_on(tab, line, [from_x, to_x], y),
  }
}

fn read_dimensions(tab: BrowserTab, place: Str, joint: Model) -> Map<Text, Drawn> {
  letters = joint.marks.filter(mark => mark.sizes is not none).map(mark => mark.letter)
  expect tab.texts(css("{place} .label .letter")).sorted() == letters.sorted()
  drawn = List.filled_by(letters.size, i => read_callout(tab, place, "of-dimension", i + 1))
  Map.of(drawn, it => (it.letter, it))
}

// Checks all that's drawn, and gives the role that each of the model's marks is drawn in.
pub fn expect_drawing(tab: BrowserTab, place: Str, joint: Model) -> List<Text> {
  terms = joint.terms()
  dimensions = read_dimensions(tab, place, joint)
  expect tab.count(css("{place} path.touch")) == joint.marks.count(mark => mark.sizes is none)

  var roles = List<Text>()
  for mark in joint.marks {
    (left, right) = (joint.faces[mark.left].x, joint.faces[mark.right].x)
    if dimensions.get(mark.letter) is some(drawn) {
      expect (drawn.from_x, drawn.to_x) == (left, right)
      expect drawn.figures == figures_for(mark, terms)
      expect drawn.is_major == model.biggest(terms).has(mark.letter)
      expect_direction(drawn, terms)
      roles.push(drawn.role)
    } else {
      touch = "{place} path.touch[transform^='translate({(left + right) / 2} ']"
      roles.push(role_in(attribute(tab, touch, "class")))
    }
  }

  expect_roles(roles, joint)
  gap = read_callout(tab, place, "of-gap", 1)
  expect (gap.from_x, gap.to_x) == (joint.faces[joint.gap.0].x, joint.faces[joint.gap.1].x)
  expect gap.figures == gap_figures(joint)
  roles
}

fn figures_for(mark: Mark, terms: [Term]) -> Text {
  it = mark.sizes else panic("a touch has no figures")
  errors = if it.over == it.under { "±{mm(it.over)}" } else { "+{mm(it.over)}/−{mm(it.under)}" }
  term = terms.first_where(term => term.letter == mark.letter)
  if term is some(own) and model.biggest(terms).has(mark.letter) {
    "{mm(it.size)} {errors} · {model.share(own, terms)}"
  } else {
    "{mm(it.size)} {errors}"
  }
}

fn gap_figures(joint: Model) -> Text {
  totals = model.totals(joint.terms())
  match joint.chains().size {
    0 => "Gap: chain broken"
    1 if joint.terms().is_empty() => "Gap: marked as touching"
    1 => "Gap {mm(totals[0])} to {mm(totals[2])}"
    else => "Gap: two chains"
  }
}

// A dimension in the chain points the way that it's crossed, and any other has two arrowheads.
fn expect_direction(drawn: Drawn, terms: [Term]) {
  match terms.first_where(term => term.letter == drawn.letter)?.opens {
    some(true) => expect (drawn.role[..], drawn.arrows[..]) == ("opens", "→")
    some(false) => expect (drawn.role[..], drawn.arrows[..]) == ("closes", "←")
    none => expect drawn.arrows is "←→" | "→←"
  }
}

fn expect_roles(roles: [Text], joint: Model) {
  chains = joint.chains().map(chain => chain.map(crossing => crossing.at).sorted())
  if chains.is_empty() {
    for at, mark in joint.marks {
      expect roles[at]
        == if joint.are_tied(joint.gap.0, mark.right) {
          "left_end"
        } else if joint.are_tied(joint.gap.1, mark.right) {
          "right_end"
        } else {
          "adrift"
        }
    }
  } else if chains.size == 1 {
    in_chain: List<Str> = if joint.terms().is_empty() {
      ["across_gap"]
    } else {
      ["opens", "closes"]
    }

    expect positions(roles, in_chain) == chains[0]
    expect positions(roles, in_chain + ["unused"]).size == roles.size
  } else {
    // Any two will do, so long as both are real.
    first = positions(roles, ["first_only", "shared"])
    second = positions(roles, ["second_only", "shared"])
    expect first != second and chains.has(first) and chains.has(second)
    expect positions(roles, ["first_only", "second_only", "shared", "neither"]).size == roles.size
  }
}

fn positions(roles: [Text], wanted: [Str]) -> List<Int> {
  List.filled_by(roles.size, at => Int(at)).filter(at => wanted.has(roles[at]))
}

// At an extreme, each dimension in the chain keeps its arrow, and gives the limit that leads there.
pub fn expect_pose(tab: BrowserTab, joint: Model, is_tightest: Bool) {
  terms = joint.terms()
  case = if is_tightest { 0 } else { 2 }
  dimensions = read_dimensions(tab, ".board", joint)
  for mark in joint.marks {
    drawn = dimensions.get(mark.letter) else continue
    expect_direction(drawn, terms)
    expect drawn.figures == match terms.first_where(term => term.letter == mark.letter) {
      some(term) =>
        "{mm(term.adds[case].abs())} {if term.opens == is_tightest { "min" } else { "max" }}"
      none => figures_for(mark, terms)
    }
  }

  expect read_callout(tab, ".board", "of-gap", 1).figures == "Gap {mm(model.totals(terms)[case])}"
}

test "each example is drawn as the model has it" with test_tabs {
  sample = each(samples.Sample.elbow, :shoulder, :gripper)
  tab = test_tabs.open_tab("/")
  tab.click(sample.label)
  _ = expect_drawing(tab, ".board", model.example(sample))
}
