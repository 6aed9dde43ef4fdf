// Rows of eight parts, as Chromium lays them out.
import test_tabs { BoundingBox, BrowserTab, css, open_tab, role }
import ./rules/drafting
import ./rules/links { Limits }
import ./rules/row_changes
import ./rules/sharing { Shared }
import ./rules/study { Study }
import ./samples/samples { Sample }
import ./steps { fill_limits, move_to_chromium, open_phone, press, row_names }

with test_tabs

const names = [
  "Shim 1",
  "WWWWWWWWWWWWWWWWWWWW",
  "Thrust washer, brass",
  "軸受座金軸受座金軸受座金",
  "M3",
]

// One of the parts is wide enough to squeeze the sample's own.
fn full_row(sample: Sample) -> Study {
  var study = samples.example(sample)
  for at, name in names {
    limits = Limits { size: if at == 1 { 40_000 } else { 100 }, over: 15, under: 20 }
    _ = row_changes.add_part(
      edit study,
      samples.joint(sample),
      at + at / 2,
      name,
      true,
      limits,
    ) catch e {
      panic("{name} was refused")
    }
  }

  study
}

fn address_of(sample: Sample) -> Text {
  "/#{sharing.pack(Shared { sample, study: full_row(sample) })}"
}

fn boxes(tab: BrowserTab, class: Str) -> List<BoundingBox> {
  List.filled_by(
    tab.count(css(".board {class}")),
    i => tab.bounding_box(css(".board :nth-child({i + 1} of {class})")),
  )
}

fn overlap(a: BoundingBox, b: BoundingBox) -> Bool {
  a.x < b.x + b.width and b.x < a.x + a.width and a.y < b.y + b.height and b.y < a.y + a.height
}

test "no labels overlap, and only the drawing shortens a name" {
  set_time_limit(2m)
  tab = open_tab(address_of(each(Sample.elbow, :shoulder, :gripper)))
  labels = boxes(tab, ".part-name") + boxes(tab, ".label")
  expect labels.size >= 20
  for at, label in labels { expect not labels[..at].any(other => overlap(label, other)) }

  for name in names { expect row_names(tab).has(name) }
  for number in 1..=tab.count(css(".chart li")) {
    expect not tab.overflows_horizontally(css(".chart li:nth-child({number}) .name"))
  }
}

test "every face and ring can be picked" {
  set_time_limit(3m)
  sample = each(Sample.elbow, :shoulder, :gripper)
  section = drafting.draw(samples.joint(sample), full_row(sample).row)
  tab = open_tab(address_of(sample))

  // Only Chromium refuses a click on something that's covered.
  move_to_chromium(tab)
  for face in section.faces {
    press(tab, face.name)
    expect tab.texts(css(".hint b")) == [face.name]
    tab.press("escape")
  }

  tab.click("Touching faces")
  for span in section.spans().filter(span => section.can_touch(span)) {
    ring = role(:button, section.describe_touch(span))
    was = tab.attribute(ring, "aria-pressed")
    tab.click(ring)
    expect tab.attribute(ring, "aria-pressed") != was
  }
}

test "a full row fits a phone, and can be changed with a finger" {
  set_time_limit(2m)
  tab = open_phone(address_of(:elbow), 640)
  expect not tab.overflows_horizontally(css("html"))

  // The refusal is in view, though the row runs on below the screen.
  tab.tap(role(:button, "Add a part between Left cheek, boss and Shim 1"))
  refusal = tab.bounding_box(css(".loose-parts .refused"))
  expect 0.0 <= refusal.y and refusal.y + refusal.height <= 640.0

  tab.tap(role(:button, "Remove M3 from the row"))
  tab.tap(role(:button, "Move Shim 1 right"))
  tab.tap(role(:button, "Add a part between Shim 1 and Left washer"))
  tab.type("Name", "Nut")
  fill_limits(tab, "2", "0.1", "0.1")
  tab.tap("Add")
  expect row_names(tab)[1..4] == ["Shim 1", "Nut", "Left washer"]
}
