// Changes a joint's row on the page, and compares what's saved and shown with the two models.
import random
import test_tabs { BrowserTab, css }
import ./drawn { expect_pose }
import ./model
import ./row_model { Loose, RowModel }
import ./rules/links { Limits }
import ./rules/sharing
import ./rules/study { Study }
import ./samples/samples { Sample }
import ./session
import ./steps { copy_address, press, row_names, row_news }
import ./written { expect_screen }

with test_tabs

type Edit = add | remove | move | change

fn study_in(tab: BrowserTab) -> Study {
  sharing.unpack(copy_address(tab)[2..])?.study else panic("the page's own link opens")
}

fn how_made(part: Loose) -> Text {
  if part.is_printed { "Printed" } else { "Bought" }
}

fn make(kind: Edit, tab: BrowserTab, edit expected: RowModel, name: Str, edit rng: random.Rng) {
  at = rng.below(expected.parts.size)
  was = copy expected.parts[at].name
  part = Loose { name, is_printed: rng.chance(0.5) }
  made = how_made(part)
  match kind {
    :add => {
      place = rng.below(expected.parts.size + 1)
      limits = Limits {
        size: 500 + 10 * rng.below(100),
        over: 10 * place + 5,
        under: 10 * place + 5,
      }

      steps.add_part(
        tab,
        neighbours(expected, place),
        name,
        made,
        model.mm(limits.size),
        model.mm(limits.over),
      )
      _ = expected.add(place, part, limits)
    }
    :remove => {
      steps.remove_part(tab, was)
      _ = expected.remove(at)
    }
    :move => {
      goes_right = at == 0 or (at < expected.parts.size - 1 and rng.chance(0.5))
      press(tab, "Move {was} {if goes_right { "right" } else { "left" }}")
      _ = expected.move(at, if goes_right { at + 1 } else { at - 1 })
    }
    :change => {
      steps.change_part(tab, was, name, made)
      expected.change(at, part)
    }
  }
}

fn neighbours(row: RowModel, place: Int) -> Text {
  walls =
    [row.before_row[row.before_row.size - 1], row.after_row[0]].map(it => "{it.part}, {it.face}")
  names = walls[..1] + row.parts.map(part => part.name) + walls[1..]
  "{names[place]} and {names[place + 1]}"
}

test "the page follows the row through every kind of change, and each is one step for Undo" {
  set_time_limit(3m)
  sample = each(Sample.elbow, :shoulder, :gripper)
  at = session.with_one_chain(sample)
  (tab, joint) = (at.tab, samples.joint(sample))
  var rng = random.new(Int(sample)), earlier = List<Study>(), study = study_in(tab)
  var expected = row_model.of(joint, study)
  var edits: List<Edit> = [:add, :add, :add, :add, :move, :move, :change, :remove]
  rng.shuffle(edit edits)
  for turn, kind in edits {
    earlier.push(study)
    make(kind, tab, edit expected, "Part {turn}", edit rng)
    study = study_in(tab)
    expect row_model.of(joint, study) == expected and row_news(tab) == []
    expect row_names(tab) == expected.parts.map(part => part.name)
    expect tab.texts(css(".loose-part small")) == expected.parts.map(how_made)
    expect_screen(tab, model.of(sample, study))
  }

  for pose in ["Tightest", "Loosest"] {
    at.show(pose)
    expect_pose(tab, model.of(sample, study), pose == "Tightest")
  }

  for before in reverse earlier {
    press(tab, "Undo")
    expect study_in(tab) == before
  }
}
