// Changes the rows of drawn markings, and compares what's left with the model.
import random
import ../row_model { Loose, Told }
import ../samples/samples { Sample }
import ./drafting
import ./fit { Wanted }
import ./links { Span }

const shim = Limits { size: 200, over: 20, under: 20 }

fn told(losses: Losses) -> Told {
  Told {
    letters: losses.dimensions.map(it => it.letter()).sorted(),
    has_lost_gap: losses.has_lost_gap,
  }
}

fn figures(study: Study) -> (Int, Int, Int)? {
  some(:solved(stack)) = study.outcome() else return none
  (stack.tightest, stack.as_designed, stack.loosest)
}

// Puts in or takes out a mark, or picks another gap.
fn scribble(edit study: Study, joint: Joint, edit rng: random.Rng) {
  section = drafting.draw(joint, study.row)
  spans = section.spans().filter(span => section.can_be_gap(span))
  rings = spans.filter(span => section.can_touch(span))
  span = if rng.chance(0.4) { rings[rng.below(rings.size)] } else { spans[rng.below(spans.size)] }
  if rng.chance(0.4) {
    study.pick_gap(span)
    study.want(Wanted { least: rng.below(100) })
  } else if section.can_touch(span) and (rng.chance(0.7) or not section.can_dimension(span)) {
    study.toggle_touch(span)
  } else if rng.chance(0.8) and study.links.size < 24 {
    study.add_dimension(span, "Mine", Limits { ..shim, size: 100 + rng.below(9_000) })
  } else if rng.choice(study.links) is some(link) {
    study.remove(link)
  }
}

// Makes one change that's allowed, to the study and to the model, and gives what it cost.
fn change_both(edit study: Study, joint: Joint, name: Str, edit rng: random.Rng) -> Told {
  var expected = row_model.of(joint, study)
  count = expected.parts.size
  (at, part) = (rng.below(count), Loose { name, is_printed: rng.chance(0.5) })
  (found, foretold) = match rng.below(7) {
    0..=2 if count < 8 => {
      place = rng.below(count + 1)
      limits = Limits { ..shim, size: 100 + rng.below(9_000) }
      losses = add_part(edit study, joint, place, name, part.is_printed, limits)
      (told(losses), expected.add(place, part, limits))
    }
    0..=3 if count > 1 => (told(remove_part(edit study, joint, at)), expected.remove(at))
    4 if at > 0 => (told(move_part(edit study, joint, at, :left)), expected.move(at, at - 1))
    5 if at < count - 1 =>
      (told(move_part(edit study, joint, at, :right)), expected.move(at, at + 1))
    else => {
      change_part(edit study, joint, at, name, part.is_printed)
      expected.change(at, part)
      (Told { letters: [], has_lost_gap: false }, Told { letters: [], has_lost_gap: false })
    }
  }

  expect found == foretold
  expect row_model.of(joint, study) == expected
  expect joint.admits(study)
  found
}

// The studies that someone passes through, who starts from the example and changes it at random.
fn wander(sample: Sample, runs: Int, scribbling: F64, edit costs: List<Told>) -> List<Study> {
  joint = samples.joint(sample)
  var rng = random.new(Int(sample)), seen = List<Study>()
  for _ in 0..runs {
    var study = samples.example(sample)
    if sample == :gripper {
      study.remove(study.find_dimension(4) else panic("it has an E"))
    }

    for step in 0..15 {
      while rng.chance(scribbling) { scribble(edit study, joint, edit rng) }
      seen.push(study)
      costs.push(change_both(edit study, joint, "Part {step}", edit rng))
    }
  }

  seen
}

test "each change does to the marks just what the model says, and leaves ones that will load" {
  var costs = List<Told>()
  seen = wander(each(Sample.elbow, :shoulder, :gripper), 200, 0.6, edit costs)
  expect costs.count(it => it.has_lost_gap) >= 10 and costs.count(it => it.letters.size > 1) >= 10
  for count in [1, 8] { expect seen.any(study => study.row?.parts.size == count) }
}

test "moving a part leaves the figures for a gap at a place, unless a dimension is reported" {
  sample = each(Sample.elbow, :shoulder, :gripper)
  joint = samples.joint(sample)
  var costs = List<Told>(), answered = 0
  for study in wander(sample, 200, 0.15, edit costs) {
    if joint.faces_of(joint.row_in(study)).place_of(study.gap?.span else continue) is none {
      continue
    }

    for at in 1..joint.row_in(study).parts.size {
      var moved = copy study
      if not move_part(edit moved, joint, at, :left).dimensions.is_empty() { continue }
      expect figures(moved) == figures(study) and moved.gap == study.gap
      answered += Int(figures(study) is not none)
    }
  }

  expect answered >= 100
}

// Each part has no dimension, one or two, and each place is touching or not.
test "that's so however a row of three is marked, and whichever place is the gap" {
  joint = samples.joint(:gripper)
  faces = joint.faces_of(joint.row)
  var answered = 0
  for code in 0..16 * 27 * 3 * 4 {
    var study = Study {}
    study.pick_gap(faces.at_place(code % 4))
    for place in 0..4 {
      if (code >> (2 + place)) % 2 == 1 { study.toggle_touch(faces.at_place(place)) }
    }

    slot = Span { left: faces.wall, right: faces.far_wall() }
    for i, span in [faces.across_part(0), faces.across_part(1), faces.across_part(2), slot] {
      for _ in 0..code / 64 / 3.pow(i) % 3 {
        study.add_dimension(span, "", Limits { size: 1_000 << i, over: 1 << i, under: 16 << i })
      }
    }

    for at in 0..2 {
      var moved = copy study
      expect move_part(edit moved, joint, at, :right).dimensions.is_empty()
      expect figures(moved) == figures(study)
    }

    answered += Int(figures(study) is not none)
  }

  expect answered == 4
}

test "adding a part and removing it restores everything, unless a dimension is reported" {
  sample = each(Sample.elbow, :shoulder, :gripper)
  joint = samples.joint(sample)
  var costs = List<Told>(), restored = 0
  for study in wander(sample, 100, 0.5, edit costs) {
    count = joint.row_in(study).parts.size
    if count == 8 { continue }
    for place in 0..=count {
      var changed = copy study
      if not add_part(edit changed, joint, place, "Shim", false, shim).dimensions.is_empty() {
        continue
      }

      expect remove_part(edit changed, joint, place)
        == Losses { dimensions: [], has_lost_gap: false }
      expect changed == study
      restored += 1
    }
  }

  expect restored >= 100
}

test "a name is trimmed, counted in characters, and compared ignoring just A to Z" {
  joint = samples.joint(:elbow)
  var study = samples.example(:elbow)
  _ = add_part(edit study, joint, 0, "\u{a0} Écrou\t", false, shim)
  _ = add_part(edit study, joint, 1, "écrou", false, shim)
  _ = add_part(edit study, joint, 2, "é".repeat(20), false, shim)
  change_part(edit study, joint, 4, "FOREARM", true)
  expect joint.row_in(study).parts.map(part => part.name)
    == ["Écrou", "écrou", "é".repeat(20), "Left washer", "FOREARM", "Right washer"]

  before = copy study
  (typed, refusal) = each(
    (" ", Refusal.no_name),
    ("ééééééééééééééééééééé", :long_name),
    ("ÉCROU", :taken_name),
    ("upper ARM ", :taken_name),
  )

  expect add_part(edit study, joint, 0, typed, false, shim) fails refusal
  expect change_part(edit study, joint, 3, typed, true) fails refusal
  expect study == before
}
