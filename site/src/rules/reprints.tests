// Draws marked joints, and compares their offers with the model's, which tries each one out.
import random
import ../model
import ../samples/samples { Sample }
import ./fit { Wanted }
import ./links { Limits }
import ./stack { solve }

// With sizes and errors in such coarse steps, a tightest of exactly 0 is common.
const grain = 500

test "the offers are the reprints that do no harm, on any joint and for any gap" {
  sample = each(Sample.elbow, :shoulder, :gripper)
  section = samples.drawing(sample)
  var rng = random.new(Int(sample)), seen = List<model.Reprint>()
  for _ in 0..300 {
    study = draw_study(section, edit rng)
    tried = model.of(sample, study).reprints()
    expect_same(find(study, section, :any_size), tried)
    seen.extend(tried)
  }

  // The draws reach each harm by itself, and reprints that do neither.
  for kind in [(true, false), (false, true), (false, false)] {
    expect seen.count(it => (it.binds, it.spoils) == kind) >= 10
  }
}

const heights = [
  (LayerHeight.microns_100, 100),
  (LayerHeight.microns_150, 150),
  (LayerHeight.microns_200, 200),
  (LayerHeight.microns_300, 300),
]

test "in layers, each offer is the closest size that puts the gap right, and does no harm" {
  set_time_limit(2m)
  sample = each(Sample.elbow, :shoulder, :gripper)
  section = samples.drawing(sample)
  var rng = random.new(Int(sample)), seen = List<model.Reprint>()
  for turn in 0..600 {
    var study = draw_study(section, edit rng)
    loosen_range(edit study, edit rng)
    (height, microns) = heights[turn % heights.size]
    tried = model.of(sample, study).reprints(layer: microns)
    expect_same(find(study, section, height), tried)
    seen.extend(tried)
  }

  expect seen.count(it => it.is_offered()) >= 10 and seen.count(it => it.misses) >= 10
  expect seen.count(it => it.binds) >= 10 and seen.count(it => it.spoils) >= 10
}

test "a size in layers is never nothing, or over ten metres" {
  section = samples.drawing(:elbow)
  var study = samples.example(:elbow)

  // The hub has to come down to 0.29, which is less than one layer of 0.30.
  study.want(Wanted { least: 28_020 })
  expect sizes(find(study, section, :microns_200)) == [68_400, 200]
  expect sizes(find(study, section, :microns_300)) == [68_400]
  expect find(study, section, :microns_300).others_miss_in_layers

  // The upper arm has to be 9999.95, and 10 m isn't a whole number of layers of 0.15.
  study.want(Wanted { least: 9_959_760 })
  expect sizes(find(study, section, :microns_100)) == [10_000_000]
  expect sizes(find(study, section, :microns_150)) == []
  expect find(study, section, :microns_150).others_miss_in_layers
}

fn sizes(found: Reprints) -> List<Int> { found.offers.map(it => Int(it.resized.limits.size)) }

fn expect_same(found: Reprints, tried: [model.Reprint]) {
  expect found.offers.map(it => (it.resized.letter(), Int(it.resized.limits.size)))
    == tried.filter(it => it.is_offered()).map(it => (it.letter, it.size))
  expect found.others_miss_in_layers == tried.any(it => it.misses)
  expect found.others_could_bind == tried.any(it => it.binds)
  expect found.others_could_spoil == tried.any(it => it.spoils)
}

// Moves the range off the grain, and leaves it up to a layer of room, or no upper end. Ties, and
// sizes that just reach the far end, are common.
fn loosen_range(edit study: Study, edit rng: random.Rng) {
  some(:solved(stack)) = study.outcome() else return
  least = (study.gap?.wanted.least else panic("a gap is picked")) + 25 * rng.below(12)
  most = least + stack.spread() + 25 * rng.below(12)
  study.want(if rng.chance(0.2) { Wanted { least } } else { Wanted { least, most } })
}

// Most faces get one chain between them, and some get none or two.
fn draw_study(section: Section, edit rng: random.Rng) -> Study {
  var study = Study {}, spans = section.spans().filter(span => section.can_be_gap(span))
  rng.shuffle(edit spans)
  for span in spans {
    is_tied = solve(study.links, span) is not :broken(_, _)
    is_usual = section.owner_of(span) is not none or section.width_of(span) == 0
    if not rng.chance(if is_usual and not is_tied { 0.9 } else { 0.01 }) { continue }

    if section.can_dimension(span) {
      size = grain * max(2, section.modeled_size(span) / grain + rng.between(-2, 2))
      study.add_dimension(span, "", Limits {
        size,
        over: grain * rng.below(2),
        under: grain * rng.below(2),
      })
    } else {
      study.toggle_touch(span)
    }
  }

  study.pick_gap(spans[rng.below(spans.size)])
  if study.outcome() is some(:solved(stack)) {
    least = max(0, stack.tightest + grain * rng.between(-10, 10))
    study.want(Wanted { least, most: least + stack.spread() })
  }

  study
}
