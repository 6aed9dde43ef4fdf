// Draws marked joints, and compares their offers with the model's, which tries each one out.
import random
import ../model
import ../samples/samples { Sample }
import ./fit { Wanted }
import ./links { Limits }
import ./stack { solve }

// With sizes and errors in such coarse steps, a tightest of exactly 0 is common.
const grain = 500

test "the offers are the reprints that do no harm, on any joint and for any gap" {
  sample = each(Sample.elbow, :shoulder, :gripper)
  section = samples.drawing(sample)
  var rng = random.new(Int(sample)), seen = List<model.Reprint>()
  for _ in 0..300 {
    study = draw_study(section, edit rng)
    tried = model.of(sample, study).reprints()
    found = find(study, section)
    expect found.offers.map(it => (it.resized.letter(), Int(it.resized.limits.size)))
      == tried.filter(it => it.is_harmless()).map(it => (it.letter, it.size))
    expect found.others_could_bind == tried.any(it => it.binds)
    expect found.others_could_spoil == tried.any(it => it.spoils)
    seen.extend(tried)
  }

  // The draws reach each harm by itself, and reprints that do neither.
  for kind in [(true, false), (false, true), (false, false)] {
    expect seen.count(it => (it.binds, it.spoils) == kind) >= 10
  }
}

// Most faces get one chain between them, and some get none or two.
fn draw_study(section: Section, edit rng: random.Rng) -> Study {
  var study = Study {}, spans = section.spans().filter(span => section.can_be_gap(span))
  rng.shuffle(edit spans)
  for span in spans {
    is_tied = solve(study.links, span) is not :broken(_, _)
    is_usual = section.owner_of(span) is not none or section.width_of(span) == 0
    if not rng.chance(if is_usual and not is_tied { 0.9 } else { 0.01 }) { continue }

    if section.can_dimension(span) {
      size = grain * max(2, section.modeled_size(span) / grain + rng.between(-2, 2))
      study.add_dimension(span, "", Limits {
        size,
        over: grain * rng.below(2),
        under: grain * rng.below(2),
      })
    } else {
      study.toggle_touch(span)
    }
  }

  study.pick_gap(spans[rng.below(spans.size)])
  if study.outcome() is some(:solved(stack)) {
    least = max(0, stack.tightest + grain * rng.between(-10, 10))
    study.want(Wanted { least, most: least + stack.spread() })
  }

  study
}
