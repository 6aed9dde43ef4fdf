// Proves that any offer puts the picked gap right, and that in layers it's the closest that would.
import ../chain { Step }
import ../fit { Wanted }
import ../layers { LayerHeight }
import ../links { Dimension, Limits }
import ../reprints { Offer, exact_offer, is_on_one_printed_part, offer_in_layers }
import ../section { Section }
import ../stack { Stack }
import ../study { Study }
import ./directions

// Whichever offer is taken, the gap still has its answer, and then it fits. Nothing calls this,
// which is here to be proved.
pub fn any_offer_makes_it_fit(
  study: Study,
  section: Section,
  height: LayerHeight,
  position: Size,
) -> Bool {
  require study.suits(section)
  claim result

  gap = study.gap else return true
  some(:solved(before)) = study.outcome() else return true
  :move_gap(by) = fit.remedy(before.tightest, before.loosest, gap.wanted) else return true
  step = before.steps.get(position) else return true
  offer = offer_in_layers(step, by, before, gap.wanted, section, height) else return true

  var changed = copy study
  changed.change_dimension(offer.resized)
  outcome = changed.outcome()
  spec growth = offer.growth()
  prove study.links[step.at] == step.link

  // No other dimension has this letter, so it's the only one that has changed.
  prove directions.has_grown(study.links, changed.links, step.at, growth)
  proof directions.the_gap_moves_as_the_role_says(
    study.links, changed.links, gap.span, step.at, growth, :tightest,
  )
  proof directions.the_gap_moves_as_the_role_says(
    study.links, changed.links, gap.span, step.at, growth, :loosest,
  )
  outcome is some(:solved(after)) and fit.judge(after.tightest, after.loosest, gap.wanted) == :fits
}

// An offer is the closest size to the exact one that's in whole layers and would do, and only its
// size is new. There's one whenever any such size would do.
pub proof fn the_closest_size_is_offered(
  step: Step,
  by: Int,
  stack: Stack,
  wanted: Wanted,
  section: Section,
  height: LayerHeight,
  other: Int,
) {
  require fit.remedy(stack.tightest, stack.loosest, wanted) == :move_gap(by)

  spec other_would_do = height.is_whole(other) and would_do(other, step, stack, wanted)
  claim if offer_in_layers(step, by, stack, wanted, section, height) returns none {
    not (is_on_one_printed_part(step.link.span, section) and other_would_do)
  }

  claim if offer_in_layers(step, by, stack, wanted, section, height) returns some(offer) {
    size = offer.resized.limits.size
    exact_offer(step, by, section) is some(exact)
      and offer == Offer {
        ..exact,
        resized: Dimension { ..exact.resized, limits: Limits { ..exact.resized.limits, size } },
      }
      and would_do(size, step, stack, wanted)
      // Any other is strictly further away, so there's never a tie left to break.
      and if other_would_do and other != size {
        (other - exact.resized.limits.size).abs() > (size - exact.resized.limits.size).abs()
      }
  }

  claim if offer_in_layers(step, by, stack, wanted, section, :any_size) returns found {
    found == exact_offer(step, by, section)
  }
}

// The step's part could have this size, and then both extremes would be in range.
spec fn would_do(size: Int, step: Step, stack: Stack, wanted: Wanted) -> Bool {
  :dimension(it) = step.link.tie else return false
  move = if step.is_rightward { size - it.limits.size } else { it.limits.size - size }
  it.limits.under < size <= 10_000_000
    and stack.tightest + move >= wanted.least
    and if wanted.most is some(most) { stack.loosest + move <= most }
}
