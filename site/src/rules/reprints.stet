// The new sizes that would put a gap right, each of which means printing one part again. The proofs
// about them are in proofs/offers_fit.stet and proofs/offers_do_no_harm.stet.
import ./chain { Step }
import ./fit { Wanted }
import ./harms { Check }
import ./layers { LayerHeight }
import ./links { Dimension, Span }
import ./section { Section }
import ./shares
import ./stack { Stack }
import ./study { Study }

pub data Offer { step: Step, was: Int, resized: Dimension }

internal fn Offer.growth(self) -> Int { @resized.limits.size - @was }

internal fn Offer.is_forbidden_by(self, check: Check) -> Bool {
  check.forbids(@step.link, @growth())
}

// The reprints that do no harm, and why any others were left out.
pub data Reprints {
  offers: List<Offer>,
  others_miss_in_layers: Bool,
  others_could_bind: Bool,
  others_could_spoil: Bool,
}

pub fn find(study: Study, section: Section, height: LayerHeight) -> Reprints {
  // Those that remain keep their order and their sizes. left_out_just_for_harm says which they are.
  claim result.offers == candidates(study, section, height).filter(it => result.offers.has(it))
  claim every offer in result.offers { height.is_whole(offer.resized.limits.size) }
  claim result.others_miss_in_layers == any exact in candidates(study, section, :any_size) {
    every offer in candidates(study, section, height) { offer.step != exact.step }
  }

  all = candidates(study, section, height)
  fits = Check(:bind, study.links, section)
  shapes = Check(:spoiled_shape, study.links, section)
  Reprints {
    offers: all.filter(it => not it.is_forbidden_by(fits) and not it.is_forbidden_by(shapes)),
    others_miss_in_layers: height != :any_size
      and candidates(study, section, :any_size)
        .any(exact => not all.any(it => it.step == exact.step)),
    others_could_bind: all.any(it => it.is_forbidden_by(fits)),
    others_could_spoil: all.any(it => it.is_forbidden_by(shapes)),
  }
}

// Every reprint that would put the picked gap right, with the widest limits first.
internal fn candidates(study: Study, section: Section, height: LayerHeight) -> List<Offer> {
  claim every offer: Offer {
    result.has(offer)
      == (study.gap is some(gap)
        and study.outcome() is some(:solved(stack))
        and fit.remedy(stack.tightest, stack.loosest, gap.wanted) is :move_gap(by)
        and stack.steps.has(offer.step)
        and offer_in_layers(offer.step, by, stack, gap.wanted, section, height) == offer)
  }

  gap = study.gap else return []
  some(:solved(stack)) = study.outcome() else return []
  :move_gap(by) = fit.remedy(stack.tightest, stack.loosest, gap.wanted) else return []
  ranked = shares.ranked(stack)
  prove every step in stack.steps {
    if step.link.tie is :dimension(_) { ranked.has(step) }
  }

  offers = ranked.filter_map(step => offer_in_layers(step, by, stack, gap.wanted, section, height))
  prove every step in ranked {
    if offer_in_layers(step, by, stack, gap.wanted, section, height) is some(offer) {
      offers.has(offer)
    }
  }

  prove every step in stack.steps {
    if offer_in_layers(step, by, stack, gap.wanted, section, height) is some(offer) {
      offers.has(offer)
    }
  }

  offers
}

// The exact offer, with its size rounded to whole layers. `by` is the smallest move that puts the
// gap right, so a size that's rounded back toward the present one would fall short, however close
// it is. One that's rounded onward can go too far, and then there's no offer.
internal fn offer_in_layers(
  step: Step,
  by: Int,
  stack: Stack,
  wanted: Wanted,
  section: Section,
  height: LayerHeight,
) -> Offer? {
  claim if result is some(offer) {
    offer.step == step
      and step.link.tie is :dimension(_)
      and height.is_whole(offer.resized.limits.size)
  }

  exact = try exact_offer(step, by, section)
  size = exact.resized.limits.size
  rounded = if size > exact.was { height.round_up(size) } else { height.round_down(size) }
  move = if step.is_rightward { rounded - exact.was } else { exact.was - rounded }
  if fit.judge(stack.tightest + move, stack.loosest + move, wanted) != :fits { return none }
  exact_offer(step, move, section)
}

// The reprint that moves the gap by exactly `by`, whatever the layers and the wanted range are.
// Only a dimension of a single printed part is the maker's to change.
internal fn exact_offer(step: Step, by: Int, section: Section) -> Offer? {
  claim (result is not none)
    == (step.link.tie is :dimension(it)
      and is_on_one_printed_part(step.link.span, section)
      and fit.resized(it.limits, step.is_rightward, by) is not none)
  claim if result is some(offer) {
    offer.step == step
      and step.link.tie is :dimension(it)
      and offer.was == it.limits.size
      and offer.resized == Dimension { ..it, limits: offer.resized.limits }
      and fit.resized(it.limits, step.is_rightward, by) == offer.resized.limits
  }

  dimension = try step.link.dimension()
  if section.owner_of(step.link.span)?.material != :printed { return none }
  limits = try fit.resized(dimension.limits, step.is_rightward, by)
  Offer { step, was: dimension.limits.size, resized: Dimension { ..dimension, limits } }
}

internal spec fn is_on_one_printed_part(span: Span, section: Section) -> Bool {
  section.faces.get(span.left) is some(left)
    and section.faces.get(span.right) is some(right)
    and left.part == right.part
    and section.parts.get(left.part)?.material == :printed
}
