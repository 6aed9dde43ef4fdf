// The new sizes that would put a gap right, each of which means printing one part again.
import ./chain { Step }
import ./fit { Wanted }
import ./harms { Check, binds_more, spoils_a_shape }
import ./layers { LayerHeight }
import ./links { Dimension, Limits, Link, Span }
import ./proofs/directions
import ./roles
import ./section { Section }
import ./shares
import ./stack { Stack, solve }
import ./study { Study }

pub data Offer { step: Step, was: Int, resized: Dimension }

fn Offer.growth(self) -> Int { @resized.limits.size - @was }
fn Offer.is_forbidden_by(self, check: Check) -> Bool { check.forbids(@step.link, @growth()) }

// The reprints that do no harm, and why any others were left out.
pub data Reprints {
  offers: List<Offer>,
  others_miss_in_layers: Bool,
  others_could_bind: Bool,
  others_could_spoil: Bool,
}

pub fn find(study: Study, section: Section, height: LayerHeight) -> Reprints {
  // Those that remain keep their order and their sizes. left_out_just_for_harm says which they are.
  claim result.offers == candidates(study, section, height).filter(it => result.offers.has(it))
  claim every offer in result.offers { height.is_whole(offer.resized.limits.size) }
  claim result.others_miss_in_layers == any exact in candidates(study, section, :any_size) {
    every offer in candidates(study, section, height) { offer.step != exact.step }
  }

  all = candidates(study, section, height)
  fits = Check(:bind, study.links, section)
  shapes = Check(:spoiled_shape, study.links, section)
  Reprints {
    offers: all.filter(it => not it.is_forbidden_by(fits) and not it.is_forbidden_by(shapes)),
    others_miss_in_layers: height != :any_size
      and candidates(study, section, :any_size)
        .any(exact => not all.any(it => it.step == exact.step)),
    others_could_bind: all.any(it => it.is_forbidden_by(fits)),
    others_could_spoil: all.any(it => it.is_forbidden_by(shapes)),
  }
}

// Every reprint that would put the picked gap right, with the widest limits first.
fn candidates(study: Study, section: Section, height: LayerHeight) -> List<Offer> {
  claim every offer: Offer {
    result.has(offer)
      == (study.gap is some(gap)
        and study.outcome() is some(:solved(stack))
        and fit.remedy(stack.tightest, stack.loosest, gap.wanted) is :move_gap(by)
        and stack.steps.has(offer.step)
        and offer_in_layers(offer.step, by, stack, gap.wanted, section, height) == offer)
  }

  gap = study.gap else return []
  some(:solved(stack)) = study.outcome() else return []
  :move_gap(by) = fit.remedy(stack.tightest, stack.loosest, gap.wanted) else return []
  ranked = shares.ranked(stack)
  prove every step in stack.steps {
    if step.link.tie is :dimension(_) { ranked.has(step) }
  }

  offers = ranked.filter_map(step => offer_in_layers(step, by, stack, gap.wanted, section, height))
  prove every step in ranked {
    if offer_in_layers(step, by, stack, gap.wanted, section, height) is some(offer) {
      offers.has(offer)
    }
  }

  prove every step in stack.steps {
    if offer_in_layers(step, by, stack, gap.wanted, section, height) is some(offer) {
      offers.has(offer)
    }
  }

  offers
}

// `by` is the smallest move that puts the gap right, so a size that's rounded back toward the
// present one would fall short, however close it is. One that's rounded onward can go too far.
fn offer_in_layers(
  step: Step,
  by: Int,
  stack: Stack,
  wanted: Wanted,
  section: Section,
  height: LayerHeight,
) -> Offer? {
  claim if result is some(offer) {
    offer.step == step
      and step.link.tie is :dimension(_)
      and height.is_whole(offer.resized.limits.size)
  }

  exact = try offer_for(step, by, section)
  size = exact.resized.limits.size
  rounded = if size > exact.was { height.round_up(size) } else { height.round_down(size) }
  move = if step.is_rightward { rounded - exact.was } else { exact.was - rounded }
  if fit.judge(stack.tightest + move, stack.loosest + move, wanted) != :fits { return none }
  offer_for(step, move, section)
}

// An offer is the closest size to the exact one that's in whole layers and would do, and only its
// size is new. There's one whenever any such size would do.
pub proof fn the_closest_size_is_offered(
  step: Step,
  by: Int,
  stack: Stack,
  wanted: Wanted,
  section: Section,
  height: LayerHeight,
  other: Int,
) {
  require fit.remedy(stack.tightest, stack.loosest, wanted) == :move_gap(by)

  spec other_would_do = height.is_whole(other) and would_do(other, step, stack, wanted)
  claim if offer_in_layers(step, by, stack, wanted, section, height) returns none {
    not (is_on_one_printed_part(step.link.span, section) and other_would_do)
  }

  claim if offer_in_layers(step, by, stack, wanted, section, height) returns some(offer) {
    size = offer.resized.limits.size
    offer_for(step, by, section) is some(exact)
      and offer == Offer {
        ..exact,
        resized: Dimension { ..exact.resized, limits: Limits { ..exact.resized.limits, size } },
      }
      and would_do(size, step, stack, wanted)
      // Any other is strictly further away, so there's never a tie left to break.
      and if other_would_do and other != size {
        (other - exact.resized.limits.size).abs() > (size - exact.resized.limits.size).abs()
      }
  }

  claim if offer_in_layers(step, by, stack, wanted, section, :any_size) returns found {
    found == offer_for(step, by, section)
  }
}

// The step's part could have this size, and then both extremes would be in range.
spec fn would_do(size: Int, step: Step, stack: Stack, wanted: Wanted) -> Bool {
  :dimension(it) = step.link.tie else return false
  move = if step.is_rightward { size - it.limits.size } else { it.limits.size - size }
  it.limits.under < size <= 10_000_000
    and stack.tightest + move >= wanted.least
    and if wanted.most is some(most) { stack.loosest + move <= most }
}

// Only a dimension of a single printed part is the maker's to change.
pub fn offer_for(step: Step, by: Int, section: Section) -> Offer? {
  claim (result is not none)
    == (step.link.tie is :dimension(it)
      and is_on_one_printed_part(step.link.span, section)
      and fit.resized(it.limits, step.is_rightward, by) is not none)
  claim if result is some(offer) {
    offer.step == step
      and step.link.tie is :dimension(it)
      and offer.was == it.limits.size
      and offer.resized == Dimension { ..it, limits: offer.resized.limits }
      and fit.resized(it.limits, step.is_rightward, by) == offer.resized.limits
  }

  dimension = try step.link.dimension()
  if section.owner_of(step.link.span)?.material != :printed { return none }
  limits = try fit.resized(dimension.limits, step.is_rightward, by)
  Offer { step, was: dimension.limits.size, resized: Dimension { ..dimension, limits } }
}

spec fn is_on_one_printed_part(span: Span, section: Section) -> Bool {
  section.faces.get(span.left) is some(left)
    and section.faces.get(span.right) is some(right)
    and left.part == right.part
    and section.parts.get(left.part)?.material == :printed
}

// Whichever offer is taken, the gap still has its answer, and then it fits. Nothing calls this,
// which is here to be proved.
pub fn any_offer_makes_it_fit(
  study: Study,
  section: Section,
  height: LayerHeight,
  position: Size,
) -> Bool {
  require study.suits(section)
  claim result

  gap = study.gap else return true
  some(:solved(before)) = study.outcome() else return true
  :move_gap(by) = fit.remedy(before.tightest, before.loosest, gap.wanted) else return true
  step = before.steps.get(position) else return true
  offer = offer_in_layers(step, by, before, gap.wanted, section, height) else return true

  var changed = copy study
  changed.change_dimension(offer.resized)
  outcome = changed.outcome()
  spec growth = offer.growth()
  prove study.links[step.at] == step.link

  // No other dimension has this letter, so it's the only one that has changed.
  prove directions.has_grown(study.links, changed.links, step.at, growth)
  proof directions.the_gap_moves_as_the_role_says(
    study.links, changed.links, gap.span, step.at, growth, :tightest,
  )
  proof directions.the_gap_moves_as_the_role_says(
    study.links, changed.links, gap.span, step.at, growth, :loosest,
  )
  outcome is some(:solved(after)) and fit.judge(after.tightest, after.loosest, gap.wanted) == :fits
}

// A reprint is left out just when taking it would do harm, and then the reason is given.
pub proof fn left_out_just_for_harm(
  offer: Offer,
  study: Study,
  section: Section,
  height: LayerHeight,
) {
  require study.suits(section) and candidates(study, section, height).has(offer)
  claim if find(study, section, height) returns found {
    found.offers.has(offer)
      == (not binds(offer, study, section) and not spoils(offer, study, section))
  }

  claim if find(study, section, height) returns found and binds(offer, study, section) {
    found.others_could_bind
  }

  claim if find(study, section, height) returns found and spoils(offer, study, section) {
    found.others_could_spoil
  }

  the_checks_are_right(offer, study, section, height)
}

pub proof fn no_reason_is_given_falsely(study: Study, section: Section, height: LayerHeight) {
  require study.suits(section)
  claim if find(study, section, height) returns found and found.others_could_bind {
    any offer in candidates(study, section, height) { binds(offer, study, section) }
  }

  claim if find(study, section, height) returns found and found.others_could_spoil {
    any offer in candidates(study, section, height) { spoils(offer, study, section) }
  }

  if find(study, section, height) returns _ {
    all = candidates(study, section, height)
    fits = Check(:bind, study.links, section)
    shapes = Check(:spoiled_shape, study.links, section)
    if all.first_where(it => it.is_forbidden_by(fits)) is some(offer) {
      the_checks_are_right(offer, study, section, height)
    }

    if all.first_where(it => it.is_forbidden_by(shapes)) is some(offer) {
      the_checks_are_right(offer, study, section, height)
    }
  }
}

// Nobody prints an offered part and finds that faces which were clear of each other now bind.
pub proof fn a_good_fit_stays_good(
  offer: Offer,
  span: Span,
  study: Study,
  section: Section,
  height: LayerHeight,
) {
  require study.suits(section) and find(study, section, height).offers.has(offer)
  require span.right < section.faces.size and section.can_touch(span)
  claim if solve(study.links, span) returns :solved(was)
      and was.tightest >= 0
      and solve(marks_after(offer, study), span) returns outcome {
    outcome is :solved(now) and now.tightest >= 0
  }

  only_its_size_changes(offer, study, section, height)
  left_out_just_for_harm(offer, study, section, height)
  directions.the_gap_moves_as_the_role_says(
    study.links,
    marks_after(offer, study),
    span,
    offer.step.at,
    offer.growth(),
    :tightest,
  )
}

spec fn binds(offer: Offer, study: Study, section: Section) -> Bool {
  binds_more(study.links, marks_after(offer, study), section)
}

spec fn spoils(offer: Offer, study: Study, section: Section) -> Bool {
  spoils_a_shape(study.links, marks_after(offer, study), section)
}

// The marks as they are once the offer has been taken.
spec fn marks_after(offer: Offer, study: Study) -> List<Link> {
  var changed = copy study
  changed.change_dimension(offer.resized)
  changed.links
}

proof fn the_checks_are_right(offer: Offer, study: Study, section: Section, height: LayerHeight) {
  require study.suits(section) and candidates(study, section, height).has(offer)
  claim if Check(:bind, study.links, section) returns fits {
    offer.is_forbidden_by(fits) == binds(offer, study, section)
  }

  claim if Check(:spoiled_shape, study.links, section) returns shapes {
    offer.is_forbidden_by(shapes) == spoils(offer, study, section)
  }

  only_its_size_changes(offer, study, section, height)
  (after, at) = (marks_after(offer, study), offer.step.at)
  harms.forbids_just_what_harms(:bind, study.links, after, at, offer.growth(), section)
  harms.forbids_just_what_harms(:spoiled_shape, study.links, after, at, offer.growth(), section)
}

proof fn only_its_size_changes(offer: Offer, study: Study, section: Section, height: LayerHeight) {
  require study.suits(section) and candidates(study, section, height).has(offer)
  claim study.links.get(offer.step.at) == offer.step.link
  claim directions.has_grown(study.links, marks_after(offer, study), offer.step.at, offer.growth())
}
