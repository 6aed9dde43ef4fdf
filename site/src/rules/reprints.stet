// The new sizes that would put a gap right, each of which means printing one part again.
import ./chain { Step }
import ./fit
import ./harms { Check, binds_more, spoils_a_shape }
import ./links { Dimension, Link, Span }
import ./resizing
import ./roles
import ./section { Section }
import ./shares
import ./study { Study }

pub data Offer { step: Step, was: Int, resized: Dimension }

fn Offer.is_forbidden_by(self, check: Check) -> Bool {
  check.forbids(@step.link, @resized.limits.size - @was)
}

// The reprints that do no harm, and why any others were left out.
pub data Reprints { offers: List<Offer>, others_could_bind: Bool, others_could_spoil: Bool }

pub fn find(study: Study, section: Section) -> Reprints {
  // A reprint is left out just when taking it would make the joint bind, or bind more, or would
  // spoil a part's shape.
  claim if study.suits(section) {
    result.offers == candidates(study, section).filter(
      offer => not binds_more(study.links, marks_after(offer, study), section)
        and not spoils_a_shape(study.links, marks_after(offer, study), section)
    )
  }

  // Each reason is given just when some reprint was left out for it.
  claim if study.suits(section) {
    result.others_could_bind == any offer in candidates(study, section) {
      binds_more(study.links, marks_after(offer, study), section)
    }
  }

  claim if study.suits(section) {
    result.others_could_spoil == any offer in candidates(study, section) {
      spoils_a_shape(study.links, marks_after(offer, study), section)
    }
  }

  all = candidates(study, section)
  fits = Check(:bind, study.links, section)
  shapes = Check(:spoiled_shape, study.links, section)
  Reprints {
    offers: all.filter(
      offer => not offer.is_forbidden_by(fits) and not offer.is_forbidden_by(shapes)
    ),
    others_could_bind: all.any(offer => offer.is_forbidden_by(fits)),
    others_could_spoil: all.any(offer => offer.is_forbidden_by(shapes)),
  }
}

// The marks as they are once the offer has been taken.
spec fn marks_after(offer: Offer, study: Study) -> List<Link> {
  var changed = copy study
  changed.change_dimension(offer.resized)
  changed.links
}

// Every reprint that would put the picked gap right, with the widest limits first.
fn candidates(study: Study, section: Section) -> List<Offer> {
  gap = study.gap else return []
  some(:solved(stack)) = study.outcome() else return []
  :move_gap(by) = fit.remedy(stack.tightest, stack.loosest, gap.wanted) else return []
  shares.ranked(stack).filter_map(step => offer_for(step, by, section))
}

// Only a dimension of a single printed part is the maker's to change.
pub fn offer_for(step: Step, by: Int, section: Section) -> Offer? {
  claim (result is not none)
    == (step.link.tie is :dimension(it)
      and is_on_one_printed_part(step.link.span, section)
      and fit.resized(it.limits, step.is_rightward, by) is not none)
  claim if result is some(offer) {
    offer.step == step
      and step.link.tie is :dimension(it)
      and offer.was == it.limits.size
      and offer.resized == Dimension { ..it, limits: offer.resized.limits }
      and fit.resized(it.limits, step.is_rightward, by) == offer.resized.limits
  }

  dimension = try step.link.dimension()
  if section.owner_of(step.link.span)?.material != :printed { return none }
  limits = try fit.resized(dimension.limits, step.is_rightward, by)
  Offer { step, was: dimension.limits.size, resized: Dimension { ..dimension, limits } }
}

spec fn is_on_one_printed_part(span: Span, section: Section) -> Bool {
  section.faces.get(span.left) is some(left)
    and section.faces.get(span.right) is some(right)
    and left.part == right.part
    and section.parts.get(left.part)?.material == :printed
}

// Whichever offer is taken, the gap still has its answer, and then it fits. Nothing calls this,
// which is here to be proved.
pub fn any_offer_makes_it_fit(study: Study, section: Section, position: Size) -> Bool {
  require study.suits(section)
  claim result

  gap = study.gap else return true
  some(:solved(before)) = study.outcome() else return true
  :move_gap(by) = fit.remedy(before.tightest, before.loosest, gap.wanted) else return true
  step = before.steps.get(position) else return true
  offer = offer_for(step, by, section) else return true

  var changed = copy study
  changed.change_dimension(offer.resized)
  outcome = changed.outcome()
  spec growth = if step.is_rightward { by } else { -by }
  prove study.links[step.at] == step.link

  // No other dimension has this letter, so it's the only one that has changed.
  prove resizing.has_grown(study.links, changed.links, step.at, growth)
  proof resizing.the_gap_moves_as_the_role_says(
    study.links, changed.links, gap.span, step.at, growth, :tightest,
  )
  proof resizing.the_gap_moves_as_the_role_says(
    study.links, changed.links, gap.span, step.at, growth, :loosest,
  )
  outcome is some(:solved(after)) and fit.judge(after.tightest, after.loosest, gap.wanted) == :fits
}
