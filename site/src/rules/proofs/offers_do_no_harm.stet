// Proves that a reprint is left out just when it would make the joint bind or spoil a part's shape.
import ../harms { Check, Harm }
import ../layers { LayerHeight }
import ../links { Link, Span }
import ../reprints { Offer, candidates, find }
import ../roles { role_of }
import ../section { Section }
import ../stack { solve }
import ../study { Study }
import ./directions { has_grown, the_gap_moves_as_the_role_says }

// Some two faces that can touch have an answer, and at the tightest they overlap by more than they
// did.
spec fn binds_more(before: [Link], after: [Link], section: Section) -> Bool {
  any span: Span {
    span.right < section.faces.size
      and section.can_touch(span)
      and solve(before, span) is :solved(was)
      and solve(after, span) is :solved(now)
      and now.tightest < 0
      and now.tightest < was.tightest
  }
}

// Some two faces of one part have an answer, and at the tightest they've come closer, so that the
// right one is no longer to the right.
spec fn spoils_a_shape(before: [Link], after: [Link], section: Section) -> Bool {
  any span: Span {
    span.right < section.faces.size
      and section.faces[span.left].part == section.faces[span.right].part
      and section.can_be_gap(span)
      and solve(before, span) is :solved(was)
      and solve(after, span) is :solved(now)
      and now.tightest <= 0
      and now.tightest < was.tightest
  }
}

// A reprint is left out just when taking it would do harm, and then the reason is given.
pub proof fn left_out_just_for_harm(
  offer: Offer,
  study: Study,
  section: Section,
  height: LayerHeight,
) {
  require study.suits(section) and candidates(study, section, height).has(offer)
  claim if find(study, section, height) returns found {
    found.offers.has(offer)
      == (not binds(offer, study, section) and not spoils(offer, study, section))
  }

  claim if find(study, section, height) returns found and binds(offer, study, section) {
    found.others_could_bind
  }

  claim if find(study, section, height) returns found and spoils(offer, study, section) {
    found.others_could_spoil
  }

  the_checks_are_right(offer, study, section, height)
}

pub proof fn no_reason_is_given_falsely(study: Study, section: Section, height: LayerHeight) {
  require study.suits(section)
  claim if find(study, section, height) returns found and found.others_could_bind {
    any offer in candidates(study, section, height) { binds(offer, study, section) }
  }

  claim if find(study, section, height) returns found and found.others_could_spoil {
    any offer in candidates(study, section, height) { spoils(offer, study, section) }
  }

  if find(study, section, height) returns _ {
    all = candidates(study, section, height)
    fits = Check(:bind, study.links, section)
    shapes = Check(:spoiled_shape, study.links, section)
    if all.first_where(it => it.is_forbidden_by(fits)) is some(offer) {
      the_checks_are_right(offer, study, section, height)
    }

    if all.first_where(it => it.is_forbidden_by(shapes)) is some(offer) {
      the_checks_are_right(offer, study, section, height)
    }
  }
}

// Nobody prints an offered part and finds that faces which were clear of each other now bind.
pub proof fn a_good_fit_stays_good(
  offer: Offer,
  span: Span,
  study: Study,
  section: Section,
  height: LayerHeight,
) {
  require study.suits(section) and find(study, section, height).offers.has(offer)
  require span.right < section.faces.size and section.can_touch(span)
  claim if solve(study.links, span) returns :solved(was)
      and was.tightest >= 0
      and solve(marks_after(offer, study), span) returns outcome {
    outcome is :solved(now) and now.tightest >= 0
  }

  only_its_size_changes(offer, study, section, height)
  left_out_just_for_harm(offer, study, section, height)
  the_gap_moves_as_the_role_says(
    study.links,
    marks_after(offer, study),
    span,
    offer.step.at,
    offer.growth(),
    :tightest,
  )
}

spec fn binds(offer: Offer, study: Study, section: Section) -> Bool {
  binds_more(study.links, marks_after(offer, study), section)
}

spec fn spoils(offer: Offer, study: Study, section: Section) -> Bool {
  spoils_a_shape(study.links, marks_after(offer, study), section)
}

// The marks as they are once the offer has been taken.
spec fn marks_after(offer: Offer, study: Study) -> List<Link> {
  var changed = copy study
  changed.change_dimension(offer.resized)
  changed.links
}

proof fn the_checks_are_right(offer: Offer, study: Study, section: Section, height: LayerHeight) {
  require study.suits(section) and candidates(study, section, height).has(offer)
  claim if Check(:bind, study.links, section) returns fits {
    offer.is_forbidden_by(fits) == binds(offer, study, section)
  }

  claim if Check(:spoiled_shape, study.links, section) returns shapes {
    offer.is_forbidden_by(shapes) == spoils(offer, study, section)
  }

  only_its_size_changes(offer, study, section, height)
  (after, at) = (marks_after(offer, study), offer.step.at)
  forbids_just_what_harms(:bind, study.links, after, at, offer.growth(), section)
  forbids_just_what_harms(:spoiled_shape, study.links, after, at, offer.growth(), section)
}

proof fn only_its_size_changes(offer: Offer, study: Study, section: Section, height: LayerHeight) {
  require study.suits(section) and candidates(study, section, height).has(offer)
  claim study.links.get(offer.step.at) == offer.step.link
  claim has_grown(study.links, marks_after(offer, study), offer.step.at, offer.growth())
}

// A check finds just what would be found by making the change and solving every pair again.
pub proof fn forbids_just_what_harms(
  harm: Harm,
  before: [Link],
  after: [Link],
  at: Size,
  growth: Int,
  section: Section,
) {
  require has_grown(before, after, at, growth)
  claim if Check(harm, before, section) returns check
      and check.forbids(before[at], growth) returns is_forbidden {
    is_forbidden == match harm {
      :bind => binds_more(before, after, section)
      :spoiled_shape => spoils_a_shape(before, after, section)
    }
  }

  prove every span: Span {
    if solve(before, span) is :solved(was) {
      solve(after, span) is :solved(now)
        and now.tightest - was.tightest == match role_of(before[at], :solved(was)) {
          :opens => growth
          :closes => -growth
          else => 0
        }
    }
  } by {
    the_gap_moves_as_the_role_says(before, after, span, at, growth, :tightest)
  }
}
