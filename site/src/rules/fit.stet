// Compares a gap with the one that's wanted, and says what would put it right.
import json { Json }
import ./length { Length }
import ./links { Limits }
import ./stack

// With no `most`, a gap can't be too loose.
pub data Wanted is Json { least: Length = 0, most: Length? = none } where least <= (most else least)

pub type Verdict = always_overlaps | can_overlap | can_be_tight | can_be_loose | fits

spec fn is_wanted(gap: Int, wanted: Wanted) -> Bool {
  gap >= wanted.least and if wanted.most is some(most) { gap <= most }
}

pub fn judge(tightest: Int, loosest: Int, wanted: Wanted) -> Verdict {
  require tightest <= loosest
  claim (result == :fits) == (is_wanted(tightest, wanted) and is_wanted(loosest, wanted))

  // A joint that can bind is always reported, whatever anyone has asked for.
  claim (tightest < 0) == (result is :always_overlaps | :can_overlap)

  // It always binds just when no size between the extremes is clear.
  claim (result == :always_overlaps) == every gap in tightest..=loosest { gap < 0 }

  // A gap that's both too tight and too loose is called tight, which is nearer to binding.
  claim (result == :can_be_tight) == (0 <= tightest < wanted.least)
  claim (result == :can_be_loose)
    == (is_wanted(tightest, Wanted { least: wanted.least }) and not is_wanted(loosest, wanted))

  if loosest < 0 { return :always_overlaps }
  if tightest < 0 { return :can_overlap }
  if tightest < wanted.least { return :can_be_tight }
  if wanted.most is some(most) and loosest > most { return :can_be_loose }
  :fits
}

// Changing a size moves both extremes together. If they're too far apart for that to help, only
// more accurate parts will.
pub type Remedy = nothing | move_gap(by: Int) | cut_errors(by: Int)

pub fn remedy(tightest: Int, loosest: Int, wanted: Wanted) -> Remedy {
  require tightest <= loosest
  claim match result {
    :nothing => is_wanted(tightest, wanted) and is_wanted(loosest, wanted)
    :move_gap(by) =>
      by != 0 and is_wanted(tightest + by, wanted) and is_wanted(loosest + by, wanted)
    :cut_errors(by) =>
      by > 0 and wanted.most is some(most) and loosest - tightest - by == most - wanted.least
  }

  // Nothing is suggested for a gap that fits, and no smaller move would do.
  claim (result == :nothing) == (judge(tightest, loosest, wanted) == :fits)
  claim if result is :move_gap(by) {
    every other: Int {
      if is_wanted(tightest + other, wanted) and is_wanted(loosest + other, wanted) {
        other.abs() >= by.abs()
      }
    }
  }

  if wanted.most is some(most) {
    excess = (loosest - tightest) - (most - wanted.least)
    if excess > 0 { return :cut_errors(excess) }
    if loosest > most { return :move_gap(most - loosest) }
  }

  if tightest < wanted.least { :move_gap(wanted.least - tightest) } else { :nothing }
}

// The limits that would move the gap by this much, unless no part could have them.
pub fn resized(limits: Limits, opens: Bool, by: Int) -> Limits? {
  claim if result is some(new) {
    every case: stack.Case {
      grown = stack.size_in(new, opens, case) - stack.size_in(limits, opens, case)
      by == if opens { grown } else { -grown }
    }
  }

  // It's refused just when the part could come out as nothing, or would be over the longest length.
  spec growth = if opens { by } else { -by }
  claim (result is none) == (limits.smallest() + growth <= 0 or limits.size + growth > 10_000_000)
  claim if result is some(new) {
    new.size == limits.size + growth and new.over == limits.over and new.under == limits.under
  }

  size = try Length.of(if opens { limits.size + by } else { limits.size - by })
  if size <= limits.under { return none }
  Limits { ..limits, size }
}

pub fn Wanted.text(self) -> Text {
  most = @most else return "{length.show(@least)} mm or more"
  "{length.show(@least)} to {length.show(most)} mm"
}
