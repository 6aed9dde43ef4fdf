// The answer for a chain that has been solved, in words and in figures.
import ../rules/fit { Verdict }
import ../rules/length { show }
import ../rules/section { Section }
import ../rules/stack { Case, Stack }
import ../rules/study { Gap }

// Only faces that can touch can bind. Between any others a gap is just a distance, and its sum says
// nothing of whether the parts in it fit.
table headline(verdict: Verdict, can_touch: Bool) -> Str {
  :always_overlaps                 | true  => "It always binds"
  :can_overlap                     | true  => "It can bind"
  :can_be_tight                    | true  => "It can be too tight"
  :can_be_loose                    | true  => "It can be too loose"
  :fits                            | true  => "It fits"
  :always_overlaps or :can_overlap | false => "The faces can swap sides"
  :can_be_tight                    | false => "It can be too short"
  :can_be_loose                    | false => "It can be too long"
  :fits                            | false => "It stays in range"
}

table tone(verdict: Verdict) -> Literal {
  :always_overlaps or :can_overlap => "bad"
  :can_be_tight or :can_be_loose   => "doubtful"
  :fits                            => "good"
}

fn explain(verdict: Verdict, stack: Stack, gap: Gap) -> Text {
  match verdict {
    :always_overlaps => "Even at the loosest, the faces overlap by {show(-stack.loosest)} mm."
    :can_overlap => "At the tightest, the faces overlap by {show(-stack.tightest)} mm."
    :can_be_tight =>
      "At the tightest, the gap is {show(gap.wanted.least - stack.tightest)} mm less than you want."
    :can_be_loose => "At the loosest, the gap is {show(stack.loosest - (gap.wanted.most else 0))} mm more than you want."
    :fits if stack.tightest == 0 => "At the tightest, the faces meet with nothing to spare."
    :fits if gap.wanted == fit.Wanted {} =>
      "It never reaches zero. To check more, give the range that you want."
    :fits => "Any parts that are within their limits give a gap that you want."
  }
}

pub view Headline(stack: Stack, gap: Gap, section: Section) {
  verdict = fit.judge(stack.tightest, stack.loosest, gap.wanted)

  <div class="verdict {tone(verdict)}">
    <h2>{headline(verdict, section.can_touch(gap.span))}</h2>
    <p>{explain(verdict, stack, gap)}</p>
  </div>
}

pub view Figures(stack: Stack) {
  <dl class="extremes">
    for case in Case.all {
      <div class.negative={stack.gap(case) < 0}>
        <dt>{case.label}</dt>
        <dd>{show(stack.gap(case))} <small>" mm"</small></dd>
      </div>
    }
  </dl>
}
