// The figures behind the chart that adds the errors one at a time, from the largest down.
import ../rules/chain { Step }
import ../rules/fit { Wanted }
import ../rules/shares
import ../rules/stack { Stack, term }

pub data Range { low: Int, high: Int }

// The gap's range before and after one more dimension is allowed its error.
pub data Stage { step: Step, before: Range, after: Range }

pub fn stages(stack: Stack) -> List<Stage> {
  claim result.map(stage => stage.step) == shares.ranked(stack)
  claim every i, stage in result {
    stage.before
        == if i == 0 {
          Range { low: stack.as_designed, high: stack.as_designed }
        } else {
          result[i - 1].after
        }
      and stage.after.high - stage.before.high
        == term(stage.step, :loosest) - term(stage.step, :as_designed)
      and stage.before.low - stage.after.low
        == term(stage.step, :as_designed) - term(stage.step, :tightest)
  }

  // The last bar ends at the two extremes.
  claim result.last() is some(last)
    and last.after == Range { low: stack.tightest, high: stack.loosest }

  var found = List<Stage>()
  var before = Range { low: stack.as_designed, high: stack.as_designed }
  ranking = shares.ranked(stack)
  prove ranking.sum(step => term(step, :tightest)) == stack.tightest
  prove ranking.sum(step => term(step, :as_designed)) == stack.as_designed
  prove ranking.sum(step => term(step, :loosest)) == stack.loosest
  for at, step in ranking {
    invariant before
      == (found.last()?.after else Range { low: stack.as_designed, high: stack.as_designed })
    invariant before.low - stack.as_designed
      == ranking[..at].sum(it => term(it, :tightest))
        - ranking[..at].sum(it => term(it, :as_designed))
    invariant before.high - stack.as_designed
      == ranking[..at].sum(it => term(it, :loosest))
        - ranking[..at].sum(it => term(it, :as_designed))

    designed = term(step, :as_designed)
    after = Range {
      low: before.low + term(step, :tightest) - designed,
      high: before.high + term(step, :loosest) - designed,
    }

    found.push(Stage { step, before, after })
    before = after
  }

  found
}

// The stretch that the chart covers. It takes in zero and what's wanted, unless they're so far away
// that the bars would shrink to nothing.
pub fn axis(stack: Stack, wanted: Wanted) -> Range {
  reach = max(3 * stack.spread(), 1_000)
  var low = stack.tightest, high = stack.loosest
  landmarks: List<Int> = [0, wanted.least, wanted.most else 0]
  for landmark in landmarks {
    if stack.tightest - reach <= landmark <= stack.loosest + reach {
      (low, high) = (min(low, landmark), max(high, landmark))
    }
  }

  margin = max((high - low) / 10, 10)
  Range { low: low - margin, high: high + margin }
}

// How far along this range a size is, as a percentage that stops at each end.
pub fn Range.place(self, size: Int) -> F64 {
  (F64(size - @low) * 100.0 / F64(@high - @low)).clamp(0.0, 100.0)
}
