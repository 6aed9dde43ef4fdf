// The figures behind the chart that adds the errors one at a time, from the largest down.
import ../rules/chain { Step }
import ../rules/fit { Wanted }
import ../rules/shares
import ../rules/stack { Stack, term }

pub data Range { low: Int, high: Int }

// The gap's range before and after one more dimension is allowed its error.
pub data Stage { step: Step, before: Range, after: Range }

pub fn stages(stack: Stack) -> List<Stage> {
  var found = List<Stage>()
  var before = Range { low: stack.as_designed, high: stack.as_designed }
  for step in shares.ranked(stack) {
    designed = term(step, :as_designed)
    after = Range {
      low: before.low + term(step, :tightest) - designed,
      high: before.high + term(step, :loosest) - designed,
    }

    found.push(Stage { step, before, after })
    before = after
  }

  found
}

// The stretch that the chart covers. It takes in zero and what's wanted, unless they're so far away
// that the bars would shrink to nothing.
pub fn axis(stack: Stack, wanted: Wanted) -> Range {
  reach = max(3 * stack.spread(), 1_000)
  var low = stack.tightest, high = stack.loosest
  landmarks: List<Int> = [0, wanted.least, wanted.most else 0]
  for landmark in landmarks {
    if stack.tightest - reach <= landmark <= stack.loosest + reach {
      (low, high) = (min(low, landmark), max(high, landmark))
    }
  }

  margin = max((high - low) / 10, 10)
  Range { low: low - margin, high: high + margin }
}

// How far along this range a size is, as a percentage that stops at each end.
pub fn Range.place(self, size: Int) -> F64 {
  (F64(size - @low) * 100.0 / F64(@high - @low)).clamp(0.0, 100.0)
}
