// The panel beside the drawing, which gives the answer or says why there isn't one.
import ../bench
import ../rules/stack { Stack }
import ../rules/study { Gap }
import ./advice { Advice }
import ./chart { Chart }
import ./trouble { Broken, Competing, NoGap, Touching }
import ./verdict { Figures, Headline }
import ./wanted { WantedFields }

pub view Answer() {
  <aside class="answer" aria-label="Answer" tabindex="-1">
    if bench.study.gap is some(gap) and bench.outcome is some(outcome) {
      match outcome {
        :solved(stack) => <Solved stack={stack} gap={gap}/>
        :touching(touches) => <Touching touches={touches}/>
        :broken(_, _) => <Broken/>
        :competing(first, second) => <Competing first={first} second={second}/>
      }
    } else {
      <NoGap/>
    }
  </aside>
}

view Solved(stack: Stack, gap: Gap) {
  <Headline stack={stack} gap={gap} section={bench.section}/>
  <Figures stack={stack}/>
  <WantedFields key={(bench.sample, gap.span)}/>
  if stack.spread() > 0 {
    <section>
      <h3>"How the errors add up"</h3>
      <Chart stack={stack} wanted={gap.wanted}/>
    </section>
  }
  <Advice stack={stack} gap={gap}/>
}
