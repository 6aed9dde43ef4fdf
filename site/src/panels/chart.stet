// Ranks the contributors, and shows the gap's range growing as each one's error is added.
import ../rules/fit { Wanted }
import ../rules/length
import ../rules/roles { role_in_chain }
import ../rules/shares
import ../rules/stack { Stack }
import ./buildup { Range, Stage }
import ./letter { Letter }

pub view Chart(stack: Stack, wanted: Wanted) {
  axis = buildup.axis(stack, wanted)

  <div class="chart">
    <ol aria-label="Contributors">
      for stage in buildup.stages(stack) key stage.step.at {
        <Row stage={stage} stack={stack} axis={axis}/>
      }
    </ol>
    <div class="zones" aria-hidden="true">
      <Stretch class="overlap" axis={axis} low={axis.low} high={0}/>
      <Stretch class="wanted" axis={axis} low={wanted.least} high={wanted.most else axis.high}/>
      <Stretch class="designed" axis={axis} low={stack.as_designed} high={stack.as_designed}/>
      <span
        class="ticks"
        style.left="{axis.place(stack.tightest)}%"
        style.right="{100.0 - axis.place(stack.loosest)}%"
      >
        <span><b>{length.show(stack.tightest)}</b><b>{length.show(stack.loosest)}</b></span>
      </span>
    </div>
  </div>
  <p class="key" aria-hidden="true">
    <span><i class="overlap"></i>"Overlap"</span>
    <span><i class="wanted"></i>"Wanted"</span>
    <span><i class="designed"></i>"As designed"</span>
  </p>
}

view Row(stage: Stage, stack: Stack, axis: Range) {
  dimension = stage.step.link.dimension() else return
  role = role_in_chain(stage.step)

  <li class="role-{role.name}" class.major={shares.is_major(stage.step, stack)}>
    <span class="who">
      <Letter dimension={dimension} role={role}/>
      <span class="name">{dimension.name}</span>
      <span class="share">"{shares.percent(shares.spread_of(stage.step), stack.spread())}%"</span>
    </span>
    <span
      class="track"
      role="img"
      aria-label="So far, {length.show(stage.after.low)} to {length.show(stage.after.high)}"
    >
      <Stretch class="added" axis={axis} low={stage.after.low} high={stage.after.high}/>
      <Stretch class="earlier" axis={axis} low={stage.before.low} high={stage.before.high}/>
    </span>
  </li>
}

view Stretch(axis: Range, low: Int, high: Int, ...span) {
  <span style.left="{axis.place(low)}%" style.right="{100.0 - axis.place(high)}%" ...></span>
}
