// The drawing, with the tools for marking it.
import extra/zoomable { Zoomable }
import ../bench
import ../drawing/callouts
import ../drawing/drawing { Drawing }
import ../drawing/handles { Handles }
import ../drawing/legend { Legend }
import ../drawing/pose
import ../rules/stack { Case }
import ../tools { Tool }
import ./loose_parts { LooseParts }

const glide_ms = 450.0

pub view Board() {
  var chosen_case = Case.as_designed

  live is_solved = bench.outcome is some(:solved(_))
  live case = if @is_solved { @chosen_case } else { Case.as_designed }

  <section class="board" aria-label="Drawing">
    <div class="toolbar">
      <div class="segmented" role="group" aria-label="Tool">
        for tool in Tool.all {
          <button
            aria-pressed={tools.tool == tool}
            on.click={
              tools.choose(tool)
              @chosen_case = :as_designed
            }
          >
            {tool.label}
          </button>
        }
      </div>
      <div class="segmented" role="group" aria-label="Show the parts">
        for each_case in Case.all {
          <button
            aria-pressed={@case == each_case}
            disabled={not @is_solved}
            on.click={@chosen_case = each_case}
          >
            if each_case == :as_designed { "As drawn" } else { {each_case.label} }
          </button>
        }
      </div>
    </div>
    <Hint case={@case}/>
    <Zoomable label={bench.sample.title} most={4.0}>
      <PosedDrawing key={bench.row} case={@case}/>
    </Zoomable>
    <Legend outcome={bench.outcome}/>
    <LooseParts/>
  </section>
}

fn shifts_for(case: Case) -> List<Int> {
  if case != :as_designed
      and bench.outcome is some(:solved(stack))
      and bench.study.gap is some(gap) {
    return pose.shifts(bench.section, gap.span, stack, case)
  }

  bench.section.faces.map(_ => 0)
}

// Its shifts are by face, so it has to start over for another row.
view PosedDrawing(case: Case) {
  var shifts = shifts_for(case)

  live target = shifts_for(case)
  live posed = pose.apply(bench.section, @shifts)
  live layout = callouts.lay_out(bench.section, bench.study, bench.outcome)
    .relabeled(bench.outcome, case, pose.apply(bench.section, @target))

  task glide {
    restart on @target

    from = copy @shifts
    if from != @target and not Window.matches_media("(prefers-reduced-motion: reduce)") {
      start = await Window.next_frame()
      loop {
        t = (await Window.next_frame() - start) / glide_ms
        if t >= 1.0 { break }
        @shifts = pose.between(from, @target, t * t * (3.0 - 2.0 * t))
      }
    }

    @shifts = @target
  }

  <Drawing
    section={@posed}
    study={bench.study}
    outcome={bench.outcome}
    layout={@layout}
    role="group"
    aria-label="Cross section"
  >
    <Handles section={@posed} layout={@layout}/>
  </Drawing>
}

view Hint(case: Case) {
  <p class="hint" class.refusal={tools.refusal is not none} role="status">
    if tools.refusal is some(refusal) {
      {refusal}
    } else if tools.held is some(face) {
      "From "
      <b>{bench.section.faces[face].name}</b>
      ". Now pick the other face, or this one again to cancel."
    } else if case != :as_designed {
      "Each dimension in the chain is at the limit that makes the gap {case.label.lower_ascii()}. The errors are magnified."
    } else {
      {tools.tool.hint}
    }
  </p>
}
