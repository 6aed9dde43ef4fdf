// The drawing, with the tools for marking it.
import extra/zoomable { Zoomable }
import ../bench
import ../drawing/callouts
import ../drawing/drawing { Drawing }
import ../drawing/handles { Handles }
import ../drawing/legend { Legend }
import ../tools { Tool }

pub view Board() {
  live layout = callouts.lay_out(bench.section, bench.study, bench.outcome)

  <section class="board" aria-label="Drawing">
    <div class="toolbar">
      <div class="segmented" role="group" aria-label="Tool">
        for tool in Tool.all {
          <button aria-pressed={tools.tool == tool} on.click={tools.choose(tool)}>
            {tool.label}
          </button>
        }
      </div>
    </div>
    <Hint/>
    <Zoomable label={bench.sample.title} most={4.0} key={bench.sample}>
      <Drawing
        section={bench.section}
        study={bench.study}
        outcome={bench.outcome}
        layout={@layout}
        role="group"
        aria-label="Cross section"
      >
        <Handles section={bench.section} layout={@layout}/>
      </Drawing>
    </Zoomable>
    <Legend outcome={bench.outcome}/>
  </section>
}

view Hint() {
  <p class="hint" class.refusal={tools.refusal is not none} role="status">
    if tools.refusal is some(refusal) {
      {refusal}
    } else if tools.held is some(face) {
      "From "
      <b>{bench.section.faces[face].name}</b>
      ". Now pick the other face, or this one again to cancel."
    } else {
      {tools.tool.first_hint}
    }
  </p>
}
