// The tables under the drawing.
import icons { Icon }
import ../bench
import ../rules/links { Link }
import ../tools
import ./browser_undo
import ./dimensions { DimensionTable }
import ./sum { SumTable }

pub view Details() {
  <div class="details">
    <section>
      <h2>"Dimensions"</h2>
      <p>"All that's on the drawing, in millimetres."</p>
      <DimensionTable
        study={bench.study}
        outcome={bench.outcome}
        section={bench.section}
        last_title="Change"
      >
        view last_cell(link) { <ChangeButton link={link}/> }
      </DimensionTable>
      <Notes key={bench.sample}/>
    </section>
    if bench.outcome is some(:solved(stack)) {
      <section>
        <h2>"The sum"</h2>
        <p>"Round the chain, adding to the right and subtracting to the left."</p>
        <SumTable stack={stack}/>
      </section>
    }
  </div>
}

// The browser keeps its own undo for a field, and would replay it on notes that came from
// elsewhere. So those get a new field.
view Notes() {
  var in_field = bench.study.notes
  var replacements = 0

  // That undo has to stop at the start of the latest run of typing, where other changes come next.
  var before_typing = ""
  var is_back_at_start = false

  task follow_the_study {
    restart on bench.study.notes

    if bench.study.notes != @in_field { @replacements += 1 }
    @in_field = bench.study.notes
  }

  <label class="notes">
    "Notes for whoever makes the parts"
    <textarea
      key={@replacements}
      placeholder="These are printed with the drawing."
      maxlength="1000"
      value={bench.study.notes}
      on.beforeinput={
        step = browser_undo.step_in(event.handle) else return
        if not bench.is_typing or (step == :undo and @is_back_at_start) { event.prevent_default() }
      }
      on.input={
        if not bench.is_typing { @before_typing = bench.study.notes }
        @is_back_at_start = browser_undo.step_in(event.handle) == :undo and value == @before_typing
        @in_field = value
        bench.write_notes(value)
      }
    ></textarea>
  </label>
}

view ChangeButton(link: Link) {
  dimension = link.dimension() else return

  <button
    class="ghost icon small"
    aria-label="Change {dimension.letter()}"
    on.click={tools.edit_dimension(link.span, dimension)}
  >
    <Icon name={icons.pencil}/>
  </button>
}
