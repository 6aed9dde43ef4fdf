// The field for a joint's notes.
import ../bench
import ../keys

pub view Notes() {
  // The browser would replay this field's typing on notes that came from elsewhere, such as Undo or
  // a link. So those get a new field.
  var in_field = bench.study.notes
  var replacements = 0

  task replace_the_field {
    restart on bench.study.notes

    if bench.study.notes != @in_field { @replacements += 1 }
    @in_field = bench.study.notes
  }

  <label class="notes">
    "Notes for whoever makes the parts"
    <textarea
      key={@replacements}
      placeholder="These are printed with the drawing."
      maxlength="1000"
      value={bench.study.notes}
      on.beforeinput={if keys.is_refused_in_notes(event.handle) { event.prevent_default() }}
      on.input={
        keys.follow_notes(event.handle, value)
        @in_field = value
        bench.write_notes(value)
      }
    ></textarea>
  </label>
}
