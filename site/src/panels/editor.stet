// The form for a new dimension, or for one that's being changed.
import widgets/dialog
import ../bench
import ../rules/entry { Mistake }
import ../tools { Draft }
import ./limit_fields { LimitFields }

pub view Editor(draft: Draft) {
  var name = draft.name
  var typed = draft.typed
  var mistake: Mistake? = none

  fn save() {
    limits = @typed.read() catch found {
      limit_fields.focus(found.field)
      @mistake = found
      return
    }

    tools.save_draft(if @name.is_blank() { draft.name } else { @name.trim() }, limits)
  }

  <dialog.Dialog aria-labelledby="editor-title" on.close={tools.let_go()}>
    <form on.submit={save()} on.input={@mistake = none}>
      <Heading draft={draft}/>
      <label>"Name" <input maxlength="40" autocomplete="off" value={edit @name}/></label>
      <LimitFields typed={edit @typed} mistake={edit @mistake} takes_focus={true}/>
      <footer>
        if draft.original is not none {
          <button type="button" class="ghost remove" on.click={tools.remove_draft()}>
            "Remove"
          </button>
        }
        <button type="button" on.click={tools.let_go()}>"Cancel"</button>
        <button class="primary">
          if draft.original is none { "Add" } else { "Save" }
        </button>
      </footer>
    </form>
  </dialog.Dialog>
}

view Heading(draft: Draft) {
  faces = bench.section.faces

  <hgroup>
    <h2 id="editor-title">
      if draft.original is some(dimension) {
        "Dimension {dimension.letter()}"
      } else {
        "New dimension"
      }
    </h2>
    <p>"From " <b>{faces[draft.span.left].name}</b> " to " <b>{faces[draft.span.right].name}</b></p>
  </hgroup>
}
