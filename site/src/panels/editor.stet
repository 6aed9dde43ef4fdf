// The form for a new dimension, or for one that's being changed.
import widgets/dialog
import ../bench
import ../rules/entry { Entry, Field, Mistake }
import ../rules/length
import ../tools { Draft }

// These are only starting points. The best figures come from measuring one's own parts.
table Process | label: Str    | error: Int {
  printed     | "3D print"    | 200
  tuned       | "Tuned print" | 100
  bought      | "Bought part" | 50
}

pub view Editor(draft: Draft) {
  var name = draft.name
  var typed = draft.typed
  var mistake: Mistake? = none

  fn save() {
    limits = @typed.read() catch found {
      Window.focus("dimension-{found.field.name}")
      @mistake = found
      return
    }

    tools.save_draft(if @name.is_blank() { draft.name } else { @name.trim() }, limits)
  }

  <dialog.Dialog aria-labelledby="editor-title" on.close={tools.let_go()}>
    <form on.submit={save()} on.input={@mistake = none}>
      <Heading draft={draft}/>
      <label>"Name" <input maxlength="40" autocomplete="off" value={edit @name}/></label>
      <LimitFields typed={edit @typed} mistake={edit @mistake} takes_focus={true}/>
      <footer>
        if draft.original is not none {
          <button type="button" class="ghost remove" on.click={tools.remove_draft()}>
            "Remove"
          </button>
        }
        <button type="button" on.click={tools.let_go()}>"Cancel"</button>
        <button class="primary">
          if draft.original is none { "Add" } else { "Save" }
        </button>
      </footer>
    </form>
  </dialog.Dialog>
}

view Heading(draft: Draft) {
  faces = bench.section.faces

  <hgroup>
    <h2 id="editor-title">
      if draft.original is some(dimension) {
        "Dimension {dimension.letter()}"
      } else {
        "New dimension"
      }
    </h2>
    <p>"From " <b>{faces[draft.span.left].name}</b> " to " <b>{faces[draft.span.right].name}</b></p>
  </hgroup>
}

pub view LimitFields(edit typed: Entry, edit mistake: Mistake?, takes_focus: Bool = false) {
  fn use_error(error: Int) {
    @typed = Entry { size: @typed.size, over: length.show(error), under: length.show(error) }
    @mistake = none
  }

  <div class="fields">
    <LengthField
      field={:size}
      text={edit @typed.size}
      mistake={@mistake}
      takes_focus={takes_focus}
    />
    <div class="errors">
      <LengthField field={:over} text={edit @typed.over} mistake={@mistake}/>
      <LengthField field={:under} text={edit @typed.under} mistake={@mistake}/>
    </div>
  </div>
  if @mistake is some(mistake) { <p class="danger" role="alert">{mistake.message}</p> }
  <div class="row presets">
    <span class="muted">"Not measured yet? Start from a rough guess."</span>
    for process in Process.all {
      <button type="button" class="small" on.click={use_error(process.error)}>
        "{process.label} ±{length.show(process.error)}"
      </button>
    }
  </div>
}

view LengthField(field: Field, edit text: Text, mistake: Mistake?, takes_focus: Bool = false) {
  <label>
    {field.label}
    <span class="input">
      <input
        id="dimension-{field.name}"
        aria-label={field.label}
        aria-invalid={mistake?.field == field}
        inputmode="decimal"
        autocomplete="off"
        autofocus={takes_focus}
        value={edit @text}
      />
      <span class="muted">"mm"</span>
    </span>
  </label>
}
