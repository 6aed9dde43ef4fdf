// The form for a new part in the row, or for renaming or switching one that's there.
import widgets/dialog
import ../bench
import ../rules/entry { Entry, Mistake }
import ../rules/row { LoosePart, Refusal }
import ../rules/row_changes
import ../tools { PartDraft }
import ./limit_fields { LimitFields }

fn part_in(draft: PartDraft) -> LoosePart? {
  match draft {
    :new(_) => none
    :existing(at) => bench.row.parts[at]
  }
}

pub view PartForm(draft: PartDraft) {
  var name = part_in(draft)?.name else ""
  var is_printed = part_in(draft)?.is_printed else true
  var typed = Entry { size: "", over: "", under: "" }
  var refusal: Refusal? = none
  var mistake: Mistake? = none

  fn save() {
    match draft {
      :new(place) => {
        // The name is the first field, so its mistake is told first.
        _ = row_changes.read_name(@name, bench.joint.names_with(bench.row.parts))
        tools.add_part(place, @name, @is_printed, @typed.read())
      }
      :existing(at) => tools.change_part(at, @name, @is_printed)
    }
  }

  fn submit() {
    save() catch e {
      match e {
        Refusal(found) => {
          Window.focus("part-name")
          @refusal = found
        }
        Mistake(found) => {
          limit_fields.focus(found.field)
          @mistake = found
        }
      }
    }
  }

  <dialog.Dialog aria-labelledby="part-title" on.close={tools.let_go()}>
    <form
      on.submit={submit()}
      on.input={
        @refusal = none
        @mistake = none
      }
    >
      <hgroup>
        <h2 id="part-title">{part_in(draft)?.name else "New part"}</h2>
        match draft {
          :new(place) => <p>"It goes {bench.joint.describe_place(bench.row, place)}."</p>
          :existing(_) => <p>"Its faces take its name, and its dimensions keep theirs."</p>
        }
      </hgroup>
      <label>
        "Name"
        <input
          id="part-name"
          aria-invalid={@refusal is not none}
          autocomplete="off"
          autofocus
          value={edit @name}
        />
      </label>
      if @refusal is some(refusal) { <p class="danger" role="alert">{refusal.message}</p> }
      <fieldset class="made">
        <legend>"Only printed parts are offered for reprinting"</legend>
        <label>
          <input type="radio" name="made" checked={@is_printed} on.change={@is_printed = true}/>
          "Printed"
        </label>
        <label>
          <input
            type="radio"
            name="made"
            checked={not @is_printed}
            on.change={@is_printed = false}
          />
          "Bought"
        </label>
      </fieldset>
      if draft is :new(_) {
        <fieldset>
          <legend>"Its width"</legend>
          <LimitFields typed={edit @typed} mistake={edit @mistake}/>
        </fieldset>
      }
      <footer>
        <button type="button" on.click={tools.let_go()}>"Cancel"</button>
        <button class="primary">
          if draft is :new(_) { "Add" } else { "Save" }
        </button>
      </footer>
    </form>
  </dialog.Dialog>
}
