// The fields for a size and its errors, which the forms for a dimension and for a part both have.
import ../rules/entry { Entry, Field, Mistake, Process }
import ../rules/length

fn id_of(field: Field) -> HtmlName { "dimension-{field.name}" }

pub fn focus(field: Field) { Window.focus(id_of(field)) }

pub view LimitFields(edit typed: Entry, edit mistake: Mistake?, takes_focus: Bool = false) {
  fn use_error(error: Int) {
    @typed = Entry { size: @typed.size, over: length.show(error), under: length.show(error) }
    @mistake = none
  }

  <div class="fields">
    <LengthField
      field={:size}
      text={edit @typed.size}
      mistake={@mistake}
      takes_focus={takes_focus}
    />
    <div class="errors">
      <LengthField field={:over} text={edit @typed.over} mistake={@mistake}/>
      <LengthField field={:under} text={edit @typed.under} mistake={@mistake}/>
    </div>
  </div>
  if @mistake is some(mistake) { <p class="danger" role="alert">{mistake.message}</p> }
  <div class="row presets">
    <span class="muted">"Not measured yet? Start from a rough guess."</span>
    for process in Process.all {
      <button type="button" class="small" on.click={use_error(process.error)}>
        "{process.label} ±{length.show(process.error)}"
      </button>
    }
  </div>
}

view LengthField(field: Field, edit text: Text, mistake: Mistake?, takes_focus: Bool = false) {
  <label>
    {field.label}
    <span class="input">
      <input
        id={id_of(field)}
        aria-label={field.label}
        aria-invalid={mistake?.field == field}
        inputmode="decimal"
        autocomplete="off"
        autofocus={takes_focus}
        value={edit @text}
      />
      <span class="muted">"mm"</span>
    </span>
  </label>
}
