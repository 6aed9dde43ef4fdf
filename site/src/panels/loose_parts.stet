// The row's parts from left to right, with the buttons that change them.
import browser
import icons { Icon }
import ../bench
import ../rules/row { LoosePart }
import ../rules/row_changes { Losses }
import ../rules/section { Facing }
import ../tools
import ./one_press { OnePress }

// No button is disabled, so that pressing one that won't do says why.
pub view LooseParts() {
  (left, right) = bench.joint.walls()

  <section class="loose-parts" aria-labelledby="loose-parts-title" tabindex="-1">
    <hgroup>
      <h2 id="loose-parts-title">"Parts in the row"</h2>
      <p>"From {left.name} to {right.name}"</p>
    </hgroup>
    <ol>
      for place in 0..=bench.row.parts.size {
        <li>
          <AddButton place={place}/>
          if bench.row.parts.get(place) is some(part) { <PartCard at={place} part={part}/> }
        </li>
      }
    </ol>
    <div class="news" role="status">
      match tools.row_news {
        some(:refused(refusal)) => <p class="refused">{refusal.message}</p>
        some(:changed(losses)) => <Lost losses={losses}/>
        none => {}
      }
    </div>
  </section>
}

view AddButton(place: Size) {
  <IconButton
    class="add"
    label="Add a part {bench.joint.describe_place(bench.row, place)}"
    on.click={tools.start_part(place)}
  >
    <Icon name={icons.circle_plus}/>
  </IconButton>
}

view PartCard(at: Size, part: LoosePart) {
  <div class="loose-part">
    <span class="title">
      <b>{part.name}</b>
      <small>
        if part.is_printed { "Printed" } else { "Bought" }
      </small>
    </span>
    <span class="buttons">
      <MoveButton at={at} name={part.name} toward={:left}/>
      <MoveButton at={at} name={part.name} toward={:right}/>
      <IconButton label="Rename or switch {part.name}" on.click={tools.edit_part(at)}>
        <Icon name={icons.pencil}/>
      </IconButton>
      <RearrangeButton label="Remove {part.name} from the row" on.press={tools.remove_part(at)}>
        <Icon name={icons.trash_2}/>
      </RearrangeButton>
    </span>
  </div>
}

// The focus goes along with the part, so that the same key moves it on.
view MoveButton(at: Size, name: Str, toward: Facing) {
  to = if toward == :left { at - 1 } else { at + 1 }

  <RearrangeButton
    id="move-{at}-{toward.name}"
    label="Move {name} {toward.name}"
    on.press={if tools.move_part(at, toward) { Window.focus("move-{to}-{toward.name}") }}
  >
    <Icon name={if toward == :left { icons.arrow_left } else { icons.arrow_right }}/>
  </RearrangeButton>
}

// This stays at its position while parts come and go, so that a key can press it again and again.
// Only a press by mouse or finger counts as giving it a new job. A key's click has a count of 0.
view RearrangeButton(label: Str, children: view(), on.press, id: HtmlName? = none) {
  var pointer_presses = 0

  <OnePress job={@pointer_presses}>
    // The new button gets the focus that the old one had, and a dropped click doesn't move it.
    <IconButton
      id={id}
      label={label}
      on.mount={if @pointer_presses > 0 { element.focus(prevent_scroll: true) }}
      on.mousedown={if event.click_count > 1 { event.prevent_default() }}
      on.click={
        if event.click_count > 0 { @pointer_presses += 1 }
        on.press()
      }
    >
      children()
    </IconButton>
  </OnePress>
}

view IconButton(label: Str, children: view(), ...button) {
  <button class="ghost icon small" aria-label={label} data-tip={label} ...>children()</button>
}

view Lost(losses: Losses) {
  letters = losses.dimensions.sorted_by(it => it.number).map(it => it.letter())

  match letters {
    [] => {}
    [only] => <p>"Dimension {only} was removed, since it was measured on the old row."</p>
    else => {
      <p>
        "Dimensions {letters[..letters.size - 1].join(", ")} and {letters[letters.size - 1]} "
        "were removed, since they were measured on the old row."
      </p>
    }
  }
  if losses.has_lost_gap {
    <p>"No gap is picked now, since its faces have changed order or one has gone."</p>
  }
}
