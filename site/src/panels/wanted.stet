// The fields for the gap that someone wants.
import browser { HTMLElement, document }
import widgets/shortcuts
import ../bench
import ../rules/entry
import ../rules/fit { Wanted }
import ../rules/length
import ./browser_undo

data Typed { least: Text = "", most: Text = "" }

fn Typed.of(wanted: Wanted) -> Typed {
  Typed { least: length.show(wanted.least), most: wanted.most.map(it => length.show(it)) else "" }
}

// The fields keep what's typed until both make sense, since moving a range takes two edits.
var typed = Typed {}
var problem: Text? = none

live in_use = Typed.of(bench.study.gap?.wanted else Wanted {})

// Typing that mends a refused range is still to be entered, even if it's the range in use again.
pub live has_typing = @typed != @in_use or @problem is not none

fn drop_typing() {
  @typed = @in_use
  @problem = none
}

fn enter() {
  read = entry.read_wanted(@typed.least, @typed.most) catch mistake {
    @problem = mistake.message
    return
  }

  bench.change(study => study.want(read))
  drop_typing()
}

// Enters the range for a press elsewhere. If it's refused, this shows why and returns false.
pub fn finish_typing() -> Bool {
  enter()
  if @problem is not none {
    Window.scroll_into_view("wanted-problem")
    return false
  }

  // This puts a phone's keyboard away.
  if document.active_element?.as<HTMLElement>() is some(field) { field.blur() }
  true
}

// The page's shortcuts leave these keys to a text field.
fn undo_or_redo(key: KeyEvent) {
  match shortcuts.keys_of(key) else return {
    "mod+z" => if not @has_typing { bench.undo() }
    "mod+shift+z" | "mod+y" => bench.redo()
    else => return
  }

  key.prevent_default()
  drop_typing()
}

pub view WantedFields(wanted: Wanted) {
  task follow_the_study {
    restart on wanted

    drop_typing()
  }

  // Once typing has been dropped, the browser can miss a change, so Enter and leaving count too.
  <div
    class="wanted"
    on.keydown={if event.key == "Enter" { enter() } else { undo_or_redo(event) }}
    on.change={enter()}
    on.beforeinput={
      if browser_undo.step_in(event.handle) is not none and not @has_typing {
        event.prevent_default()
      }
    }
  >
    <span>"Wanted: from"</span>
    <input
      aria-label="Smallest gap wanted"
      inputmode="decimal"
      value={edit @typed.least}
      on.blur={enter()}
    />
    <span>"to"</span>
    <input
      aria-label="Largest gap wanted"
      inputmode="decimal"
      placeholder="any"
      value={edit @typed.most}
      on.blur={enter()}
    />
    <span>"mm"</span>
    if @problem is some(problem) {
      <p id="wanted-problem" class="danger" role="alert">
        "{problem} The answer still uses {wanted.text()}."
      </p>
    }
  </div>
}
