// The fields for the gap that someone wants.
import browser { HTMLElement, document }
import ../bench
import ../keys
import ../rules/entry
import ../rules/fit { Wanted }
import ../rules/length

data Typed { least: Text = "", most: Text = "" }

fn Typed.of(wanted: Wanted) -> Typed {
  Typed { least: length.show(wanted.least), most: wanted.most.map(it => length.show(it)) else "" }
}

// The fields keep what's typed until both make sense, since moving a range takes two edits.
var typed = Typed {}
var problem: Text? = none

// The range that the answer uses.
live in_use = bench.study.gap?.wanted else Wanted {}

// A refused range stays so until it's entered again, even if it has been typed back as it was.
pub live is_unentered_or_refused = @typed != Typed.of(@in_use) or @problem is not none

pub fn drop_typing() {
  @typed = Typed.of(@in_use)
  @problem = none
}

fn enter() {
  read = entry.read_wanted(@typed.least, @typed.most) catch mistake {
    @problem = mistake.message
    return
  }

  bench.change(study => study.want(read))
  drop_typing()
}

// Enters the range for a press elsewhere. If it's refused, this shows why and returns false.
pub fn finish_typing() -> Bool {
  enter()
  if @problem is not none {
    Window.scroll_into_view("wanted-problem")
    return false
  }

  // This puts a phone's keyboard away.
  if document.active_element?.as<HTMLElement>() is some(field) { field.blur() }
  true
}

pub view WantedFields() {
  task follow_the_study {
    restart on @in_use

    drop_typing()
  }

  // Once typing has been dropped, the browser can miss a change, so Enter and leaving count too.
  <div
    class="wanted"
    on.keydown={if event.key == "Enter" { enter() } else { keys.press_in_range(event) }}
    on.change={enter()}
    on.beforeinput={if keys.is_refused_in_range(event.handle) { event.prevent_default() }}
  >
    <span>"Wanted: from"</span>
    <input
      aria-label="Smallest gap wanted"
      inputmode="decimal"
      value={edit @typed.least}
      on.blur={enter()}
    />
    <span>"to"</span>
    <input
      aria-label="Largest gap wanted"
      inputmode="decimal"
      placeholder="any"
      value={edit @typed.most}
      on.blur={enter()}
    />
    <span>"mm"</span>
    if @problem is some(problem) {
      <p id="wanted-problem" class="danger" role="alert">
        "{problem} The answer still uses {@in_use.text()}."
      </p>
    }
  </div>
}
