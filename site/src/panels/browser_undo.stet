// The browser has an undo of its own, which is one list of the typing in all the page's fields. It
// knows nothing of the other changes, so each field has to refuse a step that would skip one.
import browser { InputEvent }

pub type Step = undo | redo

// The step that a field's `beforeinput` or `input` is for. It's none for typing.
pub fn step_in(handle: EventHandle) -> Step? {
  input = try (try browser.event_of(handle)).as<InputEvent>()
  match input.input_type {
    "historyUndo" => :undo
    "historyRedo" => :redo
    else => none
  }
}
