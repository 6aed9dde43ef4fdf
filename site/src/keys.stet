// What Escape and the keys for undo and redo do.
//
// There are two undos. The page's takes back a joint's changes, as the Undo button does. The
// browser's is one list of the typing in all the fields, and knows nothing of any other change, so
// it's refused wherever it would skip one. Which of them Ctrl+Z gets depends on the focus:
// - Outside a text field, it's the page's.
// - In the wanted range, it drops any typing that's unentered or refused, or else it's the page's.
// - In the notes, it's the browser's, as far back as the start of the latest step.
// - In a form, it's the browser's, and nothing in the form is saved until it's sent.
import browser { InputEvent }
import widgets/shortcuts { Command }
import ./bench
import ./panels/wanted
import ./tools

type Shortcut = undo | redo | let_go

const commands = [
  Command { id: Shortcut.undo, label: "Undo", keys: "mod+z" },
  Command { id: Shortcut.redo, label: "Redo", keys: "mod+shift+z" },
  Command { id: Shortcut.let_go, label: "Let go of the face", keys: "escape" },
]

// This leaves the keys for undo and redo to a text field that has the focus.
var listener = shortcuts.Listener()

pub fn press_on_page(key: KeyEvent) {
  match @listener.press(key, commands) else return {
    :undo => bench.undo()
    :redo => bench.redo()
    :let_go => tools.let_go()
  }
}

pub fn press_in_range(key: KeyEvent) {
  match shortcuts.keys_of(key) else return {
    "mod+z" => if not wanted.is_unentered_or_refused { bench.undo() }
    "mod+shift+z" | "mod+y" => bench.redo()
    else => return
  }

  key.prevent_default()
  wanted.drop_typing()
}

// The browser's undo can also come to the range from a menu, or from keys in another field.
pub fn is_refused_in_range(input: EventHandle) -> Bool {
  browser_step(input) is not none and not wanted.is_unentered_or_refused
}

// Whether the browser's undo has just taken back all of the latest step. The text alone can't tell,
// since deleting what was typed gives the same text, and that deletion can still be taken back.
var are_notes_undone = false

pub fn follow_notes(input: EventHandle, notes: Str) {
  @are_notes_undone = browser_step(input) == :undo and bench.notes_before_latest_step == notes
}

pub fn is_refused_in_notes(input: EventHandle) -> Bool {
  step = browser_step(input) else return false
  not bench.is_latest_step_in_notes or (step == :undo and @are_notes_undone)
}

type BrowserStep = undo | redo

// What a field's `beforeinput` or `input` is for. It's none for typing.
fn browser_step(handle: EventHandle) -> BrowserStep? {
  input = try (try browser.event_of(handle)).as<InputEvent>()
  match input.input_type {
    "historyUndo" => :undo
    "historyRedo" => :redo
    else => none
  }
}
