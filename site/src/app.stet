import site
import widgets/shortcuts { Command }
import widgets/tabs
import widgets/toasts
import widgets/tooltips
import ./bench
import ./drawing/parts { Hatches }
import ./panels/answer { Answer }
import ./panels/board { Board }
import ./panels/details { Details }
import ./panels/editor { Editor }
import ./panels/masthead { Masthead }
import ./panels/part_form { PartForm }
import ./panels/share { ReplaceQuestion }
import ./panels/sheet { Sheet }
import ./tools

// The built page works from any folder.
const config = site.Config { base: "./" }

type Shortcut = undo | redo | let_go

const commands = [
  Command { id: Shortcut.undo, label: "Undo", keys: "mod+z" },
  Command { id: Shortcut.redo, label: "Redo", keys: "mod+shift+z" },
  Command { id: Shortcut.let_go, label: "Let go of the face", keys: "escape" },
]

fn run(shortcut: Shortcut) {
  match shortcut {
    :undo => bench.undo()
    :redo => bench.redo()
    :let_go => tools.let_go()
  }
}

view Page() {
  var listener = shortcuts.Listener()

  <div class="app" on.keydown={if @listener.press(event, commands) is some(id) { run(id) }}>
    <Masthead/>
    <main>
      <tabs.Panel id="joints" class="workspace">
        <Board key={bench.sample}/>
        <Answer/>
        <Details/>
      </tabs.Panel>
    </main>
    <Sheet/>
    if tools.draft is some(draft) { <Editor draft={draft}/> }
    if tools.part_draft is some(draft) { <PartForm draft={draft}/> }
    <ReplaceQuestion/>
    <toasts.ToastList/>
    <Hatches/>
    <tooltips.Tooltips/>
  </div>
}
