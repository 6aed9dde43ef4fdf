import site
import widgets/tabs
import widgets/toasts
import widgets/tooltips
import ./bench
import ./drawing/parts { Hatches }
import ./keys
import ./panels/answer { Answer }
import ./panels/board { Board }
import ./panels/details { Details }
import ./panels/editor { Editor }
import ./panels/masthead { Masthead }
import ./panels/part_form { PartForm }
import ./panels/share { ReplaceQuestion }
import ./panels/sheet { Sheet }
import ./tools

// The built page works from any folder.
const config = site.Config { base: "./" }

view Page() {
  <div class="app" on.keydown={keys.press_on_page(event)}>
    <Masthead/>
    <main>
      <tabs.Panel id="joints" class="workspace">
        <Board key={bench.sample}/>
        <Answer/>
        <Details/>
      </tabs.Panel>
    </main>
    <Sheet/>
    if tools.draft is some(draft) { <Editor draft={draft}/> }
    if tools.part_draft is some(draft) { <PartForm draft={draft}/> }
    <ReplaceQuestion/>
    <toasts.ToastList/>
    <Hatches/>
    <tooltips.Tooltips/>
  </div>
}
