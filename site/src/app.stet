import icons { Icon }
import widgets/tabs
import widgets/tooltips
import ./bench
import ./drawing/parts { Hatches }
import ./panels/answer { Answer }
import ./panels/board { Board }
import ./panels/editor { Editor }
import ./samples/samples { Sample }
import ./tools

view Page() {
  <div class="app" on.keydown.escape={tools.let_go()}>
    <Masthead/>
    <main>
      <tabs.Panel id="joints" class="workspace">
        <Board/>
        <Answer/>
      </tabs.Panel>
    </main>
    if tools.draft is some(draft) { <Editor draft={draft}/> }
    <Hatches/>
    <tooltips.Tooltips/>
  </div>
}

view Masthead() {
  <header class="masthead">
    <hgroup>
      <h1><Icon name={icons.ruler_dimension_line}/>"Will these parts fit?"</h1>
      <p>"See how small errors add up across a gap, before you print."</p>
    </hgroup>
    <tabs.Tabs
      id="joints"
      aria-label="Joint"
      items={Sample.all}
      selected={bench.sample}
      on.select={
        tools.let_go()
        bench.open(value)
      }
    >
      view label(sample) { {sample.label} }
    </tabs.Tabs>
  </header>
}
