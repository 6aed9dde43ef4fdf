// The page's title, the choice of joint, and what can be done with a whole drawing.
import icons { Icon }
import widgets/menus
import widgets/tabs
import ../bench
import ../rules/study { Study }
import ../samples/samples { Sample }
import ../tools
import ./share { ShareButton }

pub view Masthead() {
  <header class="masthead">
    <hgroup>
      <h1><Icon name={icons.ruler_dimension_line}/>"Will these parts fit?"</h1>
      <p>"See how small errors add up across a gap, before you print."</p>
    </hgroup>
    <tabs.Tabs
      id="joints"
      aria-label="Joint"
      items={Sample.all}
      selected={bench.sample}
      on.select={bench.open(value)}
    >
      view label(sample) { {sample.label} }
    </tabs.Tabs>
    <div class="actions">
      <button
        class="ghost icon"
        aria-label="Undo"
        data-tip="Undo"
        disabled={not bench.can_undo}
        on.click={bench.undo()}
      >
        <Icon name={icons.undo_2}/>
      </button>
      <button
        class="ghost icon"
        aria-label="Redo"
        data-tip="Redo"
        disabled={not bench.can_redo}
        on.click={bench.redo()}
      >
        <Icon name={icons.redo_2}/>
      </button>
      <StartOver/>
      <ShareButton/>
      <button class="primary" on.click={Window.print()}>
        <Icon name={icons.printer}/>"Print"
      </button>
    </div>
  </header>
}

view StartOver() {
  <menus.Menu class="ghost">
    view label() { "Start over" }
    <menus.MenuItem
      on.click={
        bench.replace_study(Study { ..bench.study, links: [], gap: none })
        tools.choose(:touch)
      }
    >
      "Clear all marks"
    </menus.MenuItem>
    <menus.MenuItem on.click={bench.replace_study(samples.example(bench.sample))}>
      "Restore the example"
    </menus.MenuItem>
  </menus.Menu>
}
