import icons { Icon }
import widgets/tabs
import ./bench
import ./drawing/callouts
import ./drawing/drawing { Drawing }
import ./drawing/parts { Hatches }
import ./panels/answer { Answer }
import ./samples/samples { Sample }

view Page() {
  <div class="app">
    <Hatches/>
    <header class="masthead">
      <hgroup>
        <h1><Icon name={icons.ruler_dimension_line}/>"Will these parts fit?"</h1>
        <p>"See how small errors add up across a gap, before you print."</p>
      </hgroup>
      <tabs.Tabs
        id="joints"
        aria-label="Joint"
        items={Sample.all}
        selected={bench.sample}
        on.select={bench.open(value)}
      >
        view label(sample) { {sample.label} }
      </tabs.Tabs>
    </header>
    <main>
      <tabs.Panel id="joints" class="workspace">
        <section class="board">
          <Drawing
            section={bench.section}
            study={bench.study}
            outcome={bench.outcome}
            layout={callouts.lay_out(bench.section, bench.study, bench.outcome)}
            role="group"
            aria-label="Cross section"
          />
        </section>
        <Answer/>
      </tabs.Panel>
    </main>
  </div>
}
