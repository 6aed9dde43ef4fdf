// The marked drawing that goes to whoever makes the parts. It shows only on paper, and is drawn
// afresh there, so zooming or posing the one on the screen can't change it.
import locale
import ../bench
import ../drawing/callouts
import ../drawing/drawing { Drawing }
import ../drawing/legend { Legend }
import ../rules/row { Row }
import ./dimensions { DimensionTable }
import ./verdict { Figures, Headline }

pub view Sheet() {
  <article class="paper">
    <TitleBlock/>
    <div class="frame">
      <Drawing
        section={bench.section}
        study={bench.study}
        outcome={bench.outcome}
        layout={callouts.lay_out(bench.section, bench.study, bench.outcome)}
        role="img"
        aria-label="Marked drawing"
      />
      <Legend outcome={bench.outcome}/>
    </div>
    <Result/>
    if bench.study.row is some(row) { <RowInFull row={row}/> }
    <DimensionTable
      study={bench.study}
      outcome={bench.outcome}
      section={bench.section}
      last_title="Measured"
    >
      view last_cell(_) { <span class="blank"></span> }
    </DimensionTable>
    if not bench.study.notes.is_blank() {
      <p class="notes"><b>"Notes: "</b> {bench.study.notes}</p>
    }
  </article>
}

view TitleBlock() {
  var today = locale.local_date(Clock.now())

  // The page may have been open for days.
  task keep_the_date {
    loop {
      await Window.wait_for(["beforeprint", "focus"])
      @today = locale.local_date(Clock.now())
    }
  }

  <header>
    <h2>{bench.sample.title}</h2>
    <p>"Millimetres. Not to scale."</p>
    if @today is some(day) {
      <p class="date"><time datetime="{day}">{locale.date(day)}</time></p>
    }
  </header>
}

view Result() {
  if bench.study.gap is some(gap) and bench.outcome is some(outcome) {
    match outcome {
      :solved(stack) => {
        <div class="result">
          <Headline stack={stack} gap={gap} section={bench.section}/>
          <Figures stack={stack}/>
        </div>
        <p class="about">
          "Gap: {bench.section.describe_span(gap.span)}. Wanted: {gap.wanted.text()}."
        </p>
      }
      :touching(_) => {
        <Unchecked reason="The gap's faces are marked as touching, so nothing has been added up."/>
      }
      :broken(_, _) => <Unchecked reason="The chain of dimensions across the gap is broken."/>
      :competing(_, _) => <Unchecked reason="Two chains of dimensions compete across the gap."/>
    }
  } else {
    <Unchecked reason="No gap has been picked."/>
  }
}

// The drawing may have cut a name short, and a part with no dimension isn't in the table.
view RowInFull(row: Row) {
  parts = row.parts.map(it => "{it.name} ({if it.is_printed { "printed" } else { "bought" }})")

  <p class="in-row"><b>"Parts in the row, from the left: "</b> "{parts.join(", ")}."</p>
}

view Unchecked(reason: Str) {
  <div class="verdict doubtful"><h2>"The fit hasn't been checked"</h2><p>{reason}</p></div>
}
