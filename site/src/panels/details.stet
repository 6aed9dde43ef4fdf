// Lays out what goes under the drawing: the dimensions, the notes and the sum.
import icons { Icon }
import ../bench
import ../rules/links { Link }
import ../tools
import ./dimensions { DimensionTable }
import ./notes { Notes }
import ./sum { SumTable }

pub view Details() {
  <div class="details">
    <section>
      <h2>"Dimensions"</h2>
      <p>"All that's on the drawing, in millimetres."</p>
      <DimensionTable
        study={bench.study}
        outcome={bench.outcome}
        section={bench.section}
        last_title="Change"
      >
        view last_cell(link) { <ChangeDimensionButton link={link}/> }
      </DimensionTable>
      <Notes key={bench.sample}/>
    </section>
    if bench.outcome is some(:solved(stack)) {
      <section>
        <h2>"The sum"</h2>
        <p>"Round the chain, adding to the right and subtracting to the left."</p>
        <SumTable stack={stack}/>
      </section>
    }
  </div>
}

view ChangeDimensionButton(link: Link) {
  dimension = link.dimension() else return

  <button
    class="ghost icon small"
    aria-label="Change {dimension.letter()}"
    on.click={tools.edit_dimension(link.span, dimension)}
  >
    <Icon name={icons.pencil}/>
  </button>
}
