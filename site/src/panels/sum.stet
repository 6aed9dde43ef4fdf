// The whole sum, a dimension at a time, so that anyone can check it by hand.
import fields
import extra/data_table { column }
import ../rules/chain { Step }
import ../rules/length { show, show_signed }
import ../rules/roles { role_in_chain }
import ../rules/stack { Case, Stack, term }
import ./dimensions { all_on_one_page }
import ./letter { Letter }

// `position` is the step's place in the chain. The totals come after the last.
data Line { position: Int, name: Text, tightest: Text, as_designed: Text, loosest: Text }
Line is fields.Fields

fn lines_for(stack: Stack) -> List<Line> {
  var lines = List<Line>()
  for position, step in stack.steps {
    dimension = step.link.dimension() else continue
    lines.push(Line {
      position,
      name: dimension.name,
      tightest: show_signed(term(step, :tightest)),
      as_designed: show_signed(term(step, :as_designed)),
      loosest: show_signed(term(step, :loosest)),
    })
  }

  lines.push(Line {
    position: stack.steps.size,
    name: "The gap",
    tightest: show(stack.tightest),
    as_designed: show(stack.as_designed),
    loosest: show(stack.loosest),
  })

  lines
}

pub view SumTable(stack: Stack) {
  live columns = [column("name", "Dimension", sortable: false)].list()
    + Case.all.map(case => column(case.name, case.label, sortable: false, numeric: true))
  live table =
    data_table.table(lines_for(stack), line => "{line.position}", @columns, all_on_one_page)

  <data_table.Table table={@table} label="The sum" class="sum" cards={false}>
    view cell(line, field) {
      text = @table.cell_text(line, field)
      match stack.steps.get(line.position) {
        none => <b class="total">{text}</b>
        some(step) if field == "name" => <Named step={step}/>
        some(_) => "{text}"
      }
    }
  </data_table.Table>
}

view Named(step: Step) {
  dimension = step.link.dimension() else return

  <span class="named">
    <Letter dimension={dimension} role={role_in_chain(step)}/>{dimension.name}
  </span>
}
