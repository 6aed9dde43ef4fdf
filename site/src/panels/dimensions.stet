// Every dimension on the drawing, with the sizes that it may come out between.
import fields
import extra/data_table { Column, column }
import ../rules/length { show }
import ../rules/links { Link }
import ../rules/roles { role_of }
import ../rules/section { Section }
import ../rules/shares
import ../rules/stack { Outcome }
import ../rules/study { Study }
import ./letter { Letter }

// An unpaged table draws only the rows in view, at fixed widths, which doesn't suit paper.
pub const all_on_one_page = data_table.Query { page_size: 1_000_000 }

data Line { number: Size, name: Text, size: Text, smallest: Text, largest: Text, effect: Text }
Line is fields.Fields

fn line_for(link: Link, outcome: Outcome?) -> Line? {
  dimension = try link.dimension()
  Line {
    number: dimension.number,
    name: dimension.name,
    size: show(dimension.limits.size),
    smallest: show(dimension.limits.smallest()),
    largest: show(dimension.limits.largest()),
    effect: role_of(link, outcome).description,
  }
}

// `last_cell` draws a column of the caller's own.
pub view DimensionTable(
  study: Study,
  outcome: Outcome?,
  section: Section,
  last_title: Str,
  last_cell: view(Link),
) {
  live lines =
    study.links.filter_map(link => line_for(link, outcome)).sorted_by(line => line.number)
  live columns = [
    column("name", "Dimension", sortable: false),
    column("size", "Size", sortable: false, numeric: true),
    column("smallest", "Smallest", sortable: false, numeric: true),
    column("largest", "Largest", sortable: false, numeric: true),
    column("effect", "Effect", sortable: false),
    column("last", last_title, sortable: false, has_data: false),
  ]
  live table = data_table.table(@lines, line => "{line.number}", @columns, all_on_one_page)

  <data_table.Table
    table={@table}
    label="Dimensions"
    class="dimensions"
    cards={false}
    empty="There are no dimensions yet."
  >
    view cell(line, field) {
      link = study.find_dimension(line.number) else return
      match field {
        "name" => <Named link={link} outcome={outcome} section={section}/>
        "last" => last_cell(link)
        else => "{@table.cell_text(line, field)}"
      }
    }
  </data_table.Table>
}

view Named(link: Link, outcome: Outcome?, section: Section) {
  dimension = link.dimension() else return

  <span class="named">
    <Letter dimension={dimension} role={role_of(link, outcome)}/>
    <span>
      <span class.major={shares.major_percent(link, outcome) is not none}>{dimension.name}</span>
      <small>{section.describe_span(link.span)}</small>
    </span>
  </span>
}
