// The choices that lost a class the most minutes, for the debrief.
import fields
import extra/data_table { column }
import ../../share/exercise { Tenths }
import ../../share/line { Point }
import ../../src/debrief { CostlyChoice }
import ./wording { better_choice, letters }

data Row { point: Text, left: Text, better: Text, trainees: Int, total: Tenths }

Row is fields.Fields

pub view Costliest(points: [Point], choices: [CostlyChoice]) {
  live rows = choices.map(choice => Row {
    point: points[choice.judgment.point].name,
    left: letters(choice.judgment.left.first, choice.judgment.left.last),
    better: better_choice(points, choice.judgment.best),
    trainees: choice.trainees,
    total: choice.total,
  })

  live columns = [
    column("point", "Point tested", sortable: false, cell_class: "wrap"),
    column("left", "Stretches left", sortable: false),
    column("better", "Best point", sortable: false, cell_class: "wrap"),
    column("trainees", "Trainees", sortable: false),
    column("total", "Total lost", sortable: false),
  ]
  live table = data_table.table(@rows, row => "{row.left}: {row.point}", @columns)

  <section id="costliest">
    <hgroup>
      <h2>"Costliest choices"</h2>
      <p>"A choice is one point, tested with the same stretches still possible."</p>
    </hgroup>
    <data_table.Table
      table={@table}
      label="Costliest choices"
      empty="There are none. No test has lost any minutes."
    >
      view cell(row, field) {
        match field {
          "total" => <b>"{row.total} min"</b>
          else => "{@table.cell_text(row, field)}"
        }
      }
    </data_table.Table>
  </section>
}
