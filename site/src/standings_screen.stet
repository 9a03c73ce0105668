// The instructors' table of every trainee, over all of the exercises.
import extra/data_table { DataTable, column }
import ../../src/standings
import ./layout { Shell }

view StandingsScreen() at "/standings" in Shell {
  live rows = await Server.standings.list()
  live columns = [
    column("name", "Trainee"),
    column("started", "Started"),
    column("full_credits", "Full credit"),
    column("wasted_minutes", "Told nothing new"),
    column("minutes", "Time spent"),
    column("over_par", "Against par"),
  ]
  live table = data_table.table(@rows, row => row.trainee_id, @columns)

  <title>"Standings"</title>
  <main class="flow">
    <hgroup>
      <h1>"Standings"</h1>
      <p>"Time spent and par count only the exercises that earned full credit."</p>
    </hgroup>
    <DataTable table={@table} label="Standings" empty="Nobody has started an exercise yet.">
      view cell(row, field) {
        match field {
          "wasted_minutes" => "{row.wasted_minutes} min"
          "minutes" => if row.minutes is some(minutes) { "{minutes} min" }
          "over_par" => if row.over_par is some(over) {
            <span class="badge" class.success={over <= 0}>{against_par(over)}</span>
          }
          else => "{@table.cell_text(row, field)}"
        }
      }
    </DataTable>
  </main>
}

fn against_par(over: Int) -> Text {
  if over == 0 { return "On par" }
  if over > 0 { "{over} min over" } else { "{-over} min under" }
}

expect against_par(0) == "On par"
