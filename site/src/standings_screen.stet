// The instructors' table of every trainee, over all of the exercises.
import fields
import extra/data_table { DataTable, column }
import ../../src/people
import ../../src/standings { Standing }
import ./addresses { Address, emails_by_id }
import ./layout { Shell }
import ./parts { ParBadge }

// The address is part of the row so that the table's search finds it.
data Row { standing: Standing, email: Text }

Row is fields.Fields

view StandingsScreen() at "/standings" in Shell {
  live ranked = await Server.standings.list()
  live everyone = await Server.people.list()
  live emails = emails_by_id(@everyone)
  live rows = @ranked.map(it => Row { standing: it, email: @emails.get(it.trainee_id) else "" })
  live columns = [
    column("standing.name", "Trainee", also_shows: ["email"]),
    column("standing.started", "Started"),
    column("standing.full_credits", "Full credit"),
    column("standing.wasted_minutes", "Told nothing new"),
    column("standing.minutes", "Time spent"),
    column("standing.over_par", "Against par"),
    column("standing.behind_plan", "Behind the plan"),
  ]
  live table = data_table.table(@rows, row => row.standing.trainee_id, @columns)

  <title>"Standings"</title>
  <main class="flow">
    <hgroup>
      <h1>"Standings"</h1>
      <p>
        "Time spent, par and Behind the plan count only the exercises that earned full credit. Behind the plan adds minutes lost on Method exercises and minutes against par on the others, and orders those with the same number of full credits."
      </p>
    </hgroup>
    <DataTable table={@table} label="Standings" empty="Nobody has started an exercise yet.">
      view cell(row, field) {
        match field {
          "standing.name" => {
            "{row.standing.name}"
            <Address email={row.email}/>
          }
          "standing.wasted_minutes" => "{row.standing.wasted_minutes} min"
          "standing.minutes" => if row.standing.minutes is some(minutes) { "{minutes} min" }
          "standing.over_par" => if row.standing.over_par is some(over) {
            <ParBadge over={over}/>
          }
          "standing.behind_plan" => if row.standing.behind_plan is some(behind) {
            <b>"{behind} min"</b>
          }
          else => "{@table.cell_text(row, field)}"
        }
      }
    </DataTable>
  </main>
}
