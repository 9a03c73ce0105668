// The minutes that each trainee spent and lost on an exercise, side by side.
import extra/data_table { column }
import ../../src/people
import ../../src/results { Results, Score }
import ./addresses { Address, emails_by_id }
import ./parts { OutcomeBadge, Stat }

pub view Comparison(id: Str, results: Results) {
  live everyone = Server.people.list()
  live emails = emails_by_id(@everyone else [])
  live columns = [
    column("name", "Trainee"),
    column("place", "Place"),
    column("outcome", "Result"),
    column("tests", "Tests"),
    column("wasted_minutes", "Told nothing new"),
    column("minutes", "Time spent"),
    column("lost", "Minutes lost"),
    column("bar", "Against par", cell_class: "with-bars", has_data: false),
  ]
  live table = data_table.table(results.scores, score => score.trainee_id, @columns)
  live longest = max(results.par_minutes, results.scores.map(score => score.minutes).max() else 0)

  <Summary results={results}/>
  <section id="comparison">
    <header>
      <hgroup>
        <h2>{results.ranking.label}</h2><p>"Choose a trainee to see their search."</p>
      </hgroup>
      <small class="legend muted with-bars" aria-hidden="true">
        <i class="useful"></i>"Narrowed the search"
        <i class="wasted"></i>"Told nothing new"
        <i class="par"></i>"Par"
      </small>
    </header>
    <data_table.Table
      table={@table}
      label={results.ranking.label}
      empty="Nobody has started yet. Their tests will show here as they make them."
    >
      view cell(score, field) {
        match field {
          "name" => {
            <a class="row-link" href="/exercises/{id}/trainees/{score.trainee_id}">{score.name}</a>
            <Address email={@emails.get(score.trainee_id) else ""}/>
          }
          "outcome" => <OutcomeBadge outcome={score.outcome}/>
          "wasted_minutes" => "{score.wasted_minutes} min"
          "minutes" => <span class.deciding={results.ranking == :minutes_spent}>
            "{score.minutes} min"
          </span>
          "lost" => <span class.deciding={results.ranking == :method}>"{score.lost} min"</span>
          "bar" => <Bar score={score} par={results.par_minutes} longest={@longest}/>
          else => "{@table.cell_text(score, field)}"
        }
      }
    </data_table.Table>
    if @table.page_count > 1 { <data_table.Footer table={@table}/> }
  </section>
}

view Summary(results: Results) {
  live times = results.scores.filter(score => score.outcome == :full).map(score => score.minutes)

  <dl class="stats">
    <Stat label="Full credit" value="{@times.size}" note="of {results.scores.size} who started"/>
    if @times.min() is some(quickest) {
      average = F64(@times.sum()) / F64(@times.size)
      <Stat label="Quickest" value="{quickest} min" note="with full credit"/>
      <Stat label="Average" value="{average.round().to_fixed(0)} min" note="with full credit"/>
    }
    <Stat label="Par" value="{results.par_minutes} min" note="by the plan that's best on average"/>
  </dl>
}

view Bar(score: Score, par: Int, longest: Int) {
  <div class="bar" role="img" aria-label="{score.minutes} minutes against a par of {par}">
    <i class="useful" style.width="{percent(score.minutes - score.wasted_minutes, longest)}%"></i>
    <i class="wasted" style.width="{percent(score.wasted_minutes, longest)}%"></i>
    <i class="par" style.left="{percent(par, longest)}%"></i>
  </div>
}

fn percent(part: Int, whole: Int) -> F64 { (F64(part) * 1000.0 / F64(whole)).round() / 10.0 }
