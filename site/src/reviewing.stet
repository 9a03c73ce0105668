// A search that's looked back on, by the trainee who made it or by an instructor.
import ../../src/reviews { Review }
import ./addresses { Address }
import ./diagram { Diagram }
import ./narrowing { Legend, Narrowing }
import ./parts { RankingBadge, Stat, color_of }
import ./wording { between, letter, letters }

pub view Reviewing(review: Review, subtitle: Str, email: Text? = none, children: view()) {
  live totals = review.totals

  // A trainee who has just diagnosed may have scrolled far down.
  task show_verdict { Window.focus("verdict") }

  <title>{review.title}</title>
  <header>
    <hgroup>
      <h1>{review.title}</h1>
      <p>{subtitle}</p>
      if email is some(address) { <p><Address email={address}/></p> }
      <RankingBadge ranking={review.ranking}/>
    </hgroup>
    children()
  </header>
  <div class="alert {color_of(review.outcome)}" id="verdict" tabindex="-1">
    <div class="verdict">
      <h2>{review.outcome.label}</h2>
      <p>{explanation(review)}</p>
      <p>
        "The break is in stretch {letter(review.broken)}, {between(review.points, review.broken)}."
      </p>
    </div>
  </div>
  <Diagram
    points={review.points}
    tones={Map.of(review.steps, step => (step.point, step.has_tone))}
    broken={review.broken}
  />
  <dl class="stats">
    <Stat label="Time spent" value="{@totals.minutes} min" note={tests(@totals.tests)}/>
    <Stat label="Minutes lost" value="{review.lost} min" note="against the best choices"/>
    <Stat
      label="Told nothing new"
      value="{@totals.wasted_minutes} min"
      note={tests(@totals.wasted_tests)}
    />
    <Stat label="Par" value="{review.par_minutes} min" note={tests(review.par_steps.size)}/>
  </dl>
  <p class="muted">
    "Minutes lost are how much longer these choices take than the best ones, on average over the stretches that were still possible, so luck plays no part."
  </p>
  <section id="search">
    <header><h2>"How each test narrowed the search"</h2><Legend/></header>
    if review.steps.is_empty() { <p class="muted">"No tests were made."</p> }
    <Narrowing points={review.points} steps={review.steps} judgments={review.judgments}/>
  </section>
  <section id="par">
    <hgroup>
      <h2>"How par is made"</h2>
      <p>
        "This plan takes the fewest minutes on average, over every place where the break could be. With luck, a search can beat it."
      </p>
    </hgroup>
    <Narrowing points={review.points} steps={review.par_steps}/>
  </section>
}

fn tests(count: Int) -> Text { count.with_noun("test", "tests") }

fn explanation(review: Review) -> Text {
  (first, last) = (review.left.first, review.left.last)
  noun = if first == last { "only stretch" } else { "stretches" }
  evidence = "The tests left {noun} {letters(first, last)} possible"
  named = review.named else return "{evidence}, and no stretch was named."
  if review.outcome == :lucky {
    return "{evidence}, so naming {letter(named)} doesn't earn full credit."
  }

  "{evidence}, and {letter(named)} was named."
}
