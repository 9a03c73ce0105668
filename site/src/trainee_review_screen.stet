// An instructor's look at one trainee's search, which may still be going on.
import icons { Icon }
import ../../src/results
import ./layout { Shell }
import ./reviewing { Reviewing }

view TraineeReviewScreen(
  id: Text,
  trainee_id: Text,
) at "/exercises/{id}/trainees/{trainee_id}" in Shell {
  live found = await Server.results.review(id, trainee_id)

  <main class="flow">
    <Reviewing review={@found.review} subtitle="{@found.name}'s search">
      <a class="button" href="/exercises/{id}"><Icon name={icons.arrow_left}/>"All results"</a>
    </Reviewing>
  </main>
}
