// An instructor's look at one trainee's search, which may still be going on.
import icons { Icon }
import ../../src/people
import ../../src/results
import ./addresses { emails_by_id }
import ./layout { Shell }
import ./reviewing { Reviewing }

view TraineeReviewScreen(
  id: Text,
  trainee_id: Text,
) at "/exercises/{id}/trainees/{trainee_id}" in Shell {
  live found = await Server.results.review(id, trainee_id)
  live everyone = await Server.people.list()
  live emails = emails_by_id(@everyone)

  <main class="flow">
    <Reviewing
      review={@found.review}
      subtitle="{@found.name}'s search"
      email={@emails.get(trainee_id)}
    >
      <a class="button" href="/exercises/{id}"><Icon name={icons.arrow_left}/>"All results"</a>
    </Reviewing>
  </main>
}
