// One exercise, as the server says that this person may see it.
import ../../src/exercises
import ./layout { Shell }
import ./reviewing { Reviewing }
import ./teaching { Teaching }
import ./working { Working }

view ExerciseScreen(id: Text) at "/exercises/{id}" in Shell {
  live showing = await Server.exercises.show(id)

  <main class="flow">
    match @showing {
      :teaching(authored, results, costliest) => <Teaching
        authored={authored}
        results={results}
        costliest={costliest}
      />
      :working(job) => <Working job={job}/>
      :reviewing(review) => <Reviewing review={review} subtitle="Your review"/>
    }
  </main>
}
