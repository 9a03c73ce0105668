// The first screen, which lists the exercises.
import ../../src/exercises
import ./layout { Shell }

view HomeScreen() at "/" in Shell {
  live listed = await Server.exercises.list()

  <main class="flow">
    <h1>"Exercises"</h1>
    if @listed.is_empty() { <p class="empty">"No faults have been reported"</p> }
    <ul class="list">
      for exercise in @listed {
        <li><a href="/exercises/{exercise.id}">{exercise.title}</a></li>
      }
    </ul>
  </main>
}
