// The club's challenges, newest first.
import ../../src/challenges
import ./layout { ClubLayout }

view HomeScreen() at "/" in ClubLayout {
  live listed = await Server.challenges.list()

  <main class="flow">
    <h1>"Challenges"</h1>
    if @listed.is_empty() { <p class="empty">"No challenges yet"</p> }
    <ul>
      for challenge in @listed { <li>{challenge.title}</li> }
    </ul>
  </main>
}
