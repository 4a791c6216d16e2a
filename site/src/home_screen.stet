// The club's challenges, newest first.
import extra/data_table/pagination { Pagination }
import ../../src/challenges { ListedChallenge }
import ./figure_drawing { FigureDrawing }
import ./isolating { Isolated }
import ./layout { ClubLayout }
import ./plate_drawing { BlankSquare, PlateDrawing }
import ./wording

view HomeScreen(edit page: Int = 1) at "/" in ClubLayout {
  live listed = await Server.challenges.list(@page)
  live may_load_starters = await Server.challenges.may_load_starters()

  <main class="flow">
    <header>
      <hgroup>
        <h1>"Challenges"</h1>
        <p>"The same flaps, and the same square. Whose model comes out biggest?"</p>
      </hgroup>
      if @may_load_starters {
        <button on.click={await Server.challenges.load_starters()}>
          "Load the starting challenges"
        </button>
      }
      <a class="button primary" href="/challenges/new">"Post a challenge"</a>
    </header>
    if @listed.challenges.is_empty() {
      <div class="empty">
        <h2>"No challenges yet"</h2>
        <p>
          "Post the first one. You can draw your own figure, or use a template such as the stag beetle."
        </p>
      </div>
    }
    <ul class="challenges">
      for challenge in @listed.challenges { <ChallengeCard challenge={challenge}/> }
    </ul>
    if @listed.page_count > 1 {
      <Pagination page={@listed.number} page_count={@listed.page_count} on.change={@page = value}/>
    }
  </main>
}

view ChallengeCard(challenge: ListedChallenge) {
  <li class="card">
    <div class="pictures">
      <FigureDrawing figure={challenge.figure} has_labels={false}/>
      if challenge.contest.leader is some(leader) {
        <PlateDrawing
          figure={challenge.figure}
          positions={leader.positions}
          label="The leading plate"
        />
      } else {
        <BlankSquare/>
      }
    </div>
    <h2><a href="/challenges/{challenge.id}">{challenge.title}</a></h2>
    <p class="muted">
      "{challenge.figure.tips().size} flaps · posted by " <Isolated text={challenge.author}/>
    </p>
    <p class="lead">
      if challenge.contest.leader is some(leader) {
        <span>
          <Isolated text={leader.maker}/> " leads with "
          <span class="score">{wording.score(leader.score)}</span>
        </span>
        <span class="badge">{challenge.contest.plate_count.with_noun("plate")}</span>
      } else {
        "Open for its first plate"
      }
    </p>
  </li>
}
