// Where a member chooses the figure to try a plate on.
import extra/data_table/pagination { Pagination }
import ../../src/challenges
import ../../src/standings
import ./isolating { Isolated }
import ./layout { ClubLayout }

view FigureChoiceScreen(
  id: Text,
  number: Int,
  edit page: Int = 1,
) at "/challenges/{id}/plates/{number}/try" in ClubLayout {
  live home = await Server.challenges.one(id)
  live plate = await Server.standings.plate(id, number)
  live related = await Server.challenges.related(id, @page)

  <title>"Try it on another figure"</title>
  <main class="flow narrow">
    <hgroup>
      <h1>"Try it on another figure"</h1>
      <p>
        "Each tip starts where the flap with its name is on "
        <a href="/challenges/{id}/plates/{number}">
          "plate {number} of " <Isolated text={@home.design.title}/>
        </a>
        " by " <Isolated text={@plate.maker}/> "."
      </p>
    </hgroup>
    if @related.challenges.is_empty() {
      <div class="empty">
        <h2>"There's no other figure to try"</h2>
        <p>"No other challenge shares two or more flap names with this one."</p>
      </div>
    } else {
      <ul class="list">
        for other in @related.challenges {
          <li>
            <div>
              <a href="/challenges/{id}/plates/{number}/try/{other.id}">{other.title}</a>
              <small>"Posted by " <Isolated text={other.author}/></small>
            </div>
            <span class="badge">"Shares {other.shared_count} flaps"</span>
          </li>
        }
      </ul>
    }
    if @related.page_count > 1 {
      <Pagination
        page={@related.number}
        page_count={@related.page_count}
        on.change={@page = value}
      />
    }
  </main>
}
