// A challenge: its stick figure, and its standings.
import calls
import icons { Icon }
import locale
import router
import extra/data_table/pagination { Pagination }
import widgets/dialog
import widgets/tabs
import ../../src/challenges { ShownChallenge }
import ../../src/listing { Showing }
import ../../src/standings
import ./figure_drawing { FigureDrawing, TipName }
import ./isolating { Isolated, isolated }
import ./layout { ClubLayout }
import ./plate_card { PlateCard }
import ./plate_drawing { BlankSquare }
import ./sheet { SheetPicker }

table tab_name(showing: Showing) -> Str {
  :every_plate  => "All plates"
  :best_of_each => "Members' best"
  :mine         => "Mine"
}

view ChallengeScreen(
  id: Text,
  edit show: Showing = :every_plate,
  edit page: Int = 1,
) at "/challenges/{id}" in ClubLayout {
  live challenge = await Server.challenges.one(id)
  live listed = await Server.standings.page(id, @show, @page)
  live design = @challenge.design

  <title>{@design.title}</title>
  <main class="flow">
    <header>
      <hgroup>
        <h1>{@design.title}</h1>
        <p>
          "Posted by " <Isolated text={@challenge.author}/>
          " on {locale.moment_date(@challenge.posted_at)}"
        </p>
      </hgroup>
      <Actions challenge={@challenge}/>
    </header>
    <div class="spread">
      <Brief challenge={@challenge}/>
      <div class="stack standings">
        <div class="row heading"><h2>"Standings"</h2><SheetPicker/></div>
        <tabs.Tabs
          id="standings"
          aria-label="Plates to show"
          items={Showing.all}
          selected={@show}
          on.select={(@show, @page) = (value, 1)}
        >
          view label(showing) { {tab_name(showing)} }
        </tabs.Tabs>
        <tabs.Panel id="standings">
          if @listed.plates.is_empty() {
            <div class="empty">
              <BlankSquare/>
              <p>
                if @show is :mine {
                  "You haven't entered a plate here yet."
                } else {
                  "No plates are standing yet. The first one takes the lead."
                }
              </p>
            </div>
          }
          <ol class="plates">
            for plate in @listed.plates {
              <PlateCard challenge_id={id} figure={@design.figure} plate={plate}/>
            }
          </ol>
        </tabs.Panel>
        if @listed.page_count > 1 {
          <Pagination
            page={@listed.number}
            page_count={@listed.page_count}
            on.change={@page = value}
          />
        }
      </div>
    </div>
  </main>
}

view Actions(challenge: ShownChallenge) {
  live id = challenge.id
  live decision = calls.deciding_on(challenge.design)

  action delete() {
    skip if running

    if await dialog.confirm(
      "Delete {isolated(challenge.design.title)}?",
      accept: "Delete it",
      is_destructive: true,
    ) {
      await Server.challenges.delete(@id, @decision.seen)
      router.replace("/")
    }
  }

  <div class="row actions screen-only">
    if challenge.may_delete {
      <button class="ghost" on.click={delete()}>"Delete"</button>
    }
    if challenge.may_edit {
      <a class="button ghost" href="/challenges/{@id}/edit">"Edit"</a>
    }
    <a class="button ghost" href="/challenges/{@id}/variation">"Post a variation"</a>
    if challenge.contest.leader is some(leader) {
      <a class="button" href="/challenges/{@id}/plates/{leader.number}/arrange">
        "Start from the leader"
      </a>
    }
    <a class="button primary" href="/challenges/{@id}/arrange">"Arrange the tips"</a>
  </div>
}

view Brief(challenge: ShownChallenge) {
  live shape = challenge.design.figure

  <aside class="stack">
    <div class="card"><FigureDrawing figure={@shape}/></div>
    if not challenge.design.notes.is_blank() { <p class="caption">{challenge.design.notes}</p> }
    <ul class="key">
      for place in 0..@shape.tips().size { <li><TipName figure={@shape} place={place}/></li> }
    </ul>
    <p class="muted">
      if challenge.is_locked {
        <Icon name={icons.lock}/> " The figure was locked by its first plate."
      } else {
        <Icon name={icons.lock_open}/> " The figure can change until it has a plate."
      }
    </p>
  </aside>
}
