// One plate at full size, with what's needed to fold it.
import editing { Draft }
import icons { Icon }
import locale
import ../../share/scoring
import ../../src/challenges
import ../../src/folds
import ../../src/plates
import ../../src/standings { ShownPlate }
import ./flap_table { FlapTable }
import ./isolating { Isolated, isolated }
import ./layout { ClubLayout }
import ./plate_card { Credits }
import ./plate_drawing { PlateDrawing }
import ./sheet { FinishedSize, SheetPicker }
import ./test_folds { TestFolds }
import ./wording
import ./working { TightPairs, Working }

view PlateScreen(id: Text, number: Int) at "/challenges/{id}/plates/{number}" in ClubLayout {
  live challenge = await Server.challenges.one(id)
  live plate = await Server.standings.plate(id, number)
  live recorded = await Server.folds.list(id, number)
  live figure = @challenge.design.figure
  live tight = scoring.tight_pairs(@figure, @plate.positions)

  <title>"{isolated(@challenge.design.title)}, plate {number}"</title>
  <main class="flow">
    <div class="desk">
      <PlateDrawing
        figure={@figure}
        positions={@plate.positions}
        label="The circles of plate {number}"
        tight={@tight}
      />
      <hgroup>
        <h1>
          <a href="/challenges/{id}"><Isolated text={@challenge.design.title}/></a>
          ", plate {number}"
        </h1>
        <p>
          "Entered by " <Isolated text={@plate.maker}/> " on {locale.date_time(@plate.entered_at)}"
        </p>
        <Credits challenge_id={id} given={@plate.credits}/>
      </hgroup>
      <div class="stack">
        if not @plate.caption.is_blank() { <p class="caption">{@plate.caption}</p> }
        <dl class="stats">
          <div>
            <dt>
              if @plate.standing is some(standing) {
                "{wording.ordinal(standing.place)} of {@challenge.contest.plate_count}"
              } else {
                "Score"
              }
            </dt>
            <dd class="score">{wording.score(@plate.score)}</dd>
            <dd>{wording.margin(@plate.score, @plate.standing)}</dd>
          </div>
          <FinishedSize figure={@figure} score={@plate.score}/>
        </dl>
        <Working figure={@figure} positions={@plate.positions}/>
        <div class="row screen-only">
          <a class="button primary" href="/challenges/{id}/plates/{number}/arrange">
            "Start from this plate"
          </a>
          <a class="button" href="/challenges/{id}/plates/{number}/try">
            "Try it on another figure"
          </a>
          <a class="button" href="/challenges/{id}">"See the standings"</a>
          <button class="ghost" on.click={Window.print()}>
            <Icon name={icons.printer}/>"Print"
          </button>
        </div>
        if @plate.is_mine { <MakerTools challenge_id={id} plate={@plate}/> }
      </div>
    </div>
    <TightPairs figure={@figure} tight={@tight}/>
    <div class="columns">
      <section>
        <header><h2>"Marking it out"</h2><SheetPicker/></header>
        <p class="muted">
          "Where each tip is from the top left corner, and how long its flap comes out."
        </p>
        <FlapTable figure={@figure} plate={@plate}/>
      </section>
      <section><TestFolds challenge_id={id} number={number} recorded={@recorded}/></section>
    </div>
  </main>
}

view MakerTools(challenge_id: Str, plate: ShownPlate) {
  var is_editing = false
  live is_standing = plate.standing is not none

  if @is_editing {
    <CaptionEditor challenge_id={challenge_id} plate={plate} on.close={@is_editing = false}/>
  } else {
    <div class="row screen-only">
      <span class="muted">"This plate is yours."</span>
      <button class="small" on.click={@is_editing = true}>"Edit the caption"</button>
      <button
        class="small"
        on.click={await Server.plates.set_withdrawn(challenge_id, plate.number, @is_standing)}
      >
        if @is_standing { "Withdraw it" } else { "Put it back" }
      </button>
    </div>
  }
}

view CaptionEditor(challenge_id: Str, plate: ShownPlate, on.close) {
  var draft = Draft.of(plate.caption)

  <form
    class="row"
    edits={edit @draft}
    key={plate.number}
    on.submit={
      await Server.plates.set_caption(challenge_id, plate.number, form)
      on.close()
    }
  >
    <div><input aria-label="Caption" value={edit @draft} autofocus/></div>
    <button>"Save"</button>
    <button type="button" class="ghost" on.click={on.close()}>"Cancel"</button>
  </form>
}
