// Where a member arranges a figure's tips, and enters the result as a plate.
import calls
import router
import widgets/shortcuts
import widgets/toasts
import ../../share/figure { Figure }
import ../../share/paper { Point }
import ../../share/scoring { Score }
import ../../src/challenges { ShownChallenge }
import ../../src/plates { Remark }
import ../../src/standings
import ./bench { bench }
import ./bench_tools { BenchToolbar, SelectedTip, TightenButton }
import ./board { Board }
import ./figure_drawing { TipName }
import ./isolating { Isolated, isolated }
import ./layout { ClubLayout }
import ./origin { Origin, without_namesake }
import ./sheet
import ./undo_controls
import ./wording
import ./working { Working }

view ArrangeScreen(id: Text) at "/challenges/{id}/arrange" in ClubLayout {
  live challenge = await Server.challenges.one(id)

  <Workbench challenge={@challenge} origin={:afresh} key={id}/>
}

// The source is in the path, so borrowed positions never get to a screen that wouldn't credit it.
view BorrowScreen(
  id: Text,
  number: Int,
) at "/challenges/{id}/plates/{number}/arrange" in ClubLayout {
  live challenge = await Server.challenges.one(id)
  live source = await Server.standings.plate(id, number)

  <Workbench challenge={@challenge} origin={:borrowed(@source)} key={number}/>
}

// Trying a plate on its own figure, which only a typed address can ask for, is just borrowing it.
view TryScreen(
  id: Text,
  number: Int,
  other_id: Text,
) at "/challenges/{id}/plates/{number}/try/{other_id}" in ClubLayout {
  live home = await Server.challenges.one(id)
  live source = await Server.standings.plate(id, number)
  live challenge = await Server.challenges.one(other_id)

  <Workbench
    challenge={@challenge}
    origin={if other_id == id { :borrowed(@source) } else { :tried(@home, @source) }}
    key={other_id}
  />
}

view Workbench(challenge: ShownChallenge, origin: Origin) {
  live figure = challenge.design.figure
  live start = origin.start(@figure)
  live work = bench(origin.work_name(challenge.id), @figure, @start)
  live decision = calls.deciding_on(@figure)
  var keys = shortcuts.Listener()

  action enter(caption: Remark) {
    skip if running

    entry = origin.entry(@work.positions, caption)
    pins = copy @work.pins
    number = await Server.plates.enter(challenge.id, @decision.seen, entry)
    @work.forget(entry.positions, pins)
    toasts.show("You've entered plate {number}.", kind: :success)
    router.push("/challenges/{challenge.id}")
  }

  <title>"Arranging {isolated(challenge.design.title)}"</title>
  <main
    class="flow"
    on.keydown={if @keys.press(event, undo_controls.commands) is some(way) { @work.retrace(way) }}
  >
    <div class="desk">
      <div class="stack">
        <Board figure={@figure} work={@work}/>
        <BenchToolbar figure={@figure} work={@work}/>
        <TightenButton work={@work}/>
      </div>
      <hgroup>
        <h1><a href="/challenges/{challenge.id}">{challenge.design.title}</a></h1>
        <p>
          "Drag the tips. The score rises when you part the two on the red line."
          match origin {
            :afresh => ""
            :borrowed(plate) => {
              " Your plate will credit plate {plate.number} by " <Isolated text={plate.maker}/> "."
            }
            :tried(home, plate) => {
              " Your plate will credit plate {plate.number} of "
              <Isolated text={home.design.title}/> " by " <Isolated text={plate.maker}/> "."
            }
          }
        </p>
      </hgroup>
      <div class="stack">
        <Readout challenge={challenge} score={scoring.score_of(@figure, @work.positions)}/>
        <Working figure={@figure} positions={@work.positions}/>
        <SelectedTip figure={@figure} work={@work}/>
        <form class="row" on.submit={enter(form)}>
          <div>
            <input
              aria-label="Caption"
              name="caption"
              placeholder="Add a caption, if you like"
              autocomplete="off"
            />
          </div>
          <button class="primary">"Enter this plate"</button>
        </form>
        if origin is :tried(home, _) {
          <UnplacedFlaps
            from={home.design.figure}
            to={@figure}
            start={@start}
            positions={@work.positions}
          />
        }
      </div>
    </div>
  </main>
}

view UnplacedFlaps(from: Figure, to: Figure, start: [Point], positions: [Point]) {
  live places = without_namesake(from, to)

  // A flap may have been moved, or have kept its spot as it was renamed.
  live are_at_start = @places.all(place => positions[place] == start[place])

  if not @places.is_empty() {
    <div class="unplaced">
      <p class="muted">
        match (@places.size, @are_at_start) {
          (1, true) => "This flap isn't on the plate, so it starts in its usual spot:"
          (1, false) => "This flap isn't on the plate:"
          (_, true) => "These flaps aren't on the plate, so they start in their usual spots:"
          (_, false) => "These flaps aren't on the plate:"
        }
      </p>
      <ul class="row">
        for place in @places { <li><TipName figure={to} place={place}/></li> }
      </ul>
    </div>
  }
}

view Readout(challenge: ShownChallenge, score: Score) {
  <dl class="stats">
    <div>
      <dt>"Your score"</dt>
      <dd class="score">{wording.score(score)}</dd>
      if challenge.contest.leader is some(leader) {
        <dd class="verdict" class.success={leader.score.is_below(score)}>
          {wording.against_leader(score, leader.score)}
        </dd>
      } else {
        <dd class="verdict">"There's no plate to beat yet"</dd>
      }
    </div>
    <sheet.FinishedSize figure={challenge.design.figure} score={score}/>
  </dl>
}
