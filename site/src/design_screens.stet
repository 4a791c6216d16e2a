// Where a member draws a stick figure, and posts it or saves their changes to it.
import drafts
import editing { Draft }
import router
import widgets/shortcuts
import ../../share/figure { Figure }
import ../../src/challenges { Design }
import ./drafting { drafting }
import ./figure_canvas { FigureCanvas }
import ./figure_tools { FigureToolbar, SelectedJoint }
import ./layout { ClubLayout, Field }
import ./shaping
import ./undo_controls

view NewChallengeScreen() at "/challenges/new" in ClubLayout {
  <PostingDesk start={shaping.simplest()}/>
}

view PostingDesk(start: Figure) {
  var draft = Draft<Design>.blank().preset((edit new) => new.figure.set(start))

  <DesignDesk
    heading="Post a challenge"
    figure={@draft.figure.value() else start}
    on.change={@draft.figure.set(value)}
  >
    <form
      edits={edit @draft}
      key={1}
      on.submit={
        id = await Server.challenges.post(form)
        router.push("/challenges/{id}")
      }
    >
      <DesignFields design={edit @draft}/>
      <drafts.Autosave name="new challenge"/>
      <footer><button class="primary">"Post it to the club"</button></footer>
    </form>
  </DesignDesk>
}

// The editor is outside the form, so that Enter in a stick's name doesn't post the challenge.
view DesignDesk(heading: Str, figure: Figure, on.change: Figure, children: view()) {
  live editor = drafting(figure, on.change: on.change(value))
  var keys = shortcuts.Listener()

  <title>{heading}</title>
  <main
    class="flow"
    on.keydown={if @keys.press(event, undo_controls.commands) is some(way) { @editor.retrace(way) }}
  >
    <div class="desk">
      <div class="stack">
        <FigureCanvas figure={figure} editor={@editor}/>
        <FigureToolbar editor={@editor}/>
      </div>
      <hgroup>
        <h1>{heading}</h1>
        <p>"Drag the end of a stick to swing and stretch it. Only lengths count toward a score."</p>
      </hgroup>
      <div class="stack">
        <SelectedJoint figure={figure} editor={@editor}/>
        children()
      </div>
    </div>
  </main>
}

view DesignFields(edit design: Draft<Design>) {
  <Field label="Title" value={edit @design.title} required autocomplete="off"/>
  <div><label>"Notes for the club" <textarea value={edit @design.notes}></textarea></label></div>
}
