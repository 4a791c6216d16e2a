// Where a member draws a stick figure, and posts it or saves their changes to it.
import calls
import drafts
import editing { Draft }
import router
import ../../share/figure { Figure }
import ../../src/challenges { Design, ShownChallenge }
import ./design_desk { DesignDesk }
import ./layout { ClubLayout, Field }
import ./shaping

view NewChallengeScreen() at "/challenges/new" in ClubLayout {
  <PostingDesk start={shaping.simplest()}/>
}

view VariationScreen(id: Text) at "/challenges/{id}/variation" in ClubLayout {
  live original = await Server.challenges.one(id)

  <PostingDesk start={@original.design.figure}/>
}

view PostingDesk(start: Figure) {
  var draft = Draft<Design>.blank().preset((edit new) => new.figure.set(start))

  <DesignDesk
    heading="Post a challenge"
    figure={@draft.figure.value() else start}
    on.change={@draft.figure.set(value)}
  >
    <form
      edits={edit @draft}
      key={1}
      on.submit={
        id = await Server.challenges.post(form)
        router.push("/challenges/{id}")
      }
    >
      <DesignFields design={edit @draft}/>
      <drafts.Autosave name="new challenge"/>
      <footer><button class="primary">"Post it to the club"</button></footer>
    </form>
  </DesignDesk>
}

view EditChallengeScreen(id: Text) at "/challenges/{id}/edit" in ClubLayout {
  live challenge = await Server.challenges.one(id)

  if @challenge.may_edit {
    <EditingDesk challenge={@challenge} key={id}/>
  } else {
    <main class="flow narrow">
      <h1>"Only the member who posted a challenge can change it."</h1>
    </main>
  }
}

view EditingDesk(challenge: ShownChallenge) {
  var draft = Draft.of(challenge.design)
  live drawn = @draft.figure.value() else challenge.design.figure

  <DesignDesk
    heading="Edit your challenge"
    figure={@drawn}
    is_locked={challenge.is_locked}
    on.change={@draft.figure.set(value)}
  >
    <form
      edits={edit @draft}
      key={challenge.id}
      on.submit={
        await Server.challenges.change(challenge.id, form)
        router.push("/challenges/{challenge.id}")
      }
    >
      <DesignFields design={edit @draft}/>
      <drafts.Autosave name="challenge"/>
      if challenge.is_locked and @drawn != challenge.design.figure {
        <p class="alert warning">"A plate came in before your changes to the figure were saved."</p>
        <footer>
          <button
            type="button"
            on.click={
              id = await Server.challenges.post(
                @draft.value() else fail calls.invalid("Check the title and the notes first.")
              )
              @draft.set(challenge.design)
              router.push("/challenges/{id}")
            }
          >
            "Post them as a new challenge"
          </button>
          <button type="button" on.click={@draft.figure.set(challenge.design.figure)}>
            "Discard them"
          </button>
        </footer>
      } else {
        <footer><button class="primary">"Save"</button></footer>
      }
    </form>
  </DesignDesk>
}

view DesignFields(edit design: Draft<Design>) {
  <Field label="Title" value={edit @design.title} required autocomplete="off"/>
  <div><label>"Notes for the club" <textarea value={edit @design.notes}></textarea></label></div>
}
