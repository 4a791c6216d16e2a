// Where a member draws a stick figure, and posts it or saves their changes to it.
import calls
import drafts
import editing { Draft }
import router
import ../../share/figure { Figure }
import ../../src/challenges { Design, ShownChallenge }
import ./design_desk { DesignDesk }
import ./layout { ClubLayout, Field }
import ./shaping

view NewChallengeScreen() at "/challenges/new" in ClubLayout {
  <PostingDesk start={shaping.simplest()}/>
}

view VariationScreen(id: Text) at "/challenges/{id}/variation" in ClubLayout {
  live found = await Server.challenges.find(id)
  live original = calls.keep_previous(@found)
  var has_draft = drafts.exists(new_draft_name)

  // After a reload, a draft brings back its own figure.
  if @original.value is not none or @has_draft {
    <PostingDesk start={@original.value?.design.figure else shaping.simplest()}/>
  } else {
    <NoSuchChallenge/>
  }
}

const new_draft_name = "new challenge"

view PostingDesk(start: Figure) {
  var draft = Draft<Design>.blank().preset((edit new) => new.figure.set(start))

  <DesignDesk
    heading="Post a challenge"
    figure={@draft.figure.value() else start}
    on.change={@draft.figure.set(value)}
  >
    <form
      edits={edit @draft}
      key={1}
      on.submit={
        id = await Server.challenges.post(form)
        router.push("/challenges/{id}")
      }
    >
      <DesignFields design={edit @draft}/>
      <drafts.Autosave name={new_draft_name}/>
      <footer><button class="primary">"Post it to the club"</button></footer>
    </form>
  </DesignDesk>
}

view EditChallengeScreen(id: Text) at "/challenges/{id}/edit" in ClubLayout {
  live found = await Server.challenges.find(id)
  live kept = calls.keep_previous(@found)

  match @kept.value {
    none => <NoSuchChallenge/>
    some(challenge) if challenge.may_edit => <EditingDesk
      challenge={challenge}
      is_deleted={@found is none}
      key={id}
    />
    some(_) => <main class="flow narrow">
      <h1>"Only the member who posted a challenge can change it."</h1>
    </main>
  }
}

view NoSuchChallenge() {
  <meta name="http-status" content="404"/>
  <main class="flow narrow">
    <h1>"There's no such challenge. It may have been deleted."</h1>
    <a href="/">"Go to the challenges"</a>
  </main>
}

view EditingDesk(challenge: ShownChallenge, is_deleted: Bool) {
  var draft = Draft.of(challenge.design)
  live drawn = @draft.figure.value() else challenge.design.figure

  <DesignDesk
    heading="Edit your challenge"
    figure={@drawn}
    is_locked={challenge.is_locked}
    on.change={@draft.figure.set(value)}
  >
    <form
      edits={edit @draft}
      key={challenge.id}
      on.submit={
        await Server.challenges.change(challenge.id, form)
        router.push("/challenges/{challenge.id}")
      }
    >
      <DesignFields design={edit @draft}/>
      <drafts.Autosave name="challenge"/>
      if is_deleted or (challenge.is_locked and @drawn != challenge.design.figure) {
        <p class="alert warning">
          if is_deleted {
            "This challenge was deleted before your changes were saved."
          } else {
            "A plate came in before your changes to the figure were saved."
          }
        </p>
        <footer>
          <button
            type="button"
            on.click={
              id = await Server.challenges.post(
                @draft.value() else fail calls.invalid("Check the title and the notes first.")
              )
              @draft.set(challenge.design)
              router.push("/challenges/{id}")
            }
          >
            "Post them as a new challenge"
          </button>
          if not is_deleted {
            <button type="button" on.click={@draft.figure.set(challenge.design.figure)}>
              "Discard them"
            </button>
          }
        </footer>
      } else {
        <footer><button class="primary">"Save"</button></footer>
      }
    </form>
  </DesignDesk>
}

view DesignFields(edit design: Draft<Design>) {
  <Field label="Title" value={edit @design.title} required autocomplete="off"/>
  <div><label>"Notes for the club" <textarea value={edit @design.notes}></textarea></label></div>
}
