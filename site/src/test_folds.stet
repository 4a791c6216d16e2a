// The members who have folded a plate, and the form with which another joins them.
import avatar { Avatar }
import locale
import widgets/dialog
import ../../src/folds { ShownFold }
import ./isolating { Isolated }
import ./layout { Field }
import ./sheet

pub view TestFolds(challenge_id: Str, number: Int, recorded: [ShownFold]) {
  <h2>"Test folds"</h2>
  if recorded.is_empty() {
    <p class="muted">"The circles fit, but nobody has said yet that it folds."</p>
  }
  <ul class="list" tabindex="-1">
    for i, fold in recorded key i {
      <FoldRow fold={fold} on.remove={await Server.folds.remove_mine(challenge_id, number)}/>
    }
  </ul>
  if not recorded.any(fold => fold.is_mine) {
    // allow(unchecked-edit): This only suggests the chosen sheet, and replaces nothing.
    <form
      class="card screen-only"
      on.submit={await Server.folds.record(challenge_id, number, form)}
    >
      <Field
        label="Your sheet's side, in cm"
        name="sheet"
        inputmode="decimal"
        value="{F64(sheet.size)}"
        required
      />
      <Field
        label="Paper and notes"
        name="note"
        placeholder="Tissue foil, with thick hind legs"
        autocomplete="off"
      />
      <button>"Record a successful fold"</button>
    </form>
  }
}

view FoldRow(fold: ShownFold, on.remove) {
  action remove() {
    skip if running

    if await dialog.confirm("Remove your test fold?", accept: "Remove it", is_destructive: true) {
      await on.remove()
    }
  }

  <li>
    <Avatar name={fold.folder}/>
    <div class="fold">
      <Isolated text={fold.folder}/> ", from a {F64(fold.sheet)} cm sheet"
      <small>{locale.moment_date(fold.recorded_at)}</small>
      if not fold.note.is_blank() { <p class="caption">{fold.note}</p> }
    </div>
    if fold.is_mine {
      <button class="ghost small screen-only" on.click={remove()}>"Remove"</button>
    }
  </li>
}
