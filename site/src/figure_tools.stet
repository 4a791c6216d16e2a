// The controls that go with the figure editor's drawing.
import icons { Icon }
import widgets/menus
import ../../share/figure { Figure, Stick }
import ../../share/starters { Starter }
import ./drafting { drafting }
import ./isolating { Isolated }
import ./twins
import ./undo_controls { UndoButtons }

pub view FigureToolbar(editor: drafting) {
  <div class="row">
    <UndoButtons
      can_undo={editor.history.can_undo()}
      can_redo={editor.history.can_redo()}
      on.step={editor.retrace(value)}
    />
    <menus.Menu class="ghost end">
      view label() { "Use a template" <Icon name={icons.chevron_down}/> }
      for starter in Starter.all {
        <menus.MenuItem on.click={editor.change_to(starter.figure())}>
          {starter.title}
        </menus.MenuItem>
      }
    </menus.Menu>
  </div>
}

pub view SelectedJoint(figure: Figure, editor: drafting) {
  live stick = figure.sticks.get(editor.selected)

  <div class="card stack">
    if @stick is some(stick) {
      <h2>
        if figure.is_tip(editor.selected) { "This flap" } else { "This river" }
      </h2>
      <StickFields stick={stick} editor={editor} key={editor.selected}/>
      if twins.twin_joint(figure, editor.selected) is some(twin) {
        <p class="muted">
          <Isolated text={figure.sticks[twin].name}/>
          if figure.sticks[twin].length == stick.length {
            " mirrors it."
          } else {
            " is its twin, but their lengths differ. Type a length to set both."
          }
          " To part them, take the side out of this name."
        </p>
      }
    } else {
      <h2>"The center"</h2>
      <p class="muted">
        "New flaps grow from the joint that's picked. Add them to a flap's tip to turn it into a river, such as a body or a neck."
      </p>
    }
    <div class="row">
      <button on.click={editor.add(is_pair: false)}><Icon name={icons.plus}/>"Add a flap"</button>
      <button on.click={editor.add(is_pair: true)}><Icon name={icons.split}/>"Add a pair"</button>
      if @stick is not none {
        <button class="ghost end" on.click={editor.remove()}>"Remove"</button>
      }
    </div>
  </div>
}

view StickFields(stick: Stick, editor: drafting) {
  <div class="fields">
    <label>
      "Name" <input value={stick.name} autocomplete="off" on.change={editor.rename(value)}/>
    </label>
    <label>
      "Length"
      <input inputmode="decimal" value={stick.length} on.change={editor.set_length(value)}/>
    </label>
    <label>
      "Angle"
      <input inputmode="numeric" value={stick.heading} on.change={editor.turn(value)}/>
    </label>
  </div>
}
