// Lays out the figure editor beside a form. The editor is outside that, so that Enter in a stick's
// name doesn't post the challenge.
import widgets/shortcuts
import ../../share/figure { Figure }
import ./drafting { drafting }
import ./figure_canvas { FigureCanvas }
import ./figure_drawing { FigureDrawing }
import ./figure_tools { FigureToolbar, SelectedJoint }
import ./undo_controls

pub view DesignDesk(
  heading: Str,
  figure: Figure,
  is_locked: Bool = false,
  on.change: Figure,
  children: view(),
) {
  live editor = drafting(figure, on.change: on.change(value))
  var keys = shortcuts.Listener()

  <title>{heading}</title>
  <main
    class="flow"
    on.keydown={if @keys.press(event, undo_controls.commands) is some(way) { @editor.retrace(way) }}
  >
    <div class="desk">
      <div class="stack">
        if is_locked {
          <div class="card"><FigureDrawing figure={figure}/></div>
        } else {
          <FigureCanvas figure={figure} editor={@editor}/>
          <FigureToolbar editor={@editor}/>
        }
      </div>
      <hgroup>
        <h1>{heading}</h1>
        if is_locked {
          <p>"The figure is locked, because it has a plate. You can still change the words."</p>
        } else {
          <p>"Drag the end of a stick to swing and stretch it. Angles don't affect a score."</p>
        }
      </hgroup>
      <div class="stack">
        if not is_locked { <SelectedJoint figure={figure} editor={@editor}/> }
        children()
      </div>
    </div>
  </main>
}
