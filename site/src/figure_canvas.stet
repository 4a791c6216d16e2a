// The figure editor's drawing, in which a stick is swung and stretched by its end.
import ../../share/figure { center, Figure }
import ./drafting { drafting }
import ./figure_drawing { FigureParts }
import ./pressing
import ./sketch { Spot }

const reach = 8.0  // how near a press has to be to pick a joint

pub view FigureCanvas(figure: Figure, editor: drafting) {
  // This leaves out the drag that's under way, or the drawing would slide from under the pointer.
  live frame = sketch.fit(figure, 74.0)
  live shown: Figure = editor.dragged else figure

  fn joint_at(spot: Spot) -> Int? {
    joints = List.filled_by(figure.sticks.size + 1, i => i + center)
    nearest = try joints.min_by(joint => @frame.spot(figure, joint).distance_to(spot))
    if @frame.spot(figure, nearest).distance_to(spot) <= reach { nearest } else { none }
  }

  // What's been typed may move the joints, so this first finds the one that the member aimed at.
  fn press(pointer: PointerEvent) {
    joint = joint_at(spot_of(pointer))
    await pressing.finish_typing(pointer)
    editor.pick_up(pointer.id, joint else return, spot_of(pointer))
  }

  <svg
    class="canvas"
    viewBox="0 0 100 100"
    role="group"
    aria-label="The stick figure"
    tabindex="-1"
    on.pointerdown={if event.button == 0 { await press(event) }}
    on.pointermove={editor.drag_to(event.id, spot_of(event), @frame)}
    on.pointerup={editor.let_go(event.id)}
    on.pointercancel={editor.let_go(event.id)}
  >
    <FigureParts figure={@shown} frame={@frame} marked={[Int(editor.selected)]}/>
    for joint in center..@shown.sticks.size {
      spot = @frame.spot(@shown, joint)
      <circle
        class="handle"
        role="button"
        tabindex="0"
        aria-label="Select {@shown.sticks.get(joint)?.name else "the center"}"
        aria-pressed={editor.selected == joint}
        cx={spot.x}
        cy={spot.y}
        r={if @shown.is_tip(joint) { 4.4 } else { 2.8 }}
        on.focus={editor.select(joint)}
      />
    }
  </svg>
}

fn spot_of(pointer: PointerEvent) -> Spot {
  Spot { x: pointer.x * 100.0 / pointer.width, y: pointer.y * 100.0 / pointer.height }
}
