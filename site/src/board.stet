// The square on which tips are dragged, or moved with the arrow keys.
import widgets/shortcuts
import ../../share/figure { Figure }
import ../../share/scoring
import ./bench { bench }
import ./guides { Guides }
import ./packing
import ./plate_drawing { Packing, TipMark }
import ./pressing
import ./sketch { Spot }
import ./square

pub view Board(figure: Figure, work: bench) {
  live limiting = scoring.limiting_pairs(figure, work.positions)
  live tight = scoring.tight_pairs(figure, work.positions)

  // What's been typed may move the tips, so this first finds the one that the member aimed at.
  fn pick_up(pointer: PointerEvent) {
    place = packing.tip_at(figure, work.positions, spot_of(pointer))
    await pressing.finish_typing(pointer)
    work.pick_up(pointer.id, place, spot_of(pointer))
  }

  fn press(key: KeyEvent) {
    match key.key {
      "ArrowLeft" => work.steer(:across, :nudged(-1.0, is_fine: key.shift))
      "ArrowRight" => work.steer(:across, :nudged(1.0, is_fine: key.shift))
      "ArrowUp" => work.steer(:down, :nudged(-1.0, is_fine: key.shift))
      "ArrowDown" => work.steer(:down, :nudged(1.0, is_fine: key.shift))
      _ if shortcuts.keys_of(key) == "p" and not key.repeat => work.toggle_pin()
      else => return
    }

    key.prevent_default()
  }

  <svg
    class="board"
    viewBox="-5 -5 110 110"
    role="group"
    aria-label="The square"
    tabindex="-1"
    on.pointerdown={if event.button == 0 { await pick_up(event) }}
    on.pointermove={work.drag_to(event.id, spot_of(event))}
    on.pointerup={work.let_go(event.id)}
    on.pointercancel={work.let_go(event.id)}
    on.keydown={press(event)}
  >
    <Packing figure={figure} positions={work.positions} limiting={@limiting} tight={@tight}>
      <GuideLines guides={work.guides}/>
    </Packing>
    for place, stick in figure.tips() key figure.sticks[stick].name {
      spot = square.spot(work.positions[place])
      <g
        class="handle"
        class.limiting={@limiting.any(pair => place == pair.first or place == pair.second)}
        role="button"
        tabindex="0"
        aria-label="Move {figure.sticks[stick].name}"
        aria-pressed={work.selected == place}
        aria-description={if work.pins.has(place) { "Pinned" }}
        on.focus={work.select(place)}
      >
        if work.guides.holds(figure, work.pins, place) {
          <rect
            class="held"
            class.pinned={work.pins.has(place)}
            x={spot.x - 4.4}
            y={spot.y - 4.4}
            width="8.8"
            height="8.8"
          />
        }
        <circle class="ring" cx={spot.x} cy={spot.y} r="3.9"/>
        <TipMark figure={figure} place={place} point={work.positions[place]}/>
      </g>
    }
  </svg>
}

view GuideLines(guides: Guides) {
  if guides.grid is some(size) {
    for i in 1..size {
      at = F64(i) * 100.0 / F64(size)
      <path class="grid" d="M{at} 0V100M0 {at}H100"/>
    }
  }
  if guides.mirror is :book { <path class="mirror" d="M50 -4V104"/> }
  if guides.mirror is :diagonal { <path class="mirror" d="M-3 -3 103 103"/> }
}

// This undoes the viewBox's scale and margin.
fn spot_of(pointer: PointerEvent) -> Spot {
  Spot { x: pointer.x * 110.0 / pointer.width - 5.0, y: pointer.y * 110.0 / pointer.height - 5.0 }
}
