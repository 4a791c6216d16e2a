// The controls that go with the square.
import icons { Icon }
import ../../share/figure { Figure }
import ./bench { bench }
import ./figure_drawing { TipName }
import ./guides { Guides, Mirror }
import ./packing
import ./sketch { Spot }
import ./undo_controls { UndoButtons }

pub view BenchToolbar(figure: Figure, work: bench) {
  <div class="row toolbar">
    <UndoButtons
      can_undo={work.history.can_undo()}
      can_redo={work.history.can_redo()}
      on.step={work.retrace(value)}
    />
    <select
      aria-label="Grid"
      value={work.aids.grid}
      on.change={work.set_aids(Guides { ..work.aids, grid: value })}
    >
      <option value="">"No grid"</option>
      for size in guides.grid_sizes { <option value="{size}">"{size} × {size} grid"</option> }
    </select>
    if guides.has_twins(figure) {
      <select
        aria-label="Mirror"
        value={work.aids.mirror}
        on.change={work.set_aids(Guides { ..work.aids, mirror: value })}
      >
        for mirror in Mirror.all { <option value={mirror.name}>{mirror.label}</option> }
      </select>
    }
    <button
      class="ghost icon end"
      aria-label="Start over"
      data-tip="Start over"
      disabled={not work.has_moved}
      on.click={work.start_over()}
    >
      <Icon name={icons.rotate_ccw}/>
    </button>
  </div>
}

// For typing a tip's exact position.
pub view SelectedTip(figure: Figure, work: bench) {
  <div class="row selected">
    if work.selected is some(place) {
      spot = packing.spot(work.positions[place])
      <strong><TipName figure={figure} place={place}/></strong>
      <Percent
        label="Across"
        key={place}
        percent={spot.x}
        on.change={work.move_to(Spot { ..spot, x: value })}
      />
      <Percent
        label="Down"
        key={place}
        percent={spot.y}
        on.change={work.move_to(Spot { ..spot, y: value })}
      />
    } else {
      <span class="muted">
        "Pick a tip to type its position, or nudge it with the arrow keys. Shift makes the steps finer."
      </span>
    }
  </div>
}

view Percent(label: Str, percent: F64, on.change: F64) {
  <span class="input percent">
    <span>{label}</span>
    <input
      aria-label={label}
      inputmode="decimal"
      value={percent.round_to(2)}
      on.change={on.change(value)}
    />
    <span>"%"</span>
  </span>
}
