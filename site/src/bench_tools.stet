// The controls that go with the square.
import icons { Icon }
import ../../share/figure { Figure }
import ./bench { bench }
import ./figure_drawing { TipName }
import ./guides { grid_sizes, Guides, Mirror }
import ./square
import ./steering { Axis, Steer }
import ./twins
import ./undo_controls { UndoButtons }
import ./wording

pub view BenchToolbar(figure: Figure, work: bench) {
  <div class="row toolbar">
    <UndoButtons can_undo={work.can_undo} can_redo={work.can_redo} on.step={work.retrace(value)}/>
    <select
      aria-label="Grid"
      value={work.guides.grid}
      on.change={work.set_guides(Guides { ..work.guides, grid: value })}
    >
      <option value="">"No grid"</option>
      for size in grid_sizes { <option value="{size}">"{size} × {size} grid"</option> }
    </select>
    // The author may remove the last twins while a mirror is on.
    if twins.has_twin_flaps(figure) or work.guides.mirror is not :off {
      <select
        aria-label="Mirror"
        value={work.guides.mirror}
        on.change={work.set_guides(Guides { ..work.guides, mirror: value })}
      >
        for mirror in Mirror.all { <option value={mirror.name}>{mirror.label}</option> }
      </select>
    }
    <button
      class="ghost icon end"
      aria-label="Start over"
      data-tip="Start over"
      disabled={not work.has_changed}
      on.click={work.start_over()}
    >
      <Icon name={icons.rotate_ccw}/>
    </button>
  </div>
}

pub view TightenButton(work: bench) {
  <div class="row tighten">
    <button aria-busy={work.progress is :working} on.click={work.tighten()}>
      <Icon name={icons.expand}/>"Tighten"
    </button>
    <p role="status">
      match work.progress {
        :idle => ""
        :working => "Tightening…"
        :overtaken => "Something changed meanwhile, so Tighten stopped."
        :stuck if work.guides == Guides {} => "Tighten found nothing higher, so nothing moved."
        :stuck => "The guides are on, and Tighten found nothing higher that obeys them, so nothing moved."
        :raised(before, after) => "{wording.gain(before, after)}"
      }
    </p>
  </div>
}

// For pinning a tip, and typing its exact position.
pub view SelectedTip(figure: Figure, work: bench) {
  <div class="row selected">
    if work.selected is some(place) {
      spot = square.spot(work.positions[place])
      is_pinned = work.pins.has(place)
      is_held = work.guides.holds(figure, work.pins, place)
      <div class="row picked">
        <strong><TipName figure={figure} place={place}/></strong>
        if is_held {
          <span class="badge">
            if is_pinned { "Pinned" } else { "Held by its twin's pin" }
          </span>
        }
        <button class="end" data-tip="Or press P on the square" on.click={work.toggle_pin()}>
          <Icon name={if is_pinned { icons.pin_off } else { icons.pin }}/>
          if is_pinned { "Unpin" } else { "Pin" }
        </button>
      </div>
      for axis in Axis.all {
        <Percent
          label={axis.label}
          key={place}
          percent={axis.of(spot)}
          is_held={is_held}
          on.steer={work.steer(axis, value)}
        />
      }
    } else {
      <span class="muted">
        "Pick a tip to type its position, or nudge it with the arrow keys. Shift makes the steps finer, and P pins it."
      </span>
    }
  </div>
}

// A browser reports no change if the number that's typed was there already, so that takes Enter.
view Percent(label: Str, percent: F64, is_held: Bool, on.steer: Steer) {
  live shown = percent.round_to(2)

  <span class="input percent">
    <span>{label}</span>
    <input
      aria-label={label}
      inputmode="decimal"
      readonly={is_held}
      value={@shown}
      on.change={on.steer(:typed(value))}
      on.keydown.enter={if value.to_float() == @shown { on.steer(:retyped(percent)) }}
    />
    <span>"%"</span>
  </span>
}
