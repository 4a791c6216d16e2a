// The sheet that a member has chosen, and the sizes that come out of it.
import storage
import ../../share/figure { Figure }
import ../../share/paper { SheetSize }
import ../../share/scoring { Score }

// The sizes that origami paper is sold in.
const usual_sizes: [SheetSize] = [15, 24, 35, 50]

live choice = storage.slot<SheetSize>("sheet", 24, area: :device)
pub live size: SheetSize = @choice.value

// How long a share of the side is on the chosen sheet.
pub fn measure(sides: F64) -> Text { "{(sides * F64(@size)).to_fixed(1)} cm" }

pub fn finished(score: Score, figure: Figure) -> Text {
  measure(score.value() * F64(figure.span()) / 100.0)
}

// This goes in a list of stats.
pub view FinishedSize(figure: Figure, score: Score) {
  <div>
    <dt>"Tip to tip"</dt>
    <dd>{finished(score, figure)}</dd>
    <dd>"from a {F64(@size)} cm sheet"</dd>
  </div>
}

pub view SheetPicker() {
  <div class="row" role="group" aria-label="Sheet">
    <span class="muted">"Sheet"</span>
    <div class="segmented">
      for usual in usual_sizes {
        <button
          aria-pressed={usual == @size}
          aria-label="{F64(usual)} cm sheet"
          on.click={@choice.set(usual)}
        >
          "{F64(usual)}"
        </button>
      }
    </div>
    <span class="input" style.width="6rem">
      <input
        aria-label="The sheet's side in centimeters"
        inputmode="decimal"
        value={@size}
        on.change={@choice.set(value)}
      />
      <span>"cm"</span>
    </span>
  </div>
}
