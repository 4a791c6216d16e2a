// A picture of a stick figure.
import ../../share/figure { center, Figure }
import ./sketch { Frame }

// `marked` lists the sticks to highlight.
pub view FigureDrawing(figure: Figure, marked: [Int] = [], has_labels: Bool = true) {
  <svg class="figure" viewBox="0 0 100 100" role="img" aria-label="The stick figure">
    <FigureParts
      figure={figure}
      frame={sketch.fit(figure)}
      marked={marked}
      has_labels={has_labels}
    />
  </svg>
}

pub view FigureParts(figure: Figure, frame: Frame, marked: [Int], has_labels: Bool = true) {
  live tips = figure.tips()

  for i, stick in figure.sticks key i {
    (from, to) = (frame.spot(figure, stick.base), frame.spot(figure, i))
    <line
      class="stick tone-{sketch.tone(figure, i)}"
      class.marked={marked.has(i)}
      x1={from.x}
      y1={from.y}
      x2={to.x}
      y2={to.y}
    >
      <title>{stick.name}</title>
    </line>
  }
  for joint in center..figure.sticks.size {
    end = frame.spot(figure, joint)
    if @tips.find(joint) is some(place) {
      <circle class="tip tone-{sketch.tone(figure, joint)}" cx={end.x} cy={end.y} r="3.4"/>
      if has_labels {
        <text class="letter" x={end.x} y={end.y}>{sketch.letter(place)}</text>
      }
    } else {
      <circle class="joint" cx={end.x} cy={end.y} r="1.4"/>
    }
  }
  for i, stick in figure.sticks if has_labels key i {
    (from, to) = (frame.spot(figure, stick.base), frame.spot(figure, i))
    <text class="length" x={(from.x + to.x) / 2.0} y={(from.y + to.y) / 2.0}>
      "{F64(stick.length)}"
    </text>
  }
}

// A tip's letter as it's drawn, and then its name.
pub view TipName(figure: Figure, place: Int) {
  live stick = figure.tips()[place]

  <span class="tip-name">
    <span class="disc tone-{sketch.tone(figure, @stick)}">{sketch.letter(place)}</span>
    " {figure.sticks[@stick].name}"
  </span>
}
