// A picture of an arrangement: the square, its circles and rivers, and the pairs that limit it.
import ../../share/figure { Figure }
import ../../share/paper { Point }
import ../../share/scoring { Pair }
import ./packing
import ./sketch
import ./square

// The margin leaves room for the tips that are on an edge.
pub view PlateDrawing(figure: Figure, positions: [Point], label: Str, tight: [Pair] = []) {
  <svg class="plate-drawing" viewBox="-5 -5 110 110" role="img" aria-label={label}>
    <Packing
      figure={figure}
      positions={positions}
      limiting={scoring.limiting_pairs(figure, positions)}
      tight={tight}
    />
    for place, point in positions key place {
      <TipMark figure={figure} place={place} point={point}/>
    }
  </svg>
}

pub view BlankSquare() {
  <svg class="plate-drawing" viewBox="-5 -5 110 110" role="img" aria-label="An empty square">
    <rect class="paper" width="100" height="100"/>
    <path class="crease" d="M0 0 100 100M100 0 0 100M50 0V100M0 50H100"/>
    <rect class="edge" width="100" height="100"/>
  </svg>
}

// `tight` lists the pairs that get a thin line. Any children are drawn under the pairs' lines.
pub view Packing(
  figure: Figure,
  positions: [Point],
  limiting: [Pair],
  tight: [Pair],
  children: view() = view() {},
) {
  // An inner <svg> cuts the circles off at the paper's edge.
  <svg class="sheet" width="100" height="100">
    <rect class="paper" width="100" height="100"/>
    for i, circle in packing.circles(figure, positions, limiting[0].score) key i {
      <circle
        class="tone-{circle.tone}"
        class.river={circle.is_river}
        class.flap={not circle.is_river}
        cx={circle.middle.x}
        cy={circle.middle.y}
        r={circle.radius}
      />
    }
  </svg>
  <rect class="edge" width="100" height="100"/>
  children()
  for i, pair in tight key i {
    (from, to) = (square.spot(positions[pair.first]), square.spot(positions[pair.second]))

    // Many lie along an edge or a guide, which would fill the gaps between the dashes.
    <line class="clearing" x1={from.x} y1={from.y} x2={to.x} y2={to.y}/>
    <line class="tight" x1={from.x} y1={from.y} x2={to.x} y2={to.y}/>
  }
  for i, pair in limiting key i {
    (from, to) = (square.spot(positions[pair.first]), square.spot(positions[pair.second]))
    <line class="limit" x1={from.x} y1={from.y} x2={to.x} y2={to.y}/>
  }
}

pub view TipMark(figure: Figure, place: Int, point: Point) {
  live stick = figure.tips()[place]
  live spot = square.spot(point)

  <circle class="tip tone-{sketch.tone(figure, @stick)}" cx={@spot.x} cy={@spot.y} r="2.9">
    <title>{figure.sticks[@stick].name}</title>
  </circle>
  <text class="letter" x={@spot.x} y={@spot.y}>{sketch.letter(place)}</text>
}
