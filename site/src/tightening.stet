// Tighten, which moves all the free tips together to raise the score. The search is only tested, so
// its answer is used only if it passes a check that's proved.
import ../../share/figure { Figure }
import ../../share/paper { Point }
import ../../share/scoring
import ./fitting
import ./guides { Guides, Mover }
import ./spreading

// Returns none if it finds nothing that obeys the guides and scores higher.
pub fn tighten(figure: Figure, positions: [Point], pins: [Int], guides: Guides) -> List<Point>? {
  require scoring.fits(figure, positions)
  claim if result is some(tighter) {
    scoring.fits(figure, tighter)
      and scoring.score_of(figure, positions).is_below(scoring.score_of(figure, tighter))
  }

  claim if result is some(tighter) {
    every place in 0..positions.size {
      if guides.is_held(figure, pins, place) {
        tighter[place] == positions[place]
      } else {
        guides.is_on_grid(tighter[place]) and guides.is_mirrored(figure, tighter, place)
      }
    }
  }

  // The harm would be a result that the server won't take.
  claim if result is some(tighter) { scoring.are_all_apart(tighter) }

  found = try search(figure, positions, guides, guides.movers(figure, pins))
  is_allowed = found.size == positions.size and found.size.all_below(place => {
    if guides.holds(figure, pins, place) {
      found[place] == positions[place]
    } else {
      guides.is_obeyed(figure, found, place)
    }
  })

  if not is_allowed or not beats(figure, found, positions) { return none }
  proof scoring.only_a_shared_spot_scores_nothing(
    scoring.limiting_pair(figure, found),
    figure,
    found,
  )
  found
}

// It goes on until a round gains nothing. A second press would only repeat that round.
fn search(figure: Figure, positions: [Point], guides: Guides, movers: [Mover]) -> List<Point>? {
  var best = try fitting.onto_guides(positions, guides, movers)
  loop {
    spread = spreading.spread(figure, best, guides.mirror, movers)
    var next = try fitting.onto_guides(spread, guides, movers)
    if guides.grid is not none {
      next = fitting.hop(figure, next, guides, movers)

      // What's best on a grid may be nowhere near what's best off it.
      if not beats(figure, next, best) { next = fitting.hop(figure, best, guides, movers) }
    }

    if not beats(figure, next, best) { return best }
    fitting.put_back(figure, edit next, best, guides, movers)
    best = next
  }
}

fn beats(figure: Figure, positions: [Point], other: [Point]) -> Bool {
  scoring.score_of(figure, other).is_below(scoring.score_of(figure, positions))
}
