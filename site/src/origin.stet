// Where an arrangement starts from. That decides its starting spots, which unfinished work it is,
// and which plate it credits.
import ../../share/figure { Figure }
import ../../share/paper { Point }
import ../../share/scoring
import ../../src/challenges { ShownChallenge }
import ../../src/plates { Entry, Remark }
import ../../src/standings { ShownPlate }
import ./square

// A borrowed plate is of the challenge that's being arranged, and a tried one is of `home`.
pub type Origin =
  | afresh
  | borrowed(plate: ShownPlate)
  | tried(home: ShownChallenge, plate: ShownPlate)

pub fn Origin.start(self, figure: Figure) -> List<Point> {
  match self {
    :afresh => square.opening(figure)
    :borrowed(plate) => plate.positions
    :tried(home, plate) => carry_over(home.design.figure, plate.positions, figure)
  }
}

// The name under which the unfinished work is kept on the device.
pub fn Origin.work_name(self, challenge_id: Str) -> Text {
  match self {
    :afresh => "{challenge_id}/0"
    :borrowed(plate) => "{challenge_id}/{plate.number}"
    :tried(home, plate) => "{challenge_id}/{home.id}/{plate.number}"
  }
}

pub fn Origin.entry(self, positions: [Point], caption: Remark) -> Entry {
  match self {
    :afresh => Entry { positions, caption }
    :borrowed(plate) => Entry { positions, caption, started_from: plate.number }
    :tried(home, plate) => Entry { positions, caption, tried_from: (home.id, plate.number) }
  }
}

// Puts each of `to`'s tips on the spot that its namesake has in an arrangement of `from`.
fn carry_over(from: Figure, spots: [Point], to: Figure) -> List<Point> {
  require scoring.fits(from, spots)
  claim scoring.fits(to, result)
  claim every place, flap in to.flap_names() {
    every namesake, name in from.flap_names() {
      if name == flap { result[place] == spots[namesake] }
    }
  }

  claim every place, flap in to.flap_names() {
    from.flap_names().has(flap) or result[place] == square.opening(to)[place]
  }

  (known, flaps, fresh) = (from.flap_names(), to.flap_names(), square.opening(to))
  List.filled_by(flaps.size, place => {
    if known.find(flaps[place]) is some(namesake) { spots[namesake] } else { fresh[place] }
  })
}

// The places of `to`'s tips that have no namesake in `from`.
pub fn without_namesake(from: Figure, to: Figure) -> List<Int> {
  claim every place: Int {
    result.has(place)
      == (to.flap_names().get(place) is some(flap) and not from.flap_names().has(flap))
  }

  known = from.flap_names()
  var places = List<Int>()
  for place, flap in to.flap_names() {
    if not known.has(flap) { places.push(place) }
  }

  places
}

// The harm is that a try overwrites other unfinished work. An id never has a slash.
pub proof fn a_try_has_its_own_work(
  id: Str,
  home: ShownChallenge,
  plate: ShownPlate,
  other_id: Str,
  other: Origin,
) {
  require not id.has('/') and not home.id.has('/') and not other_id.has('/')
  require if other is :tried(other_home, _) { not other_home.id.has('/') }
  claim if Origin.tried(home, plate).work_name(id) == other.work_name(other_id) {
    other_id == id
      and other is :tried(other_home, other_plate)
      and other_home.id == home.id
      and other_plate.number == plate.number
  }
}
