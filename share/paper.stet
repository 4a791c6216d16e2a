// Positions on the square are whole numbers of steps from its top left corner, so that the page and
// the server get exactly the same score.
import json { Json }

// This many steps divide evenly into the grids that folders use, such as thirds and 32nds.
pub const side = 60_000

pub type Coordinate = Int where 0 <= it <= side, "Every tip has to be on the square."
pub data Point { x: Coordinate, y: Coordinate }
pub Point is Json

pub fn gap_squared(a: Point, b: Point) -> Int {
  (a.x - b.x) * (a.x - b.x) + (a.y - b.y) * (a.y - b.y)
}

// The side of a real sheet.
pub type Centimeters = Decimal(1)
pub type SheetSize = Centimeters where 1 <= it <= 500, "A sheet's side is from 1 to 500 cm."
