// What a folder needs to mark a plate out on the chosen sheet.
import fields
import extra/data_table
import ../../share/figure { Figure, max_sticks }
import ../../src/standings { ShownPlate }
import ./figure_drawing { TipName }
import ./sheet
import ./square

// The measurements are in sides of the sheet.
data Flap { place: Int, name: Text, across: F64, down: F64, length: F64 }
Flap is fields.Fields

fn flaps_of(figure: Figure, plate: ShownPlate) -> List<Flap> {
  tips = figure.tips()
  List.filled_by(tips.size, place => {
    spot = square.spot(plate.positions[place])
    stick = figure.sticks[tips[place]]
    length = plate.score.value() * F64(stick.length)
    Flap { place, name: stick.name, across: spot.x / 100.0, down: spot.y / 100.0, length }
  })
}

pub view FlapTable(figure: Figure, plate: ShownPlate) {
  live columns = [
    data_table.column("name", "Flap"),
    data_table.column("across", "Across"),
    data_table.column("down", "Down"),
    data_table.column("length", "Length"),
  ]
  var query = data_table.Query { page_size: max_sticks }
  live table = data_table.table(
    flaps_of(figure, plate),
    it => "{it.place}",
    @columns,
    @query,
    on.query: @query = value,
  )

  <data_table.Table table={@table} label="Flaps">
    view cell(flap, field) {
      match field {
        "name" => <TipName figure={figure} place={flap.place}/>
        "across" => "{sheet.measure(flap.across)}"
        "down" => "{sheet.measure(flap.down)}"
        else => "{sheet.measure(flap.length)}"
      }
    }
  </data_table.Table>
}
