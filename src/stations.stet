// The list of stations. Each line is NAME X Y Z, in meters from the grid's top corner.
import ./grid { Cell, Shape }
import ./records { Invalid }

pub data Station { name: Text, cell: Cell }

pub fn parse(text: Str, shape: Shape) -> List<Station> {
  var stations = List<Station>(), names = Set<Text>()
  records.each_record(text, fields => {
    [name, x, y, z] = fields else fail Invalid { message: "expected NAME X Y Z" }
    if not names.add(name) { fail Invalid { message: "station {name} is listed twice" } }
    cell = Cell {
      x: cell_along(x, "x", shape.nx, shape.spacing),
      y: cell_along(y, "y", shape.ny, shape.spacing),
      z: cell_along(z, "z", shape.nz, shape.spacing),
    }

    stations.push(Station { name, cell })
  })

  if stations.is_empty() { fail Invalid { message: "there are no stations" } }
  stations
}

fn cell_along(field: Str, axis: Str, count: Int, spacing: Int) -> Size {
  records.whole_number(field, axis, 0, count * spacing - 1) / spacing
}
