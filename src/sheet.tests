import random
import ./samples

test "each station gets its own times, whichever others have the same" (seed: u32) {
  var rng = random.new(seed)
  shape = Shape { nx: 1 + rng.below(9), ny: 2, nz: 3, spacing: 1 }

  // Most grids are the same, and the others differ in a cell or two.
  grids = List.filled_by(12, _ => {
    var times = List.filled_by(shape.cell_count(), i => u32(i))
    for _ in 0..rng.below(3) { times[rng.below(times.size)] += 1 }
    times
  })

  var sheet = Sheet.new(shape, grids.size, 1)
  for z in 0..shape.nz {
    stations = List.filled_by(grids.size, i => Size(i)).filter(_ => rng.below(4) > 0)
    sheet.load(0, 2, z, stations, (station, first, edit bytes) => {
      samples.copy_out(grids[station][first..], edit bytes)
    })

    for station in stations {
      for index in 2 * shape.nx * z..2 * shape.nx * (z + 1) {
        starts = sheet.starts([Pick { station: u32(station), time: 0 }], shape.cell_at(index))
        expect -starts.total == grids[station][index]
      }
    }
  }
}
