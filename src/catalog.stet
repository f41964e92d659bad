// Decides where each event was, and writes the list.
import parallel
import ./events { Event, Seconds }
import ./grid { Cell, Shape }
import ./closeup { Fit }
import ./misfit { Pick }

// An event has four unknowns: three coordinates and a time.
pub type MinStations = Int where it >= 4

// Returns no picks if too few stations heard the event.
pub fn picks_to_fit(event: Event, min_stations: MinStations) -> List<Pick> {
  claim result.is_empty() == (event.arrivals.size < min_stations)
  claim result.is_empty() or result == event.picks()

  if event.arrivals.size < min_stations { [] } else { event.picks() }
}

// Returns the list in pieces.
pub fn report(shape: Shape, all: [Event], fits: [Fit?]) -> List<Text> {
  pieces = parallel.filled_by(all.size.ceil_div(lines_per_piece), piece => {
    var lines = ""
    for i in piece * lines_per_piece..min((piece + 1) * lines_per_piece, all.size) {
      lines.add(line(shape, all[i], fits[i]))
    }

    lines
  })

  ["# event x y z origin rms stations\n"] + pieces
}

const lines_per_piece = 1024

fn line(shape: Shape, event: Event, location: Fit?) -> Text {
  count = event.arrivals.size
  fit = location else return "{event.name} unlocated {count}\n"
  origin = event.first_time() + (2 * fit.total + count).floor_div(2 * count)
  rms = (F64(fit.misfit).sqrt() / F64(count)).round().to_int() else panic("a misfit isn't negative")
  "{event.name} {center(shape, shape.cell_at(fit.index))} {Seconds.units(origin)} {Seconds.units(rms)} {count}\n"
}

// In meters.
pub fn center(shape: Shape, cell: Cell) -> Text {
  [cell.x, cell.y, cell.z].map(at => "{(F64(at) + 0.5) * F64(shape.spacing)}").join(" ")
}
