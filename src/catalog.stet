// Decides where each event was, and writes the list.
import parallel
import ./events { Event, Seconds }
import ./grid { Cell, Shape }
import ./region { Fit, Region, Tile }

// An event has four unknowns: three coordinates and a time.
pub type MinStations = Int where it >= 4

// Returns none if too few stations heard the event.
pub fn locate(atlas: Region, event: Event, min_stations: MinStations) -> Fit? {
  claim (result is none) == (event.arrivals.size < min_stations)
  claim if result is some(fit) {
    (any tile: Tile { atlas.has(tile) and fit.is_from(tile, event.picks()) }) and every tile: Tile {
      if atlas.has(tile) { fit.is_unbeaten_in(tile, event.picks()) }
    }
  }

  if event.arrivals.size < min_stations { return none }
  atlas.best_fit(event.picks())
}

pub fn report(shape: Shape, atlas: Region, all: [Event], min_stations: MinStations) -> Text {
  lines = parallel.map(all, event => line(shape, event, locate(atlas, event, min_stations)))
  "# event x y z origin rms stations\n" + lines.join("")
}

fn line(shape: Shape, event: Event, location: Fit?) -> Text {
  count = event.arrivals.size
  fit = location else return "{event.name} unlocated {count}\n"
  origin = event.first_time() + (2 * fit.starts.total + count).floor_div(2 * count)
  rms = (F64(fit.misfit).sqrt() / F64(count)).round().to_int() else panic("a misfit isn't negative")
  "{event.name} {center(shape, fit.cell)} {Seconds.units(origin)} {Seconds.units(rms)} {count}\n"
}

// In meters.
pub fn center(shape: Shape, cell: Cell) -> Text {
  [cell.x, cell.y, cell.z].map(at => "{(F64(at) + 0.5) * F64(shape.spacing)}").join(" ")
}
