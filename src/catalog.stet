// Decides where each event was, and writes the list.
import parallel
import ./appraisal { Appraisal }
import ./events { Event, Seconds }
import ./grid { Cell, Shape }
import ./misfit { Fit }
import ./search { Search }
import ./sites
import ./zeros { Zeros }

// An event has four unknowns: three coordinates and a time.
pub type MinStations = Int where it >= 4

// Returns none if too few stations heard the event.
pub fn search_for(event: Event, station_zeros: [Zeros], min_stations: MinStations) -> Search? {
  claim (result is none) == (sites.count(event.arrivals, station_zeros) < min_stations)
  claim if result is some(search) { search.picks == event.picks() }

  if sites.count(event.arrivals, station_zeros) < min_stations { return none }
  Search { picks: event.picks() }
}

// Returns the list in pieces. With appraisals, it has more columns.
pub fn report(
  shape: Shape,
  station_zeros: [Zeros],
  all: [Event],
  fits: [Fit?],
  min_stations: MinStations,
  appraisals: List<Appraisal?>?,
) -> List<Text> {
  require fits.size == all.size

  // After the heading, it has each event's line, in order.
  claim result.size == 1 + all.size.ceil_div(lines_per_piece)
  claim every i in 1..result.size {
    result[i] == piece(shape, station_zeros, all, fits, min_stations, appraisals, i - 1)
  }

  pieces = parallel.filled_by(
    all.size.ceil_div(lines_per_piece),
    i => piece(shape, station_zeros, all, fits, min_stations, appraisals, i),
  )
  more = if appraisals is none { "" } else { " cells x0 y0 z0 x1 y1 z1 flags aside" }
  ["# event x y z origin rms stations{more}\n"] + pieces
}

const lines_per_piece = 1024

fn piece(
  shape: Shape,
  station_zeros: [Zeros],
  all: [Event],
  fits: [Fit?],
  min_stations: MinStations,
  appraisals: List<Appraisal?>?,
  number: Size,
) -> Text {
  require fits.size == all.size
  claim result
    == range_list(number * lines_per_piece, min((number + 1) * lines_per_piece, all.size)).flat_map(
      i => line(
        shape,
        station_zeros,
        all[i],
        fits[i],
        min_stations,
        appraisal_at(appraisals, i),
      ).bytes
    )

  var lines = ""
  for i in number * lines_per_piece..min((number + 1) * lines_per_piece, all.size) {
    lines.add(
      line(shape, station_zeros, all[i], fits[i], min_stations, appraisal_at(appraisals, i))
    )
  }

  lines
}

fn appraisal_at(appraisals: List<Appraisal?>?, event: Size) -> Appraisal? {
  (try appraisals)[event]
}

fn line(
  shape: Shape,
  station_zeros: [Zeros],
  event: Event,
  location: Fit?,
  min_stations: MinStations,
  appraised: Appraisal?,
) -> Text {
  // An event is listed as unlocated exactly when too few stations heard it, with those in one cell
  // counted once. Any other is listed at its fit.
  spec count = sites.count(event.arrivals, station_zeros)
  claim (result == "{event.name} unlocated {count}\n") == (count < min_stations)
  claim count < min_stations
    or (location is some(fit) and result == located_line(shape, event, fit, count, appraised))

  heard = sites.count(event.arrivals, station_zeros)
  if heard < min_stations { return "{event.name} unlocated {heard}\n" }
  best = location else panic("the search's bounds ruled out every cell")
  located_line(shape, event, best, heard, appraised)
}

// The fit is to every arrival that's kept, even if fewer stations count as having heard the event.
fn located_line(shape: Shape, event: Event, fit: Fit, heard: Size, appraised: Appraisal?) -> Text {
  count = event.arrivals.size
  origin = event.first_time() + (2 * fit.total + count).floor_div(2 * count)
  rms = (F64(fit.misfit).sqrt() / F64(count)).round().to_int() else panic("a misfit isn't negative")
  more = if appraised is some(each) { " {appraisal_fields(shape, each)}" } else { "" }
  "{event.name} {center(shape, shape.cell_at(fit.index))} {Seconds.units(origin)} {Seconds.units(rms)} {heard}{more}\n"
}

fn appraisal_fields(shape: Shape, appraised: Appraisal) -> Text {
  Appraisal { region, is_poor, aside } = appraised
  low = region.box.low.map(at => "{at * shape.spacing}")
  high = region.box.high.map(at => "{(at + 1) * shape.spacing}")
  marks = flags(region.is_on_edge(shape), is_poor)
  names = aside.map(name => " {name}").join("")
  "{region.cell_count} {low.join(" ")} {high.join(" ")} {marks}{names}"
}

table flags(is_on_edge: Bool, is_poor: Bool) -> Str {
  true  | true  => "edge,poor"
  true  | false => "edge"
  false | true  => "poor"
  false | false => "-"
}

// In meters.
pub fn center(shape: Shape, cell: Cell) -> Text {
  [cell.x, cell.y, cell.z].map(at => "{(F64(at) + 0.5) * F64(shape.spacing)}").join(" ")
}
