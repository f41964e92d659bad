// Decides where each event was, and writes the list.
import parallel
import ./appraisal { Appraisal }
import ./events { Event, Seconds }
import ./grid { Cell, Shape }
import ./misfit { Fit }
import ./search { Search }
import ./sifting { Lost }
import ./sites
import ./zeros { Zeros }

// An event has four unknowns: three coordinates and a time.
pub type MinStations = Int where it >= 4

// Returns none if too few stations heard the event.
pub fn search_for(event: Event, station_zeros: [Zeros], min_stations: MinStations) -> Search? {
  claim (result is none) == (sites.count(event.arrivals, station_zeros) < min_stations)
  claim if result is some(search) { search.picks == event.picks() }

  if sites.count(event.arrivals, station_zeros) < min_stations { return none }
  Search { picks: event.picks() }
}

// All that's known of one event. The event has just the arrivals that it keeps, and the fit is to
// those. The appraisal is in a box, so that a run without a pick error takes no room for it.
pub data Entry { event: read Event, fit: Fit?, appraisal: Box<Appraisal>? = none }

// The entries have the same events and fits, whatever their appraisals are.
pub spec fn have_same_fits(entries: [Entry], others: [Entry]) -> Bool {
  entries.size == others.size and every i, entry in entries {
    identical(entry.event, others[i].event) and entry.fit == others[i].fit
  }
}

// Every event's entry, in order. If it `is_appraised`, its list has more columns.
pub data Catalog {
  shape: Shape,
  station_zeros: [Zeros],
  min_stations: MinStations,
  entries: List<Entry>,
  is_appraised: Bool = false,
}

// Returns the list in pieces.
pub fn Catalog.report(self) -> List<Text> {
  // After the heading, it has each event's line, in order.
  claim if succeeds {
    result.size == 1 + @entries.size.ceil_div(lines_per_piece)
      and every i in 1..result.size { result[i] == @piece(i - 1) }
  }

  if parallel.find_where(@entries, entry => @has_lost(entry)) is not none { fail Lost {} }

  // This isn't `cores.map`, which could fail, since that would make every loop in the program poll.
  pieces = parallel.filled_by(@entries.size.ceil_div(lines_per_piece), i => @piece(i))
  more = if @is_appraised { " cells x0 y0 z0 x1 y1 z1 flags aside" } else { "" }
  ["# event x y z origin rms stations{more}\n"] + pieces
}

// Enough stations heard the event, but its search found no cell.
fn Catalog.has_lost(self, entry: Entry) -> Bool {
  entry.fit is none and sites.count(entry.event.arrivals, @station_zeros) >= @min_stations
}

const lines_per_piece = 1024

fn Catalog.piece(self, number: Size) -> Text {
  proved require every entry in @entries { not @has_lost(entry) }

  spec indexes =
    range_list(number * lines_per_piece, min((number + 1) * lines_per_piece, @entries.size))
  claim result == indexes.flat_map(i => @line(@entries[i]).bytes)

  var lines = ""
  for i in number * lines_per_piece..min((number + 1) * lines_per_piece, @entries.size) {
    lines.add(@line(@entries[i]))
  }

  lines
}

fn Catalog.line(self, entry: Entry) -> Text {
  proved require not @has_lost(entry)

  // An event is listed as unlocated exactly when too few stations heard it, with those in one cell
  // counted once. Any other is listed at its fit.
  spec count = sites.count(entry.event.arrivals, @station_zeros)
  claim (result == "{entry.event.name} unlocated {count}\n") == (count < @min_stations)
  claim count < @min_stations
    or (entry.fit is some(fit) and result == located_line(@shape, entry, fit, count))

  heard = sites.count(entry.event.arrivals, @station_zeros)
  if heard >= @min_stations and entry.fit is some(best) {
    located_line(@shape, entry, best, heard)
  } else {
    "{entry.event.name} unlocated {heard}\n"
  }
}

// The fit is to every arrival that's kept, even if fewer stations count as having heard the event.
fn located_line(shape: Shape, entry: Entry, fit: Fit, heard: Size) -> Text {
  event = entry.event
  count = event.arrivals.size
  origin = event.first_time() + (2 * fit.total + count).floor_div(2 * count)
  rms = (F64(fit.misfit).sqrt() / F64(count)).round().to_int() else panic("a misfit isn't negative")
  more = if entry.appraisal is some(appraised) {
    " {appraisal_fields(shape, appraised)}"
  } else {
    ""
  }

  "{event.name} {center(shape, shape.cell_at(fit.index))} {Seconds.units(origin)} {Seconds.units(rms)} {heard}{more}\n"
}

fn appraisal_fields(shape: Shape, appraised: Appraisal) -> Text {
  Appraisal { region, is_poor, aside } = appraised
  ([x0, y0, z0], [x1, y1, z1], step) = (region.box.low, region.box.high, shape.spacing)
  low = "{x0 * step} {y0 * step} {z0 * step}"
  high = "{(x1 + 1) * step} {(y1 + 1) * step} {(z1 + 1) * step}"
  marks = flags(region.is_on_edge(shape), is_poor)
  names = aside.map(name => " {name}").join("")
  "{region.cell_count} {low} {high} {marks}{names}"
}

table flags(is_on_edge: Bool, is_poor: Bool) -> Str {
  true  | true  => "edge,poor"
  true  | false => "edge"
  false | true  => "poor"
  false | false => "-"
}

// In meters.
pub fn center(shape: Shape, cell: Cell) -> Text {
  "{middle(shape, cell.x)} {middle(shape, cell.y)} {middle(shape, cell.z)}"
}

fn middle(shape: Shape, at: Size) -> F64 { (F64(at) + 0.5) * F64(shape.spacing) }
