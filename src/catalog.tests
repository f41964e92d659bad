import ./events { Arrival }

const row = Shape { nx: 3000, ny: 1, nz: 1, spacing: 2 }
const apart = List.filled_by(6, station => Zeros.at(station))

fn heard_by(name: Str, count: Int) -> Event {
  var event = Event.new(name)
  for station in 0..count { event.add(Arrival { station, time: 0 }) }
  event
}

fn report_of(entries: [Entry], min_stations: MinStations) -> List<Text> {
  Catalog { shape: row, station_zeros: apart, min_stations, entries }.report()
}

test "every event has its own line, however the list is cut into pieces" {
  size = each(0, 1, 1024, 1025, 2049)
  all = List.filled_by(size, i => heard_by("E{i}", i % 7))
  entries = List.filled_by(size, index => Entry {
    event: all[index],
    fit: Fit { misfit: 0, index, total: 0 },
  })

  expected = List.filled_by(size, i => if i % 7 < 5 {
    "E{i} unlocated {i % 7}\n"
  } else {
    "E{i} {2 * i + 1} 1 1 0.00000 0.00000 {i % 7}\n"
  })

  expect report_of(entries, 5)[1..].join("") == expected.join("")
}

test "a well-heard event that the search lost isn't passed off as unlocated" {
  event = heard_by("lost", 4)
  expect report_of([Entry { event, fit: none }], 4) fails Lost {}
}
