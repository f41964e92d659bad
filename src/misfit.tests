import ./plain

// A station's pick, and its travel times from two cells.
type Reading { pick: u32, first: u32, second: u32 }
type Readings = List<Reading> where it.size > 0

fn picks_of(readings: Readings) -> List<Pick> {
  List.filled_by(readings.size, station => Pick { station, time: readings[station].pick })
}

fn exactly(times: [u32]) -> List<Span> { times.map(time => Span { earliest: time, latest: time }) }

test "the misfit is 0 if the starts agree, whenever that is" {
  picks = [Pick { station: 0, time: 0 }, Pick { station: 2, time: 30 }]
  expect at_middle(picks, exactly([100, 7, 130])) == 0
  expect at_middle(picks, exactly([100, 7, 136])) == 36
}

test "the misfit is the plain one" (readings: Readings) {
  expect at_middle(picks_of(readings), exactly(readings.map(reading => reading.first)))
    == plain.misfit(readings.map(reading => Int(reading.pick) - reading.first))
}

test "the bound is never above the misfit of a cell within the spans" (readings: Readings) {
  spans =
    readings.map(r => Span { earliest: min(r.first, r.second), latest: max(r.first, r.second) })
  bound = lower_bound(picks_of(readings), spans)
  expect bound <= plain.misfit(readings.map(r => Int(r.pick) - r.first))
  expect bound <= plain.misfit(readings.map(r => Int(r.pick) - (Int(r.first) + r.second) / 2))
}

test "the bound for one cell is its misfit" (readings: Readings) {
  spans = readings.map(r => Span { earliest: r.first, latest: r.first })
  expect lower_bound(picks_of(readings), spans)
    == plain.misfit(readings.map(r => Int(r.pick) - r.first))
}
