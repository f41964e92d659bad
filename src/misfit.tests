import ./plain

test "the misfit is 0 if the starts agree, whenever that is" {
  picks = [Pick { station: 0, time: 0 }, Pick { station: 2, time: 30 }]
  expect Starts.of(picks, station => u32([100, 7, 130][station])).misfit() == 0
  expect Starts.of(picks, station => u32([100, 7, 136][station])).misfit() == 36
}

// Each reading is a station's pick and its travel time.
test "the misfit is the plain one" (readings: List<(u32, u32)>) {
  picks = List.filled_by(readings.size, i => Pick { station: u32(i), time: readings[i].0 })
  expect Starts.of(picks, station => readings[station].1).misfit()
    == plain.misfit(readings.map(((pick, time)) => Int(pick) - time))
}

test "the two plain misfits agree" (first: i32, others: List<i32>) {
  starts = [Int(first)] + others.map(start => Int(start))
  expect plain.misfit_by_mean(starts) == plain.misfit(starts)
}
