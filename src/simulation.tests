test "picks are missed and scattered as much as was asked" {
  var rng = random.new(1)
  stations = List.filled_by(4000, i => "S{i}")
  network = Network { stations, noise: 0.5, heard: 25 }
  lines = network.record(edit rng, Quake { number: 1, index: 0, origin: 700_000 }, _ => 300_000)
  errors = lines.lines().map(line => (line.words().last()?.to_float() else panic("no time")) - 10.0)
  expect 900 < errors.size < 1100
  expect (errors.sum() / F64(errors.size)).abs() < 0.05
  expect (errors.sum(error => error * error) / F64(errors.size)).sqrt().is_near(0.5, 0.05)
}
