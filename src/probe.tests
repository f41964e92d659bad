import random
import ./plain
import ./samples { NetworkSize }

// How far apart the stations' starts are. With equal ones, every rounding goes the same way.
table Scatter | ticks: Int {
  equal       | 1
  slight      | 2000
  wild        | 600_000_000
}

// The proof of the search supposes the first of these of the best cell.
test "no cell is ruled out by a limit that it's within, or taken as sure at one that it isn't" (
  seed: u32,
  network: NetworkSize,
  scatter: Scatter,
) {
  var rng = random.new(seed)
  count = network.any_count(edit rng)
  latest = [1, 1_000_000, 600_000_000][rng.below(3)]
  step = [2, 5000, 10_000_000][rng.below(3)]
  delays = List.filled_by(64, i => i * step + rng.below(step))
  bases = List.filled_by(count, _ => rng.below(latest))
  picks = List.filled_by(count, i => {
    Pick { station: u32(i), time: u32(bases[i] + rng.below(scatter.ticks)) }
  })

  var sheet = Sheet.new(Shape { nx: 8, ny: 8, nz: 1, spacing: 1 }, count, 1)
  sheet.load(0, 8, 0, List.filled_by(count, i => Size(i)), (station, _, edit bytes) => {
    for i, delay in delays { bytes.store_le32(4 * i, u32(bases[station] + delay)) }
  })

  // Every cell has this misfit, since it delays all the stations alike.
  least = plain.misfit_by_mean(picks.map(pick => Int(pick.time) - bases[pick.station]))
  probe = Probe.new(sheet, 0, 0, picks, (F64(least) / F64(count)).sqrt())
  expect probe.within_limit(probe.estimate(sheet, picks)) == u64.max_value()
  (lows, highs) = probe.spreads(sheet, picks)
  expect probe.within_limit(lows) == u64.max_value() and probe.surely_within_limit(highs) == 0
  if count == 1 { return }

  // Nor is one ruled out if it's within the limit without some suspect.
  (suspect_count, starts) =
    (1 + rng.below(count), picks.map(pick => Int(pick.time) - bases[pick.station]))
  ends = [
    starts[..suspect_count].find_min_by(start => start),
    starts[..suspect_count].find_max_by(start => start),
  ]
  for i in ends.filter_map(end => end) {
    limit = (F64(plain.misfit_by_mean(starts[..i] + starts[i + 1..])) / F64(count - 1)).sqrt()
    trial = Probe.new(sheet, 0, 0, picks, limit)
    estimates = trial.estimate_without_one(sheet, picks, suspect_count)
    expect trial.within_limit(estimates) == u64.max_value()
  }
}

test "with a clock that's hours off, cells that are a tick apart are still told apart" {
  var sheet = Sheet.new(Shape { nx: 8, ny: 8, nz: 1, spacing: 1 }, 1000, 1)
  sheet.load(0, 8, 0, List.filled_by(1000, i => Size(i)), (station, _, edit bytes) => {
    for i in 0..64 {
      bytes.store_le32(4 * i, u32(if station == 0 { 63 - i } else { 0 }))
    }
  })

  // The limit is between the norms of the eighth cell and the ninth.
  late = each(360_000_000, 1_999_999_999)
  picks = List.filled_by(1000, i => Pick { station: u32(i), time: u32(late * Int(i == 0)) })
  probe = Probe.new(sheet, 0, 0, picks, (F64(late) - 55.5) * 0.999.sqrt())
  expect probe.within_limit(probe.estimate(sheet, picks)) == 0xff
  (lows, highs) = probe.spreads(sheet, picks)
  expect probe.within_limit(lows) == 0xff and probe.surely_within_limit(highs) == 0xff
}
