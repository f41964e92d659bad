import random
import ./plain
import ./samples { NetworkSize }
import ./stencil

// How far a station's times are from a plane.
table Roughness | ticks: Int {
  flat          | 1
  gentle        | 300
  jagged        | 600_000_000
}

// Some blocks in a row along x, and each station's times in each of them.
type Scene { group: Group, times: List<List<[u32; block_size]>>, picks: List<Pick> }

fn any_scene(seed: u32, roughness: Roughness, is_late: Bool, network: NetworkSize = :few) -> Scene {
  var rng = random.new(seed)
  last = [rng.below(3 * side), rng.below(side), rng.below(side)]
  boxes = List.filled_by(last[0] / side + 1, k => {
    Extent { low: [k * side, 0, 0], high: [min(k * side + side - 1, last[0]), last[1], last[2]] }
  })

  station_count = network.any_count(edit rng)
  var scene = Scene { group: Group.new(boxes, station_count), times: [], picks: [] }
  noise = [1, 1000, 100_000][rng.below(3)]
  for station in 0..station_count {
    base = 200_000 + rng.below(if is_late { stencil.unreached / 2 } else { 1_000_000 })
    slopes = List.filled_by(3, _ => rng.below(9000) - 4500)
    scene.times.push(boxes.map(box => {
      var times = [u32(0); block_size]
      for i, edit time in times {
        [x, y, z] = cell_in(box, i)
        var bump = random.new(Int(seed) + station + 9 * (x + 99 * (y + 9 * z)))
        time =
          u32(base + slopes[0] * x + slopes[1] * y + slopes[2] * z + bump.below(roughness.ticks))
      }

      times
    }))

    for k, box in boxes {
      scene.group.set(k, station, Trend.of_block(scene.times[station][k], box))
    }

    scene.picks.push(Pick {
      station: u32(station),
      time: u32(scene.times[station][0][77] + rng.below(noise)),
    })
  }

  scene
}

fn cell_in(box: Extent, i: Int) -> [Int; 3] {
  [min(box.low[0] + i % 8, box.high[0]), min(i / 8 % 8, box.high[1]), min(i / 64, box.high[2])]
}

// The least and the greatest norm of any cell in the box.
fn Scene.norms(self, k: Size, picks: [Pick]) -> [F64; 2] {
  misfits = List.filled_by(block_size, i => {
    plain.misfit_by_mean(picks.map(pick => Int(pick.time) - @times[pick.station][k][i]))
  })

  all = misfits.sorted().map(misfit => (F64(misfit) / F64(picks.size)).sqrt())
  [all[0], all[block_size - 1]]
}

fn is_set(bits: u64, k: Size) -> Bool { (bits >> k) & 1 == 1 }

fn Scene.expect_bounds(self) {
  outlook = @group.outlook(@picks)
  most = @group.at_most(@picks, outlook.spot)
  for k in 0..@group.boxes.size {
    [least, greatest] = @norms(k, @picks)
    expect outlook.least[k] <= least <= most[k]
    expect @group.all_below(@picks, u64(1) << k, greatest) == 0
    if @picks.size > 1 {
      expect is_set(@group.open_without_one(@picks, 1, @norms(k, @picks[1..])[0]), k)
    }
  }
}

test "a box's norms are within its bounds" (seed: u32, roughness: Roughness, is_late: Bool) {
  any_scene(seed, roughness, is_late).expect_bounds()
}

test "the bounds hold for dozens and hundreds of stations" {
  set_time_limit(120s)
  network = each(NetworkSize.dozens, :hundreds)
  any_scene(u32(each(0..3)), each(Roughness.all), each(false, true), network).expect_bounds()
}

// With one cell, all that keeps a bound from the true norm is its room for rounding. And with
// only two kinds of station, the roundings add up instead of canceling.
test "the bounds leave enough room for rounding alone" (seed: u32, network: NetworkSize) {
  var rng = random.new(seed)
  count = network.any_count(edit rng)
  kinds = List.filled_by(2, _ => {
    (rng.below(1 << rng.below(25)), rng.below(stencil.unreached >> rng.below(20)))
  })

  var group = Group.new([Extent { low: [0; 3], high: [0; 3] }], count)
  var picks = List<Pick>(), starts = List<Int>()
  of_first_kind = rng.below(count)
  for station in 0..count {
    (travel_time, time) = kinds[Int(station >= of_first_kind)]
    group.set(0, station, Trend { middle: F32(travel_time), slopes: [0.0; 3], stray: 0.0 })
    picks.push(Pick { station: u32(station), time: u32(time) })
    starts.push(time - travel_time)
  }

  norm = (F64(plain.misfit_by_mean(starts)) / F64(count)).sqrt()
  outlook = group.outlook(picks)
  expect outlook.least[0] <= norm <= group.at_most(picks, outlook.spot)[0]
  if count > 1 {
    without_first = (F64(plain.misfit_by_mean(starts[1..])) / F64(count - 1)).sqrt()
    expect is_set(group.open_without_one(picks, 1, without_first), 0)
  }
}

test "every time is within the stray of a joined trend" (
  seed: u32,
  roughness: Roughness,
  is_late: Bool,
) {
  scene = any_scene(seed, roughness, is_late)
  outline = scene.group.outline()
  for station, joined in scene.group.joined() {
    for k, box in scene.group.boxes {
      for i, time in scene.times[station][k] {
        var rest = F64(time) - F64(joined.middle)
        for axis, at in cell_in(box, i) {
          rest -= F64(joined.slopes[axis]) * (F64(at) - outline.center(axis))
        }

        expect rest.abs() <= F64(joined.stray)
      }
    }
  }
}

test "the bounds are close where the times are a plane" {
  box = Extent { low: [0; 3], high: [7; 3] }
  var group = Group.new([box], 2), rising = [u32(0); block_size]
  for i, edit time in rising { time = u32(1000 * (i % 8)) }
  group.set(0, 0, Trend.of_block([0; block_size], box))
  group.set(0, 1, Trend.of_block(rising, box))

  // The best cells have starts that are 2000 apart.
  picks = [Pick { station: 0, time: 0 }, Pick { station: 1, time: 9000 }]
  outlook = group.outlook(picks)
  expect outlook.least[0].is_near(1414.2, 1.0)
    and group.at_most(picks, outlook.spot)[0].is_near(1414.2, 1.0)

  // The worst have starts that are 9000 apart.
  expect [6363.0, 6365.0].map(limit => group.all_below(picks, 1, limit)) == [0, 1]
}

test "the bounds are still close with a clock that's hours off" {
  box = Extent { low: [0; 3], high: [7; 3] }
  var group = Group.new([box], 1000), rising = [u32(0); block_size]
  for i, edit time in rising { time = u32(10 * (i % 8)) }
  for station in 0..1000 {
    group.set(0, station, Trend.of_block(if station == 0 { rising } else { [0; block_size] }, box))
  }

  // The best cells take 70 ticks off the late start, and the worst take none.
  late = each(360_000_000, stencil.unreached - 1)
  picks = List.filled_by(1000, i => Pick { station: u32(i), time: u32(late * Int(i == 0)) })
  (best, worst) = (F64(late - 70) * 0.999.sqrt(), F64(late) * 0.999.sqrt())
  outlook = group.outlook(picks)
  expect outlook.least[0].is_near(best, 0.1)
    and group.at_most(picks, outlook.spot)[0].is_near(best, 0.1)
  expect [worst - 0.1, worst + 0.1].map(limit => group.all_below(picks, 1, limit)) == [0, 1]

  // Leaving out a good pick helps only a little, and leaving out the late one mends the rest.
  without_one = F64(late - 70) * (998.0 / 999.0).sqrt()
  expect [without_one - 0.1, without_one].map(limit => {
    is_set(group.open_without_one(picks.reversed(), 999, limit), 0)
  }) == [false, true]

  expect is_set(group.open_without_one(picks, 1, 0.0), 0)
}
