import random
import ./plain

type Time = u32 where it <= unreached

fn arrival(a: u32, b: u32, c: u32, crossing: u32) -> u32 { arrivals([a], [b], [c], [crossing])[0] }

fn expect_exact(a: u32, b: u32, c: u32, crossing: u32) {
  expect arrival(a, b, c, crossing) == plain.arrival([Int(a), Int(b), Int(c)], crossing)
}

test "a wave along an axis, a face's diagonal and the cell's diagonal" {
  expect arrival(50, unreached, unreached, 1000) == 1050
  expect arrival(50, unreached, 50, 1000) == 50 + 708
  expect arrival(50, 50, 50, 1000) == 50 + 578
}

test "an exact root isn't rounded up" {
  expect arrival(0, 200_000, unreached, 1_000_000) == 800_000  // 8² + 6² = 10²
  expect arrival(0, 300_000, 400_000, 700_000) == 600_000      // 6² + 3² + 2² = 7²
}

test "any times give the plain answer" (a: Time, b: u32, c: u32, crossing: Crossing) {
  expect_exact(a, b, c, crossing)
  expect_exact(b, a, c, crossing)
  expect_exact(c, b, a, crossing)
}

test "every small case gives the plain answer" {
  for crossing in 1..=12 {
    for b in 0..=13 {
      for c in 0..=13 { expect_exact(3, u32(b), u32(c), u32(crossing)) }
    }
  }
}

// The estimate is worst when the crossing is long and all three neighbors matter.
test "close neighbors of a slow cell give the plain answer" (seed: u32) {
  var rng = random.new(seed)
  for _ in 0..200 {
    crossing = max_crossing - rng.below(max_crossing / 4)
    base = rng.below(unreached - max_crossing)
    [a, b, c] = List.filled_by(3, _ => u32(base + rng.below(crossing))) else panic("there are 3")
    expect_exact(a, b, c, u32(crossing))
  }
}
