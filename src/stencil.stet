// The rule that gives a cell a time from its neighbors' times.
//
// Let a, b and c be the earlier neighbor's time along each axis, and f the time that a wave takes
// to cross the cell. The cell's time is the least whole number t for which
//
//     (t - a)² + (t - b)² + (t - c)² >= f²
//
// where a neighbor that's later than t counts as 0. That's the first-order upwind form of the
// eikonal equation. Since it's solved exactly, an earlier neighbor never gives a later time, and so
// repeated updates end at the same grid in whatever order they're made.

// Times are counted in ticks of 10 microseconds.
pub const ticks_per_second = 100_000

// The time of a cell that no wave has reached. It leaves room to add a crossing time below 2^31.
pub const unreached = 2_000_000_000

// Up to this crossing time, the estimate below is within half a tick.
pub const max_crossing = 1_000_000

pub type Crossing = u32 where 1 <= it <= max_crossing

// Returns the time that the rule gives each of several cells. At least one of a cell's a, b and c
// has to be at most `unreached`, and its `crossing` has to be a Crossing. It has no branches or
// guards, so that it can run in vector lanes, and returns a meaningless number for other arguments.
//
// Each step is taken for all the cells before the next, so that the processor has other work while
// it waits for a result.
pub inline fn arrivals<n>(a: [u32; n], b: [u32; n], c: [u32; n], crossing: [u32; n]) -> [u32; n] {
  claim every k in 0..n {
    if a[k] <= unreached { result[k] < 1 << 31 }
  }

  // The second and third neighbors count from the first. One that's a whole crossing behind it
  // can't matter.
  var first = [u32(0); n], second = [u32(0); n], third = [u32(0); n]
  for k in 0..n {
    (low, high) = (min(a[k], b[k]), max(a[k], b[k]))
    first[k] = min(low, c[k])
    second[k] = min(max(low, min(high, c[k])) -% first[k], crossing[k])
    third[k] = min(max(high, c[k]) -% first[k], crossing[k])
  }

  // Solve the quadratic, and round to the nearest tick. `spare` is what's left of f² when the wave
  // gets to the third neighbor's time.
  var sum = [F32(0); n], discriminant = [F32(0); n], share = [F32(0); n]
  for k in 0..n {
    (p, q, f) = (to_float(second[k]), to_float(third[k]), to_float(crossing[k]))
    spare = (p - q).mul_add(q - p, (-q).mul_add(q, f * f))
    of_two = (-p).mul_add(p, f * f + f * f)
    discriminant[k] = if spare > 0.0 { of_two + spare } else { of_two }
    sum[k] = if spare > 0.0 { p + q } else { p }
    share[k] = if spare > 0.0 { F32(1.0 / 3.0) } else { 0.5 }
  }

  var root = [F32(0); n], guess = [u32(0); n]
  for k in 0..n { root[k] = discriminant[k].sqrt() }
  for k in 0..n {
    guess[k] =
      u32.wrap((sum[k] + root[k]).mul_add(share[k], 0.5).to_int_clamped(0, 2 * max_crossing))
  }

  // The answer is the guess or the next tick, and neither is before the second neighbor. The
  // squares wrap, but they differ from f² by only a few times f, so the difference is exact.
  var excess = [u32(0); n], times = [u32(0); n]
  for k in 0..n {
    past_second = guess[k] -% second[k]
    past_third = max(guess[k], third[k]) -% third[k]
    excess[k] = (guess[k] -% crossing[k]) *% (guess[k] +% crossing[k])
      +% past_second *% past_second
      +% past_third *% past_third
  }

  for k in 0..n { times[k] = first[k] +% guess[k] +% (excess[k] >> 31) }
  times
}

// Vectors convert signed numbers in one instruction, and unsigned ones in several.
inline fn to_float(ticks: u32) -> F32 { F32(i32.wrap(ticks)) }
