// The rule that gives a cell a time from its neighbors' times.
//
// Let a, b and c be the earlier neighbor's time along each axis, and f the time that a wave takes
// to cross the cell. The cell's time is the least whole number t for which
//
//     (t - a)² + (t - b)² + (t - c)² >= f²
//
// where a neighbor that's later than t counts as 0. That's the first-order upwind form of the
// eikonal equation. Since it's solved exactly, an earlier neighbor never gives a later time, and so
// repeated updates end at the same grid in whatever order they're made.
part proofs/stencil

// Times are counted in ticks of 10 microseconds.
pub const ticks_per_second = 100_000

// The time of a cell that no wave has reached. It leaves room to add a crossing time below 2^31.
pub const unreached = 2_000_000_000

// Up to this crossing time, the estimate below is within half a tick.
pub const max_crossing = 1_000_000

pub type Crossing = u32 where 1 <= it <= max_crossing

// The rule above.
spec fn is_arrival(t: Int, a: Int, b: Int, c: Int, f: Int) -> Bool {
  opaque
  leads(t - 1, a, b, c) < f * f <= leads(t, a, b, c)
}

spec fn leads(t: Int, a: Int, b: Int, c: Int) -> Int { lead(t, a) + lead(t, b) + lead(t, c) }

spec fn lead(t: Int, neighbor: Int) -> Int {
  if t > neighbor { (t - neighbor) * (t - neighbor) } else { 0 }
}

// Returns the time that the rule gives each of several cells. At least one of a cell's a, b and c
// has to be at most `unreached`, and its `crossing` has to be a Crossing. It has no branches or
// guards, so that it can run in vector lanes, and returns a meaningless number for other arguments.
//
// Each step is taken for all the cells before the next, so that the processor has other work while
// it waits for a result.
pub inline fn arrivals<n>(a: [u32; n], b: [u32; n], c: [u32; n], crossing: [u32; n]) -> [u32; n] {
  claim every k in 0..n {
    if min(min(a[k], b[k]), c[k]) <= unreached {
      result[k] < 1 << 31
        and if 1 <= crossing[k] <= max_crossing {
          is_arrival(result[k], a[k], b[k], c[k], crossing[k])
        }
    }
  }

  var first = [u32(0); n], second = [u32(0); n], third = [u32(0); n]
  for k in 0..n {
    (first[k], second[k], third[k]) = in_order(a[k], b[k], c[k], crossing[k])
  }

  // Solve the quadratic, and round to the nearest tick.
  var sum = [F32(0); n], discriminant = [F32(0); n], share = [F32(0); n]
  for k in 0..n {
    (sum[k], discriminant[k], share[k]) = quadratic(second[k], third[k], crossing[k])
  }

  var root = [F32(0); n], guess = [u32(0); n]
  for k in 0..n { root[k] = discriminant[k].sqrt() }
  for k in 0..n {
    guess[k] =
      u32.wrap((sum[k] + root[k]).mul_add(share[k], 0.5).to_int_clamped(0, 2 * max_crossing))
  }

  // The answer is the guess or the next tick.
  var excess = [u32(0); n], times = [u32(0); n]
  for k in 0..n {
    excess[k] = excess_at(guess[k], second[k], third[k], crossing[k])
  }

  for k in 0..n { times[k] = first[k] +% guess[k] +% (excess[k] >> 31) }
  prove every k in 0..n {
    if min(min(a[k], b[k]), c[k]) <= unreached {
      times[k] < 1 << 31
        and if 1 <= crossing[k] <= max_crossing {
          is_arrival(times[k], a[k], b[k], c[k], crossing[k])
        }
    }
  } by {
    adds_up(a[k], b[k], c[k], crossing[k], guess[k], excess[k] >> 31)
  }

  times
}

// The second and third neighbors count from the first. One that's a whole crossing behind it can't
// matter.
inline fn in_order(a: u32, b: u32, c: u32, crossing: u32) -> (u32, u32, u32) {
  (low, high) = (min(a, b), max(a, b))
  first = min(low, c)
  (first, min(max(low, min(high, c)) -% first, crossing), min(max(high, c) -% first, crossing))
}

const one_third: F32 = 0.33333334

// Returns the sum, discriminant and share for which the root is (sum + √discriminant) × share.
inline fn quadratic(second: u32, third: u32, crossing: u32) -> (F32, F32, F32) {
  claim is_close(guessed(result.0, result.1, result.2), second, third, crossing)

  // `spare` is what's left of f² when the wave gets to the third neighbor's time.
  (p, q, f) = (to_float(second), to_float(third), to_float(crossing))
  spare = (p - q).mul_add(q - p, (-q).mul_add(q, f * f))
  of_two = (-p).mul_add(p, f * f + f * f)
  proof if are_in_order(second, third, crossing) {
    terms_are_near(second, third, crossing)
    if spare > 0.0 {
      guess_by_three(second, third, crossing, of_two, spare)
    } else {
      guess_by_two(second, third, crossing, of_two, spare)
    }
  }

  discriminant = if spare > 0.0 { of_two + spare } else { of_two }
  sum = if spare > 0.0 { p + q } else { p }
  (sum, discriminant, if spare > 0.0 { one_third } else { 0.5 })
}

// Returns the sum of the squares less f², whose top bit is set if the guess is too early. The
// squares wrap, but they differ from f² by only a few times f, so the difference is exact.
inline fn excess_at(guess: u32, second: u32, third: u32, crossing: u32) -> u32 {
  claim if guess <= 2 * max_crossing and is_close(guess, second, third, crossing) {
    settles(guess + (result >> 31), second, third, crossing)
  } by {
    if are_in_order(second, third, crossing) {
      excess_decides(guess, second, third, crossing)
      squares_wrap(guess, second, third, crossing)
    }
  }

  past_second = guess -% second
  past_third = max(guess, third) -% third
  (guess -% crossing) *% (guess +% crossing)
    +% past_second *% past_second
    +% past_third *% past_third
}

// Vectors convert signed numbers in one instruction, and unsigned ones in several.
inline fn to_float(ticks: u32) -> F32 { F32(i32.wrap(ticks)) }
