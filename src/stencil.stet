// The rule that gives a cell a time from its neighbors' times.
//
// Let a, b and c be the earlier neighbor's time along each axis, and f the time that a wave takes
// to cross the cell. The cell's time is the least whole number t for which
//
//     (t - a)² + (t - b)² + (t - c)² >= f²
//
// where a neighbor that's later than t counts as 0. That's the first-order upwind form of the
// eikonal equation. Since it's solved exactly, an earlier neighbor never gives a later time, and so
// repeated updates end at the same grid in whatever order they're made.

// Times are counted in ticks of 10 microseconds.
pub const ticks_per_second = 100_000

// The time of a cell that no wave has reached. It leaves room to add a crossing time below 2^31.
pub const unreached = 2_000_000_000

// Up to this crossing time, the estimate below is within half a tick.
pub const max_crossing = 1_000_000

pub type Crossing = u32 where 1 <= it <= max_crossing

// Returns the time that the rule gives. At least one of a, b and c has to be at most `unreached`,
// and `crossing` has to be a Crossing. It has no branches or guards, so that it can run in vector
// lanes, and returns a meaningless number for other arguments.
pub inline fn arrival(a: u32, b: u32, c: u32, crossing: u32) -> u32 {
  low = min(a, b)
  high = max(a, b)
  first = min(low, c)

  // These count from the first neighbor. One that's a whole crossing behind it can't matter.
  second = min(max(low, min(high, c)) -% first, crossing)
  third = min(max(high, c) -% first, crossing)

  // The answer is the estimate or the next tick. The squares wrap, but they differ from f² by only
  // a few times f, so the difference is exact.
  guess = estimate(to_float(second), to_float(third), to_float(crossing))
  past_second = max(guess, second) -% second
  past_third = max(guess, third) -% third
  squares = guess *% guess +% past_second *% past_second +% past_third *% past_third
  is_short = i32.wrap(squares -% crossing *% crossing) < 0
  first +% guess +% (if is_short { 1 } else { 0 })
}

// Solves the quadratic for neighbors at 0, second and third, and rounds to the nearest tick.
inline fn estimate(second: F32, third: F32, crossing: F32) -> u32 {
  full = crossing * crossing
  at_third = third * third + (third - second) * (third - second)
  uses_third = at_third < full
  discriminant = full + full - second * second + (if uses_third { full - at_third } else { 0.0 })
  sum = second + (if uses_third { third } else { 0.0 }) + discriminant.sqrt()
  share = if uses_third { F32(1.0 / 3.0) } else { 0.5 }
  u32.wrap(sum.mul_add(share, 0.5).to_int_clamped(0, 2 * max_crossing))
}

// Vectors convert signed numbers in one instruction, and unsigned ones in several.
inline fn to_float(ticks: u32) -> F32 { F32(i32.wrap(ticks)) }
