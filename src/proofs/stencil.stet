// Why the stencil is exact. The neighbors' times are 0, p and q, and the crossing time is f.
//
// The first lemmas bound each rounding, the next ones turn those bounds into facts about whole
// numbers, and the last show that the guess is then the answer or the tick before it.
part of stencil

spec fn are_in_order(p: Int, q: Int, f: Int) -> Bool { 0 <= p <= q <= f and 1 <= f <= max_crossing }
spec fn exact_spare(p: Int, q: Int, f: Int) -> Int { f * f - q * q - (q - p) * (q - p) }
spec fn exact_of_two(p: Int, f: Int) -> Int { 2 * f * f - p * p }

// The answer is this guess or the next tick.
spec fn is_close(guess: Int, p: Int, q: Int, f: Int) -> Bool {
  opaque
  if are_in_order(p, q, f) {
    leads(guess - 1, 0, p, q) < f * f <= leads(guess + 1, 0, p, q)
      and (guess >= p or (guess == f - 1 and f > 1))
  }
}

spec fn settles(time: Int, p: Int, q: Int, f: Int) -> Bool {
  opaque
  if are_in_order(p, q, f) { is_arrival(time, 0, p, q, f) }
}

// The prover takes any conversion to be rounded, so the build tries every number.
type ExactFloats { count: Size } where every n in 0..count { F64(F32(n)) == F64(n) }

const exact_floats = ExactFloats { count: max_crossing + 1 }

proof fn converts_exactly(floats: ExactFloats, n: Int) {
  require 0 <= n < floats.count
  claim F64(F32(n)) == F64(n)
}

// x is n, to within this share of f².
spec fn is_near(x: F32, n: Int, share: F64, square: Int) -> Bool {
  1 <= square <= 1_000_000_000_000
    and -square <= n <= 3 * square
    and (F64(x) - F64(n)).abs() <= share * F64(square)
}

spec fn wide_spare(p: F64, q: F64, f: F64) -> F64 { f * f - q * q - (q - p) * (q - p) }
spec fn wide_of_two(p: F64, f: F64) -> F64 { 2.0 * f * f - p * p }

proof fn terms_round(p: F32, q: F32, f: F32) {
  require 0.0 <= p <= q <= f, 1.0 <= f <= 1_000_000.0

  spec (x, y, z) = (F64(p), F64(q), F64(f))
  claim (F64((p - q).mul_add(q - p, (-q).mul_add(q, f * f))) - wide_spare(x, y, z)).abs()
    <= 0.54e-6 * (z * z)
  claim (F64((-p).mul_add(p, f * f + f * f)) - wide_of_two(x, z)).abs() <= 0.43e-6 * (z * z)
}

proof fn wide_terms_round(p: Int, q: Int, f: Int) {
  require are_in_order(p, q, f)

  spec (x, y, z) = (F64(p), F64(q), F64(f))
  claim (wide_spare(x, y, z) - F64(exact_spare(p, q, f))).abs() <= 1e-9 * F64(f * f)
  claim (wide_of_two(x, z) - F64(exact_of_two(p, f))).abs() <= 1e-9 * F64(f * f)
  claim 0.0 <= z * z <= 1.001 * F64(f * f)

  prove p * p <= f * f and q * q <= f * f and p * q <= f * f
}

proof fn errors_add(x: F32, wide: F64, wide_square: F64, n: Int, square: Int) {
  require 1 <= square <= 1_000_000_000_000, -square <= n <= 3 * square
  require (wide - F64(n)).abs() <= 1e-9 * F64(square), 0.0 <= wide_square <= 1.001 * F64(square)
  claim if (F64(x) - wide).abs() <= 0.54e-6 * wide_square { is_near(x, n, 0.55e-6, square) }
  claim if (F64(x) - wide).abs() <= 0.43e-6 * wide_square { is_near(x, n, 0.44e-6, square) }
}

proof fn terms_are_near(p: Int, q: Int, f: Int) {
  require are_in_order(p, q, f)

  spec (x, y, z) = (F32(p), F32(q), F32(f))
  claim is_near(
    (x - y).mul_add(y - x, (-y).mul_add(y, z * z)),
    exact_spare(p, q, f),
    0.55e-6,
    f * f,
  )
  claim is_near((-x).mul_add(x, z * z + z * z), exact_of_two(p, f), 0.44e-6, f * f)

  converts_exactly(exact_floats, p)
  converts_exactly(exact_floats, q)
  converts_exactly(exact_floats, f)  // So only the arithmetic rounds.
  terms_round(x, y, z)
  wide_terms_round(p, q, f)
  errors_add(
    (x - y).mul_add(y - x, (-y).mul_add(y, z * z)),
    wide_spare(F64(p), F64(q), F64(f)),
    F64(f) * F64(f),
    exact_spare(p, q, f),
    f * f,
  )
  errors_add(
    (-x).mul_add(x, z * z + z * z),
    wide_of_two(F64(p), F64(f)),
    F64(f) * F64(f),
    exact_of_two(p, f),
    f * f,
  )
}

proof fn sum_is_near(x: F32, y: F32, m: Int, n: Int, square: Int) {
  require is_near(x, m, 0.44e-6, square), square <= m <= 2 * square
  require is_near(y, n, 0.55e-6, square), n <= square, y > 0.0
  claim is_near(x + y, m + n, 1.18e-6, square) and x + y >= 0.5
}

proof fn in_ticks(x: F32, n: Int, share: F64, f: Int) {
  require 1 <= f <= max_crossing, is_near(x, n, share, f * f), 0.0 <= share <= 1.18e-6
  claim F64(400 * n - 476 * f) + 1.0 <= 400.0 * F64(x) <= F64(400 * n + 476 * f) - 1.0
  claim if share <= 0.55e-6 {
    F64(400 * n - 224 * f) + 1.0 <= 400.0 * F64(x) <= F64(400 * n + 224 * f) - 1.0
  }

  claim x <= 3.1e12 and if n >= f * f { x >= 0.5 }

  prove f * f <= max_crossing * f
}

// `steps` is in twentieths of a tick.
proof fn compare_with_root(x: F32, steps: Int, low: Int, high: Int) {
  require 0.5 <= x <= 3.1e12,
    steps.abs() <= 200_000_000,
    low.abs() <= 1 << 52,
    high.abs() <= 1 << 52
  require F64(low) + 1.0 <= 400.0 * F64(x) <= F64(high) - 1.0
  claim if F64(steps) >= 20.0 * F64(x).sqrt() + 0.01 { steps > 12 and steps * steps >= low }
  claim if F64(steps) <= 20.0 * F64(x).sqrt() - 0.01 { steps <= 0 or steps * steps <= high }
}

spec fn guessed(sum: F32, discriminant: F32, share: F32) -> Int {
  (sum + discriminant.sqrt()).mul_add(share, 0.5).to_int_clamped(0, 2 * max_crossing)
}

proof fn sum_rounds(x: F32, y: F32, p: Int, q: Int) {
  require 0 <= p <= q <= max_crossing, F64(x) == F64(p), F64(y) == F64(q)
  claim 0.0 <= x + y <= 2_000_001.0 and (F64(x + y) - F64(p + q)).abs() <= 0.121
}

proof fn share_rounds(sum: F32, root: F32) {
  require 0.0 <= sum <= 2_000_001.0, 0.0 <= root <= 1_800_000.0

  spec (third, half) = ((sum + root).mul_add(one_third, 0.5), (sum + root).mul_add(0.5, 0.5))
  claim 0.0 <= third <= 1_950_000.0 and (3.0 * F64(third) - 1.5 - F64(sum) - F64(root)).abs() <= 0.6
  claim 0.0 <= half <= 1_950_000.0 and (2.0 * F64(half) - 1.0 - F64(sum) - F64(root)).abs() <= 0.47
}

proof fn truncates(x: F32) {
  require 0.0 <= x <= 1_950_000.0
  claim -0.001 <= F64(x) - F64(x.to_int_clamped(0, 2 * max_crossing)) <= 1.001
}

proof fn roundings_add(guess: Int, x: F64, sum: F64, root: F64, exact_sum: Int, exact_root: F64) {
  require 0 <= guess <= 2 * max_crossing, -0.001 <= x - F64(guess) <= 1.001
  require 0.0 <= root <= 1_800_000.0, (root - exact_root).abs() <= 0.11
  require 0 <= exact_sum <= 2 * max_crossing, (sum - F64(exact_sum)).abs() <= 0.121
  claim if (3.0 * x - 1.5 - sum - root).abs() <= 0.6 {
    is_within(3 * guess - exact_sum, 47, exact_root)
  }

  claim if (2.0 * x - 1.0 - sum - root).abs() <= 0.47 and sum == F64(exact_sum) {
    is_within(2 * guess - exact_sum, 32, exact_root)
  }
}

spec fn is_within(middle: Int, steps: Int, root: F64) -> Bool {
  middle.abs() <= 6 * max_crossing
    and 0 <= steps <= 60
    and F64(20 * middle + steps) >= 20.0 * root + 0.01
    and F64(20 * middle - steps) <= 20.0 * root - 0.01
}

proof fn third_rounds(sum: F32, x: F32, exact_sum: Int) {
  require 0.5 <= x <= 3.1e12, 0 <= exact_sum <= 2 * max_crossing
  require 0.0 <= sum <= 2_000_001.0, (F64(sum) - F64(exact_sum)).abs() <= 0.121

  spec guess = guessed(sum, x, one_third)
  claim is_within(3 * guess - exact_sum, 47, F64(x).sqrt())

  third = (sum + x.sqrt()).mul_add(one_third, 0.5)
  share_rounds(sum, x.sqrt())
  truncates(third)
  roundings_add(guess, F64(third), F64(sum), F64(x.sqrt()), exact_sum, F64(x).sqrt())
}

proof fn half_rounds(sum: F32, x: F32, exact_sum: Int) {
  require 0.5 <= x <= 3.1e12, 0 <= exact_sum <= max_crossing, F64(sum) == F64(exact_sum)

  spec guess = guessed(sum, x, 0.5)
  claim is_within(2 * guess - exact_sum, 32, F64(x).sqrt())

  half = (sum + x.sqrt()).mul_add(0.5, 0.5)
  share_rounds(sum, x.sqrt())
  truncates(half)
  roundings_add(guess, F64(half), F64(sum), F64(x.sqrt()), exact_sum, F64(x).sqrt())
}

// The root of n is above `middle - reach`, and isn't above `middle + reach`.
spec fn brackets_root(middle: Int, reach: Int, n: Int) -> Bool {
  (low, high) = (middle - reach, middle + reach)
  high >= 2 and high * high >= n and (low <= 0 or low * low < n)
}

proof fn third_brackets(middle: Int, n: Int, f: Int) {
  require f >= 1, n > f * f - f
  require 20 * middle + 47 > 12, (20 * middle + 47) * (20 * middle + 47) >= 400 * n - 476 * f
  require 20 * middle - 47 <= 0 or (20 * middle - 47) * (20 * middle - 47) <= 400 * n + 476 * f
  claim brackets_root(middle, 3, n)
}

proof fn half_brackets(middle: Int, n: Int, f: Int) {
  require f >= 1, n >= f * f
  require 20 * middle + 32 > 12, (20 * middle + 32) * (20 * middle + 32) >= 400 * n - 224 * f
  require 20 * middle - 32 <= 0 or (20 * middle - 32) * (20 * middle - 32) <= 400 * n + 224 * f
  claim brackets_root(middle, 2, n)
}

// Rounding may give `spare` the wrong sign, but only where both formulas have nearly the same root.
proof fn close_by_three(guess: Int, p: Int, q: Int, f: Int) {
  require are_in_order(p, q, f), exact_spare(p, q, f) > -f
  require brackets_root(3 * guess - p - q, 3, exact_of_two(p, f) + exact_spare(p, q, f))
  claim is_close(guess, p, q, f)

  prove 3 * guess + 3 - p - q >= f
  prove guess + 1 >= q
}

proof fn close_by_two(guess: Int, p: Int, q: Int, f: Int) {
  require are_in_order(p, q, f), 100 * exact_spare(p, q, f) <= 57 * f
  require brackets_root(2 * guess - p, 2, exact_of_two(p, f))
  claim is_close(guess, p, q, f)

  prove 2 * guess + 2 - p >= f

  // The third neighbor doesn't count yet, a tick before the guess.
  prove guess - 1 <= q by { prove 3 * q >= f }
}

proof fn guess_by_three(p: Int, q: Int, f: Int, of_two: F32, spare: F32) {
  require are_in_order(p, q, f), spare > 0.0
  require is_near(spare, exact_spare(p, q, f), 0.55e-6, f * f)
  require is_near(of_two, exact_of_two(p, f), 0.44e-6, f * f)

  spec guess = guessed(F32(p) + F32(q), of_two + spare, one_third)
  claim is_close(guess, p, q, f)

  n = exact_of_two(p, f) + exact_spare(p, q, f)
  middle = 3 * guess - p - q
  in_ticks(spare, exact_spare(p, q, f), 0.55e-6, f)
  prove exact_spare(p, q, f) > -f
  sum_is_near(of_two, spare, exact_of_two(p, f), exact_spare(p, q, f), f * f)
  in_ticks(of_two + spare, n, 1.18e-6, f)
  converts_exactly(exact_floats, p)
  converts_exactly(exact_floats, q)
  sum_rounds(F32(p), F32(q), p, q)
  third_rounds(F32(p) + F32(q), of_two + spare, p + q)
  compare_with_root(of_two + spare, 20 * middle + 47, 400 * n - 476 * f, 400 * n + 476 * f)
  compare_with_root(of_two + spare, 20 * middle - 47, 400 * n - 476 * f, 400 * n + 476 * f)
  third_brackets(middle, n, f)
  close_by_three(guess, p, q, f)
}

proof fn guess_by_two(p: Int, q: Int, f: Int, of_two: F32, spare: F32) {
  require are_in_order(p, q, f), not spare > 0.0
  require is_near(spare, exact_spare(p, q, f), 0.55e-6, f * f)
  require is_near(of_two, exact_of_two(p, f), 0.44e-6, f * f)

  spec guess = guessed(F32(p), of_two, 0.5)
  claim is_close(guess, p, q, f)

  n = exact_of_two(p, f)
  middle = 2 * guess - p
  prove 100 * exact_spare(p, q, f) <= 57 * f
  prove n >= f * f
  in_ticks(of_two, n, 0.44e-6, f)
  converts_exactly(exact_floats, p)
  half_rounds(F32(p), of_two, p)
  compare_with_root(of_two, 20 * middle + 32, 400 * n - 224 * f, 400 * n + 224 * f)
  compare_with_root(of_two, 20 * middle - 32, 400 * n - 224 * f, 400 * n + 224 * f)
  half_brackets(middle, n, f)
  close_by_two(guess, p, q, f)
}

spec fn exact_excess(guess: Int, p: Int, q: Int, f: Int) -> Int {
  (guess - f) * (guess + f) + (guess - p) * (guess - p) + lead(guess, q)
}

proof fn excess_decides(guess: Int, p: Int, q: Int, f: Int) {
  require are_in_order(p, q, f), is_close(guess, p, q, f), 0 <= guess <= 2 * max_crossing
  claim exact_excess(guess, p, q, f).abs() < 1 << 30
  claim is_arrival(if exact_excess(guess, p, q, f) < 0 { guess + 1 } else { guess }, 0, p, q, f)
}

proof fn squares_wrap(guess: u32, p: u32, q: u32, f: u32) {
  require guess <= 2 * max_crossing, are_in_order(p, q, f)

  spec past = max(guess, q) -% q
  claim (guess -% f) *% (guess +% f) +% (guess -% p) *% (guess -% p) +% past *% past
    == exact_excess(guess, p, q, f).floor_mod(1 << 32)
}

// Neither the neighbors' order, nor where times count from, nor a neighbor that's too late matters.
proof fn counts_from_first(time: Int, a: Int, b: Int, c: Int, f: Int) {
  spec first = min(min(a, b), c)
  spec second = max(min(a, b), min(max(a, b), c))
  spec third = max(max(a, b), c)

  require f >= 1, is_arrival(time, 0, min(second - first, f), min(third - first, f), f)

  claim is_arrival(first + time, a, b, c, f)

  prove time <= f
  prove is_arrival(first + time, first, second, third, f)
}

proof fn adds_up(a: u32, b: u32, c: u32, f: u32, guess: u32, carry: u32) {
  spec ordered = in_order(a, b, c, f)
  spec (first, second, third) = (ordered.0, ordered.1, ordered.2)
  spec time = first +% guess +% carry

  require first <= unreached, guess <= 2 * max_crossing, carry <= 1
  require settles(guess + carry, second, third, f)

  claim time < 1 << 31 and if 1 <= f <= max_crossing { is_arrival(time, a, b, c, f) }

  if 1 <= f <= max_crossing { counts_from_first(guess + carry, a, b, c, f) }
}
