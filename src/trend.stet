// A station's travel times across a box of cells are close to a linear function of position. A
// trend is that function, with how far the times stray from it.
//
// Trends are floats, so each step allows for its own rounding. They only settle the cells that are
// clearly beyond a limit or within it. Those that are left are compared in whole numbers.
import masks
import ./blocks { block_size, side }
import ./misfit { Pick }
import ./precision { allowance, rounding }

pub const lanes = 16

// One number for each of sixteen boxes.
pub type Row<F> = [F; lanes]

inline fn blank_row<F: Float>() -> Row<F> { [F(0); lanes] }

// The cells from `low` to `high`, which are both included.
pub data Extent { low: [Int; 3], high: [Int; 3] }

pub inline fn Extent.center(self, axis: Int) -> F64 { F64(@low[axis] + @high[axis]) / 2.0 }
pub inline fn Extent.reach(self, axis: Int) -> F64 { F64(@high[axis] - @low[axis]) / 2.0 }

// The time of the cell at `d` from the box's center is within `stray` of `middle + slopes · d`.
pub data Trend { middle: F32, slopes: [F32; 3], stray: F32 }

// The times, less `slopes · d`, are from `least` to `greatest`.
inline fn Trend.between(least: F64, greatest: F64, slopes: [F32; 3]) -> Trend {
  // Rounding to F32 never narrows the range, but for numbers that are too small for one to hold.
  claim if -1e30 <= least <= greatest <= 1e30 {
    F64(result.middle) - F64(result.stray) <= least + 1e-30
      and F64(result.middle) + F64(result.stray) >= greatest - 1e-30
  }

  stray = (greatest - least) / 2.0 + 4.0 * F64(rounding<F32>()) * (least.abs() + greatest.abs())
  Trend { middle: F32((least + greatest) / 2.0), slopes, stray: F32(stray) }
}

// Any slope gives a true trend. No rock gives one as steep as this, and with none steeper, a time
// less its slopes fits in an i32.
const max_slope = 1 << 21

// `times` are a block's, and are all less than `stencil.unreached`. Where the block sticks out of
// the box, it repeats the cells at the edge.
pub inline fn Trend.of_block(times: [u32; block_size], box: Extent) -> Trend {
  var slopes = [i32(0); 3], ramps = [[i32(0); side]; 3], shift = 0.0
  for axis in 0..3 {
    // The mean of the slopes along four edges.
    var rise = 0
    for corner in 0..8 {
      time = Int(times[blocks.cell_at(corner & 1, (corner >> 1) & 1, corner >> 2) * (side - 1)])
      rise += if (corner >> axis) & 1 == 1 { time } else { -time }
    }

    steps = box.high[axis] - box.low[axis]
    slope = if steps == side - 1 { rise / (4 * (side - 1)) } else { rise / (4 * max(steps, 1)) }
    slopes[axis] = i32(slope.clamp(-max_slope, max_slope))
    for i in 0..side {
      ramps[axis][i] = slopes[axis] *% min(i32(i), i32.wrap(steps))
    }

    shift += F64(slopes[axis]) * box.reach(axis)
  }

  (low, high) = range_of_rests(times, ramps)
  Trend.between(F64(low) + shift, F64(high) + shift, [
    F32(slopes[0]),
    F32(slopes[1]),
    F32(slopes[2]),
  ])
}

// A time less its ramps, for the cell that's at `k` in the pair of lines that starts at (0, 2y, z).
spec fn rest_at(times: [u32; block_size], ramps: [[i32; side]; 3], k: Int, y: Int, z: Int) -> i32 {
  require 0 <= k < 2 * side, 0 <= y < side / 2, 0 <= z < side

  i32.wrap(times[k + side * (2 * y + side * z)])
    -% (ramps[0][k % side] +% ramps[1][2 * y + k / side])
    -% ramps[2][z]
}

inline fn range_of_rests(times: [u32; block_size], ramps: [[i32; side]; 3]) -> (i32, i32) {
  // No cell of the block is left out.
  claim every k in 0..2 * side { spans(result.0, result.1, times, ramps, k, 0, side) }

  // Each pass takes two lines.
  var plane = [[i32(0); 2 * side]; side / 2]
  for y in 0..side / 2 {
    for k in 0..2 * side {
      plane[y][k] = ramps[0][k % side] +% ramps[1][2 * y + k / side]
    }
  }

  var least = [i32.max_value(); 2 * side], greatest = [i32.min_value(); 2 * side]
  for z in 0..side {
    invariant every k in 0..2 * side { spans(least[k], greatest[k], times, ramps, k, 0, z) }

    for y in 0..side / 2 {
      invariant every k in 0..2 * side { spans(least[k], greatest[k], times, ramps, k, y, z) }

      for k in 0..2 * side {
        invariant every i in 0..2 * side {
          spans(least[i], greatest[i], times, ramps, i, y + Int(i < k), z)
        }

        rest = i32.wrap(times[blocks.cell_at(k, 2 * y, z)]) -% plane[y][k] -% ramps[2][z]
        (least[k], greatest[k]) = (min(least[k], rest), max(greatest[k], rest))
      }
    }
  }

  var low = least[0], high = greatest[0]
  for k in 0..2 * side {
    invariant every i in 0..k { low <= least[i] and greatest[i] <= high }

    (low, high) = (min(low, least[k]), max(high, greatest[k]))
  }

  (low, high)
}

// The rests at `k`, in the pairs of lines before this one, are from `low` to `high`.
spec fn spans(
  low: i32,
  high: i32,
  times: [u32; block_size],
  ramps: [[i32; side]; 3],
  k: Int,
  end_y: Int,
  end_z: Int,
) -> Bool {
  0 <= k < 2 * side and every z in 0..side {
    every y in 0..side / 2 {
      if z < end_z or (z == end_z and y < end_y) { low <= rest_at(times, ramps, k, y, z) <= high }
    }
  }
}

// One station's trends for the boxes of a Group.
type Trends { middle: Row<F32>, slopes: [Row<F32>; 3], stray: Row<F32> }

// Up to sixteen boxes, with each station's trend in each.
pub type Group {
  reaches: [Row<F32>; 3],
  scale: Row<F32>,  // No time, and no part of a trend, is greater.
  trends: List<Trends>,
  pub readonly boxes: List<Extent>,
}
  claim 1 <= @boxes.size <= lanes

// The trends have yet to be set.
pub fn Group.new(take boxes: List<Extent>, station_count: Size) -> Group {
  require 1 <= boxes.size <= lanes

  zeros = blank_row<F32>()
  var reaches = [zeros; 3]
  for k, box in boxes {
    for axis in 0..3 { reaches[axis][k] = F32(box.reach(axis)) }
  }

  blank = Trends { middle: zeros, slopes: [zeros; 3], stray: zeros }
  Group { reaches, scale: zeros, trends: List.filled(station_count, blank), boxes }
}

pub inline fn Group.set(edit self, k: Size, station: Size, trend: Trend) {
  edit trends = @trends[station]
  (trends.middle[k], trends.stray[k]) = (trend.middle, trend.stray)
  var scale = trend.middle.abs() + trend.stray
  for axis in 0..3 {
    trends.slopes[axis][k] = trend.slopes[axis]
    scale += trend.slopes[axis].abs() * @reaches[axis][k]
  }

  if scale > @scale[k] { @scale[k] = scale }
}

// Returns the box around all of the group's.
pub fn Group.outline(self) -> Extent {
  var outline = @boxes[0]
  for box in @boxes {
    for axis in 0..3 {
      outline.low[axis] = min(outline.low[axis], box.low[axis])
      outline.high[axis] = max(outline.high[axis], box.high[axis])
    }
  }

  outline
}

// Returns each station's trend across the outline.
pub simd fn Group.joined(self) -> List<Trend> {
  outline = @outline()
  var offsets = [[0.0; lanes]; 3]
  for k, box in @boxes {
    for axis in 0..3 { offsets[axis][k] = box.center(axis) - outline.center(axis) }
  }

  @trends.map(trends => {
    var slopes = [F32(0); 3]
    for axis in 0..3 { slopes[axis] = trends.slopes[axis].sum() / F32(@boxes.size) }
    var least = F64.infinity(), greatest = -F64.infinity()
    for k in 0..@boxes.size {
      var middle = F64(trends.middle[k])
      var stray = F64(trends.stray[k]) + F64(rounding<F32>() * @scale[k])
      for axis in 0..3 {
        middle -= F64(slopes[axis]) * offsets[axis][k]
        stray += (F64(trends.slopes[axis][k]) - F64(slopes[axis])).abs() * F64(@reaches[axis][k])
      }

      if middle - stray < least { least = middle - stray }
      if middle + stray > greatest { greatest = middle + stray }
    }

    Trend.between(least, greatest, slopes)
  })
}

// What a group's trends say of each box, for one event.
pub data Outlook {
  least: Row<F64>,      // No cell of the box has a smaller norm.
  likely: Row<F64>,     // The squared norm at `spot`, if the trends were exact.
  spot: [Row<F32>; 3],  // Where the trends fit best, from the box's center.
}

// Of the bits that are set, returns the one with the least value.
pub inline fn least_of<F: Float + Ordered>(bits: u64, value: fn(Size) -> F) -> Size {
  require bits != 0
  claim has_bit(bits, result)

  var best = masks.first_set_bit(bits), least = value(best), rest = masks.clear_first_set_bit(bits)
  while rest != 0 {
    invariant has_bit(bits, best) and every k in 0..64 {
      if has_bit(rest, k) { has_bit(bits, k) }
    }

    bit = masks.first_set_bit(rest)
    best = if value(bit) < least { bit } else { best }
    least = if value(bit) < least { value(bit) } else { least }
    rest = masks.clear_first_set_bit(rest)
  }

  best
}

// For weights w that add up to 0, a cell's norm is at least w · starts / |w|, by the
// Cauchy-Schwarz inequality. That's linear in the starts, so its least value in a box is easy to
// find. It's closest to the truth if the weights are the residuals at the best spot.
pub simd fn Group.outlook(self, picks: [Pick]) -> Outlook {
  require picks.size > 0

  latest = misfit.latest(picks)
  if precision.needs_f64(picks.size, latest, F64(@scale[0])) {
    @outlook_in<F64>(picks, latest)
  } else {
    @outlook_in<F32>(picks, latest)
  }
}

inline fn Group.outlook_in<F: Float + Ordered>(self, picks: [Pick], latest: u32) -> Outlook {
  (spot, mean) = @best_spot<F>(picks)
  sums = @weigh(picks, spot, mean)
  var least = blank_row<F>()
  share = allowance<F>(picks.size)
  for k in 0..lanes {
    room = sums.sizes[k] * share * (F(@scale[k]) + F(latest))
    var lowest = sums.starts[k] - sums.strays[k] - room
    for axis in 0..3 { lowest -= sums.slopes[axis][k].abs() * F(@reaches[axis][k]) }
    least[k] = if lowest > 0.0 {
      lowest / ((sums.squares[k] + 1.0).sqrt() * (1.0 + share))
    } else {
      0.0
    }
  }

  Outlook {
    least: converted(least),
    likely: converted(sums.squares),
    spot: [converted(spot[0]), converted(spot[1]), converted(spot[2])],
  }
}

inline fn converted<From: Float + Ordered, To: Float>(row: Row<From>) -> Row<To> {
  var result = blank_row<To>()
  for k in 0..lanes { result[k] = To(F64(row[k])) }
  result
}

// Returns the bits of the boxes that may have a cell within the limit, if any one of the first
// `count` picks is left out. The bits past the last box mean nothing.
//
// It's the bound of `outlook`, with that pick's weight shared among the others. So the sums are
// only made once, and each pick takes a few more steps. They cancel too much for F32s.
pub simd fn Group.open_without_one(self, picks: [Pick], count: Size, limit: F64) -> u64 {
  require count < picks.size  // The last pick's weight isn't its residual.

  (spot, mean) = @best_spot<F64>(picks)
  sums = @weigh(picks, spot, mean)
  var even = no_sums<F64>()
  for pick in picks {
    trends = @trends[pick.station]
    even.add([1.0 / F64(picks.size - 1); lanes], trends.starts<F64>(pick), trends)
  }

  (share, latest) = (allowance<F64>(picks.size), F64(misfit.latest(picks)))
  own = F64(picks.size) / F64(picks.size - 1)
  var open: u64 = 0
  for pick in picks[..count] {
    trends = @trends[pick.station]
    starts = trends.starts<F64>(pick)
    weights = trends.residuals(starts, spot, mean)
    var lowest = blank_row<F64>(), squares = blank_row<F64>()
    for k in 0..lanes {
      weight = weights[k]

      // The sums over all the picks need the room that `outlook` leaves. Sharing out this weight
      // adds two terms, each with `own` times its size. `own` is at most 2, and the weight is at
      // most half of `sizes`, since they all add up to 0. So each term needs that room once more.
      room = 3.0 * sums.sizes[k] * share * (F64(@scale[k]) + latest)
      strays = sums.strays[k] + weight.abs() * (even.strays[k] - F64(trends.stray[k]))
      lowest[k] = sums.starts[k] + weight * (even.starts[k] - own * starts[k]) - strays - room
      squares[k] = sums.squares[k] * (1.0 + share) - own * weight * weight + 1.0
    }

    for axis in 0..3 {
      for k in 0..lanes {
        shift = even.slopes[axis][k] - own * F64(trends.slopes[axis][k])
        lowest[k] -= (sums.slopes[axis][k] + weights[k] * shift).abs() * F64(@reaches[axis][k])
      }
    }

    open |= u64(masks.bitmask_x16(k => lowest[k] * lowest[k].abs() <= limit * limit * squares[k]))
  }

  open
}

// Returns how far off each pick is at the box's spot, if the trends were exact.
pub fn Group.rough_residuals(self, picks: [Pick], k: Size, spot: [Row<F32>; 3]) -> List<F64> {
  starts = picks.map(pick => {
    trends = @trends[pick.station]
    var start = F64(pick.time) - F64(trends.middle[k])
    for axis in 0..3 { start -= F64(trends.slopes[axis][k] * spot[axis][k]) }
    start
  })

  mean = starts.sum() / F64(picks.size)
  starts.map(start => start - mean)
}

// Sums over the picks, with a weight on each.
type Weighted<F> {
  squares: Row<F>,  // Of the weights alone.
  sizes: Row<F>,    // Of their absolute values.
  starts: Row<F>,
  slopes: [Row<F>; 3],
  strays: Row<F>,
}

inline fn no_sums<F: Float>() -> Weighted<F> {
  zeros = blank_row<F>()
  Weighted { squares: zeros, sizes: zeros, starts: zeros, slopes: [zeros; 3], strays: zeros }
}

// The weights are the residuals at the spot, but for the last, which makes them add up to 0.
inline fn Group.weigh<F: Float + Ordered>(
  self,
  picks: [Pick],
  spot: [Row<F>; 3],
  mean: Row<F>,
) -> Weighted<F> {
  var sums = no_sums<F>(), last_weights = blank_row<F>()
  for i, pick in picks {
    trends = @trends[pick.station]
    starts = trends.starts<F>(pick)
    var weights = trends.residuals(starts, spot, mean)
    if i == picks.size - 1 { weights = last_weights }
    for k in 0..lanes { last_weights[k] -= weights[k] }
    sums.add(weights, starts, trends)
  }

  sums
}

inline fn Weighted.add<F: Float + Ordered>(
  edit self,
  weights: Row<F>,
  starts: Row<F>,
  trends: Trends,
) {
  for k in 0..lanes {
    @squares[k] = weights[k].mul_add(weights[k], @squares[k])
    @sizes[k] += weights[k].abs()
    @starts[k] = weights[k].mul_add(starts[k], @starts[k])
    @strays[k] = weights[k].abs().mul_add(F(trends.stray[k]), @strays[k])
  }

  for axis in 0..3 {
    for k in 0..lanes {
      @slopes[axis][k] = weights[k].mul_add(F(trends.slopes[axis][k]), @slopes[axis][k])
    }
  }
}

// When the event would have had to begin at the center of each box.
inline fn Trends.starts<F: Float>(self, pick: Pick) -> Row<F> {
  var starts = blank_row<F>()
  time = F(pick.time)
  for k in 0..lanes { starts[k] = time - F(@middle[k]) }
  starts
}

inline fn Trends.residuals<F: Float>(
  self,
  starts: Row<F>,
  spot: [Row<F>; 3],
  mean: Row<F>,
) -> Row<F> {
  var residuals = blank_row<F>()
  for k in 0..lanes { residuals[k] = starts[k] - mean[k] }
  for axis in 0..3 {
    for k in 0..lanes {
      residuals[k] = F(-@slopes[axis][k]).mul_add(spot[axis][k], residuals[k])
    }
  }

  residuals
}

// Solves least squares within each box, roughly, by moving along one axis at a time. It also
// returns the mean start there. A poor answer makes a bound weak, but never wrong.
inline fn Group.best_spot<F: Float + Ordered>(self, picks: [Pick]) -> ([Row<F>; 3], Row<F>) {
  // Sums of the three slopes and the start, and of their products with the slopes.
  var totals = [blank_row<F>(); 4], products = [[blank_row<F>(); 4]; 3]
  for pick in picks {
    trends = @trends[pick.station]
    [x, y, z] = trends.slopes
    terms: [Row<F>; 4] = [converted(x), converted(y), converted(z), trends.starts(pick)]
    for a in 0..4 {
      for k in 0..lanes { totals[a][k] += terms[a][k] }
    }

    for a in 0..3 {
      for b in 0..4 {
        if b >= a {
          for k in 0..lanes {
            products[a][b][k] = terms[a][k].mul_add(terms[b][k], products[a][b][k])
          }
        }
      }
    }
  }

  share = 1.0 / F(picks.size)
  var inverses = [blank_row<F>(); 3]
  for a in 0..3 {
    for b in 0..4 {
      for k in 0..lanes {
        products[a][b][k] = if b < a {
          products[b][a][k]
        } else {
          (totals[a][k] * -share).mul_add(totals[b][k], products[a][b][k])
        }
      }
    }

    for k in 0..lanes { inverses[a][k] = 1.0 / (products[a][a][k].abs() + 1.0) }
  }

  var spot = [blank_row<F>(); 3]
  for _ in 0..rounds {
    for a in 0..3 {
      (b, c) = ((a + 1) % 3, (a + 2) % 3)
      for k in 0..lanes {
        pull = (-products[a][c][k]).mul_add(
          spot[c][k],
          (-products[a][b][k]).mul_add(spot[b][k], products[a][3][k]),
        )
        spot[a][k] = within(pull * inverses[a][k], F(@reaches[a][k]))
      }
    }
  }

  (spot, mean_at(spot, totals, share))
}

const rounds = 3

inline fn within<F: Float + Ordered>(value: F, reach: F) -> F {
  capped = if value < reach { value } else { reach }
  if capped > -reach { capped } else { -reach }
}

inline fn mean_at<F: Float>(spot: [Row<F>; 3], totals: [Row<F>; 4], share: F) -> Row<F> {
  var mean = totals[3]
  for a in 0..3 {
    for k in 0..lanes { mean[k] = (-totals[a][k]).mul_add(spot[a][k], mean[k]) }
  }

  for k in 0..lanes { mean[k] *= share }
  mean
}

// Returns, for each box, a norm that the cell nearest to `spot` doesn't exceed.
pub simd fn Group.at_most(self, picks: [Pick], spot: [Row<F32>; 3]) -> Row<F64> {
  require picks.size > 0

  latest = misfit.latest(picks)
  if precision.needs_f64(picks.size, latest, F64(@scale[0])) {
    @at_most_in<F64>(picks, latest, spot)
  } else {
    @at_most_in<F32>(picks, latest, spot)
  }
}

inline fn Group.at_most_in<F: Float + Ordered>(
  self,
  picks: [Pick],
  latest: u32,
  spot: [Row<F32>; 3],
) -> Row<F64> {
  var cell = [blank_row<F>(); 3], mean = blank_row<F>()
  for axis in 0..3 {
    for k in 0..lanes {
      reach = @reaches[axis][k]
      cell[axis][k] = F(within((spot[axis][k] + reach).round_half_even() - reach, reach))
    }
  }

  share = 1.0 / F(picks.size)
  for pick in picks {
    trends = @trends[pick.station]
    starts = trends.residuals(trends.starts<F>(pick), cell, blank_row<F>())
    for k in 0..lanes { mean[k] = starts[k].mul_add(share, mean[k]) }
  }

  // The starts are no farther from their true mean than from any other number.
  var squares = blank_row<F>(), most = blank_row<F>()
  slack = allowance<F>(picks.size)
  for pick in picks {
    trends = @trends[pick.station]
    residuals = trends.residuals(trends.starts<F>(pick), cell, mean)
    for k in 0..lanes {
      farthest = residuals[k].abs() + F(trends.stray[k]) + slack * (F(@scale[k]) + F(latest))
      squares[k] = farthest.mul_add(farthest, squares[k])
    }
  }

  for k in 0..lanes { most[k] = squares[k].sqrt() * (1.0 + slack) }
  converted(most)
}

// Of these boxes, returns the bits of some whose cells all have a norm below the limit. The
// bound from `at_most` is convex in the cell's position, so it's greatest at a corner.
pub inline fn Group.all_below(self, picks: [Pick], boxes: u64, limit: F64) -> u64 {
  require picks.size > 0

  var below = boxes
  for corner in 0..8 {
    if below == 0 { break }
    var spot = @reaches
    for axis in 0..3 {
      if (corner >> axis) & 1 == 0 { continue }
      for edit at in spot[axis] { at = -at }
    }

    most = @at_most(picks, spot)
    below &= u64(masks.bitmask_x16(k => most[k] < limit))
  }

  below
}
