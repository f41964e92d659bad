// Terms and lemmas for the proof that loading a block and packing it again keep its times.
part of batch

// The number in lane k of the row that's `x` steps along a move's first line, or its second.
spec fn View.number(self, mirror: Mirror, move: Move, is_first: Bool, x: Int, k: Int) -> u32 {
  require 0 <= x < side, 0 <= k < lanes

  (line, word) = (mirror.line_of(move), mirror.along_x(x, k))
  blocks.decoded(
    @base[k],
    @is_wide[k] != 0,
    @near[k][line][word],
    @far[k][line][word],
    is_first == (mirror.y[k] == 0),
  )
}

spec fn Mirror.line_of(self, move: Move) -> Int {
  half * (if @z { side - 1 - move.z } else { move.z }) + move.j
}

spec fn Mirror.along_x(self, x: Int, k: Int) -> Int {
  require 0 <= k < lanes

  if @x[k] != 0 { side - 1 - x } else { x }
}

// Where a cell of lane k's block is, once that's been mirrored.
spec fn Mirror.turned(self, spot: Spot, k: Int) -> Spot {
  require 0 <= k < lanes

  Spot {
    x: @along_x(spot.x, k),
    y: if @y[k] != 0 { side - 1 - spot.y } else { spot.y },
    z: if @z { side - 1 - spot.z } else { spot.z },
  }
}

spec fn row_at(spot: Spot) -> Int {
  spot.x + 1 + padded_side * (spot.y + 1 + padded_side * (spot.z + 1))
}

spec fn Mirror.row_of(self, spot: Spot, k: Int) -> Int {
  require 0 <= k < lanes

  row_at(@turned(spot, k))
}

// The one of `own_moves` that has a cell.
spec fn Mirror.move_of(self, spot: Spot) -> Int {
  half * (if @z { side - 1 - spot.z } else { spot.z }) + min(spot.y, side - 1 - spot.y)
}

spec fn View.is_loaded(self, mirror: Mirror, move: Move, rows: [Row], width: Int) -> Bool {
  every x in 0..min(width, side) {
    move.first + x < rows.size and move.second + x < rows.size and every k in 0..lanes {
      rows[move.first + x][k] == @number(mirror, move, true, x, k)
        and rows[move.second + x][k] == @number(mirror, move, false, x, k)
    }
  }
}

spec fn Move.fills(self, row: Int) -> Bool {
  @first <= row < @first + side or @second <= row < @second + side
}

spec fn are_apart(a: Int, b: Int) -> Bool { a + side <= b or b + side <= a }

spec fn Move.is_apart_from(self, other: Move) -> Bool {
  are_apart(@first, other.first)
    and are_apart(@first, other.second)
    and are_apart(@second, other.first)
    and are_apart(@second, other.second)
}

spec fn never_overlap(moves: [Move]) -> Bool {
  every j, move in moves {
    are_apart(move.first, move.second) and every i in 0..j { move.is_apart_from(moves[i]) }
  }
}

spec fn fill_block(moves: [Move]) -> Bool {
  moves.size == page_size and every i, move in moves {
    half * move.z + move.j == i
      and move.first == row_at(Spot { x: 0, y: move.j, z: move.z })
      and move.second == row_at(Spot { x: 0, y: side - 1 - move.j, z: move.z })
  }
}

spec fn stay_in_halo(moves: [Move]) -> Bool {
  every move in moves {
    every spot: Spot { not move.fills(row_at(spot)) }
  }
}

spec fn is_same_inside(rows: [Row], before: [Row]) -> Bool {
  rows.size == padded_size
    and before.size == padded_size
    and every spot: Spot { rows[row_at(spot)] == before[row_at(spot)] }
}

spec fn View.shows(self, k: Int, grid: Blocks, index: Int) -> Bool {
  0 <= k < lanes
    and grid.places.get(index) is some(place)
    and @near[k] == grid.pages[place.near]
    and @far[k] == grid.pages[place.far]
    and @base[k] == place.base
    and (@is_wide[k] != 0) == place.is_wide()
}

proof fn find_move(mirror: Mirror, moves: [Move], spot: Spot, k: Int) {
  require fill_block(moves), 0 <= k < lanes

  spec move = moves[mirror.move_of(spot)]
  claim mirror.line_of(move) == spot.line()
  claim mirror.row_of(spot, k)
    == move.row((spot.y < half) == (mirror.y[k] == 0)) + mirror.along_x(spot.x, k)
}

spec fn Move.row(self, is_first: Bool) -> Int {
  if is_first { @first } else { @second }
}

proof fn loaded_cell(
  view: View,
  mirror: Mirror,
  moves: [Move],
  rows: [Row; padded_size],
  grid: Blocks,
  index: Int,
  spot: Spot,
  k: Int,
) {
  require fill_block(moves), view.shows(k, grid, index)
  require every move in moves { view.is_loaded(mirror, move, rows, side) }
  claim rows[mirror.row_of(spot, k)][k] == grid.number(index, spot)

  find_move(mirror, moves, spot, k)
}

spec fn Move.is_between(self, rows: [Row; padded_size], low: Row, high: Row, width: Int) -> Bool {
  every x in 0..width {
    @first + x < padded_size and @second + x < padded_size and every k in 0..lanes {
      low[k] <= rows[@first + x][k] <= high[k] and low[k] <= rows[@second + x][k] <= high[k]
    }
  }
}

// These words stand for these two cells in each lane.
spec fn encode(
  near: Row,
  far: Row,
  base: Row,
  spread: Row,
  mirror: Mirror,
  first: Row,
  second: Row,
  width: Int,
) -> Bool {
  every k in 0..min(width, lanes) {
    encodes(near[k], far[k], base[k], spread[k], mirror.y[k], first[k], second[k])
  }
}

spec fn encodes(
  near: u32,
  far: u32,
  base: u32,
  spread: u32,
  mirror: u32,
  first: u32,
  second: u32,
) -> Bool {
  opaque
  blocks.decoded(base, spread > max_narrow, near, far, mirror == 0) == first
    and blocks.decoded(base, spread > max_narrow, near, far, mirror != 0) == second
}

spec fn Move.is_packed(
  self,
  rows: [Row; padded_size],
  near: [Page; lanes],
  far: [Page; lanes],
  base: Row,
  spread: Row,
  mirror: Mirror,
) -> Bool {
  line = mirror.line_of(self)
  @first + side <= padded_size and @second + side <= padded_size and every k in 0..lanes {
    every x in 0..side {
      encodes(
        near[k][line][x],
        far[k][line][x],
        base[k],
        spread[k],
        mirror.y[k],
        rows[@first + mirror.along_x(x, k)][k],
        rows[@second + mirror.along_x(x, k)][k],
      )
    }
  }
}

proof fn halves_come_apart(low: u32, high: u32) {
  claim if low <= max_narrow and high <= max_narrow {
    (low | (high <<% 16)) & max_narrow == low and (low | (high <<% 16)) >> 16 == high
  } by bits
}

proof fn packed_cell(
  rows: [Row; padded_size],
  near: [Page; lanes],
  far: [Page; lanes],
  base: Row,
  spread: Row,
  mirror: Mirror,
  moves: [Move],
  spot: Spot,
  k: Int,
) {
  require fill_block(moves), 0 <= k < lanes
  require every move in moves { move.is_packed(rows, near, far, base, spread, mirror) }
  claim blocks.number_in(base[k], spread[k] > max_narrow, near[k], far[k], spot)
    == rows[mirror.row_of(spot, k)][k]

  find_move(mirror, moves, spot, k)
}
