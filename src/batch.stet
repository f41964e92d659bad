// Sweeps up to sixteen blocks side by side, one in each vector lane.
//
// Each cell of a block waits for the ones before it, so vectors can't help within a block. But the
// blocks of a diagonal plane don't touch, so they can all take the same step at once. Each block is
// mirrored as it's loaded, so that every lane goes forward, whatever its direction in the grid.
part proofs/batch

import ./blocks {
  Blocks, Line, Page, Place, Spot, block_size, cell_at, half, max_narrow, page_size, side,
}
import ./stencil

pub const lanes = 16

// The time of a cell that's outside the grid, which never changes. Unsigned, it's later than any
// time, so no cell takes its time from a wall. Signed, it's earlier than any, so it's never lowered
// and never calls for another sweep.
pub const wall: u32 = 0xffff_ffff

// Bits 0, 1 and 2 are set if the sweep goes backward along x, y and z.
pub type Direction = Int where 0 <= it < 8

// A block to sweep. Along each axis, a sweep enters by the face behind, and leaves by the one
// ahead.
pub data Job {
  index: Size,
  direction: Direction,
  behind: [Size; 3],  // The index of the block beyond each face.
  ahead: [Size; 3],
}

pub inline fn Job.is_backward(self, axis: Int) -> Bool { (@direction >> axis) & 1 == 1 }

// One number from each of the blocks.
type Row = [u32; lanes]

// A line from each of the blocks.
type Rows = [Row; side]

// The blocks' times are held inside a layer of their neighbors' cells, which is called the halo.
const padded_side = side + 2
const padded_size = padded_side * padded_side * padded_side

// Stands in for the time of a cell that wasn't lowered.
pub const unchanged: u32 = 0x7fff_ffff

// Scratch space, and what the last sweep found.
pub type Batch {
  times: [Row; padded_size],

  // Each cell's crossing time. Once that's been used, it's the cell's new time, or `unchanged`.
  notes: [Row; block_size],
  near: [Page; lanes],
  far: [Page; lanes],
  base: Row,
  spread: Row,

  // A cell fell below the one before it on this axis, so a sweep the other way may lower that.
  pub readonly is_unsettled: [Row; 3],

  // When the sweep may have opened a quicker path into the block beyond a face, or `unchanged`.
  pub readonly wakes_behind: [Row; 3],
  pub readonly wakes_ahead: [Row; 3],
}

pub inline fn Batch.new() -> Batch {
  Batch {
    times: [[0; lanes]; padded_size],
    notes: [[0; lanes]; block_size],
    near: [blocks.blank_page; lanes],
    far: [blocks.blank_page; lanes],
    base: [0; lanes],
    spread: [0; lanes],
    is_unsettled: [[0; lanes]; 3],
    wakes_behind: [[0; lanes]; 3],
    wakes_ahead: [[0; lanes]; 3],
  }
}

// A cell's time, as `save` would store it.
pub spec fn Batch.new_time(self, k: Int, spot: Spot) -> u32 {
  require 0 <= k < lanes

  blocks.number_in(@base[k], @spread[k] > max_narrow, @near[k], @far[k], spot)
}

pub spec fn Batch.is_no_later(self, jobs: [Job], times: Blocks) -> Bool {
  jobs.size <= lanes and every k, job in jobs {
    every spot: Spot { @new_time(k, spot) <= times.number(job.index, spot) }
  }
}

pub spec fn are_no_later(times: Blocks, before: Blocks) -> Bool {
  times.places.size == before.places.size and every index in 0..before.places.size {
    every spot: Spot { times.number(index, spot) <= before.number(index, spot) }
  }
}

// Updates each cell of each job once, and holds the new times until `save`. The jobs all have to go
// the same way along z.
pub simd fn Batch.sweep(edit self, jobs: [Job], times: Blocks, crossings: Blocks) {
  require 1 <= jobs.size <= lanes
  require jobs.all(job => job.direction & 4 == jobs[0].direction & 4)
  claim @is_no_later(jobs, times)

  var mirror = Mirror { x: [0; lanes], y: [0; lanes], z: jobs[0].direction & 4 != 0 }
  for k, job in jobs {
    mirror.x[k] = u32(job.direction & 1)
    mirror.y[k] = u32(job.direction & 2)
  }

  @load(jobs, mirror, times, crossings)
  @update()
  @find_wakes()
  @pack(mirror, own_moves)
}

// Puts the new times of the jobs that were last swept into the grid.
pub fn Batch.save(self, jobs: [Job], edit times: Blocks) {
  proved require times.is_unshared()
  claim times.is_unshared()
  claim every before: Blocks {
    if are_no_later(old times, before) and @is_no_later(jobs, before) {
      are_no_later(times, before)
    }
  }

  for k, job in jobs {
    times.set_pages(job.index, @base[k], @spread[k] > max_narrow, @near[k], @far[k])
  }
}

// Which lanes are mirrored along each axis.
type Mirror { x: Row, y: Row, z: Bool }

// The line of a page that the sweep gets to after `z` steps down or up.
inline fn Mirror.line(self, j: Int, z: Int) -> Int {
  half * (if @z { side - 1 - z } else { z }) + j
}

// A block for each lane. Lanes that have no job are blank, and their results are dropped.
type View {
  near: [[Line]; lanes],
  far: [[Line]; lanes],
  base: Row,
  is_wide: Row,
  has_wide: Bool,
  is_blank: [Bool; lanes],
}
  claim every k in 0..lanes { @near[k].size == page_size and @far[k].size == page_size }
  claim every k in 0..lanes { @has_wide or @is_wide[k] == 0 }

inline fn View.new(grid: Blocks, jobs: [Job], block: fn(Job) -> Size) -> View {
  claim every k, job in jobs { result.shows(k, grid, block(job)) }

  blank = grid.pages[0][..]
  var view = View {
    near: [blank; lanes],
    far: [blank; lanes],
    base: [0; lanes],
    is_wide: [0; lanes],
    has_wide: false,
    is_blank: [true; lanes],
  }

  for k, job in jobs {
    place = grid.places[block(job)]
    view.near[k] = grid.pages[place.near][..]
    view.far[k] = grid.pages[place.far][..]
    view.base[k] = place.base
    view.is_wide[k] = u32(place.is_wide())
    view.is_blank[k] = place.near == 0
    view.has_wide = view.has_wide | place.is_wide()
  }

  view
}

// Turns words from the two pages into two cells, in the order that the sweep gets to them.
inline fn View.unpack(self, near: Row, far: Row, mirror: Mirror) -> (Row, Row) {
  claim every k in 0..lanes {
    result.0[k] == blocks.decoded(@base[k], @is_wide[k] != 0, near[k], far[k], mirror.y[k] == 0)
      and result.1[k]
        == blocks.decoded(@base[k], @is_wide[k] != 0, near[k], far[k], mirror.y[k] != 0)
  }

  var first = [u32(0); lanes], second = [u32(0); lanes]
  for k in 0..lanes {
    near_cell = @base[k] +% (if @is_wide[k] != 0 { near[k] } else { near[k] & max_narrow })
    far_cell = @base[k] +% (if @is_wide[k] != 0 { far[k] } else { near[k] >> 16 })
    first[k] = if mirror.y[k] != 0 { far_cell } else { near_cell }
    second[k] = if mirror.y[k] != 0 { near_cell } else { far_cell }
  }

  (first, second)
}

// Where two lines of cells go: those at steps j and 7 - j along y, and z along z.
type Move { j: u8 where it < half, z: u8 where it < side, first: u16, second: u16 }

simd fn View.load(self, mirror: Mirror, moves: [Move], edit rows: [Row]) {
  claim if never_overlap(moves) {
    every move in moves { @is_loaded(mirror, move, rows, side) }
  }

  claim if stay_in_halo(moves) and rows.size == padded_size { is_same_inside(rows, old rows) }

  for done, move in moves {
    line = mirror.line(move.j, move.z)
    near = mirrored(transposed(@near, line), mirror)
    var far = near
    if @has_wide { far = mirrored(transposed(@far, line), mirror) }
    for x in 0..side {
      invariant if never_overlap(moves) {
        every i in 0..done { @is_loaded(mirror, moves[i], rows, side) }
      }

      invariant if never_overlap(moves) { @is_loaded(mirror, move, rows, x) }
      invariant if stay_in_halo(moves) and rows.size == padded_size {
        is_same_inside(rows, old rows)
      }

      (rows[Int(move.first) + x], rows[Int(move.second) + x]) = @unpack(near[x], far[x], mirror)
    }
  }
}

// Loads the cells at step `from` along x into the halo at `to`. That's one word of each line.
simd fn View.load_face(self, mirror: Mirror, from: Int, to: Int, edit rows: [Row; padded_size]) {
  proved require to == -1 or to == side
  claim is_same_inside(rows, old rows)

  var near = [[u32(0); lanes]; page_size], far = [[u32(0); lanes]; page_size]
  for k in 0..lanes {
    if @is_blank[k] { continue }
    x = if mirror.x[k] != 0 { side - 1 - from } else { from }
    for line in 0..page_size { near[line][k] = @near[k][line][x] }
    if @is_wide[k] != 0 {
      for line in 0..page_size { far[line][k] = @far[k][line][x] }
    }
  }

  for z in 0..side {
    for j in 0..half {
      line = mirror.line(j, z)
      (rows[padded_at(to, j, z)], rows[padded_at(to, side - 1 - j, z)]) =
        @unpack(near[line], far[line], mirror)
    }
  }
}

// Puts a line from each page in that page's lane.
inline fn transposed(pages: [[Line]; lanes], line: Int) -> Rows {
  claim every k in 0..lanes {
    0 <= line < pages[k].size and every x in 0..side { result[x][k] == pages[k][line][x] }
  }

  var lines = [[u32(0); side]; lanes]
  for k in 0..lanes { lines[k] = pages[k][line] }
  var rows = [[u32(0); lanes]; side]
  for x in 0..side {
    for k in 0..lanes { rows[x][k] = lines[k][x] }
  }

  rows
}

inline fn mirrored(rows: Rows, mirror: Mirror) -> Rows {
  claim every x in 0..side {
    every k in 0..lanes { result[x][k] == rows[mirror.along_x(x, k)][k] }
  }

  var turned = [[u32(0); lanes]; side]
  for x in 0..side {
    for k in 0..lanes {
      turned[x][k] = if mirror.x[k] != 0 { rows[side - 1 - x][k] } else { rows[x][k] }
    }
  }

  turned
}

fn Batch.load(edit self, jobs: [Job], mirror: Mirror, times: Blocks, crossings: Blocks) {
  proved require jobs.size <= lanes
  claim every k, job in jobs {
    every spot: Spot {
      @times[mirror.row_of(spot, k)][k] == times.number(job.index, spot)
    }
  }

  own = View.new(times, jobs, job => job.index)
  own.load(mirror, own_moves, edit @times)
  spec loaded = @times
  prove every k, job in jobs {
    every spot: Spot {
      loaded[mirror.row_of(spot, k)][k] == times.number(job.index, spot)
    }
  } by {
    loaded_cell(own, mirror, own_moves, loaded, times, job.index, spot, k)
  }

  View.new(crossings, jobs, job => job.index).load(mirror, crossing_moves, edit @notes)
  View.new(times, jobs, job => job.behind[0]).load_face(mirror, side - 1, -1, edit @times)
  View.new(times, jobs, job => job.ahead[0]).load_face(mirror, 0, side, edit @times)
  View.new(times, jobs, job => job.behind[1]).load(mirror, behind_y_moves, edit @times)
  View.new(times, jobs, job => job.ahead[1]).load(mirror, ahead_y_moves, edit @times)
  View.new(times, jobs, job => job.behind[2]).load(mirror, behind_z_moves, edit @times)
  View.new(times, jobs, job => job.ahead[2]).load(mirror, ahead_z_moves, edit @times)
}

// An edge of the halo isn't part of any face, so it takes the lines that aren't wanted.
const unwanted = padded_at(0, -1, -1)

const own_moves =
  List.filled_by(page_size, i => Move(i % half, i / half, (y, z) => padded_at(0, y, z)))

const crossing_moves =
  List.filled_by(page_size, i => Move(i % half, i / half, (y, z) => cell_at(0, y, z)))

const behind_y_moves = List.filled_by(side, i => Move(0, i, (y, z) => if y == 0 {
  unwanted
} else {
  padded_at(0, -1, z)
}))

const ahead_y_moves = List.filled_by(side, i => Move(0, i, (y, z) => if y == 0 {
  padded_at(0, side, z)
} else {
  unwanted
}))

const behind_z_moves = List.filled_by(half, j => Move(j, side - 1, (y, _) => padded_at(0, y, -1)))
const ahead_z_moves = List.filled_by(half, j => Move(j, 0, (y, _) => padded_at(0, y, side)))

fn Move.new(j: Int, z: Int, row_for: fn(Int, Int) -> Int) -> Move {
  Move { j: u8(j), z: u8(z), first: u16(row_for(j, z)), second: u16(row_for(side - 1 - j, z)) }
}

const steps = [1, padded_side, padded_side * padded_side]

spec fn are_no_greater(rows: [Row; padded_size], before: [Row; padded_size]) -> Bool {
  every at in 0..padded_size {
    every k in 0..lanes { rows[at][k] <= before[at][k] }
  }
}

simd fn Batch.update(edit self) {
  claim are_no_greater(@times, old @times)

  var is_unsettled = [[u32(0); lanes]; 3]
  for group in visits {
    invariant are_no_greater(@times, old @times)

    var along = [[u32(0); group_size * lanes]; 3], crossings = [u32(0); group_size * lanes]
    for i in 0..group_size {
      at = Int(group[i].padded)
      for axis in 0..3 {
        for k in 0..lanes {
          along[axis][i * lanes + k] = min(@times[at - steps[axis]][k], @times[at + steps[axis]][k])
        }
      }

      for k in 0..lanes { crossings[i * lanes + k] = @notes[group[i].cell][k] }
    }

    // The stencil needs one neighbor that isn't a wall.
    for edit time in along[0] { time = min(time, stencil.unreached) }
    arrivals = stencil.arrivals(along[0], along[1], along[2], crossings)
    prove every time in arrivals { time < 1 << 31 }
    for i in 0..group_size {
      visit = group[i]
      if i > 0 and visit.cell == group[0].cell { continue }
      var updated = @times[visit.padded], lowered = [unchanged; lanes]
      for k in 0..lanes {
        time = arrivals[i * lanes + k]
        lowered[k] = if i32.wrap(time) < i32.wrap(updated[k]) { time } else { unchanged }
        updated[k] = u32.wrap(min(i32.wrap(time), i32.wrap(updated[k])))
      }

      for axis in 0..3 {
        behind = @times[visit.behind[axis]]
        for k in 0..lanes {
          is_unsettled[axis][k] = if i32.wrap(lowered[k]) < i32.wrap(behind[k]) {
            wall
          } else {
            is_unsettled[axis][k]
          }
        }
      }

      @notes[visit.cell] = lowered
      @times[visit.padded] = updated
    }
  }

  @is_unsettled = is_unsettled
}

// A cell only takes its time from earlier ones. So a neighbor needs another sweep only if a cell on
// the face between them was lowered, and is now earlier than the cell across from it.
simd fn Batch.find_wakes(edit self) {
  var behind = [[unchanged; lanes]; 3], ahead = [[unchanged; lanes]; 3], i = 0
  while i < side {
    for j in 0..side {
      @compare(cell_at(0, j, i), padded_at(-1, j, i), edit behind[0])
      @compare(cell_at(j, 0, i), padded_at(j, -1, i), edit behind[1])
      @compare(cell_at(j, i, 0), padded_at(j, i, -1), edit behind[2])
      @compare(cell_at(side - 1, j, i), padded_at(side, j, i), edit ahead[0])
      @compare(cell_at(j, side - 1, i), padded_at(j, side, i), edit ahead[1])
      @compare(cell_at(j, i, side - 1), padded_at(j, i, side), edit ahead[2])
    }

    i += 1
  }

  (@wakes_behind, @wakes_ahead) = (behind, ahead)
}

inline fn Batch.compare(self, cell: Int, across: Int, edit earliest: Row) {
  for k in 0..lanes {
    time = @notes[cell][k]
    is_earlier = i32.wrap(time) < i32.wrap(@times[across][k])
    earliest[k] = if is_earlier { min(earliest[k], time) } else { earliest[k] }
  }
}

// Turns each lane back into pages.
simd fn Batch.pack(edit self, mirror: Mirror, moves: [Move]) {
  proved require fill_block(moves)
  claim every k in 0..lanes {
    every spot: Spot { @new_time(k, spot) == @times[mirror.row_of(spot, k)][k] }
  }

  var base = [wall; lanes], latest = [u32(0); lanes]
  for done, move in moves {
    invariant every i in 0..done { moves[i].is_between(@times, base, latest, side) }

    for x in 0..side {
      invariant move.is_between(@times, base, latest, x)

      first = @times[Int(move.first) + x]
      second = @times[Int(move.second) + x]
      for k in 0..lanes {
        base[k] = min(base[k], min(first[k], second[k]))
        latest[k] = max(latest[k], max(first[k], second[k]))
      }
    }
  }

  var spread = [u32(0); lanes], widest: u32 = 0
  for k in 0..lanes {
    invariant every i in 0..k { spread[i] == latest[i] -% base[i] and spread[i] <= widest }

    spread[k] = latest[k] -% base[k]
    widest = max(widest, spread[k])
  }

  for done, move in moves {
    invariant every i in 0..done {
      moves[i].is_packed(@times, @near, @far, base, spread, mirror)
    }

    var near = [[u32(0); lanes]; side], far = [[u32(0); lanes]; side]
    for x in 0..side {
      invariant every i in 0..x {
        encode(
          near[i],
          far[i],
          base,
          spread,
          mirror,
          @times[move.first + i],
          @times[move.second + i],
          lanes,
        )
      }

      first = @times[Int(move.first) + x]
      second = @times[Int(move.second) + x]
      for k in 0..lanes {
        invariant encode(near[x], far[x], base, spread, mirror, first, second, k)

        near_offset = (if mirror.y[k] != 0 { second[k] } else { first[k] }) -% base[k]
        far[x][k] = (if mirror.y[k] != 0 { first[k] } else { second[k] }) -% base[k]
        near[x][k] = if spread[k] > max_narrow {
          near_offset
        } else {
          near_offset | (far[x][k] <<% 16)
        }

        prove encodes(
          near[x][k],
          far[x][k],
          base[k],
          spread[k],
          mirror.y[k],
          first[k],
          second[k],
        ) by {
          halves_come_apart(near_offset, far[x][k])
        }
      }
    }

    scatter(mirrored(near, mirror), edit @near, mirror.line(move.j, move.z))
    if widest > max_narrow {
      scatter(mirrored(far, mirror), edit @far, mirror.line(move.j, move.z))
    }

    prove move.is_packed(@times, @near, @far, base, spread, mirror)
  }

  (@base, @spread) = (base, spread)
  prove every k in 0..lanes {
    every spot: Spot { @new_time(k, spot) == @times[mirror.row_of(spot, k)][k] }
  } by {
    packed_cell(@times, @near, @far, base, spread, mirror, moves, spot, k)
  }
}

inline fn scatter(rows: Rows, edit pages: [Page; lanes], line: Int) {
  claim 0 <= line < page_size
  claim every k in 0..lanes {
    every x in 0..side { pages[k][line][x] == rows[x][k] }
  }

  claim every k in 0..lanes {
    every i in 0..page_size { i == line or pages[k][i] == (old pages)[k][i] }
  }

  var lines = [[u32(0); side]; lanes]
  for k in 0..lanes {
    for x in 0..side { lines[k][x] = rows[x][k] }
  }

  for k in 0..lanes { pages[k][line] = lines[k] }
}

inline fn padded_at(x: Int, y: Int, z: Int) -> Int {
  x + 1 + padded_side * (y + 1 + padded_side * (z + 1))
}

type Padded = u16 where it < padded_size

// `behind` has the cell before this one on each axis. On a face, it has a corner of the halo
// instead, which is always 0.
type Visit {
  cell: u16 where it < block_size,
  padded: u16 where 111 <= it <= 888,
  behind: [Padded; 3],
}

// An update takes over a hundred cycles from end to end, so several are made in step.
const group_size = 4

// The cells in the order that a sweep visits them. No cell of a group waits for another, and that
// gives the same times as three nested loops.
const visits = grouped_visits()

// Goes by diagonals, and repeats a group's first cell if too few are ready.
fn grouped_visits() -> List<[Visit; group_size]> {
  var waiting = List
    .filled_by(block_size, i => [i % side, i / side % side, i / (side * side)])
    .sorted_by(position => position.sum())
  var groups = List<[Visit; group_size]>(), is_waiting = [false; padded_size]
  for [x, y, z] in waiting { is_waiting[padded_at(x, y, z)] = true }
  while not waiting.is_empty() {
    ready = waiting
      .map(position => visit_at(position))
      .filter(visit => visit.behind.all(at => not is_waiting[at]))
    var group = [ready[0]; group_size]
    for i, visit in ready.first_items(group_size) {
      group[i] = visit
      is_waiting[visit.padded] = false
    }

    groups.push(group)
    waiting.retain(position => is_waiting[padded_at(position[0], position[1], position[2])])
  }

  groups
}

fn visit_at(position: [Int; 3]) -> Visit {
  [x, y, z] = position
  var behind = [Padded(0); 3]
  for axis in 0..3 {
    if position[axis] > 0 { behind[axis] = Padded(padded_at(x, y, z) - steps[axis]) }
  }

  Visit { cell: u16(cell_at(x, y, z)), padded: u16(padded_at(x, y, z)), behind }
}
