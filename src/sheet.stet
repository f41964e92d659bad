// Some whole rows along x at one depth, for each station, as they are in the file. The search takes
// one depth at a time, so that all the stations' times fit in the cache.
import ./blocks { side }
import ./grid { Cell, Shape }
import ./misfit { Fit, Grids, Pick, Starts, starts_at, time_at }
import ./proofs/answer { Answer }
import ./readings { ReadTimes }

// Stations that follow one another with the same times share them, as a cable's channels in one
// cell do. So thousands of those still fit in the cache.
pub type Sheet {
  pub readonly shape: Shape,
  pub readonly y: Int = 0,
  pub readonly z: Int = 0,
  pub readonly rows: Size = 0,
  stride: Size,  // The bytes for each station.
  bytes: List<u8>,
  places: List<Size>,  // Where each station's bytes start.
}

// It has room for `count` rows of blocks. A block may stick out past the last row's last cell.
pub fn Sheet.new(shape: Shape, station_count: Size, count: Size) -> Sheet {
  stride = (4 * (count * side * shape.nx + side)).round_up(64)
  bytes = List.filled(station_count * stride, u8(0))
  Sheet { shape, stride, bytes, places: List.filled(station_count, Size(0)) }
}

// Takes in these stations' times for the `rows` rows that start at the cell (0, y, z).
pub fn Sheet.load<E>(
  edit self,
  y: Size,
  rows: Size,
  z: Size,
  stations: [Size],
  read: ReadTimes<E>,
) {
  require 4 * rows * @shape.nx <= @stride
  claim @shape == old @shape and @y == y and @rows == rows and @z == z
  claim every grids: Grids {
    if succeeds and readings_match(grids) {
      every station in stations { @shows(grids, station) }
    }
  }

  (@y, @rows, @z) = (y, rows, z)
  (first, size) = (@shape.index_of(Cell { x: 0, y, z }), 4 * rows * @shape.nx)
  var free: Size = 0, last: Size = 0
  for done, station in stations {
    // A read never lands on bytes that an earlier station uses.
    invariant done == 0 or last + size <= free
    invariant every earlier in stations[..done] {
      earlier < @places.size and @places[earlier] <= last
    }

    read_times(station, first, edit @bytes[free..][..size], read)
    if done == 0 or @bytes[free..][..size] != @bytes[last..][..size] {
      (last, free) = (free, free + @stride)
    }

    @places[station] = last
  }
}

// Claims can name this function's calls, but not a parameter's.
fn read_times<E>(station: Size, first: Size, edit bytes: [u8], read: ReadTimes<E>) {
  read(station, first, edit bytes)
}

// Every reading so far gave the times that these grids have.
pub spec fn readings_match(grids: Grids) -> Bool {
  every read_times(station, first, bytes, _) returned _ { are_times(bytes, grids, station, first) }
}

spec fn are_times(bytes: [u8], grids: Grids, station: Int, first: Int) -> Bool {
  every i in 0..bytes.size / 4 { bytes.load_le32(4 * i) == time_at(grids, station, first + i) }
}

pub spec fn Sheet.shows(self, grids: Grids, station: Int) -> Bool {
  opaque
  start = @places.get(station) else return false
  end = start + 4 * @rows * @shape.nx
  end <= @bytes.size
    and are_times(@bytes[start..end], grids, station, @shape.nx * (@y + @shape.ny * @z))
}

// These are the answer's picks, and the sheet has their stations' times.
pub spec fn Sheet.serves(self, answer: Answer, picks: [Pick]) -> Bool {
  answer.is_right()
    and answer.picks == picks
    and answer.shape == @shape
    and 0 <= @z < @shape.nz
    and every pick in picks { @shows(answer.grids, pick.station) }
}

// Returns where a cell's time is, among any station's bytes.
pub inline fn Sheet.offset(self, x: Int, y: Int) -> Int { 4 * (x + @shape.nx * (y - @y)) }

pub inline fn Sheet.time(self, station: Size, offset: Int) -> u32 {
  @bytes.load_le32(@places[station] + offset)
}

pub inline fn Sheet.slice(self, station: Size, offset: Int, size: Int) -> [u8] {
  @bytes[@places[station] + offset..][..size]
}

// The sheet has to have the cell.
pub inline fn Sheet.starts(self, picks: [Pick], cell: Cell) -> Starts {
  at = @offset(cell.x, cell.y)
  Starts.of(picks, station => @time(station, at))
}

// Works out a cell's misfit exactly.
pub inline fn Sheet.fit(self, picks: [Pick], cell: Cell) -> Fit {
  proved require cell.x < @shape.nx and @y <= cell.y < min(@y + @rows, @shape.ny) and cell.z == @z
  claim result.index == @shape.index_of(cell)
  claim every answer: Answer {
    if @serves(answer, picks) { answer.allows(result) }
  }

  at = @offset(cell.x, cell.y)
  starts = Starts.of(picks, station => @time(station, at))
  fit = Fit { misfit: starts.misfit(), index: @shape.index_of(cell), total: starts.total }
  prove every answer: Answer {
    if @serves(answer, picks) { answer.allows(fit) }
  } by {
    prove every pick in picks {
      @time(pick.station, at) == time_at(answer.grids, pick.station, fit.index)
    } by {
      shown_time(self, answer.grids, pick.station, cell)
    }

    prove fit.index < @shape.cell_count()
    prove starts.total == starts_at(answer.grids, picks, fit.index).sum()
    prove starts.squares == starts_at(answer.grids, picks, fit.index).sum(start => start * start)
  }

  fit
}

proof fn shown_time(sheet: Sheet, grids: Grids, station: Int, cell: Cell) {
  require sheet.shows(grids, station),
    0 <= station < sheet.places.size,
    cell.x < sheet.shape.nx,
    sheet.y <= cell.y < sheet.y + sheet.rows

  spec i = cell.x + sheet.shape.nx * (cell.y - sheet.y)
  spec at = sheet.places[station] + 4 * i
  claim 0 <= at <= sheet.bytes.size - 4
  claim sheet.bytes.load_le32(at)
    == time_at(grids, station, cell.x + sheet.shape.nx * (cell.y + sheet.shape.ny * sheet.z))
}
