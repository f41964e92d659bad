// Rock, grids and picks for the tests to work on.
import random
import ./chart { Chart }
import ./grid { Cell, Rock, Shape, Speed }
import ./medium { Medium, Slab, TooSlow }
import ./misfit { Pick }
import ./sifting { Inquiry }
import ./sweeping { Field }

pub type Geology = uniform | layered | rubble | maze

// The room that's left for rounding has to grow with the number of stations.
pub table NetworkSize | least: Int | most: Int {
  few                 | 1          | 6
  dozens              | 7          | 99
  hundreds            | 100        | 999
}

pub fn NetworkSize.any_count(self, edit rng: random.Rng) -> Size {
  @least + rng.below(@most - @least + 1)
}

pub fn rock_of(shape: Shape, speed: fn(Cell) -> Int) -> Rock {
  Rock { shape, speeds: List.filled_by(shape.cell_count(), i => Speed(speed(shape.cell_at(i)))) }
}

// The grid has up to three blocks along each axis, and the last is seldom whole.
pub fn any_rock(edit rng: random.Rng, geology: Geology) -> Rock {
  shape = Shape {
    nx: 1 + rng.below(20),
    ny: 1 + rng.below(20),
    nz: 1 + rng.below(20),
    spacing: 100,
  }

  layers = List.filled_by(7, _ => 1500 + rng.below(7000))
  rock_of(shape, cell => match geology {
    :uniform => layers[0]
    :layered => layers[cell.z / 3]
    :rubble => 10 + rng.below(8000)
    :maze => if rng.below(3) == 0 { 65_535 } else { 10 }
  })
}

pub fn any_cell(edit rng: random.Rng, shape: Shape) -> Cell {
  shape.cell_at(rng.below(shape.cell_count()))
}

pub fn medium_of(rock: Rock) -> Medium {
  area = rock.shape.nx * rock.shape.ny
  slabs = List.filled_by(rock.shape.nz.ceil_div(8), i => {
    Slab.new(rock.shape, 8 * i, rock.speeds.chunk_up_to(i, 8 * area).map(speed => u16(speed)))
  })

  Medium.new(rock.shape, slabs)
}

pub fn times_in(rock: Rock, source: Cell, threads: Size = 1) -> List<u32> {
  crust = medium_of(rock)
  var field = Field.new(crust, source, threads)
  while field.sweep(crust) > 0 {}
  if field.first_unreached(crust) is some(cell) { fail TooSlow.to_reach(cell) }
  flatten(field, crust)
}

pub fn flatten(field: Field, crust: Medium) -> List<u32> {
  var times = List<u32>()
  field.each_row(crust, bytes => times.append(bytes.load_le32s(time => time)))
  times
}

pub fn copy_out(times: [u32], edit bytes: [u8]) {
  for i in 0..bytes.size / 4 { bytes.store_le32(4 * i, times[i]) }
}

pub fn any_picks(edit rng: random.Rng, grids: [List<u32>], count: Size, noise: Int) -> List<Pick> {
  source = rng.below(grids[0].size)
  rng.sample(List.filled_by(grids.size, station => u32(station)), count).map(station => {
    Pick { station, time: u32(grids[station][source] + rng.below(noise)) }
  })
}

pub table Noise | ticks: Int {
  exact         | 1
  slight        | 2000
  wild          | 2_000_000_000
}

// The times in uniform rock, from stations that may be far outside the grid. From far enough away,
// many cells fit almost equally well.
pub fn any_grids(edit rng: random.Rng, shape: Shape, count: Size) -> List<List<u32>> {
  reach = [20, 2000, 200_000][rng.below(3)]
  List.filled_by(count, _ => {
    (east, north) = (rng.below(reach), rng.below(reach))
    List.filled_by(shape.cell_count(), i => {
      Cell { x, y, z } = shape.cell_at(i)
      u32((4_000_000 * ((x - east).pow(2) + (y - north).pow(2) + z * z)).isqrt())
    })
  })
}

pub fn chart_of(shape: Shape, grids: [List<u32>]) -> Chart {
  Chart.new(
    shape,
    grids.size,
    (station, first, edit bytes) => copy_out(grids[station][first..], edit bytes),
  )
}

pub fn sift_grids<I: Inquiry>(
  shape: Shape,
  grids: [List<u32>],
  inquiries: [I?],
  visits_per_share: Size = 1000,
) -> List<I.Finding?> {
  sifting.sift(
    chart_of(shape, grids),
    inquiries,
    (station, first, edit bytes) => copy_out(grids[station][first..], edit bytes),
    visits_per_share,
  )
}

// Writes so many ticks and a part of one as seconds, with the point and the exponent anywhere. It
// also returns the nearest whole number of ticks. Most of the parts are a half, or very near one.
pub fn any_spelling(edit rng: random.Rng, ticks: Int) -> (Text, Int) {
  run = rng.below(30)
  (part, nearest) = match rng.below(6) {
    0 => ("", ticks)
    1 => ("{rng.below(5)}{rng.below(1_000_000)}", ticks)
    2 => ("4{"9".repeat(run)}", ticks)
    3 => ("5{"0".repeat(run)}", ticks + 1)
    4 => ("5{"0".repeat(run)}1", ticks + 1)
    else => ("{5 + rng.below(5)}{rng.below(1_000_000)}", ticks + 1)
  }

  digits = "{ticks.zero_pad(5 + rng.below(20))}{part}"
  usual = digits.size - part.size - 5
  if rng.below(2) == 0 { return ("{digits[..usual]}.{digits[usual..]}", nearest) }
  point = rng.below(digits.size + 1)
  ("{digits[..point]}.{digits[point..]}{["e", "E"][rng.below(2)]}{usual - point}", nearest)
}
