// A number for each cell of a grid, kept in cubic blocks at about two bytes a cell.
//
// A block holds each number as an offset from its base. Most blocks are narrow, which means that
// their offsets fit in 16 bits. One page then has them all, two to a word. A wide block has two
// pages, with a whole word for each offset.

pub const side = 8
pub const block_size = side * side * side

// A word for each cell along x.
pub type Line = [u32; side]

// Line `half * z + j` has the cells at y = j, which are called near, or those at y = 7 - j, which
// are far, or both. So to mirror a block along y is to swap the two.
pub const half = side / 2
pub const page_size = half * side
pub type Page = [Line; page_size]

pub const blank_page: Page = [[0; side]; page_size]
pub const max_narrow = 0xffff

// The pages that have a block's offsets. In a narrow block they're the same one.
pub data Place { base: u32, near: u32 = 0, far: u32 = 0 }

pub inline fn Place.is_wide(self) -> Bool { @near != @far }

// Page 0 is blank, and is shared by the blocks that have only one number.
pub type Blocks {
  pub readonly places: List<Place>,
  pub readonly pages: List<Page>,
  spare: List<u32>,
}
  claim @pages.size > 0 and every page in @spare { page < @pages.size }
  claim every place in @places { place.near < @pages.size and place.far < @pages.size }

// A cell's position in its block. Only claims use it.
pub data Spot {
  x: Int where 0 <= it < side,
  y: Int where 0 <= it < side,
  z: Int where 0 <= it < side,
}

pub spec fn Spot.line(self) -> Int { half * @z + min(@y, side - 1 - @y) }

// The number that a cell's words in the two pages stand for.
pub spec fn decoded(base: u32, is_wide: Bool, near: u32, far: u32, is_near: Bool) -> u32 {
  if is_wide {
    return base +% (if is_near { near } else { far })
  }

  base +% (if is_near { near & max_narrow } else { near >> 16 })
}

pub spec fn number_in(base: u32, is_wide: Bool, near: Page, far: Page, spot: Spot) -> u32 {
  decoded(base, is_wide, near[spot.line()][spot.x], far[spot.line()][spot.x], spot.y < half)
}

pub spec fn Blocks.number(self, index: Int, spot: Spot) -> u32 {
  place = @places.get(index) else return 0
  number_in(place.base, place.is_wide(), @pages[place.near], @pages[place.far], spot)
}

// No page but the blank one has two uses, so any block can be set.
pub spec fn Blocks.is_unshared(self) -> Bool {
  (every place in @places { (place.near == 0) == (place.far == 0) })
    and (every i, place in @places {
      every j, other in @places {
        i == j or place.near == 0 or not (other.is_on(place.near) or other.is_on(place.far))
      }
    })
    and (every page in @spare {
      page != 0 and every place in @places { not place.is_on(page) }
    })
    and every j in 0..@spare.size {
      every i in 0..j { @spare[i] != @spare[j] }
    }
}

spec fn Place.is_on(self, page: u32) -> Bool { @near == page or @far == page }

pub fn Blocks.new() -> Blocks { Blocks { places: [], pages: [blank_page], spare: [] } }

// Returns `count` blocks that are all `value`.
pub fn Blocks.filled(count: Size, value: u32) -> Blocks {
  claim result.is_unshared()

  var grid = Blocks { places: List.filled(count, Place { base: value }), pages: [], spare: [] }

  // Memory costs nothing until it's written, and with this much the pages never have to move.
  grid.pages.reserve_exact(2 * count + 1)
  grid.pages.push(blank_page)
  grid
}

// Adds a block that's all `value`.
pub fn Blocks.push_uniform(edit self, value: u32) { @places.push(Place { base: value }) }

// Adds a block that shares an earlier one's pages, after which neither may be set.
pub fn Blocks.push_same_as(edit self, index: Size) { @places.push(@places[index]) }

// Adds all of another grid's blocks.
pub fn Blocks.extend(edit self, other: Blocks) {
  offset = u32(@pages.size - 1)
  @pages.extend(other.pages[1..])
  for place in other.places {
    is_blank = place.near == 0
    @places.push(
      if is_blank {
        place
      } else {
        Place { ..place, near: place.near + offset, far: place.far + offset }
      }
    )
  }
}

// Returns a block's numbers along x.
pub inline fn Blocks.line(self, index: Size, y: Size, z: Size) -> Line {
  claim every spot: Spot {
    if spot.y == y and spot.z == z { result[spot.x] == @number(index, spot) }
  }

  place = @places[index]
  is_near = y < half
  words = @pages[if is_near { place.near } else { place.far }][half * z + min(y, side - 1 - y)]
  shift = if place.is_wide() or is_near { 0 } else { 16 }
  mask: u32 = if place.is_wide() { u32.max_value() } else { max_narrow }
  var cells = [u32(0); side]
  for x in 0..side { cells[x] = place.base +% ((words[x] >> shift) & mask) }
  cells
}

// Returns false only if the block doesn't have this number.
pub inline fn Blocks.may_have(self, index: Size, number: u32) -> Bool {
  place = @places[index]
  if number < place.base { return false }
  offset = number - place.base
  if not place.is_wide() { return offset <= max_narrow }
  var count: u32 = 0
  for line in 0..page_size {
    for x in 0..side {
      count +%= u32(@pages[place.near][line][x] == offset)
        | u32(@pages[place.far][line][x] == offset)
    }
  }

  count > 0
}

// Writes the numbers at depth `z` of `count` blocks that are side by side, as eight rows of
// little-endian bytes.
pub simd fn Blocks.unpack(self, first: Size, count: Size, z: Size, edit bytes: [u8]) {
  require z < side, bytes.size == count * 4 * side * side
  claim every i in 0..count { @is_unpacked(first + i, z, bytes, count, i, half) }

  for i, place in @places[first..first + count] {
    // The pages are in the order that the wave got to them, which the processor can't foresee.
    if @places.get(first + i + 24) is some(later) {
      @pages[later.near].prefetch(half * z)
      @pages[later.near].prefetch(half * z + 2)
    }

    mask: u32 = if place.is_wide() { u32.max_value() } else { max_narrow }
    shift = if place.is_wide() { 0 } else { 16 }
    for j in 0..half {
      invariant every done in 0..i { @is_unpacked(first + done, z, bytes, count, done, half) }

      near = @pages[place.near][half * z + j]
      far = @pages[place.far][half * z + j]
      spec (near_at, far_at) = ((j * count + i) * 4 * side, ((side - 1 - j) * count + i) * 4 * side)
      edit near_bytes = bytes[(j * count + i) * 4 * side..][..4 * side]
      for x in 0..side { near_bytes.store_le32(4 * x, place.base +% (near[x] & mask)) }

      edit far_bytes = bytes[((side - 1 - j) * count + i) * 4 * side..][..4 * side]
      for x in 0..side {
        invariant every k in 0..x {
          far_bytes.load_le32(4 * k) == place.base +% (far[k] >> shift)
        }

        far_bytes.store_le32(4 * x, place.base +% (far[x] >> shift))
      }

      prove every x in 0..side {
        bytes.load_le32(near_at + 4 * x) == @number(first + i, Spot { x, y: j, z })
      }
    }
  }
}

spec fn Blocks.is_unpacked(
  self,
  index: Int,
  z: Int,
  bytes: [u8],
  count: Int,
  i: Int,
  lines: Int,
) -> Bool {
  every spot: Spot {
    at = 4 * (side * (spot.y * count + i) + spot.x)
    if spot.z == z and min(spot.y, side - 1 - spot.y) < lines {
      0 <= at <= bytes.size - 4 and bytes.load_le32(at) == @number(index, spot)
    }
  }
}

// `cells` has x changing fastest, and z slowest.
pub simd fn Blocks.set(edit self, index: Size, cells: [u32; block_size]) {
  claim if (old self).is_unshared() { @is_unshared() }

  var base = cells[0], greatest = cells[0]
  for cell in cells { (base, greatest) = (min(base, cell), max(greatest, cell)) }

  is_wide = greatest - base > max_narrow
  var near = blank_page, far = blank_page
  for line in 0..page_size {
    near_cells = cells[cell_at(0, line % half, line / half)..][..side]
    far_cells = cells[cell_at(0, side - 1 - line % half, line / half)..][..side]
    for x in 0..side {
      far[line][x] = far_cells[x] - base
      near[line][x] = (near_cells[x] - base) | (if is_wide { 0 } else { far[line][x] <<% 16 })
    }
  }

  @set_pages(index, base, is_wide, near, far)
}

// If the block is narrow, `far` isn't used.
pub simd fn Blocks.set_pages(
  edit self,
  index: Size,
  base: u32,
  is_wide: Bool,
  near: Page,
  far: Page,
) {
  // The block gets the new numbers, and no other changes.
  claim @places.size == old @places.size
  claim if (old self).is_unshared() { @is_unshared() }
  claim if (old self).is_unshared() {
    every spot: Spot {
      @number(index, spot) == number_in(base, is_wide, near, far, spot)
    }
  }

  claim if (old self).is_unshared() {
    every other in 0..@places.size {
      every spot: Spot {
        other == index or @number(other, spot) == (old self).number(other, spot)
      }
    }
  }

  before = @places[index]
  var place = Place { base, near: if before.near == 0 { @new_page() } else { before.near } }
  @pages[place.near] = near
  if is_wide {
    place.far = if before.is_wide() { before.far } else { @new_page() }
    @pages[place.far] = far
  } else {
    if before.is_wide() { @spare.push(before.far) }
    place.far = place.near
  }

  @places[index] = place
}

inline fn Blocks.new_page(edit self) -> u32 {
  if @spare.pop() is some(page) { return page }
  @pages.push(blank_page)
  u32(@pages.size - 1)
}

pub inline fn cell_at(x: Int, y: Int, z: Int) -> Int { x + side * (y + side * z) }
