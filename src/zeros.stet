// Where a station's time is 0. That's so only in its own cell, since a wave takes more than a tick
// to cross any other. So a second 0 is damage, such as a crash or a broken copy leaves.
import ./records { Invalid }

// What a grid has, or a part of one. `at` holds the cell's index in the whole grid.
pub type Zeros = nowhere | at(Size) | several

// `bytes` has the times from the cell at the index `first` on.
pub simd fn Zeros.find(first: Size, bytes: [u8]) -> Zeros {
  claim result.describes(first, bytes, bytes.size / 4)

  // Nearly every part has none, and this loop is vectorized.
  var least = u32.max_value()
  for i in 0..bytes.size / 4 { least = min(least, bytes.load_le32(4 * i)) }
  if least > 0 { return :nowhere }

  var found = Zeros.nowhere
  for i in 0..bytes.size / 4 {
    if bytes.load_le32(4 * i) == 0 { found = joined(found, :at(first + i)) }
  }

  found
}

// It's true of the first `count` times in `bytes`.
spec fn Zeros.describes(self, first: Int, bytes: [u8], count: Int) -> Bool {
  match self {
    :nowhere => every i in 0..count { not is_zero(bytes, i) }
    :at(index) => first <= index < first + count
      and every i in 0..count { is_zero(bytes, i) == (first + i == index) }
    :several => any i in 0..count {
      is_zero(bytes, i) and any j in 0..i { is_zero(bytes, j) }
    }
  }
}

spec fn is_zero(bytes: [u8], i: Int) -> Bool {
  0 <= i < bytes.size / 4 and bytes.load_le32(4 * i) == 0
}

// The two parts have no cell in common.
pub fn joined(one: Zeros, other: Zeros) -> Zeros {
  if one is :nowhere { other } else if other is :nowhere { one } else { :several }
}

// Takes each station's name, and the zeros of its whole grid.
pub fn check(names: [Text], all: [Zeros]) {
  require names.size == all.size
  claim fails == all.has(:several)

  if all.find(:several) is some(station) {
    fail Invalid {
      message: "station {names[station]}'s grid has a time of 0 in more than one cell",
    }
  }
}
