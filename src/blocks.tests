import random

table Spread  | most: Int {
  none_at_all | 0
  narrow      | 0xffff
  just_wide   | 0x1_0000
  widest      | 0xffff_ffff
}

test "each block keeps its numbers as it and the others change width" (
  seed: u32,
  changes: List<(Bool, Spread)>,
) {
  var rng = random.new(seed), grid = Blocks.filled(2, 7), expected = [[u32(7); block_size]; 2]
  for (is_second, spread) in changes.first_items(8) {
    index = Int(is_second)
    base = rng.below((1 << 32) - spread.most)
    for edit cell in expected[index] { cell = u32(base + rng.below(spread.most + 1)) }
    (expected[index][9], expected[index][500]) = (u32(base), u32(base + spread.most))
    grid.set(index, expected[index])
    expect grid.places[index].is_wide() == (spread.most > 0xffff) and grid.pages.size <= 5
    for at, cells in expected {
      for i, cell in cells { expect grid.line(at, i / 8 % 8, i / 64)[i % 8] == cell }
    }
  }
}
