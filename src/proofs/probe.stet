// Terms and lemmas for the proof that a probe leaves out none of its block's cells.
part of probe

pub spec fn Probe.is_inside(self, shape: Shape, i: Int) -> Bool {
  @x + i % side < shape.nx and @y + i / side < shape.ny
}

proof fn corner_mask(width: Int, height: Int) {
  require 1 <= width <= side, 1 <= height <= side
  claim every i in 0..64 {
    has_bit(u64(((u64(1) << width) - 1) * 0x0101_0101_0101_0101) >> (side * (side - height)), i)
      == (i % side < width and i / side < height)
  }
}
