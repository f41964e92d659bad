// Terms and lemmas for the proof that a probe finds the answer.
part of closeup

spec fn Probe.is_inside(self, shape: Shape, i: Int) -> Bool {
  @x + i % side < shape.nx and @y + i / side < shape.ny
}

spec fn Probe.will_find(
  self,
  answer: Answer,
  sheet: Sheet,
  picks: [Pick],
  estimates: Cells<F32>,
) -> Bool {
  sheet.serves(answer, picks)
    and @seeks(answer)
    and answer.cell.z == sheet.z
    and is_fair(estimates, @bit_of(answer.cell), answer.norm(), @gauge)
}

proof fn corner_mask(width: Int, height: Int) {
  require 1 <= width <= side, 1 <= height <= side
  claim every i in 0..64 {
    has_bit(u64(((u64(1) << width) - 1) * 0x0101_0101_0101_0101) >> (side * (side - height)), i)
      == (i % side < width and i / side < height)
  }
}

proof fn shown_time(sheet: Sheet, grids: Grids, station: Int, cell: Cell) {
  require sheet.shows(grids, station),
    0 <= station < sheet.places.size,
    cell.x < sheet.shape.nx,
    sheet.y <= cell.y < sheet.y + sheet.rows

  spec i = cell.x + sheet.shape.nx * (cell.y - sheet.y)
  spec at = sheet.places[station] + 4 * i
  claim 0 <= at <= sheet.bytes.size - 4
  claim sheet.bytes.load_le32(at)
    == time_at(grids, station, cell.x + sheet.shape.nx * (cell.y + sheet.shape.ny * sheet.z))
}

// Rounding never puts two norms in the wrong order.
proof fn norm_grows(less: i128, more: i128, count: Size) {
  require Int.min_value() <= less <= more <= Int.max_value(), count > 0
  claim not misfit.norm(more, count) < misfit.norm(less, count)

  root_grows(F64(less) / F64(count), F64(more) / F64(count))
}

proof fn root_grows(less: F64, more: F64) {
  require less <= more
  claim not more.sqrt() < less.sqrt()
}

spec fn Answer.is_no_farther(self, fit: Fit) -> Bool {
  if @picks.size > 0 and Int.of(fit.misfit) is not none {
    not misfit.norm(fit.misfit, @picks.size) < @norm()
  }
}

pub proof fn answer_is_best(answer: Answer, fit: Fit) {
  require answer.is_right(), answer.allows(fit)
  claim fit == answer.fit or (answer.fit.beats(fit) and fit.index != answer.fit.index)
  claim answer.is_no_farther(fit)

  if answer.picks.size > 0 and Int.of(fit.misfit) is not none {
    norm_grows(max(answer.fit.misfit, Int.min_value()), fit.misfit, answer.picks.size)
  }
}
