// What it means for the search to be right about an event. Only claims and proofs use this.
import /src/grid { Cell, Shape }
import /src/misfit { Fit, Grids, Pick, misfit_of, starts_at }

// The fit is for a cell of the grid, and has that cell's misfit and total.
spec fn is_exact(fit: Fit, shape: Shape, grids: Grids, picks: [Pick]) -> Bool {
  opaque
  starts = starts_at(grids, picks, fit.index)
  fit.index < shape.cell_count() and fit.misfit == misfit_of(starts) and fit.total == starts.sum()
}

// No cell has a smaller misfit, and no earlier one has the same.
spec fn is_unbeaten(fit: Fit, shape: Shape, grids: Grids, picks: [Pick]) -> Bool {
  opaque
  every index in 0..shape.cell_count() {
    other = misfit_of(starts_at(grids, picks, index))
    fit.misfit < other or (fit.misfit == other and fit.index <= index)
  }
}

// The right answer for one event, given some grids. The search's claims follow that cell through
// it.
pub data Answer { shape: Shape, grids: Grids, event: u32, picks: List<Pick>, cell: Cell, fit: Fit }

pub spec fn Answer.is_right(self) -> Bool {
  @cell.x < @shape.nx
    and @cell.y < @shape.ny
    and @cell.z < @shape.nz
    and @fit.index == @cell.x + @shape.nx * (@cell.y + @shape.ny * @cell.z)
    and is_exact(@fit, @shape, @grids, @picks)
    and is_unbeaten(@fit, @shape, @grids, @picks)
}

pub spec fn Answer.allows(self, found: Fit?) -> Bool {
  if found is some(fit) { is_exact(fit, @shape, @grids, @picks) }
}

// Since then, no wrong fit has been taken, and the right one hasn't been let go.
pub spec fn Answer.is_kept(self, before: Fit?, after: Fit?) -> Bool {
  (if @allows(before) { @allows(after) }) and if before == @fit { after == @fit }
}

// If neither fit was wrong, nor is the one that's left, which is the right one if either was.
pub spec fn Answer.is_joined(self, one: Fit?, other: Fit?, left: Fit?) -> Bool {
  if @is_right() and @allows(one) and @allows(other) {
    @allows(left) and if one == @fit or other == @fit { left == @fit }
  }
}

pub spec fn Answer.norm(self) -> F64 {
  opaque
  (F64(max(@fit.misfit, Int.min_value())) / F64(@picks.size)).sqrt()
}

// Rounding never puts two norms in the wrong order.
proof fn norm_grows(less: i128, more: i128, count: Size) {
  require Int.min_value() <= less <= more <= Int.max_value(), count > 0
  claim not misfit.norm(more, count) < misfit.norm(less, count)

  root_grows(F64(less) / F64(count), F64(more) / F64(count))
}

proof fn root_grows(less: F64, more: F64) {
  require less <= more
  claim not more.sqrt() < less.sqrt()
}

pub spec fn Answer.has_least_norm(self, fit: Fit) -> Bool {
  if @picks.size > 0 and Int.of(fit.misfit) is not none {
    not misfit.norm(fit.misfit, @picks.size) < @norm()
  }
}

pub proof fn answer_is_best(answer: Answer, fit: Fit) {
  require answer.is_right(), answer.allows(fit)
  claim fit == answer.fit or (answer.fit.beats(fit) and fit.index != answer.fit.index)
  claim answer.has_least_norm(fit)

  if answer.picks.size > 0 and Int.of(fit.misfit) is not none {
    norm_grows(max(answer.fit.misfit, Int.min_value()), fit.misfit, answer.picks.size)
  }
}
