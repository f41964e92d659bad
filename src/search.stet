// Finds an event's best cell.
//
// The chart rules out nearly every block, and floats rule out nearly every cell of the rest. The
// misfits of those that are left are worked out exactly.
import masks
import ./chart { Chart, Lead, block_count }
import ./misfit { Fit, Pick }
import ./probe { Cells, Probe, likeliest_cell }
import ./proofs/answer { Answer, answer_is_best }
import ./sheet { Sheet }
import ./sifting { Inquiry, Scope, block_is_in_grid, goal_of }

// Asks for the cell with the smallest misfit.
pub data Search { picks: List<Pick> }

pub Search is Inquiry {
  Finding = Fit

  spec fn seeks(self, answer: Answer) -> Bool { @picks == answer.picks }
  spec fn fit_in(found: Fit?) -> Fit? { found }

  inline fn picks(self) -> [Pick] { @picks }

  fn start(self, chart: Chart) -> (Fit?, Scope) {
    prove every answer: Answer {
      if answer.is_right() { goal_of(answer).block < block_count(answer.shape) }
    } by {
      block_is_in_grid(answer)
    }

    var leads = List<Lead>()
    limit = chart.find_leads(@picks, edit leads)
    (none, Scope { blocks: leads.map(lead => lead.block), limit })
  }

  inline fn look(self, sheet: Sheet, edit probe: Probe, edit best: Fit?) {
    estimates = probe.estimate(sheet, @picks)
    @try_cells(sheet, estimates, edit probe, edit best)
  }

  inline fn join(edit best: Fit?, more: Fit) {
    if more.beats(best) { best = more }
  }
}

inline fn Search.try_cells(
  self,
  sheet: Sheet,
  estimates: Cells<F32>,
  edit probe: Probe,
  edit best: Fit?,
) {
  proved require probe.is_on(sheet.shape, sheet.y, sheet.rows)
  claim probe.x == old probe.x and probe.y == old probe.y
  claim every answer: Answer {
    if sheet.serves(answer, @picks) {
      probe.follows(old probe, answer) and answer.is_kept(old best, best)
    }
  }

  // If the answer's cell is one of them, and is within the limit, it's found.
  claim every answer: Answer {
    if @is_due(answer, sheet, old probe, old best) and (old probe).is_fair(estimates, answer) {
      best == answer.fit
    }
  }

  var open = probe.within_limit(estimates) & probe.in_grid(sheet.shape)
  prove every answer: Answer {
    if @is_due(answer, sheet, probe, best) and probe.is_fair(estimates, answer) {
      has_bit(open, probe.bit_of(answer.cell))
    }
  }

  if open == 0 { return }

  // The cell that looks best goes first, since it rules out nearly all the others.
  var next = likeliest_cell(open, estimates)
  while open != 0 {
    invariant open == 0 or has_bit(open, next)
    invariant every i in 0..64 {
      if has_bit(open, i) { probe.is_inside(sheet.shape, i) }
    }

    invariant every answer: Answer {
      if sheet.serves(answer, @picks) {
        probe.follows(old probe, answer) and answer.is_kept(old best, best)
      }
    }

    invariant every answer: Answer {
      if @is_due(answer, sheet, old probe, old best) and (old probe).is_fair(estimates, answer) {
        best == answer.fit or has_bit(open, probe.bit_of(answer.cell))
      }
    }

    @try_cell(sheet, next, edit probe, edit best)
    open &= probe.within_limit(estimates) & ~(u64(1) << next)
    next = masks.first_set_bit(open)
  }
}

// The answer's cell is in the probe's block and at the sheet's depth, and nothing has ruled it out.
spec fn Search.is_due(self, answer: Answer, sheet: Sheet, probe: Probe, best: Fit?) -> Bool {
  sheet.serves(answer, @picks)
    and probe.seeks(answer)
    and answer.allows(best)
    and answer.cell.z == sheet.z
}

fn Search.try_cell(self, sheet: Sheet, bit: Size, edit probe: Probe, edit best: Fit?) {
  proved require probe.is_on(sheet.shape, sheet.y, sheet.rows)
  proved require bit < 64 and probe.is_inside(sheet.shape, bit)
  claim every answer: Answer {
    if sheet.serves(answer, @picks) {
      probe.follows(old probe, answer) and answer.is_kept(old best, best)
    }
  }

  claim every answer: Answer {
    if @is_due(answer, sheet, old probe, old best) and bit == probe.bit_of(answer.cell) {
      best == answer.fit
    }
  }

  fit = sheet.fit(@picks, probe.cell_at(bit, sheet.z))
  prove every answer: Answer {
    if sheet.serves(answer, @picks) {
      not fit.beats(answer.fit)
        and answer.has_least_norm(fit)
        and (fit.index != answer.fit.index or fit == answer.fit)
    }
  } by {
    answer_is_best(answer, fit)
  }

  prove every answer: Answer {
    if answer.is_right() and answer.allows(best) { best == answer.fit or answer.fit.beats(best) }
  }

  if fit.beats(best) {
    best = fit

    // Nothing is proved about how a larger misfit rounds, so that leaves the limit as it is.
    if Int.of(fit.misfit) is not none { probe.lower_limit(misfit.norm(fit.misfit, @picks.size)) }
  }
}
