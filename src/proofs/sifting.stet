// Terms for the proof that sifting never loses an answer, in the order that it's handed along.
part of sifting

// It's the right answer to one of these inquiries.
pub spec fn is_asked<I: Inquiry>(answer: Answer, shape: Shape, inquiries: [I?]) -> Bool {
  answer.is_right()
    and answer.shape == shape
    and answer.event < inquiries.size
    and inquiries[answer.event] is some(inquiry)
    and inquiry.seeks(answer)
}

// The chart is of the answer's grid, and its bounds hold for the answer's cell.
pub spec fn is_charted(answer: Answer, chart: Chart) -> Bool {
  answer.is_right()
    and chart.shape == answer.shape
    and chart.bounds_hold(answer.picks, goal_of(answer))
}

pub spec fn goal_of(answer: Answer) -> Goal {
  Goal { block: Size.of(block_at(answer.shape, block_of(answer.cell))) else 0, norm: answer.norm() }
}

pub spec fn Scope.has(self, answer: Answer) -> Bool {
  answer.norm() <= @limit and any block in @blocks { block == goal_of(answer).block }
}

// A block's position counts in blocks.
spec fn block_of(cell: Cell) -> Cell {
  Cell { x: cell.x / side, y: cell.y / side, z: cell.z / side }
}

spec fn block_at(shape: Shape, at: Cell) -> Int {
  opaque
  at.x + shape.nx.ceil_div(side) * (at.y + shape.ny.ceil_div(side) * at.z)
}

pub proof fn block_is_in_grid(answer: Answer) {
  require answer.is_right()

  spec at = block_of(answer.cell)
  claim goal_of(answer).block == block_at(answer.shape, at)
  claim goal_of(answer).block < block_count(answer.shape)

  (nx, ny, nz) =
    (answer.shape.nx.ceil_div(side), answer.shape.ny.ceil_div(side), answer.shape.nz.ceil_div(side))
  prove at.x < nx and at.y < ny and at.z < nz
}

spec fn is_visited(answer: Answer, visits: [Visit]) -> Bool {
  any visit in visits {
    visit.block == goal_of(answer).block
      and visit.query.inquiry == answer.event
      and answer.norm() <= visit.query.limit
  }
}

spec fn is_in_share(answer: Answer, share: Share) -> Bool {
  is_visited(answer, share.visits) or share.left_over.has(answer.event)
}

spec fn asks_for(queries: [Query], answer: Answer) -> Bool {
  any query in queries {
    query.inquiry == answer.event and answer.norm() <= query.limit
  }
}

spec fn is_scheduled(answer: Answer, schedule: Schedule) -> Bool {
  asks_for(schedule.at(block_at(answer.shape, block_of(answer.cell))), answer)
}

spec fn Stretch.has_block(self, shape: Shape, at: Cell) -> Bool {
  at.x < shape.nx.ceil_div(side) and @y <= at.y < @y + @count and at.z == @z
}

spec fn covers(lot: [Stretch], cell: Cell) -> Bool {
  any stretch in lot { stretch.has(cell) }
}

spec fn covers_up_to(all: [Stretch], shape: Shape, schedule: Schedule, y: Int, z: Int) -> Bool {
  every answer: Answer {
    at = block_of(answer.cell)
    is_before = at.z < z or (at.z == z and at.y < y)
    if is_before
        and answer.is_right()
        and answer.shape == shape
        and is_scheduled(answer, schedule) {
      covers(all, answer.cell)
    }
  }
}

spec fn are_marked(picks: [Pick], is_needed: [Bool]) -> Bool {
  every pick in picks { pick.station < is_needed.size and is_needed[pick.station] }
}

spec fn has_stations(answer: Answer, stations: [Size]) -> Bool {
  every pick in answer.picks { stations.has(pick.station) }
}

spec fn have_stations<T>(errands: [Errand<T>], answer: Answer, stations: [Size]) -> Bool {
  every errand in errands {
    if errand.inquiry == answer.event { has_stations(answer, stations) }
  }
}

spec fn Stretch.wants(self, shape: Shape, schedule: Schedule, inquiry: u32) -> Bool {
  any at: Cell {
    @has_block(shape, at)
      and any query in schedule.at(block_at(shape, at)) { query.inquiry == inquiry }
  }
}

// There's a new errand for each query of the blocks before (x, y), and none for another stretch's.
spec fn Stretch.has_started<T>(
  self,
  errands: [Errand<T>],
  shape: Shape,
  schedule: Schedule,
  x: Int,
  y: Int,
) -> Bool {
  (every errand in errands {
    errand.found is none and @wants(shape, schedule, errand.inquiry)
  })
    and every answer: Answer {
      at = block_of(answer.cell)
      is_before = at.y < y or (at.y == y and at.x < x)
      if is_before
          and answer.shape == shape
          and @has_block(shape, at)
          and is_scheduled(answer, schedule) {
        is_sought(errands, answer)
      }
    }
}

// If any errand is for the answer's event, the sheet has what it needs.
spec fn is_served<I: Inquiry>(
  answer: Answer,
  sheet: Sheet,
  inquiries: [I?],
  errands: [Errand<I.Finding>],
) -> Bool {
  is_asked(answer, answer.shape, inquiries)
    and (sheet.serves(answer, answer.picks)
      or every errand in errands { errand.inquiry != answer.event })
}

spec fn are_sound<I: Inquiry>(errands: [Errand<I.Finding>], answer: Answer) -> Bool {
  every errand in errands {
    if errand.inquiry == answer.event { answer.allows(I.fit_in(errand.found)) }
  }
}

spec fn is_sought<T>(errands: [Errand<T>], answer: Answer) -> Bool {
  any errand in errands {
    errand.inquiry == answer.event and errand.probe.seeks(answer)
  }
}

spec fn is_caught<I: Inquiry>(errands: [Errand<I.Finding>], answer: Answer) -> Bool {
  any errand in errands {
    errand.inquiry == answer.event and I.fit_in(errand.found) == answer.fit
  }
}

spec fn are_exact<I: Inquiry>(found: [(u32, I.Finding)], answer: Answer) -> Bool {
  every each in found {
    if each.0 == answer.event { answer.allows(I.fit_in(each.1)) }
  }
}

spec fn is_found<I: Inquiry>(found: [(u32, I.Finding)], answer: Answer) -> Bool {
  any each in found { each.0 == answer.event and I.fit_in(each.1) == answer.fit }
}

spec fn adds_fits<I: Inquiry>(
  errands: [Errand<I.Finding>],
  before: [(u32, I.Finding)],
  found: [(u32, I.Finding)],
  answer: Answer,
) -> Bool {
  (if are_exact<I>(before, answer) and are_sound<I>(errands, answer) {
    are_exact<I>(found, answer)
  })
    and if is_found<I>(before, answer) or is_caught<I>(errands, answer) {
      is_found<I>(found, answer)
    }
}

spec fn keeps_best<I: Inquiry>(
  found: [(u32, I.Finding)],
  before: [I.Finding?],
  best: [I.Finding?],
  answer: Answer,
) -> Bool {
  best.size == before.size
    and if answer.is_right()
        and answer.event < best.size
        and answer.allows(I.fit_in(before[answer.event]))
        and are_exact<I>(found, answer) {
          answer.allows(I.fit_in(best[answer.event]))
            and if I.fit_in(before[answer.event]) == answer.fit or is_found<I>(found, answer) {
              I.fit_in(best[answer.event]) == answer.fit
            }
        }
}

// If the answer's event had no wrong fit, it still has none, and hasn't lost the right one.
spec fn holds_on<I: Inquiry>(before: [I.Finding?], after: [I.Finding?], answer: Answer) -> Bool {
  answer.event < min(before.size, after.size)
    and if answer.allows(I.fit_in(before[answer.event])) {
      answer.is_kept(I.fit_in(before[answer.event]), I.fit_in(after[answer.event]))
    }
}
