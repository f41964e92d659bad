// Terms for the proof that the search never loses an answer, in the order that it's handed along.
part of search

// A block's position counts in blocks.
spec fn block_of(cell: Cell) -> Cell {
  Cell { x: cell.x / side, y: cell.y / side, z: cell.z / side }
}

spec fn block_at(shape: Shape, at: Cell) -> Int {
  opaque
  at.x + shape.nx.ceil_div(side) * (at.y + shape.ny.ceil_div(side) * at.z)
}

pub proof fn block_is_in_grid(answer: Answer) {
  require answer.is_right()

  spec at = block_of(answer.cell)
  claim goal_of(answer).block == block_at(answer.shape, at)
  claim goal_of(answer).block < block_count(answer.shape)

  (nx, ny, nz) =
    (answer.shape.nx.ceil_div(side), answer.shape.ny.ceil_div(side), answer.shape.nz.ceil_div(side))
  prove at.x < nx and at.y < ny and at.z < nz
}

spec fn is_visited(answer: Answer, visits: [Visit]) -> Bool {
  any visit in visits {
    visit.block == goal_of(answer).block
      and visit.query.event == answer.event
      and answer.norm() <= visit.query.limit
  }
}

spec fn is_kept(answer: Answer, share: Share) -> Bool {
  is_visited(answer, share.visits) or share.left_over.has(answer.event)
}

spec fn asks_for(queries: [Query], answer: Answer) -> Bool {
  any query in queries { query.event == answer.event and answer.norm() <= query.limit }
}

spec fn is_scheduled(answer: Answer, schedule: Schedule) -> Bool {
  asks_for(schedule.at(block_at(answer.shape, block_of(answer.cell))), answer)
}

spec fn Stretch.has_block(self, shape: Shape, at: Cell) -> Bool {
  at.x < shape.nx.ceil_div(side) and @y <= at.y < @y + @count and at.z == @z
}

spec fn covers(lot: [Stretch], cell: Cell) -> Bool {
  any stretch in lot { stretch.has(cell) }
}

spec fn covers_up_to(all: [Stretch], shape: Shape, schedule: Schedule, y: Int, z: Int) -> Bool {
  every answer: Answer {
    at = block_of(answer.cell)
    is_before = at.z < z or (at.z == z and at.y < y)
    if is_before
        and answer.is_right()
        and answer.shape == shape
        and is_scheduled(answer, schedule) {
      covers(all, answer.cell)
    }
  }
}

spec fn are_marked(picks: [Pick], is_needed: [Bool]) -> Bool {
  every pick in picks { pick.station < is_needed.size and is_needed[pick.station] }
}

spec fn has_stations(event: u32, events: [List<Pick>], stations: [Size]) -> Bool {
  event < events.size and every pick in events[event] { stations.has(pick.station) }
}

spec fn have_stations(pursuits: [Pursuit], events: [List<Pick>], stations: [Size]) -> Bool {
  every pursuit in pursuits { has_stations(pursuit.event, events, stations) }
}

spec fn Stretch.wants(self, shape: Shape, schedule: Schedule, event: u32) -> Bool {
  any at: Cell {
    @has_block(shape, at) and any query in schedule.at(block_at(shape, at)) { query.event == event }
  }
}

// There's a new probe for each lead of the blocks before (x, y), and none for another stretch's.
spec fn Stretch.has_started(
  self,
  pursuits: [Pursuit],
  shape: Shape,
  schedule: Schedule,
  x: Int,
  y: Int,
) -> Bool {
  (every pursuit in pursuits {
    pursuit.probe.best is none and @wants(shape, schedule, pursuit.event)
  })
    and every answer: Answer {
      at = block_of(answer.cell)
      is_before = at.y < y or (at.y == y and at.x < x)
      if is_before
          and answer.shape == shape
          and @has_block(shape, at)
          and is_scheduled(answer, schedule) {
        is_sought(pursuits, answer)
      }
    }
}

// If any probe is for the answer's event, the sheet has what it needs.
spec fn is_served(answer: Answer, sheet: Sheet, events: [List<Pick>], pursuits: [Pursuit]) -> Bool {
  answer.event < events.size
    and (sheet.serves(answer, events[answer.event])
      or every pursuit in pursuits { pursuit.event != answer.event })
}

spec fn are_sound(pursuits: [Pursuit], answer: Answer) -> Bool {
  every pursuit in pursuits {
    if pursuit.event == answer.event { answer.allows(pursuit.probe.best) }
  }
}

spec fn is_sought(pursuits: [Pursuit], answer: Answer) -> Bool {
  any pursuit in pursuits {
    pursuit.event == answer.event and pursuit.probe.seeks(answer)
  }
}

spec fn is_caught(pursuits: [Pursuit], answer: Answer) -> Bool {
  any pursuit in pursuits {
    pursuit.event == answer.event and pursuit.probe.best == answer.fit
  }
}

spec fn are_exact(found: [(u32, Fit)], answer: Answer) -> Bool {
  every each in found {
    if each.0 == answer.event { answer.allows(each.1) }
  }
}

spec fn is_found(found: [(u32, Fit)], answer: Answer) -> Bool {
  any each in found { each.0 == answer.event and each.1 == answer.fit }
}

spec fn adds_fits(
  pursuits: [Pursuit],
  before: [(u32, Fit)],
  found: [(u32, Fit)],
  answer: Answer,
) -> Bool {
  (if are_exact(before, answer) and are_sound(pursuits, answer) { are_exact(found, answer) })
    and if is_found(before, answer) or is_caught(pursuits, answer) { is_found(found, answer) }
}

spec fn keeps_best(found: [(u32, Fit)], before: [Fit?], best: [Fit?], answer: Answer) -> Bool {
  best.size == before.size
    and if answer.is_right()
        and answer.event < best.size
        and answer.allows(before[answer.event])
        and are_exact(found, answer) {
          answer.allows(best[answer.event])
            and if before[answer.event] == answer.fit or is_found(found, answer) {
              best[answer.event] == answer.fit
            }
        }
}
