// Which queries each block has to be looked at for.
part proofs/schedule

// An inquiry's index, and the greatest norm of a cell that matters to it.
pub data Query { inquiry: u32, limit: F64 }

// A block to look at for a query.
pub data Visit { block: u32, query: Query }

// The visits for some inquiries, and the inquiries that have to wait for another round.
pub data Share { visits: List<Visit>, left_over: List<u32> }

// The queries for block b are from `starts[b]` up to `starts[b + 1]`.
pub type Schedule { starts: List<Size>, queries: List<Query> }
  claim is_rising(@starts) and every start in @starts { start <= @queries.size }

pub spec fn Schedule.at(self, block: Int) -> [Query] {
  opaque
  if 0 <= block < @starts.size - 1 { @queries[@starts[block]..@starts[block + 1]] } else { [] }
}

// The inquiry of each of the block's queries has one among these.
pub spec fn Schedule.are_among(self, block: Int, queries: [Query]) -> Bool {
  every query in @at(block) {
    any each in queries { each.inquiry == query.inquiry }
  }
}

pub fn Schedule.new(block_count: Size, shares: [Share]) -> Schedule {
  // No visit is lost.
  claim every share in shares {
    every visit in share.visits {
      if visit.block < block_count {
        any query in result.at(visit.block) { identical(query, visit.query) }
      }
    }
  }

  var starts = ends_of_blocks(block_count, shares)
  var queries = List.filled(starts[block_count], Query { inquiry: 0, limit: 0.0 })
  spec ends = starts
  spec all = visits_of(shares)
  for done, share in shares {
    invariant queries.size == ends[block_count]
      and are_placed(visits_of(shares[..done]), starts, ends, queries)

    for i, visit in share.visits {
      invariant queries.size == ends[block_count]
        and are_placed(visits_of(shares[..done]) + share.visits[..i], starts, ends, queries)

      proof comes_next(shares, done, i)
      spec (starts_before, queries_before) = (starts, queries)
      starts[visit.block] -= 1
      queries[starts[visit.block]] = visit.query
      proof places_one(
        all,
        visits_of(shares[..done]) + share.visits[..i],
        visit,
        ends,
        starts_before,
        starts,
        queries_before,
        queries,
      )
      prove identical(
        visits_of(shares[..done]) + share.visits[..i] + [visit],
        visits_of(shares[..done]) + share.visits[..i + 1],
      )
    }
  }

  proof all_are_placed(all, starts, ends, queries)
  Schedule { starts, queries }
}

// Returns where each block's queries will end.
fn ends_of_blocks(block_count: Size, shares: [Share]) -> List<Size> {
  claim result.size == block_count + 1 and are_ends(result, visits_of(shares))

  var ends = List.filled(block_count + 1, Size(0))
  for done, share in shares {
    for i, visit in share.visits {
      invariant every block, end in ends {
        end == count_in(visits_of(shares[..done]), block) + count_in(share.visits[..i], block)
      }

      ends[visit.block] += 1
    }
  }

  spec counts = ends
  for block in 0..block_count {
    invariant every later in block + 1..ends.size { ends[later] == counts[later] }
    invariant every earlier in 0..block + 1 {
      ends[earlier] == end_before(ends, earlier) + counts[earlier]
    }

    ends[block + 1] += ends[block]
  }

  ends
}

// Returns the queries for the blocks from `first` up to `end`.
pub fn Schedule.between(self, first: Size, end: Size) -> [Query] {
  claim every block in first..end { @are_among(block, result) }

  @queries[@starts[first]..@starts[end]]
}

pub fn Schedule.of_block(self, block: Size) -> [Query] {
  claim identical(result, @at(block))

  @between(block, block + 1)
}
