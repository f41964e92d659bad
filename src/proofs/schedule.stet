// Terms and lemmas for the proof that the counting sort loses nothing.
part of schedule

spec fn visits_of(shares: [Share]) -> [Visit] { shares.flat_map(share => share.visits) }
spec fn count_in(visits: [Visit], block: Int) -> Int { visits.count(visit => visit.block == block) }

spec fn is_rising(xs: [Size]) -> Bool {
  every j in 0..xs.size {
    every i in 0..j { xs[i] <= xs[j] }
  }
}

spec fn end_before(ends: [Size], block: Int) -> Int { ends.get(block - 1) else 0 }

spec fn are_ends(ends: [Size], all: [Visit]) -> Bool {
  opaque
  is_rising(ends)
    and every block, end in ends { end == end_before(ends, block) + count_in(all, block) }
}

spec fn is_placed(visit: Visit, starts: [Size], ends: [Size], queries: [Query]) -> Bool {
  visit.block < min(starts.size, ends.size) and any at in starts[visit.block]..ends[visit.block] {
    end_before(ends, visit.block) <= at < queries.size and identical(queries[at], visit.query)
  }
}

// Each block's room is filled from its end, with just these visits.
spec fn are_placed(visits: [Visit], starts: [Size], ends: [Size], queries: [Query]) -> Bool {
  opaque
  starts.size == ends.size
    and (every block, start in starts { start == ends[block] - count_in(visits, block) })
    and every visit in visits { is_placed(visit, starts, ends, queries) }
}

proof fn comes_next(shares: [Share], done: Int, i: Int) {
  require 0 <= done < shares.size, 0 <= i < shares[done].visits.size

  spec visits = shares[done].visits
  spec block = visits[i].block
  claim count_in(visits_of(shares[..done]) + visits[..i], block)
    < count_in(visits_of(shares), block)

  prove identical(
    visits_of(shares),
    visits_of(shares[..done]) + visits + visits_of(shares[done + 1..]),
  )
}

// A block that has a visit left has room for it, so no other block's query is written over.
proof fn places_one(
  all: [Visit],
  done: [Visit],
  visit: Visit,
  ends: [Size],
  starts: [Size],
  new_starts: [Size],
  queries: [Query],
  new_queries: [Query],
) {
  require are_ends(ends, all), are_placed(done, starts, ends, queries)
  require count_in(done, visit.block) < count_in(all, visit.block), visit.block < starts.size
  require 0 < starts[visit.block] <= queries.size
  require new_starts == starts.with_item_at(visit.block, starts[visit.block] - 1)
  require identical(new_queries, queries.with_item_at(starts[visit.block] - 1, visit.query))
  claim are_placed(done + [visit], new_starts, ends, new_queries)
}

proof fn all_are_placed(all: [Visit], starts: [Size], ends: [Size], queries: [Query]) {
  require are_ends(ends, all), are_placed(all, starts, ends, queries)
  claim starts.size == ends.size
    and is_rising(ends)
    and every block, start in starts { start == end_before(ends, block) }
  claim every visit in all { is_placed(visit, starts, ends, queries) }
}
