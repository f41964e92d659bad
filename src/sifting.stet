// Makes many inquiries of the grids together, without the grids ever being in memory.
//
// The chart narrows each inquiry down to a few blocks. Those are sorted by block, and then one pass
// over the file serves them all.
part proofs/sifting

import cores
import parallel
import ./blocks { side }
import ./chart { Chart, Goal, block_count }
import ./grid { Cell, Shape }
import ./misfit { Fit, Grids, Pick }
import ./probe { Probe, estimates_hold }
import ./proofs/answer { Answer }
import ./readings { ReadTimes }
import ./schedule { Query, Schedule, Share, Visit }
import ./sheet { Sheet, readings_match }
import ./strip

// What to find out about the cells that fit some picks well enough.
pub trait Inquiry {
  type Finding: Plain

  // These two are for the proof that the best cell is found. An inquiry that asks for something
  // else leaves them out, and then none of this module's claims says anything of what it finds.
  spec seeks(self, _answer: Answer) -> Bool { false }
  spec fit_in(_found: Self.Finding?) -> Fit? { none }

  picks(self) -> [Pick]
    claim every answer: Answer {
      if @seeks(answer) { result == answer.picks }
    }

  // Returns what the chart alone shows, and where to look for the rest.
  start(self, chart: Chart) -> (Self.Finding?, Scope)
    claim every answer: Answer {
      if @seeks(answer) {
        result.0 is none and if is_charted(answer, chart) { result.1.has(answer) }
      }
    }

  // Takes in the cells of the probe's block that are at the sheet's depth.
  look(self, sheet: Sheet, edit probe: Probe, edit found: Self.Finding?)
    require probe.is_on(sheet.shape, sheet.y, sheet.rows)
    claim every answer: Answer {
      if @seeks(answer) and sheet.serves(answer, answer.picks) {
        probe.follows(old probe, answer)
          and answer.is_kept(Self.fit_in(old found), Self.fit_in(found))
      }
    }
    claim every answer: Answer {
      if @seeks(answer)
          and sheet.serves(answer, answer.picks)
          and (old probe).seeks(answer)
          and answer.allows(Self.fit_in(old found))
          and answer.cell.z == sheet.z
          and estimates_hold(answer) {
        Self.fit_in(found) == answer.fit
      }
    }

  // Adds what other cells showed. The order mustn't matter.
  join(edit found: Self.Finding?, more: Self.Finding)
    claim every answer: Answer {
      answer.is_joined(Self.fit_in(old found), Self.fit_in(more), Self.fit_in(found))
    }
}

// The cells that matter are in these blocks, of which none comes twice, and have no greater norm.
pub data Scope { blocks: List<u32>, limit: F64 }

// An inquiry found no cell, though there had to be one. Only a file that has changed should do
// that.
pub data Lost {}

// Returns what each inquiry finds, and none where there's no inquiry. Each depth of each block in
// an inquiry's scope is looked at once.
pub fn sift<I: Inquiry, E: Copy>(
  chart: Chart,
  inquiries: [I?],
  read: ReadTimes<E>,
  visits_per_share: Size = 1 << 16,
) -> List<I.Finding?> {
  claim if succeeds { result.size == inquiries.size }

  // A search gets the cell with the smallest misfit, if no float rules that cell out. Even if one
  // does, any fit is for a cell of the grid, and has its exact misfit.
  claim every answer: Answer {
    if succeeds and is_asked(answer, chart.shape, inquiries) and readings_match(answer.grids) {
      answer.allows(I.fit_in(result[answer.event]))
        and if is_charted(answer, chart) and estimates_hold(answer) {
          I.fit_in(result[answer.event]) == answer.fit
        }
    }
  }

  var findings = List<I.Finding?>.filled(inquiries.size, none)
  var waiting = in_order_of_place(chart, inquiries)

  // Events that could be almost anywhere have many blocks, so there may be several rounds.
  while not waiting.is_empty() {
    invariant every answer: Answer {
      if is_asked(answer, chart.shape, inquiries) and readings_match(answer.grids) {
        answer.allows(I.fit_in(findings[answer.event]))
          and if is_charted(answer, chart) and estimates_hold(answer) {
            I.fit_in(findings[answer.event]) == answer.fit or waiting.has(answer.event)
          }
      }
    }

    schedule = next_schedule(chart, inquiries, edit waiting, edit findings, visits_per_share)
    lots = stretches(chart.shape, schedule)
    findings = sift_lots(chart, inquiries, schedule, lots, findings, read)
  }

  findings
}

inline fn inquiry_at<I>(inquiries: [I?], index: u32) -> read I {
  inquiries[index] else panic("only an inquiry that's there is started")
}

// Returns the inquiries' indexes. Those that are near each other go together, so that they find the
// chart's nodes in the cache.
fn in_order_of_place<I: Inquiry>(chart: Chart, inquiries: [I?]) -> List<u32> {
  claim every index: u32 {
    if index < inquiries.size and inquiries[index] is not none { result.has(index) }
  }

  var waiting = List<u32>()
  for index, inquiry in inquiries {
    if inquiry is not none { waiting.push(u32(index)) }
  }

  guesses = parallel.map(inquiries, each => chart.guess((each else return 0).picks()))
  waiting.sort_by_int(index => guesses[index])
  waiting
}

// Starts some of the inquiries that are waiting, and returns the blocks that they need.
fn next_schedule<I: Inquiry>(
  chart: Chart,
  inquiries: [I?],
  edit waiting: List<u32>,
  edit findings: List<I.Finding?>,
  most: Size,
) -> Schedule {
  proved require findings.size == inquiries.size
  claim findings.size == inquiries.size
  claim every answer: Answer {
    if is_asked(answer, chart.shape, inquiries) {
      holds_on<I>(old findings, findings, answer)
        and if is_charted(answer, chart) and (old waiting).has(answer.event) {
          waiting.has(answer.event) or is_scheduled(answer, result)
        }
    }
  }

  lots = in_lots(waiting)
  starts = parallel.map(lots, lot => start_share(chart, inquiries, lot, most))
  spec all = starts
  var shares = List<Share>()
  for done, (share, known) in take starts {
    invariant findings.size == inquiries.size and shares.size == done
    invariant every i, each in shares { identical(each, all[i].0) }
    invariant every answer: Answer {
      if is_asked(answer, chart.shape, inquiries) { holds_on<I>(old findings, findings, answer) }
    }

    join_all<I>(known, edit findings)
    shares.push(share)
  }

  waiting = shares.flat_map(share => share.left_over)
  [nx, ny, nz] = chart.shape.cube_counts(side)
  schedule = Schedule.new(nx * ny * nz, shares)
  prove every answer: Answer {
    every share in shares {
      if is_asked(answer, chart.shape, inquiries) and is_in_share(answer, share) {
        waiting.has(answer.event) or is_scheduled(answer, schedule)
      }
    }
  } by {
    block_is_in_grid(answer)
  }

  schedule
}

// A round's inquiries are cut into this many shares, whatever the number of cores.
const share_count = 64

// Stops once it has `most` visits. It also returns what the chart alone shows.
fn start_share<I: Inquiry>(
  chart: Chart,
  inquiries: [I?],
  waiting: [u32],
  most: Size,
) -> (Share, List<(u32, I.Finding)>) {
  claim every answer: Answer {
    if is_asked(answer, answer.shape, inquiries) {
      are_exact<I>(result.1, answer)
        and if is_charted(answer, chart) and waiting.has(answer.event) {
          is_in_share(answer, result.0)
        }
    }
  }

  var share = Share { visits: [], left_over: [] }, known = List<(u32, I.Finding)>()
  for done, index in waiting {
    if done > 0 and share.visits.size >= most {
      share.left_over = copy waiting[done..]
      break
    }

    (found, scope) = inquiry_at(inquiries, index).start(chart)
    if found is some(finding) { known.push((index, finding)) }
    query = Query { inquiry: index, limit: scope.limit }
    spec before = share.visits
    for block in scope.blocks { share.visits.push(Visit { block, query }) }
    prove identical(share.visits, before + scope.blocks.map(block => Visit { block, query }))
  }

  (share, known)
}

// Takes each finding with its inquiry's index.
fn join_all<I: Inquiry>(found: [(u32, I.Finding)], edit findings: List<I.Finding?>) {
  claim findings.size == old findings.size
  claim every answer: Answer { keeps_best<I>(found, old findings, findings, answer) }

  for (index, finding) in found { I.join(edit findings[index], finding) }
}

type InBlocks = Int where 0 <= it <= grid.max_side

// Some rows of blocks at one depth, which are read together.
type Stretch { y: InBlocks, count: InBlocks, z: InBlocks }

spec fn Stretch.has(self, cell: Cell) -> Bool {
  @z == cell.z / side and @y <= cell.y / side < @y + @count
}

fn Stretch.queries(self, shape: Shape, schedule: Schedule) -> [Query] {
  claim every at: Cell {
    if @has_block(shape, at) { schedule.are_among(block_at(shape, at), result) }
  }

  [nx, ny, _] = shape.cube_counts(side)
  first = nx * (@y + ny * @z)
  prove every at: Cell {
    if @has_block(shape, at) { first <= block_at(shape, at) < first + nx * @count }
  }

  schedule.between(first, first + nx * @count)
}

// Returns the stretches that have queries, in lots that each reuse one sheet.
fn stretches(shape: Shape, schedule: Schedule) -> List<List<Stretch>> {
  claim every answer: Answer {
    if answer.is_right() and answer.shape == shape and is_scheduled(answer, schedule) {
      any lot in result { covers(lot, answer.cell) }
    }
  }

  [_, ny, nz] = shape.cube_counts(side)
  step = strip.least_block_rows(shape)
  var all = List<Stretch>()
  for z in 0..nz {
    for y in 0..ny by step {
      invariant covers_up_to(all, shape, schedule, y, z)

      stretch = Stretch { y, count: min(step, ny - y), z }
      is_wanted = stretch.queries(shape, schedule).size > 0
      prove every answer: Answer {
        if answer.is_right()
            and answer.shape == shape
            and is_scheduled(answer, schedule)
            and stretch.has(answer.cell) {
          is_wanted
        }
      } by {
        prove stretch.has_block(shape, block_of(answer.cell))
      }

      if is_wanted { all.push(stretch) }
    }
  }

  in_lots(all)
}

// Cuts a list into at most `share_count` lots.
fn in_lots<T: Copy + Equal>(all: [T]) -> List<List<T>> {
  claim every item in all {
    any lot in result {
      any each in lot { identical(each, item) }
    }
  }

  size = max(all.size.ceil_div(share_count), 1)
  var lots = List<List<T>>()
  for first in 0..all.size by size { lots.push(copy all[first..].first_items(size)) }

  lots
}

// Sifts the lots on all cores, and returns the findings with theirs added.
fn sift_lots<I: Inquiry, E: Copy>(
  chart: Chart,
  inquiries: [I?],
  schedule: Schedule,
  lots: [List<Stretch>],
  take findings: List<I.Finding?>,
  read: ReadTimes<E>,
) -> List<I.Finding?> {
  proved require findings.size == inquiries.size
  claim if succeeds { result.size == inquiries.size }
  claim every answer: Answer {
    if succeeds
        and is_asked(answer, chart.shape, inquiries)
        and readings_match(answer.grids)
        and answer.allows(I.fit_in(findings[answer.event])) {
      holds_on<I>(findings, result, answer) and every lot in lots {
        if is_scheduled(answer, schedule) and covers(lot, answer.cell) and estimates_hold(answer) {
          I.fit_in(result[answer.event]) == answer.fit
        }
      }
    }
  }

  // Any order would give the same findings, but the prover can only follow this one.
  cores.fold(
    lots,
    :in_order,
    findings,
    lot => sift_lot(chart, inquiries, schedule, lot, read),
    (edit so_far, take found) => join_all<I>(found, edit so_far),
  )
}

// One block's part of the inquiry at this index.
type Errand<T> { inquiry: u32, probe: Probe, found: T? = none }

// Returns what each errand finds, with its inquiry's index.
fn sift_lot<I: Inquiry, E>(
  chart: Chart,
  inquiries: [I?],
  schedule: Schedule,
  lot: [Stretch],
  read: ReadTimes<E>,
) -> List<(u32, I.Finding)> {
  claim every answer: Answer {
    if succeeds and is_asked(answer, chart.shape, inquiries) and readings_match(answer.grids) {
      are_exact<I>(result, answer)
        and if is_scheduled(answer, schedule)
            and covers(lot, answer.cell)
            and estimates_hold(answer) {
              is_found<I>(result, answer)
            }
    }
  }

  (shape, station_count) = (chart.shape, chart.station_zeros.size)
  var sheet = Sheet.new(shape, station_count, strip.least_block_rows(shape))
  var found = List<(u32, I.Finding)>()
  for stretch in lot {
    add_findings<I>(stretch.sift(station_count, inquiries, schedule, edit sheet, read), edit found)
  }

  found
}

fn add_findings<I: Inquiry>(errands: [Errand<I.Finding>], edit found: List<(u32, I.Finding)>) {
  claim every answer: Answer { adds_fits<I>(errands, old found, found, answer) }

  for errand in errands {
    if errand.found is some(finding) { found.push((errand.inquiry, finding)) }
  }
}

// Runs an errand for each of the stretch's queries, through every depth.
fn Stretch.sift<I: Inquiry, E>(
  self,
  station_count: Size,
  inquiries: [I?],
  schedule: Schedule,
  edit sheet: Sheet,
  read: ReadTimes<E>,
) -> List<Errand<I.Finding>> {
  claim sheet.shape == old sheet.shape
  claim every answer: Answer {
    if succeeds and is_asked(answer, sheet.shape, inquiries) and readings_match(answer.grids) {
      are_sound<I>(result, answer)
        and if is_scheduled(answer, schedule) and @has(answer.cell) and estimates_hold(answer) {
          is_caught<I>(result, answer)
        }
    }
  }

  shape = sheet.shape
  stations = stations_for(station_count, inquiries, @queries(shape, schedule))
  (y, top) = (@y * side, @z * side)
  rows = min(@count * side, shape.ny - y)
  sheet.load(y, rows, top, stations, read)
  var errands = @errands(sheet, inquiries, schedule)
  prove every answer: Answer {
    if is_asked(answer, shape, inquiries) { have_stations(errands, answer, stations) }
  }

  for z in top..min(top + side, shape.nz) {
    invariant sheet.shape == shape and (z > top or sheet.z == top)
    invariant every grids: Grids {
      if readings_match(grids) {
        every station in stations { sheet.shows(grids, station) }
      }
    }

    invariant every answer: Answer {
      if is_asked(answer, shape, inquiries) and readings_match(answer.grids) {
        are_sound<I>(errands, answer)
          and if is_scheduled(answer, schedule) and @has(answer.cell) and estimates_hold(answer) {
            is_sought(errands, answer) and (answer.cell.z >= z or is_caught<I>(errands, answer))
          }
      }
    }

    if z > top { sheet.load(y, rows, z, stations, read) }
    run_errands(sheet, inquiries, edit errands)
  }

  errands
}

// Returns the stations that any of these queries has a pick from.
fn stations_for<I: Inquiry>(station_count: Size, inquiries: [I?], queries: [Query]) -> List<Size> {
  claim every answer: Answer {
    every query in queries {
      if is_asked(answer, answer.shape, inquiries) and query.inquiry == answer.event {
        has_stations(answer, result)
      }
    }
  }

  var is_needed = List.filled(station_count, false)
  for i, query in queries {
    invariant every answer: Answer {
      every done in 0..i {
        if is_asked(answer, answer.shape, inquiries) and queries[done].inquiry == answer.event {
          are_marked(answer.picks, is_needed)
        }
      }
    }

    if queries.get(i + 8) is some(later) {
      inquiry_at(inquiries, later.inquiry).picks().prefetch(0)
    }

    for pick in inquiry_at(inquiries, query.inquiry).picks() { is_needed[pick.station] = true }
  }

  var stations = List<Size>()
  for station in 0..station_count {
    invariant every done in 0..station {
      if is_needed[done] { stations.has(done) }
    }

    if is_needed[station] { stations.push(station) }
  }

  stations
}

// The sheet has to have the stretch, at any of its depths.
fn Stretch.errands<I: Inquiry>(
  self,
  sheet: Sheet,
  inquiries: [I?],
  schedule: Schedule,
) -> List<Errand<I.Finding>> {
  claim @has_started(result, sheet.shape, schedule, 0, @y + @count)

  [nx, ny, _] = sheet.shape.cube_counts(side)
  var errands = List<Errand<I.Finding>>()
  for y in @y..@y + @count {
    for x in 0..nx {
      block = x + nx * (y + ny * @z)
      spec at = Cell { x, y, z: @z }
      prove @has_block(sheet.shape, at) and block == block_at(sheet.shape, at)
      queries = schedule.of_block(block)
      for done, query in queries {
        invariant @has_started(errands, sheet.shape, schedule, x, y)
        invariant every answer: Answer {
          if block_of(answer.cell) == at and asks_for(queries[..done], answer) {
            is_sought(errands, answer)
          }
        }

        picks = inquiry_at(inquiries, query.inquiry).picks()
        probe = Probe.new(sheet, x * side, y * side, picks, query.limit)
        errands.push(Errand { inquiry: query.inquiry, probe })
      }
    }
  }

  errands
}

// Takes each errand through the cells that are at the sheet's depth.
simd fn run_errands<I: Inquiry>(sheet: Sheet, inquiries: [I?], edit errands: [Errand<I.Finding>]) {
  claim every i, errand in errands { errand.inquiry == (old errands)[i].inquiry }
  claim every answer: Answer {
    if is_served(answer, sheet, inquiries, old errands) and are_sound<I>(old errands, answer) {
      are_sound<I>(errands, answer)
        and (if is_caught<I>(old errands, answer) { is_caught<I>(errands, answer) })
        and if is_sought(old errands, answer) {
          is_sought(errands, answer)
            and if answer.cell.z == sheet.z and estimates_hold(answer) {
              is_caught<I>(errands, answer)
            }
        }
    }
  }

  for i in 0..errands.size {
    invariant every answer: Answer {
      every k in 0..i {
        if is_served(answer, sheet, inquiries, old errands) and errands[k].inquiry == answer.event {
          errands[k].probe.follows((old errands)[k].probe, answer)
            and answer.is_kept(I.fit_in((old errands)[k].found), I.fit_in(errands[k].found))
        }
      }
    }

    edit errand = errands[i]
    inquiry_at(inquiries, errand.inquiry).look(sheet, edit errand.probe, edit errand.found)
  }
}
