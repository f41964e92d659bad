// Finds each event's best cell, without the grids ever being in memory.
//
// The chart gives each event a few leads. Those are sorted by block, and then one more pass over
// the file follows them all.
part sifting, proofs/search

import cores
import parallel
import ./blocks { side }
import ./chart { Chart, Goal, Lead, block_count }
import ./closeup { Probe, estimates_hold }
import ./grid { Cell, Shape }
import ./misfit { Fit, Grids, Pick }
import ./proofs/answer { Answer }
import ./readings { ReadTimes }
import ./schedule { Query, Schedule, Share, Visit }
import ./sheet { Sheet, readings_match }
import ./strip

// It's the right answer for one of these events.
pub spec fn is_asked(answer: Answer, shape: Shape, events: [List<Pick>]) -> Bool {
  answer.is_right()
    and answer.shape == shape
    and answer.event < events.size
    and answer.picks == events[answer.event]
}

// The chart is of the answer's grid, and its bounds hold for the answer's cell.
pub spec fn is_charted(answer: Answer, chart: Chart) -> Bool {
  chart.shape == answer.shape and chart.bounds_hold(answer.picks, goal_of(answer))
}

pub spec fn goal_of(answer: Answer) -> Goal {
  Goal { block: Size.of(block_at(answer.shape, block_of(answer.cell))) else 0, norm: answer.norm() }
}

// An event that has no picks gets no fit.
pub fn best_fits<E: Copy>(
  shape: Shape,
  station_count: Size,
  chart: Chart,
  events: [List<Pick>],
  read: ReadTimes<E>,
  leads_per_share: Size = 1 << 16,
) -> List<Fit?> {
  claim if succeeds { result.size == events.size }

  // Each event gets the cell with the smallest misfit, if no float rules that cell out. Even if one
  // does, any fit is for a cell of the grid, and has its exact misfit.
  claim every answer: Answer {
    if succeeds and is_asked(answer, shape, events) and readings_match(answer.grids) {
      answer.allows(result[answer.event])
        and if is_charted(answer, chart) and estimates_hold(answer) {
          result[answer.event] == answer.fit
        }
    }
  }

  var fits = List<Fit?>.filled(events.size, none), waiting = in_order_of_place(chart, events)

  // Events that could be almost anywhere have many leads, so there may be several rounds.
  while not waiting.is_empty() {
    invariant every answer: Answer {
      if is_asked(answer, shape, events) and readings_match(answer.grids) {
        answer.allows(fits[answer.event])
          and if is_charted(answer, chart) and estimates_hold(answer) {
            fits[answer.event] == answer.fit or waiting.has(answer.event)
          }
      }
    }

    schedule = next_schedule(shape, chart, events, edit waiting, leads_per_share)
    fits =
      follow_all(shape, station_count, events, schedule, stretches(shape, schedule), fits, read)
  }

  fits
}

// Returns the events that have picks. Those that are near each other go together, so that they find
// the chart's nodes in the cache.
fn in_order_of_place(chart: Chart, events: [List<Pick>]) -> List<u32> {
  claim every event: u32 {
    if event < events.size and events[event].size > 0 { result.has(event) }
  }

  var waiting = List<u32>()
  for event, picks in events {
    if not picks.is_empty() { waiting.push(u32(event)) }
  }

  guesses = parallel.map(events, picks => if picks.is_empty() { 0 } else { chart.guess(picks) })
  waiting.sort_by_int(event => guesses[event])
  waiting
}

// Takes some of the events that are waiting, and returns their leads.
fn next_schedule(
  shape: Shape,
  chart: Chart,
  events: [List<Pick>],
  edit waiting: List<u32>,
  most: Size,
) -> Schedule {
  claim every answer: Answer {
    if is_asked(answer, shape, events)
        and is_charted(answer, chart)
        and (old waiting).has(answer.event) {
      waiting.has(answer.event) or is_scheduled(answer, result)
    }
  }

  lots = in_lots(waiting)
  shares = parallel.map(lots, lot => find_share(chart, events, lot, most))
  prove every answer: Answer {
    every i, lot in lots {
      if is_asked(answer, shape, events) and is_charted(answer, chart) and lot.has(answer.event) {
        is_kept(answer, shares[i])
      }
    }
  }

  waiting = shares.flat_map(share => share.left_over)
  [nx, ny, nz] = shape.cube_counts(side)
  schedule = Schedule.new(nx * ny * nz, shares)
  prove every answer: Answer {
    every share in shares {
      if is_asked(answer, shape, events) and is_kept(answer, share) {
        waiting.has(answer.event) or is_scheduled(answer, schedule)
      }
    }
  } by {
    block_is_in_grid(answer)
  }

  schedule
}

// Follows the leads on all cores, and returns the best of the new fits and the old.
fn follow_all<E: Copy>(
  shape: Shape,
  station_count: Size,
  events: [List<Pick>],
  schedule: Schedule,
  lots: [List<Stretch>],
  take fits: List<Fit?>,
  read: ReadTimes<E>,
) -> List<Fit?> {
  proved require fits.size == events.size
  claim if succeeds { result.size == events.size }
  claim every answer: Answer {
    if succeeds
        and is_asked(answer, shape, events)
        and readings_match(answer.grids)
        and answer.allows(fits[answer.event]) {
      answer.allows(result[answer.event])
        and (if fits[answer.event] == answer.fit { result[answer.event] == answer.fit })
        and every lot in lots {
          if is_scheduled(answer, schedule)
              and covers(lot, answer.cell)
              and estimates_hold(answer) {
            result[answer.event] == answer.fit
          }
        }
    }
  }

  // Any order would give the same fits, but the prover can only follow this one.
  cores.fold(
    lots,
    :in_order,
    fits,
    lot => follow(shape, station_count, events, schedule, lot, read),
    (edit best, take found) => keep_best(found, edit best),
  )
}

fn keep_best(found: [(u32, Fit)], edit best: List<Fit?>) {
  claim best.size == old best.size
  claim every answer: Answer { keeps_best(found, old best, best, answer) }

  for done, (event, fit) in found {
    invariant every answer: Answer { keeps_best(found[..done], old best, best, answer) }

    if fit.beats(best[event]) { best[event] = fit }
  }
}

// A round's events are cut into this many shares, whatever the number of cores.
const share_count = 64

// Stops once it has `most` leads.
fn find_share(chart: Chart, events: [List<Pick>], waiting: [u32], most: Size) -> Share {
  claim every answer: Answer {
    if is_asked(answer, answer.shape, events)
        and is_charted(answer, chart)
        and waiting.has(answer.event) {
      is_kept(answer, result)
    }
  }

  prove every answer: Answer {
    if answer.is_right() { goal_of(answer).block < block_count(answer.shape) }
  } by {
    block_is_in_grid(answer)
  }

  var share = Share { visits: [], left_over: [] }, leads = List<Lead>()
  for i, event in waiting {
    invariant every answer: Answer {
      if is_asked(answer, answer.shape, events)
          and is_charted(answer, chart)
          and waiting[..i].has(answer.event) {
        is_visited(answer, share.visits)
      }
    }

    if i > 0 and share.visits.size >= most {
      share.left_over = copy waiting[i..]
      break
    }

    query = Query { event, limit: chart.find_leads(events[event], edit leads) }
    spec before = share.visits
    for lead in leads { share.visits.push(Visit { block: lead.block, query }) }
    prove identical(share.visits, before + leads.map(lead => Visit { block: lead.block, query }))
  }

  share
}

type InBlocks = Int where 0 <= it <= grid.max_side

// Some rows of blocks at one depth, which are read together.
type Stretch { y: InBlocks, count: InBlocks, z: InBlocks }

spec fn Stretch.has(self, cell: Cell) -> Bool {
  @z == cell.z / side and @y <= cell.y / side < @y + @count
}

fn Stretch.queries(self, shape: Shape, schedule: Schedule) -> [Query] {
  claim every at: Cell {
    if @has_block(shape, at) { schedule.are_among(block_at(shape, at), result) }
  }

  [nx, ny, _] = shape.cube_counts(side)
  first = nx * (@y + ny * @z)
  prove every at: Cell {
    if @has_block(shape, at) { first <= block_at(shape, at) < first + nx * @count }
  }

  schedule.between(first, first + nx * @count)
}

// Returns the stretches that have leads, in lots that each reuse one sheet.
fn stretches(shape: Shape, schedule: Schedule) -> List<List<Stretch>> {
  claim every answer: Answer {
    if answer.is_right() and answer.shape == shape and is_scheduled(answer, schedule) {
      any lot in result { covers(lot, answer.cell) }
    }
  }

  [_, ny, nz] = shape.cube_counts(side)
  step = strip.least_block_rows(shape)
  var all = List<Stretch>()
  for z in 0..nz {
    for y in 0..ny by step {
      invariant covers_up_to(all, shape, schedule, y, z)

      stretch = Stretch { y, count: min(step, ny - y), z }
      is_wanted = stretch.queries(shape, schedule).size > 0
      prove every answer: Answer {
        if answer.is_right()
            and answer.shape == shape
            and is_scheduled(answer, schedule)
            and stretch.has(answer.cell) {
          is_wanted
        }
      } by {
        prove stretch.has_block(shape, block_of(answer.cell))
      }

      if is_wanted { all.push(stretch) }
    }
  }

  in_lots(all)
}

// Cuts a list into at most `share_count` lots.
fn in_lots<T: Copy + Equal>(all: [T]) -> List<List<T>> {
  claim every item in all {
    any lot in result {
      any each in lot { identical(each, item) }
    }
  }

  size = max(all.size.ceil_div(share_count), 1)
  var lots = List<List<T>>()
  for first in 0..all.size by size { lots.push(copy all[first..].first_items(size)) }

  lots
}

// The search of one block for this event.
type Pursuit { event: u32, probe: Probe }

// Returns each lead's event and best cell, but for most of those that are sure to be beaten.
fn follow<E>(
  shape: Shape,
  station_count: Size,
  events: [List<Pick>],
  schedule: Schedule,
  lot: [Stretch],
  read: ReadTimes<E>,
) -> List<(u32, Fit)> {
  claim every answer: Answer {
    if succeeds and is_asked(answer, shape, events) and readings_match(answer.grids) {
      are_exact(result, answer)
        and if is_scheduled(answer, schedule)
            and covers(lot, answer.cell)
            and estimates_hold(answer) {
              is_found(result, answer)
            }
    }
  }

  var sheet = Sheet.new(shape, station_count, strip.least_block_rows(shape))
  var found = List<(u32, Fit)>()
  for stretch in lot {
    add_fits(stretch.search(station_count, events, schedule, edit sheet, read), edit found)
  }

  found
}

fn add_fits(pursuits: [Pursuit], edit found: List<(u32, Fit)>) {
  claim every answer: Answer { adds_fits(pursuits, old found, found, answer) }

  for pursuit in pursuits {
    if pursuit.probe.best is some(fit) { found.push((pursuit.event, fit)) }
  }
}

// Takes a probe for each of the stretch's leads through every depth.
fn Stretch.search<E>(
  self,
  station_count: Size,
  events: [List<Pick>],
  schedule: Schedule,
  edit sheet: Sheet,
  read: ReadTimes<E>,
) -> List<Pursuit> {
  claim sheet.shape == old sheet.shape
  claim every answer: Answer {
    if succeeds and is_asked(answer, sheet.shape, events) and readings_match(answer.grids) {
      are_sound(result, answer)
        and if is_scheduled(answer, schedule) and @has(answer.cell) and estimates_hold(answer) {
          is_caught(result, answer)
        }
    }
  }

  shape = sheet.shape
  queries = @queries(shape, schedule)
  stations = stations_for(station_count, events, queries)
  (y, top) = (@y * side, @z * side)
  rows = min(@count * side, shape.ny - y)
  sheet.load(y, rows, top, stations, read)
  var pursuits = @start(sheet, events, schedule)
  prove have_stations(pursuits, events, stations)
  for z in top..min(top + side, shape.nz) {
    invariant sheet.shape == shape and (z > top or sheet.z == top)
    invariant every grids: Grids {
      if readings_match(grids) {
        every station in stations { sheet.shows(grids, station) }
      }
    }

    invariant every answer: Answer {
      if is_asked(answer, shape, events) and readings_match(answer.grids) {
        are_sound(pursuits, answer)
          and if is_scheduled(answer, schedule) and @has(answer.cell) and estimates_hold(answer) {
            is_sought(pursuits, answer) and (answer.cell.z >= z or is_caught(pursuits, answer))
          }
      }
    }

    if z > top { sheet.load(y, rows, z, stations, read) }
    look(sheet, events, edit pursuits)
  }

  pursuits
}

// Returns the stations that heard any of these queries' events.
fn stations_for(station_count: Size, events: [List<Pick>], queries: [Query]) -> List<Size> {
  claim every query in queries { has_stations(query.event, events, result) }

  var is_needed = List.filled(station_count, false)
  for i, query in queries {
    invariant every done in 0..i {
      queries[done].event < events.size and are_marked(events[queries[done].event], is_needed)
    }

    if queries.get(i + 8) is some(later) { events[later.event].prefetch(0) }
    for pick in events[query.event] { is_needed[pick.station] = true }
  }

  var stations = List<Size>()
  for station in 0..station_count {
    invariant every done in 0..station {
      if is_needed[done] { stations.has(done) }
    }

    if is_needed[station] { stations.push(station) }
  }

  stations
}

// The sheet has to have the stretch, at any of its depths.
fn Stretch.start(self, sheet: Sheet, events: [List<Pick>], schedule: Schedule) -> List<Pursuit> {
  claim @has_started(result, sheet.shape, schedule, 0, @y + @count)

  [nx, ny, _] = sheet.shape.cube_counts(side)
  var pursuits = List<Pursuit>()
  for y in @y..@y + @count {
    for x in 0..nx {
      block = x + nx * (y + ny * @z)
      spec at = Cell { x, y, z: @z }
      prove @has_block(sheet.shape, at) and block == block_at(sheet.shape, at)
      queries = schedule.of_block(block)
      for done, query in queries {
        invariant @has_started(pursuits, sheet.shape, schedule, x, y)
        invariant every answer: Answer {
          if block_of(answer.cell) == at and asks_for(queries[..done], answer) {
            is_sought(pursuits, answer)
          }
        }

        probe = Probe.new(sheet, x * side, y * side, events[query.event], query.limit)
        pursuits.push(Pursuit { event: query.event, probe })
      }
    }
  }

  pursuits
}

simd fn look(sheet: Sheet, events: [List<Pick>], edit pursuits: [Pursuit]) {
  claim every i, pursuit in pursuits { pursuit.event == (old pursuits)[i].event }
  claim every answer: Answer {
    if is_served(answer, sheet, events, old pursuits) and are_sound(old pursuits, answer) {
      are_sound(pursuits, answer)
        and (if is_caught(old pursuits, answer) { is_caught(pursuits, answer) })
        and if is_sought(old pursuits, answer) {
          is_sought(pursuits, answer)
            and if answer.cell.z == sheet.z and estimates_hold(answer) {
              is_caught(pursuits, answer)
            }
        }
    }
  }

  for i in 0..pursuits.size {
    invariant every answer: Answer {
      every k in 0..i {
        if is_served(answer, sheet, events, old pursuits) and pursuits[k].event == answer.event {
          pursuits[k].probe.follows((old pursuits)[k].probe, answer)
        }
      }
    }

    edit pursuit = pursuits[i]
    pursuit.probe.look(sheet, events[pursuit.event])
  }
}
