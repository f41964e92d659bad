// Finds each event's best cell, without the grids ever being in memory.
//
// The chart gives each event a few leads. Those are sorted by block, and then one more pass over
// the file follows them all.
import cores
import parallel
import ./blocks { side }
import ./chart { Chart, Lead }
import ./closeup { Fit, Probe, Sheet }
import ./grid { Shape }
import ./lead_index { Leads, Query, Share, Visit }
import ./misfit { Pick }
import ./strip

// An event that has no picks gets no fit. `read` fills its buffer with a station's times, from the
// cell at that index on.
pub fn best_fits<E: Copy>(
  shape: Shape,
  station_count: Size,
  tree: Chart,
  events: [List<Pick>],
  read: concurrent fn(Size, Size, edit [u8]) fails E,
  leads_per_share: Size = 1 << 16,
) -> List<Fit?> {
  var fits = List<Fit?>.filled(events.size, none), waiting = List<u32>()
  for event, picks in events {
    if not picks.is_empty() { waiting.push(u32(event)) }
  }

  // Events that are near each other go together, so that they find the chart's nodes in the cache.
  guesses = parallel.map(events, picks => if picks.is_empty() { 0 } else { tree.guess(picks) })
  waiting.sort_by_int(event => guesses[event])

  // Events that could be almost anywhere have many leads, so there may be several rounds.
  counts = shape.cube_counts(side)
  block_count = counts[0] * counts[1] * counts[2]
  while not waiting.is_empty() {
    shares = parallel.map(
      waiting.chunks(waiting.size.ceil_div(share_count)).list(),
      some_events => { find_share(tree, events, some_events, leads_per_share) },
    )

    waiting = shares.flat_map(share => share.left_over)
    leads = Leads.new(block_count, shares)
    fits = cores.fold(
      stretches(shape, leads),
      :any_order,
      fits,
      stretch => follow(shape, station_count, events, leads, stretch, read),
      (edit best, take found) => {
        for (event, fit) in found {
          if fit.beats(best[event]) { best[event] = fit }
        }
      },
    )
  }

  fits
}

// A round's events are cut into this many shares, whatever the number of cores.
const share_count = 64

// Stops once it has `most` leads.
fn find_share(tree: Chart, events: [List<Pick>], waiting: [u32], most: Size) -> Share {
  var share = Share { visits: [], left_over: [] }, leads = List<Lead>()
  for i, event in waiting {
    if i > 0 and share.visits.size >= most {
      share.left_over = copy waiting[i..]
      break
    }

    query = Query { event, limit: tree.find_leads(events[event], edit leads) }
    for lead in leads { share.visits.push(Visit { block: lead.block, query }) }
  }

  share
}

// Some rows of blocks at one depth, which are read together.
type Stretch { y: Int, count: Int, z: Int, first_block: Size, end_block: Size }

// Returns the stretches that have leads, in lots that each reuse one set of buffers.
fn stretches(shape: Shape, leads: Leads) -> List<List<Stretch>> {
  [nx, ny, nz] = shape.cube_counts(side)
  step = strip.least_block_rows(shape)
  var all = List<Stretch>()
  for z in 0..nz {
    for y in 0..ny by step {
      (count, first_block) = (min(step, ny - y), nx * (y + ny * z))
      end_block = first_block + nx * count
      if leads.between(first_block, end_block).size > 0 {
        all.push(Stretch { y, count, z, first_block, end_block })
      }
    }
  }

  all.chunks(max(all.size.ceil_div(share_count), 1)).map(lot => copy lot)
}

// Returns each lead's event and best cell, but for most of those that are sure to be beaten.
fn follow<E>(
  shape: Shape,
  station_count: Size,
  events: [List<Pick>],
  leads: Leads,
  lot: [Stretch],
  read: fn(Size, Size, edit [u8]) fails E,
) -> List<(u32, Fit)> {
  var sheet = Sheet.new(shape, station_count, strip.least_block_rows(shape))
  var found = List<(u32, Fit)>()
  var probes = List<Probe>()
  var is_needed = List.filled(station_count, false)
  for stretch in lot {
    queries = leads.between(stretch.first_block, stretch.end_block)
    is_needed.fill(false)
    for i, query in queries {
      if queries.get(i + 8) is some(later) { events[later.event].prefetch(0) }
      for pick in events[query.event] { is_needed[pick.station] = true }
    }

    stations =
      List.filled_by(station_count, station => Size(station)).filter(station => is_needed[station])
    y = stretch.y * side
    probes.clear()
    for z in stretch.z * side..min((stretch.z + 1) * side, shape.nz) {
      sheet.load(y, min(stretch.count * side, shape.ny - y), z, stations, read)
      if probes.is_empty() {
        for block in stretch.first_block..stretch.end_block {
          [across, along, _] = grid.position_of(shape.cube_counts(side), block)
          for query in leads.between(block, block + 1) {
            probes.push(
              Probe.new(sheet, across * side, along * side, events[query.event], query.limit)
            )
          }
        }
      }

      look(sheet, events, queries, edit probes)
    }

    for i, probe in probes {
      if probe.best is some(fit) { found.push((queries[i].event, fit)) }
    }
  }

  found
}

simd fn look(sheet: Sheet, events: [List<Pick>], queries: [Query], edit probes: [Probe]) {
  for i, edit probe in probes { probe.look(sheet, events[queries[i].event]) }
}
