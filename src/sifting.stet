// Looks at all the cells that are within some norm, where the search looks for the one best.
part of search

// What to find out about the cells that are near enough.
pub trait Inquiry {
  type Finding: Plain

  picks(self) -> [Pick]

  // Returns what the chart alone shows, and where to look for the rest.
  start(self, chart: Chart) -> (Self.Finding?, Scope)

  // Takes in the cells of the probe's block that are at the sheet's depth.
  look(self, sheet: Sheet, edit probe: Probe, edit found: Self.Finding?)

  // Adds what other cells showed. The order mustn't matter.
  join(edit found: Self.Finding?, more: Self.Finding)
}

// The cells that matter are in these blocks, of which none comes twice, and within this norm.
pub data Scope { blocks: List<u32>, limit: F64 }

// Each depth of each block that an inquiry asks for is looked at once.
pub fn sift<I: Inquiry, E: Copy>(
  chart: Chart,
  inquiries: [I],
  read: ReadTimes<E>,
  leads_per_share: Size = 1 << 16,
) -> List<I.Finding?> {
  claim if succeeds { result.size == inquiries.size }

  var all = List<I.Finding?>.filled(inquiries.size, none)
  var waiting = List.filled_by(inquiries.size, i => u32(i))
  guesses = parallel.map(inquiries, inquiry => chart.guess(inquiry.picks()))
  waiting.sort_by_int(i => guesses[i])
  [nx, ny, nz] = chart.shape.cube_counts(side)
  while not waiting.is_empty() {
    starts =
      parallel.map(in_lots(waiting), lot => start_share(chart, inquiries, lot, leads_per_share))
    var shares = List<Share>()
    for (share, known) in take starts {
      for (i, finding) in known { I.join(edit all[i], finding) }
      shares.push(share)
    }

    waiting = shares.flat_map(share => share.left_over)
    schedule = Schedule.new(nx * ny * nz, shares)
    all = cores.fold(
      stretches(chart.shape, schedule),
      :in_order,
      all,
      lot => sift_lot(chart, inquiries, schedule, lot, read),
      (edit so_far, take found) => {
        for (i, finding) in found { I.join(edit so_far[i], finding) }
      },
    )
  }

  all
}

// Stops once it has `most` leads. It also returns what the chart alone shows.
fn start_share<I: Inquiry>(
  chart: Chart,
  inquiries: [I],
  waiting: [u32],
  most: Size,
) -> (Share, List<(u32, I.Finding)>) {
  var share = Share { visits: [], left_over: [] }, known = List<(u32, I.Finding)>()
  for done, i in waiting {
    if done > 0 and share.visits.size >= most {
      share.left_over = copy waiting[done..]
      break
    }

    (found, scope) = inquiries[i].start(chart)
    if found is some(finding) { known.push((i, finding)) }
    query = Query { event: i, limit: scope.limit }
    for block in scope.blocks { share.visits.push(Visit { block, query }) }
  }

  (share, known)
}

// One block's part of an inquiry.
type Errand<T> { inquiry: u32, probe: Probe, found: T? = none }

fn sift_lot<I: Inquiry, E>(
  chart: Chart,
  inquiries: [I],
  schedule: Schedule,
  lot: [Stretch],
  read: ReadTimes<E>,
) -> List<(u32, I.Finding)> {
  (shape, station_count) = (chart.shape, chart.station_zeros.size)
  var sheet = Sheet.new(shape, station_count, strip.least_block_rows(shape))
  var found = List<(u32, I.Finding)>()
  for stretch in lot {
    stations = stations_asked_of(station_count, inquiries, stretch.queries(shape, schedule))
    (y, top) = (stretch.y * side, stretch.z * side)
    rows = min(stretch.count * side, shape.ny - y)
    sheet.load(y, rows, top, stations, read)
    var errands = stretch.errands(sheet, inquiries, schedule)
    for z in top..min(top + side, shape.nz) {
      if z > top { sheet.load(y, rows, z, stations, read) }
      run_errands(sheet, inquiries, edit errands)
    }

    for errand in errands {
      if errand.found is some(finding) { found.push((errand.inquiry, finding)) }
    }
  }

  found
}

fn stations_asked_of<I: Inquiry>(
  station_count: Size,
  inquiries: [I],
  queries: [Query],
) -> List<Size> {
  var is_needed = List.filled(station_count, false)
  for query in queries {
    for pick in inquiries[query.event].picks() { is_needed[pick.station] = true }
  }

  List.filled_by(station_count, station => Size(station)).filter(station => is_needed[station])
}

// The sheet has to have the stretch, at any of its depths.
fn Stretch.errands<I: Inquiry>(
  self,
  sheet: Sheet,
  inquiries: [I],
  schedule: Schedule,
) -> List<Errand<I.Finding>> {
  [nx, ny, _] = sheet.shape.cube_counts(side)
  var errands = List<Errand<I.Finding>>()
  for y in @y..@y + @count {
    for x in 0..nx {
      for query in schedule.of_block(x + nx * (y + ny * @z)) {
        probe = Probe.new(sheet, x * side, y * side, inquiries[query.event].picks(), query.limit)
        errands.push(Errand { inquiry: query.event, probe })
      }
    }
  }

  errands
}

simd fn run_errands<I: Inquiry>(sheet: Sheet, inquiries: [I], edit errands: [Errand<I.Finding>]) {
  for edit errand in errands {
    inquiries[errand.inquiry].look(sheet, edit errand.probe, edit errand.found)
  }
}
