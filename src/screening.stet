// Sets bad picks aside.
import parallel
import ./catalog { Entry, MinStations }
import ./chart { Chart }
import ./events { Event }
import ./grid_files { TimesFile }
import ./misfit { Pick }
import ./pick_error { PickError }
import ./sifting { Lost }
import ./sites
import ./worst_pick { Omission, Trial }
import ./zeros { Zeros }

const max_aside = 3

// Four stations fit some place whatever their picks are, so it takes five to show that they agree.
const min_left = 5

// Takes each event with its fit to all its arrivals. Returns the stations that it sets aside, in
// order.
pub fn bad_picks(
  file: TimesFile,
  chart: Chart,
  all: [Entry],
  error: PickError,
  min_stations: MinStations,
) -> List<List<Size>> {
  var asides = List.filled(all.size, List<Size>()), poor = List<Size>()
  for i, entry in all {
    if entry.fit is some(fit) and error.is_poor(fit.misfit, entry.event.arrivals.size) {
      poor.push(i)
    }
  }

  least = max(min_left, min_stations)
  for _ in 0..max_aside {
    trials = parallel.map(poor, i => trial_for(chart, all[i].event.without(asides[i]), least))
    var still_poor = List<Size>()
    for k, worst in file.sift(chart, trials) {
      i = poor[k]
      if trials[k] is none {
        asides[i].clear()
        continue
      }

      Omission { misfit, station } = worst else fail Lost {}
      asides[i].push(station)
      if error.is_poor(misfit, all[i].event.arrivals.size - asides[i].size) { still_poor.push(i) }
    }

    poor = still_poor
  }

  for i in poor { asides[i].clear() }
  asides
}

// Returns the event with the arrivals that it keeps.
pub fn keep(
  event: Event,
  aside: [Size],
  station_zeros: [Zeros],
  min_stations: MinStations,
) -> Event {
  // Only an event that stays located, by five stations or more, ever loses an arrival.
  claim result.arrivals == event.arrivals
    or (sites.count(event.arrivals, station_zeros) >= min_stations
      and sites.count(result.arrivals, station_zeros) >= max(5, min_stations))

  kept = event.without(aside)
  if aside.is_empty() { return kept }
  fewest =
    min(sites.count(event.arrivals, station_zeros), sites.count(kept.arrivals, station_zeros))
  if fewest < max(min_left, min_stations) { panic("too few stations are left") }

  kept
}

// It's none if every pick is needed to keep `least` stations.
fn trial_for(chart: Chart, event: Event, least: Size) -> Trial? {
  left = sites.counts_without_each(event.arrivals, chart.station_zeros)
  var suspects = List<Pick>(), others = List<Pick>()
  for i, pick in event.picks() {
    if left[i] >= least { suspects.push(pick) } else { others.push(pick) }
  }

  if suspects.is_empty() { return none }
  Trial { picks: suspects + others, suspect_count: suspects.size }
}
