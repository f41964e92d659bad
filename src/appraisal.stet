// Says how far each event's position can be trusted.
import parallel
import ./catalog { Entry, have_same_fits }
import ./chart { Chart }
import ./grid_files { TimesFile }
import ./pick_error { PickError }
import ./region { Region, Tolerance }
import ./sifting { Lost }

// `aside` names the stations whose arrivals were set aside.
pub data Appraisal { region: Region, is_poor: Bool, aside: List<Text> }

// Gives an appraisal to each entry that has a fit. It takes the stations that each one set aside.
pub fn appraise(
  file: TimesFile,
  chart: Chart,
  edit entries: [Entry],
  asides: [List<Size>],
  error: PickError,
) {
  require asides.size == entries.size
  claim have_same_fits(entries, old entries)
  claim if succeeds { name_all(entries, asides, file.stations) }

  regions = file.sift(chart, parallel.map(entries, entry => tolerance_for(entry, error)))
  for i in 0..entries.size {
    edit entry = entries[i]
    fit = entry.fit else continue
    entry.appraisal = Box.of(Appraisal {
      region: regions[i] else fail Lost {},
      is_poor: error.is_poor(fit.misfit, entry.event.arrivals.size),
      aside: asides[i].map(station => file.stations[station]),
    })
  }
}

fn tolerance_for(entry: Entry, error: PickError) -> Tolerance? {
  (fit, picks) = (try entry.fit, entry.event.picks())
  Tolerance { misfit: error.tolerance(fit.misfit, picks.size), picks }
}

// Each event that has a fit names all the stations that it set aside.
spec fn name_all(entries: [Entry], asides: [List<Size>], names: [Text]) -> Bool {
  entries.size <= asides.size and every i, entry in entries {
    entry.fit is none or every station in asides[i] { is_named(station, entry, names) }
  }
}

pub spec fn is_named(station: Size, entry: Entry, names: [Text]) -> Bool {
  entry.appraisal is some(each) and names.get(station) is some(name) and each.aside.has(name)
}
