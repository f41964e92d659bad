// Says how far each event's position can be trusted.
import ./chart { Chart }
import ./events { Event }
import ./grid_files { TimesFile }
import ./misfit { Fit }
import ./pick_error { PickError }
import ./region { Region, Tolerance }

// `aside` names the stations whose arrivals were set aside.
pub data Appraisal { region: Region, is_poor: Bool, aside: List<Text> }

// A search found no cell, though there had to be one. Only a file that has changed should do that.
pub data Lost {}

// The events and their fits have only the arrivals that are kept. One that has no fit gets no
// appraisal.
pub fn appraise(
  file: TimesFile,
  chart: Chart,
  all: [Event],
  fits: [Fit?],
  asides: [List<Size>],
  error: PickError,
) -> List<Appraisal?> {
  require fits.size == all.size, asides.size == all.size
  claim if succeeds {
    result.size == all.size and name_all(result, fits, asides, file.stations)
  }

  tolerances = List<Tolerance?>.filled_by(all.size, i => {
    (fit, picks) = (try fits[i], all[i].picks())
    Tolerance { misfit: error.tolerance(fit.misfit, picks.size), picks }
  })

  regions = file.sift(chart, tolerances)
  var appraisals = List<Appraisal?>.filled(all.size, none)
  for i, found in fits {
    invariant name_all(appraisals[..i], fits, asides, file.stations)

    fit = found else continue
    appraisals[i] = Appraisal {
      region: regions[i] else fail Lost {},
      is_poor: error.is_poor(fit.misfit, all[i].arrivals.size),
      aside: asides[i].map(station => file.stations[station]),
    }
  }

  appraisals
}

// Each event that has a fit names all the stations that it set aside.
spec fn name_all(
  appraisals: [Appraisal?],
  fits: [Fit?],
  asides: [List<Size>],
  names: [Text],
) -> Bool {
  appraisals.size <= min(fits.size, asides.size) and every i, appraised in appraisals {
    fits[i] is none or every station in asides[i] { is_named(station, appraised, names) }
  }
}

pub spec fn is_named(station: Size, appraised: Appraisal?, names: [Text]) -> Bool {
  appraised is some(each) and names.get(station) is some(name) and each.aside.has(name)
}
