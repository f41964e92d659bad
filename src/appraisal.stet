// Says how far each event's position can be trusted.
import parallel
import ./chart { Chart }
import ./closeup { Fit }
import ./events { Event }
import ./grid_files { TimesFile }
import ./pick_error { PickError }
import ./region { Region, Tolerance }

// `aside` names the stations whose arrivals were set aside.
pub data Appraisal { region: Region, is_poor: Bool, aside: List<Text> }

// A search found no cell, though there had to be one. Only a file that has changed should do that.
pub data Lost {}

// The events and their fits have only the arrivals that are kept. One that has no fit gets no
// appraisal.
pub fn appraise(
  file: TimesFile,
  tree: Chart,
  all: [Event],
  fits: [Fit?],
  asides: [List<Size>],
  error: PickError,
) -> List<Appraisal?> {
  require fits.size == all.size

  var located = List<(Size, Fit)>()
  for i, found in fits {
    if found is some(fit) { located.push((i, fit)) }
  }

  tolerances = parallel.map(located, ((i, fit)) => {
    Tolerance { picks: all[i].picks(), misfit: error.tolerance(fit.misfit, all[i].arrivals.size) }
  })

  regions = file.sift(tree, tolerances)
  var appraisals = List<Appraisal?>.filled(all.size, none)
  for k, (i, fit) in located {
    appraisals[i] = Appraisal {
      region: regions[k] else fail Lost {},
      is_poor: error.is_poor(fit.misfit, all[i].arrivals.size),
      aside: asides[i].map(station => file.stations[station]),
    }
  }

  appraisals
}
