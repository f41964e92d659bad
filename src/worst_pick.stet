// Finds the pick whose absence leaves the smallest best misfit.
//
// A search for each pick would take the square of their number. So the chart is only searched
// without each of the few that look worst, and one more pass through it serves for all the rest.
// Then each block that's left is looked at once, for all the picks together.
import ./chart { Chart, Lead }
import ./grid { Cell }
import ./misfit { Pick, norm }
import ./probe { Probe, likeliest_cell }
import ./sheet { Sheet }
import ./sifting { Inquiry, Scope }

// A station, and a cell's misfit without its pick.
pub data Omission { misfit: i128, station: u32 }

// Of stations that leave the same misfit, the first in the file wins.
inline fn Omission.beats(self, best: Omission?) -> Bool {
  other = best else return true
  if @misfit != other.misfit { @misfit < other.misfit } else { @station < other.station }
}

pub inline fn Omission.better_of(self, other: Omission?) -> Omission {
  if other is some(rival) and rival.beats(self) { rival } else { self }
}

// Asks for the best omission of a suspect. The suspects are the first of the picks.
pub data Trial { picks: List<Pick>, suspect_count: Size }
  where 1 <= suspect_count <= picks.size and picks.size >= 2

// So many suspects get a search of their own. Which they are never changes the answer.
const prime_count = 8

pub Trial is Inquiry {
  Finding = Omission

  inline fn picks(self) -> [Pick] { @picks }

  fn start(self, chart: Chart) -> (Omission?, Scope) {
    picks = @worst_suspects_last(chart)
    lesser_count = max(@suspect_count - prime_count, 0)

    // The worst goes first, since it's the likeliest to give a limit that rules the others out.
    var limit = F64.infinity(), leads = List<Lead>()
    for i in reverse lesser_count..@suspect_count {
      chart.add_leads(picks[..i] + picks[i + 1..], edit limit, edit leads)
    }

    var blocks = leads.filter(lead => lead.least <= limit).map(lead => lead.block)
    if lesser_count > 0 {
      blocks.append(chart.blocks_without_one(picks, lesser_count, limit))
    }

    blocks.sort()
    blocks.dedup()
    (none, Scope { blocks, limit })
  }

  inline fn look(self, sheet: Sheet, edit probe: Probe, edit found: Omission?) {
    estimates = probe.estimate_without_one(sheet, @picks, @suspect_count)
    var open = probe.within_limit(estimates) & probe.in_grid(sheet.shape)
    while open != 0 {
      next = likeliest_cell(open, estimates)
      best = @best_omission_at(sheet, probe.cell_at(next, sheet.z)).better_of(found)
      found = best
      probe.lower_limit(norm(best.misfit, @picks.size - 1))
      open &= probe.within_limit(estimates) & ~(u64(1) << next)
    }
  }

  fn join(edit found: Omission?, more: Omission) { found = more.better_of(found) }
}

// Works out the cell's misfit without each suspect, exactly.
inline fn Trial.best_omission_at(self, sheet: Sheet, cell: Cell) -> Omission {
  all = sheet.starts(@picks, cell)
  var best: Omission? = none
  for i, suspect in @picks[..@suspect_count] {
    misfit = all.minus(sheet.starts(@picks[i..=i], cell)).misfit()
    best = Omission { misfit, station: suspect.station }.better_of(best)
  }

  best else panic("there's a suspect")
}

// Returns the picks with the suspects in order, and still ahead of the others.
fn Trial.worst_suspects_last(self, chart: Chart) -> List<Pick> {
  residuals = chart.rough_residuals(@picks)
  order = List.filled_by(@suspect_count, i => i).sorted_by(i => residuals[i].abs())
  order.map(i => @picks[i]) + @picks[@suspect_count..]
}
