// Finds the pick whose absence leaves the smallest best misfit.
//
// A search for each pick would take the square of their number, so they're tried in groups. Leaving
// out a whole group never gives a cell a greater distance than leaving out one of its picks. So the
// picks outside the group can rule cells out, and each pick in it is tried at the cells that
// remain.
import ./chart { Chart, Lead }
import ./closeup { Probe, Sheet }
import ./misfit { Pick }
import ./search { Inquiry }

// A station, and a cell's misfit without its pick.
pub data Omission { misfit: i128, station: u32 }

// Of stations that leave the same misfit, the first in the file wins.
inline fn Omission.beats(self, best: Omission?) -> Bool {
  other = best else return true
  if @misfit != other.misfit { @misfit < other.misfit } else { @station < other.station }
}

pub inline fn Omission.better_of(self, other: Omission?) -> Omission {
  if other is some(rival) and rival.beats(self) { rival } else { self }
}

// Asks for the best omission of one of the suspects, if that leaves a distance within the limit.
pub data Trial { suspects: List<Pick>, others: List<Pick>, limit: F64 }

pub Trial is Inquiry {
  Finding = Omission

  inline fn picks(self) -> [Pick] { @others }
  fn limit(self) -> F64 { @limit }
  inline fn other_picks(self) -> [Pick] { @suspects }

  fn start(self, tree: Chart) -> (Omission?, List<u32>) {
    (none, tree.cover(@others, @limit, may_fill: false).blocks)
  }

  inline fn look(self, sheet: Sheet, probe: Probe, edit found: Omission?) {
    probe.each_near_cell(sheet, @others, cell => {
      all = sheet.starts(@others, cell).plus(sheet.starts(@suspects, cell))
      for i, suspect in @suspects {
        misfit = all.minus(sheet.starts(@suspects[i..=i], cell)).misfit()
        found = Omission { misfit, station: suspect.station }.better_of(found)
      }
    })
  }

  fn join(edit found: Omission?, more: Omission) { found = more.better_of(found) }
}

// Returns trials of which one will find the best omission of any suspect. Any that the others find
// is for a real cell, so it's no better.
pub fn trials(tree: Chart, suspects: [Pick], others: [Pick]) -> List<Trial> {
  require suspects.size > 0 and suspects.size + others.size >= 2

  var all = List<Trial>(), limit = F64.infinity()
  add_trials(tree, suspects, others, edit limit, edit all)
  all
}

// Suspects are cut into at most this many groups at a time.
const group_count = 16

// Without the group, the other picks' best cell has a distance from `least` to `most`, and it takes
// a look at `lead_count` blocks to find it.
type Group { suspects: List<Pick>, others: List<Pick>, least: F64, most: F64, lead_count: Size }

// `limit` is a distance that some cell is within, if the right suspect is left out.
fn add_trials(
  tree: Chart,
  suspects: [Pick],
  others: [Pick],
  edit limit: F64,
  edit all: List<Trial>,
) {
  // The order doesn't change the answer, but the likeliest group gives the limit that's lowest.
  var groups = in_groups(tree, suspects, others)
  groups.sort_by(group => group.most)
  for group in take groups {
    if group.least > limit { continue }
    if group.suspects.size == 1 {
      if group.most < limit { limit = group.most }
    } else if group.is_worth_cutting(tree, limit) {
      add_trials(tree, group.suspects, group.others, edit limit, edit all)
      continue
    }

    all.push(Trial { suspects: take group.suspects, others: take group.others, limit })
  }
}

fn in_groups(tree: Chart, suspects: [Pick], others: [Pick]) -> List<Group> {
  size = suspects.size.ceil_div(group_count)
  var groups = List<Group>(), leads = List<Lead>()
  for first in 0..suspects.size by size {
    end = min(first + size, suspects.size)
    var rest = copy others
    rest.extend(suspects[..first])
    rest.extend(suspects[end..])
    most = tree.find_leads(rest, edit leads)
    var least = most
    for lead in leads {
      if lead.least < least { least = lead.least }
    }

    groups.push(Group {
      suspects: copy suspects[first..end],
      others: rest,
      least,
      most,
      lead_count: leads.size,
    })
  }

  groups
}

// Only a lone suspect can give the first limit. After that, a group is cut if it would take more
// blocks than its parts are likely to.
fn Group.is_worth_cutting(self, tree: Chart, limit: F64) -> Bool {
  limit == F64.infinity()
    or tree.cover(@others, limit, may_fill: false).blocks.size
      > min(@suspects.size, group_count) * @lead_count
}
