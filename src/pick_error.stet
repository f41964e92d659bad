// How far off a good arrival usually is, and what that says of a fit.
//
// The rules are about a cell's sum of squared residuals. A misfit is that sum times the number of
// arrivals, so they can be compared in whole numbers.
import ./events { Seconds }
import ./stencil

const max_ticks = 100 * stencil.ticks_per_second

pub type PickError { pub ticks: Ticks }
type Ticks = Int where 1 <= it <= max_ticks

PickError is Shown {
  fn text(self) -> Text { "{Seconds.units(@ticks)}" }
}

pub PickError is FromText {
  misfit = "must be seconds from 0.00001 to 100"

  fn read(text: Str) -> PickError? {
    PickError { ticks: try Ticks.of(try events.nearest_tick(text)) }
  }
}

// Takes the best cell's misfit for `count` arrivals.
pub fn PickError.is_poor(self, misfit: i128, count: Size) -> Bool {
  misfit > i128(count) * (2 * count + 2) * @ticks * @ticks
}

// Returns the greatest misfit that a cell of the region can have.
pub fn PickError.tolerance(self, best_misfit: i128, count: Size) -> i128 {
  best_misfit + i128(count) * 8 * @ticks * @ticks
}

test "a pick error is rounded to the nearest tick, and then has to be in range" {
  for (text, ticks) in [
    ("0.0000051", 1),
    ("0.000026", 3),
    ("5e-2", 5000),
    ("100.0000049", max_ticks),
  ] {
    expect PickError.read(text)?.ticks == ticks
  }

  for text in ["0", "0.0000049", "100.0000051", "-1", "nan", "inf", "1e300", "1s", ""] {
    expect PickError.read(text) is none
  }
}
