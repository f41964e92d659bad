// Slow and obvious versions, which the tests compare the real code with. They call none of it.

// The least t for which the squares of its leads over the neighbors add up to the crossing's
// square.
pub fn arrival(neighbors: [Int], crossing: Int) -> Int {
  var too_early = neighbors.min() else panic("a cell has neighbors")
  var late_enough = too_early + crossing
  while late_enough - too_early > 1 {
    t = (too_early + late_enough) / 2
    if neighbors.sum(n => max(t - n, 0).pow(2)) >= crossing.pow(2) {
      late_enough = t
    } else {
      too_early = t
    }
  }

  late_enough
}
