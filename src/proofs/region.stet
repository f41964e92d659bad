// The terms that the search's proof uses.
part of region

spec fn is_no_worse(best: Fit?, before: Fit?) -> Bool {
  if before is some(earlier) { best is some(fit) and fit.misfit <= earlier.misfit }
}

spec fn has_searched(best: Fit?, region: Region, picks: [Pick]) -> Bool {
  every tile: Tile {
    if region.has(tile) { best is some(fit) and fit.is_unbeaten_in(tile, picks) }
  }
}

spec fn was_found_in(best: Fit?, region: Region, picks: [Pick]) -> Bool {
  best is some(fit) and any tile: Tile { region.has(tile) and fit.is_from(tile, picks) }
}

proof fn bound_rules_out(region: Region, picks: [Pick], fit: Fit) {
  require every times: List<u32> {
    if misfit.is_within(times, region.spans) { fit.misfit <= misfit.misfit_of(picks, times) }
  }

  claim has_searched(fit, region, picks)
}

spec fn Sums.are_right(self, tile: Tile, picks: [Pick], i: Int) -> Bool {
  0 <= i < tile_size
    and @totals[i] == misfit.total_of(picks, tile.times_at(i))
    and @high_squares[i] * (1 << 32) + @low_squares[i] == misfit.squares_of(picks, tile.times_at(i))
    and @totals[i].abs() <= picks.size * (1 << 32)
    and @high_squares[i] <= picks.size * (1 << 32)
    and @low_squares[i] <= picks.size * (1 << 32)
}
