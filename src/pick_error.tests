import random
import ./samples

test "a pick error goes to the nearest tick however it's written, and a half goes up" (seed: u32) {
  var rng = random.new(seed)
  for ticks in [0, rng.below(100), rng.below(max_ticks), max_ticks] {
    (text, nearest) = samples.any_spelling(edit rng, ticks)
    expect PickError.read(text)?.ticks == if 1 <= nearest <= max_ticks { nearest } else { none }
  }
}
