import random

test "every block that's woken gets swept, and never beside another" (seed: u32, is_wide: Bool) {
  var rng = random.new(seed)
  counts = [1 + rng.below(9), 1 + rng.below(9), 1 + rng.below(5)]
  count = counts[0] * counts[1] * counts[2]
  var agenda = Agenda.new(counts, [rng.below(counts[0]), rng.below(counts[1]), 0])
  var waiting = Set<Size>(), wakes_left = 600
  for _ in 0..1 + rng.below(count) {
    index = rng.below(count)
    agenda.wake(index, any_sweep, u32(rng.below(1000)), by: index)
    waiting.add(index)
  }

  while agenda.start_sweep() {
    loop {
      jobs = agenda.next_jobs(if is_wide { 48 } else { 16 })
      if jobs.is_empty() { break }
      for job in jobs {
        expect waiting.swap_remove(job.index)
        expect job.is_backward(2) == jobs[0].is_backward(2)
        expect jobs.all(other => not job.behind.has(other.index) and not job.ahead.has(other.index))
      }

      for job in jobs {
        for index in [job.index, job.behind[rng.below(3)], job.ahead[rng.below(3)]] {
          if wakes_left == 0 or rng.below(2) == 0 { continue }
          wakes_left -= 1
          agenda.wake(index, Needs(1 + rng.below(63)), u32(rng.below(5000)), by: job.index)
          if index < count { waiting.add(index) }
        }
      }
    }
  }

  expect waiting.is_empty()
}

test "a block goes outward at first, and then the way that it needs" {
  var agenda = Agenda.new([3, 3, 1], [1, 1, 0])
  expect agenda.start_sweep() == false
  agenda.wake(0, need(2, false), 0, by: 0)
  agenda.wake(8, need(0, true), 0, by: 8)
  expect agenda.start_sweep()
  expect agenda.next_jobs(16).sorted_by(job => job.index) == [
    Job { index: 0, direction: 3, behind: [1, 3, 9], ahead: [9, 9, 9] },
    Job { index: 8, direction: 1, behind: [9, 5, 9], ahead: [7, 9, 9] },
  ]
}
