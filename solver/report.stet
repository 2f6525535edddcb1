// Finds where a path's states are outside their limits.

import ./errors { Error }
import ./systems { System }

// At this time, this part of the state is this far beyond one of its ends.
pub data Excursion { time: Int, part: Int, distance: F64 }

// Lists the excursions of every state but the first, in order of time and then part.
pub fn excursions<S: System<n, m>, n, m>(
  system: S,
  start_time: Size,
  states: [[F64; n]],
) -> List<Excursion> fails Error {
  var found = List<Excursion>()
  for k in 1..states.size {
    time = start_time + k
    limits = system.state_limits(time)
    for part in 0..n {
      (low, x, high) = (limits.low[part], states[k][part], limits.high[part])
      if not (low < high) { fail :bad_state_limits(time, part) }
      if x < low { found.push(Excursion { time, part, distance: low - x }) }
      if x > high { found.push(Excursion { time, part, distance: x - high }) }
    }
  }

  found
}

pub fn total_distance(outside: [Excursion]) -> F64 {
  var total = 0.0
  for excursion in outside { total += excursion.distance }
  total
}
