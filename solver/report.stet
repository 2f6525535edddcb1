// Finds where a path's states are outside their limits.

import ./errors { Error }
import ./systems { StateLimits, System }

// At this time, this part of the state is this far beyond one of its ends.
pub data Excursion { time: Int, part: Int, distance: F64 }

// Says that this part of the state is within its limits at this time.
pub spec fn is_inside<n>(limits: StateLimits<n>, state: [F64; n], part: Int) -> Bool {
  require 0 <= part < n

  limits.low[part] <= state[part] <= limits.high[part]
}

// Says that the excursion is really outside, by the distance that it gives.
pub spec fn Excursion.is_true_of<n>(self, limits: StateLimits<n>, state: [F64; n]) -> Bool {
  0 <= @part < n
    and ((state[@part] < limits.low[@part]
        and identical(@distance, limits.low[@part] - state[@part]))
      or (state[@part] > limits.high[@part]
        and identical(@distance, state[@part] - limits.high[@part])))
}

pub spec fn is_in_order(outside: [Excursion]) -> Bool {
  every i in 1..outside.size {
    outside[i - 1].time < outside[i].time
      or (outside[i - 1].time == outside[i].time and outside[i - 1].part < outside[i].part)
  }
}

// Says that each low end is below its high end, at the time that each of these steps leads to.
pub spec fn has_limits<S: System<n, m>, n, m>(system: S, start_time: Size, steps: Int) -> Bool {
  every k in 1..steps + 1 {
    every j in 0..n {
      system.state_limits(start_time + k).low[j] < system.state_limits(start_time + k).high[j]
    }
  }
}

// Says that the list holds all that's outside after the first state, and nothing else.
pub spec fn is_report_of<S: System<n, m>, n, m>(
  system: S,
  start_time: Size,
  states: [[F64; n]],
  outside: [Excursion],
) -> Bool {
  is_true = every found in outside {
    start_time < found.time < start_time + states.size
      and found.is_true_of(system.state_limits(found.time), states[found.time - start_time])
  }

  is_true and every k in 1..states.size {
    every j in 0..n {
      is_inside(system.state_limits(start_time + k), states[k], j)
        or any found in outside { found.time == start_time + k and found.part == j }
    }
  }
}

pub spec fn sum_of_distances(outside: [Excursion]) -> F64 {
  last = outside.last() else return 0.0
  sum_of_distances(outside[..outside.size - 1]) + last.distance
}

// Lists the excursions of every state but the first, in order of time and then part.
pub fn excursions<S: System<n, m>, n, m>(
  system: S,
  start_time: Size,
  states: [[F64; n]],
) -> List<Excursion> fails Error {
  proved require every state in states { state.all(x => x.is_finite()) }

  claim succeeds == has_limits<S, n, m>(system, start_time, states.size - 1)
  claim if succeeds { is_report_of<S, n, m>(system, start_time, states, result) }
  claim if succeeds {
    is_in_order(result) and every place in result { place.distance > 0.0 }
  }

  var found = List<Excursion>()
  for k in 1..states.size {
    invariant is_in_order(found)
    invariant every place in found { place.distance > 0.0 and place.time < start_time + k }

    time = start_time + k
    limits = system.state_limits(time)
    for part in 0..n {
      // All that's been found comes before this place, so adding it keeps the order.
      invariant is_in_order(found)
      invariant every place in found {
        place.distance > 0.0 and (place.time < time or (place.time == time and place.part < part))
      }

      (low, x, high) = (limits.low[part], states[k][part], limits.high[part])

      // This lets the compiler drop the whole loop for a system that has no limits.
      if low == -F64.infinity() and high == F64.infinity() { continue }
      if not (low < high) { fail :bad_state_limits(time, part) }
      if x < low {
        found.push(Excursion { time, part, distance: low - x })
      } else if x > high {
        found.push(Excursion { time, part, distance: x - high })
      }
    }
  }

  found
}

pub fn total_distance(outside: [Excursion]) -> F64 {
  proved require every excursion in outside { excursion.distance > 0.0 }

  claim identical(result, sum_of_distances(outside))
  claim result >= 0.0 and (result == 0.0) == outside.is_empty()

  var total = 0.0
  for excursion in outside { total += excursion.distance }

  total
}
