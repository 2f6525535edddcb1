// The limits on the states along one trajectory.

import ./systems { StateLimits, System }

pub data Corridor<n> {
  limits: List<StateLimits<n>>,  // limits[k] are for states[k + 1].
  scale: [F64; n],               // The largest that each part's scale gets.

  // A breach adds up distances whatever their units. This is the least scale of a part with a
  // limit.
  unit: F64,
}

// Returns none if the system has no limits at the times of these states.
pub fn corridor_of<S: System<n, m>, n, m>(
  system: S,
  start_time: Size,
  states: [[F64; n]],
) -> Corridor<n>? {
  var is_limited = [false; n]
  for k in 1..states.size {
    limits = system.state_limits(start_time + k)
    for j in 0..n {
      if limits.low[j].is_finite() or limits.high[j].is_finite() { is_limited[j] = true }
    }
  }

  if not is_limited.has(true) { return none }

  var scale = [0.0; n], unit = F64.infinity()
  for state in states {
    for j, size in system.state_scale(state) { scale[j] = max(scale[j], size) }
  }

  for j in 0..n {
    if is_limited[j] { unit = min(unit, scale[j]) }
  }

  limits = List.filled_by(states.size - 1, k => system.state_limits(start_time + k + 1))
  Corridor { limits, scale, unit }
}
