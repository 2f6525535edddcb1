// The limits on the states along one trajectory.

import ./simulation { Trajectory }
import ./systems { StateLimits, System }

pub data Corridor<n> {
  limits: List<StateLimits<n>>,  // limits[k] are for states[k + 1].
  scale: [F64; n],               // The largest that each part's scale gets.

  // A breach adds up distances whatever their units. This is the least scale of a part with a
  // limit.
  unit: F64,
}

// Returns none if the system has no limits at the path's times.
pub fn corridor_of<S: System<n, m>, n, m>(system: S, path: Trajectory<n, m>) -> Corridor<n>? {
  var is_limited = [false; n]
  for k in 1..path.states.size {
    limits = system.state_limits(path.start_time + k)
    for j in 0..n {
      if limits.low[j].is_finite() or limits.high[j].is_finite() { is_limited[j] = true }
    }
  }

  if not is_limited.has(true) { return none }

  var scale = [0.0; n], unit = F64.infinity()
  for state in path.states {
    for j, size in system.state_scale(state) { scale[j] = max(scale[j], size) }
  }

  for j in 0..n {
    if is_limited[j] { unit = min(unit, scale[j]) }
  }

  limits = List.filled_by(path.inputs.size, k => system.state_limits(path.start_time + k + 1))
  Corridor { limits, scale, unit }
}
