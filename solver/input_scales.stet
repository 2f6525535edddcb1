// Works out how large a typical change in each input is, whatever units the user chose.

import ./simulation { Trajectory }
import ./systems { System, cost_within, step_within }

// A change makes a difference if it moves a state by this fraction of its scale in one step.
const noticeable = 1e-3

// A cost hardly moves near its minimum, so its changes are measured against this share of it.
const cost_share = 0.01

// A size is multiplied or divided by this, for up to this many rounds, until it suits the system.
const factor = 100.0
const max_rounds = 12

// In one round, a smooth effect doesn't fall by this factor, even if it goes by the input's square.
const cliff = 1e5

// Probes for derivatives start from an input's finest scale, and may widen to its widest.
pub data InputScales<m> { typical: [F64; m], finest: [F64; m], widest: [F64; m] }

// Assumes a scale for each input, and corrects it if the system shows that it's far out. A guess of
// 0 doesn't say that a heater's joules come in billions, or a dose's moles in billionths.
pub fn input_scales_of<S: System<n, m>, n, m>(system: S, path: Trajectory<n, m>) -> InputScales<m> {
  var scales = InputScales { typical: [1.0; m], finest: [1.0; m], widest: [1.0; m] }
  for i in 0..m {
    range = path.limits.high[i] - path.limits.low[i]
    if range == 0.0 { continue }

    // Wide limits may only stand for having none. Narrow ones do show that an input is small.
    var in_use = 0.0
    for input in path.inputs { in_use = max(in_use, input[i].abs()) }
    assumed = min(max(in_use, 1.0), range)

    // The cost only has a say if the states hardly respond.
    by_states = fitted(assumed, in_use, range, size => effect_on_states(system, path, i, size))
    var by_cost: F64? = none
    if (by_states else F64.infinity()) > assumed {
      unit = cost_share * size_of_cost(system, path)
      by_cost = fitted(assumed, in_use, range, size => effect_on_cost(system, path, i, size) / unit)
    }

    // Probes far below what anything notices would only measure the system's own rounding.
    typical = by_states else by_cost else assumed
    noticed = min(typical, by_cost else typical)
    scales.typical[i] = typical
    scales.finest[i] = min(max(assumed, 1e-4 * noticed), noticed)
    scales.widest[i] = max(assumed, typical)
  }

  scales
}

// Shrinks a size if even a probe for a derivative would be noticeable, and otherwise lets it grow.
inline fn fitted(size: F64, in_use: F64, range: F64, effect_of: fn(F64) -> F64) -> F64? {
  if size / factor > in_use and effect_of(1e-4 * size) >= noticeable {
    shrunk(size, in_use, effect_of)
  } else {
    grown(size, range, effect_of)
  }
}

// Shrinks a size for as long as its effect stays noticeable, but not below the values in use. An
// effect that never fades, or that drops off a cliff, is a jump, such as where an angle wraps
// around. That says nothing about the input's scale.
inline fn shrunk(first: F64, in_use: F64, effect_of: fn(F64) -> F64) -> F64 {
  var size = first, effect = effect_of(size)
  for _ in 0..max_rounds {
    smaller = size / factor
    smaller_effect = effect_of(smaller)
    if smaller_effect < noticeable {
      return if smaller_effect > effect / cliff { size } else { first }
    }

    if smaller <= in_use { return in_use }
    (size, effect) = (smaller, smaller_effect)
  }

  first
}

// Grows a size until its effect is noticeable or levels off, as an angle's does, or until it fills
// the range. Returns none if it never has any effect.
inline fn grown(first: F64, range: F64, effect_of: fn(F64) -> F64) -> F64? {
  var size = first, effect = effect_of(size)
  for _ in 0..max_rounds {
    if effect >= noticeable or size >= range { break }
    larger = min(size * factor, range)
    larger_effect = effect_of(larger)
    if larger_effect < effect * (larger / size).sqrt() { break }
    (size, effect) = (larger, larger_effect)
  }

  if effect > 0.0 { size } else { none }
}

// Returns the furthest that a change of this size in input i moves a state, for that state's scale.
// It stops looking once that's noticeable.
fn effect_on_states<S: System<n, m>, n, m>(
  system: S,
  path: Trajectory<n, m>,
  i: Int,
  size: F64,
) -> F64 {
  require 0 <= i < m

  var effect = 0.0
  for k in 0..path.inputs.size {
    planned = path.states[k + 1]
    scale = system.state_scale(planned)
    for change in [size, -size] {
      input = changed_input(path, k, i, change) else continue
      next = step_within(system, path.limits, path.start_time + k, path.states[k], input)
      for j in 0..n {
        effect = max(effect, distance(planned[j], next[j]) / scale[j])
      }

      if effect >= noticeable { return effect }
    }
  }

  effect
}

// Returns the most that it changes one step's cost.
fn effect_on_cost<S: System<n, m>, n, m>(
  system: S,
  path: Trajectory<n, m>,
  i: Int,
  size: F64,
) -> F64 {
  require 0 <= i < m

  var effect = 0.0
  for k, planned_input in path.inputs {
    time = path.start_time + k
    planned = cost_within(system, path.limits, time, path.states[k], planned_input)
    for change in [size, -size] {
      input = changed_input(path, k, i, change) else continue
      cost = cost_within(system, path.limits, time, path.states[k], input)
      effect = max(effect, distance(planned, cost))
    }
  }

  effect
}

// Returns the path's cost, or what a tenth of a typical drift would change it by if that's more, as
// it is on a path that costs nothing. A cost that's flat at 0 has no size, so any will do.
fn size_of_cost<S: System<n, m>, n, m>(system: S, path: Trajectory<n, m>) -> F64 {
  var size = path.cost.abs()
  for k, input in path.inputs {
    time = path.start_time + k
    planned = cost_within(system, path.limits, time, path.states[k], input)
    for j, scale in system.state_scale(path.states[k]) {
      var state = copy path.states[k]
      state[j] += 0.1 * scale
      if not state[j].is_finite() { continue }
      size = max(size, distance(planned, cost_within(system, path.limits, time, state, input)))
    }
  }

  if size == 0.0 { 1.0 } else { size }
}

fn changed_input<n, m>(path: Trajectory<n, m>, k: Int, i: Int, change: F64) -> [F64; m]? {
  require 0 <= i < m

  var input = path.inputs[k]
  input[i] += change
  path.limits.nearest(input)
}

// Returns 0 if the distance isn't finite, or if rounding could have made it. Otherwise an effect
// that only tips the last digit would seem to have leveled off.
fn distance(from: F64, to: F64) -> F64 {
  apart = (to - from).abs()
  if apart.is_finite() and apart > 8.0 * F64.epsilon() * from.abs() { apart } else { 0.0 }
}
