// Works out how large a typical change in each input is, whatever units the user chose.

import ./simulation { Trajectory }
import ./systems { System, cost_within, step_within }

// A change makes a difference if it moves a state by this fraction of its scale in one step.
const noticeable = 1e-3

// A size is multiplied or divided by this, for up to this many rounds, until it suits the system.
const factor = 100.0
const max_rounds = 12

// In one round, a smooth effect doesn't fall by this factor, even if it goes by the input's square.
const cliff = 1e5

// Returns a first guess at each input's scale. It goes by the largest value in use, or by 1 if
// that's more, since wide limits may only stand for having none. Narrow limits do show that an
// input is small.
pub fn assumed_input_scale<n, m>(path: Trajectory<n, m>) -> [F64; m] {
  var scale = [1.0; m]
  for i in 0..m {
    scale[i] = max(largest_in_use(path, i), 1.0)
    range = path.limits.high[i] - path.limits.low[i]
    if range > 0.0 { scale[i] = min(scale[i], range) }
  }

  scale
}

fn largest_in_use<n, m>(path: Trajectory<n, m>, i: Int) -> F64 {
  var largest = 0.0
  for input in path.inputs { largest = max(largest, input[i].abs()) }
  largest
}

// Returns each input's assumed scale, unless the system shows that to be far out. A guess of 0
// doesn't say that a heater's joules come in billions, or a dose's moles in billionths.
pub fn input_scale_of<S: System<n, m>, n, m>(system: S, path: Trajectory<n, m>) -> [F64; m] {
  var scale = assumed_input_scale(path)
  for i in 0..m {
    (in_use, range) = (largest_in_use(path, i), path.limits.high[i] - path.limits.low[i])
    scale[i] = fitted(scale[i], in_use, range, size => effect_on_states(system, path, i, size))
      else fitted(scale[i], in_use, range, size => effect_on_cost(system, path, i, size))
      else scale[i]
  }

  scale
}

// Shrinks a size if even a probe for a derivative would be noticeable, and otherwise lets it grow.
fn fitted(size: F64, in_use: F64, range: F64, effect_of: fn(F64) -> F64) -> F64? {
  if size / factor > in_use and effect_of(1e-4 * size) >= noticeable {
    shrunk(size, in_use, effect_of)
  } else {
    grown(size, range, effect_of)
  }
}

// Shrinks a size for as long as its effect stays noticeable, but not below the values in use. An
// effect that never fades, or that drops off a cliff, is a jump, such as where an angle wraps
// around. That says nothing about the input's scale.
fn shrunk(first: F64, in_use: F64, effect_of: fn(F64) -> F64) -> F64 {
  var size = first, effect = effect_of(size)
  for _ in 0..max_rounds {
    smaller = size / factor
    smaller_effect = effect_of(smaller)
    if smaller_effect < noticeable {
      return if smaller_effect > effect / cliff { size } else { first }
    }

    if smaller <= in_use { return in_use }
    (size, effect) = (smaller, smaller_effect)
  }

  first
}

// Grows a size until its effect is noticeable or levels off, as an angle's does, or until it fills
// the range. Returns none if it never has any effect.
fn grown(first: F64, range: F64, effect_of: fn(F64) -> F64) -> F64? {
  var size = first, effect = effect_of(size)
  for _ in 0..max_rounds {
    if effect >= noticeable or size >= range { break }
    larger = min(size * factor, range)
    larger_effect = effect_of(larger)
    if larger_effect < effect * (larger / size).sqrt() { break }
    (size, effect) = (larger, larger_effect)
  }

  if effect > 0.0 { size } else { none }
}

// Returns the furthest that a change of this size in input i moves a state, for that state's scale.
// It stops looking once that's noticeable.
fn effect_on_states<S: System<n, m>, n, m>(
  system: S,
  path: Trajectory<n, m>,
  i: Int,
  size: F64,
) -> F64 {
  var effect = 0.0
  for k in 0..path.inputs.size {
    planned = path.states[k + 1]
    scale = system.state_scale(planned)
    for change in [size, -size] {
      input = changed_input(path, k, i, change) else continue
      next = step_within(system, path.limits, path.start_time + k, path.states[k], input)
      for j in 0..n {
        effect = larger_if_finite(effect, (next[j] - planned[j]) / scale[j])
      }

      if effect >= noticeable { return effect }
    }
  }

  effect
}

// Returns the most that it changes one step's cost, as a fraction of the whole cost.
fn effect_on_cost<S: System<n, m>, n, m>(
  system: S,
  path: Trajectory<n, m>,
  i: Int,
  size: F64,
) -> F64 {
  var effect = 0.0
  for k, planned_input in path.inputs {
    time = path.start_time + k
    planned = cost_within(system, path.limits, time, path.states[k], planned_input)
    for change in [size, -size] {
      input = changed_input(path, k, i, change) else continue
      cost = cost_within(system, path.limits, time, path.states[k], input)
      effect = larger_if_finite(effect, (cost - planned) / path.cost)
    }
  }

  effect
}

fn changed_input<n, m>(path: Trajectory<n, m>, k: Int, i: Int, change: F64) -> [F64; m]? {
  var input = path.inputs[k]
  input[i] += change
  path.limits.nearest(input)
}

fn larger_if_finite(effect: F64, other: F64) -> F64 {
  if other.is_finite() { max(effect, other.abs()) } else { effect }
}
