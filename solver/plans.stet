// A plan, and how it's corrected, shifted, rounded and replanned. search.stet finds one.

part search, shake

import random
import ./approximation { Approximation, approximate, has_scales }
import ./assessment { Assessment, assess, overflows }
import ./changes { Change, are_gains_for }
import ./errors { Error }
import ./input_scales { input_scales_of }
import ./matrices { Matrix }
import ./notches {
  check_notches, check_settings, has_setting, is_first_bad, is_first_unset, is_multiple, is_notch,
  nearest_setting, nearest_settings,
}
import ./proposals { DampingLevel }
import ./repair { Repair, repair }
import ./revisions { revise }
import ./runaway { revise_afresh }
import ./simulation { Trajectory, check_state, steer, weighted_drift }
import ./systems { System }
import ./trials { Revision, follow }

// Why the search ended. The plan is valid in every case.
pub type Outcome =
  | converged  // No small change is expected to save more than the tolerance.
  | stalled    // No trial was cheaper, but this may be a kink or a saddle and not a minimum.
  | out_of_revisions
  | shifted  // It was moved on from an earlier plan, and hasn't been optimized since.

  // It converged or stalled with a breach. The path's report says where.
  | outside_limits

  // It was rounded from another plan, with no search. Only its report says if it has a breach.
  | rounded

pub type Plan<n, m> {
  pub readonly path: Trajectory<n, m>,

  // gains[k][i][j] is how much input i should change at step k, for each unit of drift in state j.
  pub readonly gains: List<Matrix<m, n>>,
  pub readonly outcome: Outcome,

  // The cost that the search began with, after any repair, and then the cost after each revision
  // that it accepted. A shake that saves enough adds one more. A shake that cuts the breach starts
  // the list again, with just the new plan's cost.
  pub readonly costs: List<F64>,
}
  claim @gains.size == @path.inputs.size
  claim every gain in @gains {
    every row in gain {
      every x in row { x.is_finite() }
    }
  }
  claim @costs.size >= 1 and identical(@costs[@costs.size - 1], @path.cost)
  claim every cost in @costs { cost.is_finite() }
  claim every k in 1..@costs.size { @costs[k] < @costs[k - 1] }

  // A plan with a breach is never passed off as finished, and one without is never said to have
  // one.
  claim if @outcome is :converged | :stalled { @path.outside.is_empty() }
  claim if @outcome is :outside_limits { not @path.outside.is_empty() }

// Input i of inputs[k] + gains[k] × (measured - states[k]), kept within its limits.
pub spec fn Plan.wanted_input<n, m>(self, k: Int, i: Int, measured: [F64; n]) -> F64 {
  opaque

  require 0 <= k < @path.inputs.size, 0 <= i < m

  claim if every j in 0..n { measured[j] == @path.states[k][j] } { result == @path.inputs[k][i] }
  claim if every j in 0..n { @gains[k][i][j] == 0.0 } {
    result == @path.inputs[k][i] or result.is_nan()
  }

  correction = weighted_drift(@gains[k][i], measured, @path.states[k], n)
  (@path.inputs[k][i] + correction).clamp(@path.limits.low[i], @path.limits.high[i])
}

// Returns the input to apply at step k of the plan, given the state that was measured there. It's
// the planned input, corrected for drift and then kept within the limits.
pub fn Plan.input_at<n, m>(self, k: Size, measured: [F64; n]) -> [F64; m] fails Error {
  require k < @path.inputs.size

  claim if succeeds { @path.limits.allows(result) }
  claim if succeeds {
    every i in 0..m { result[i] == @wanted_input(k, i, measured) }
  }

  // It only refuses a measurement that isn't finite, or a correction that overflows and has no
  // limit to stop at.
  spec is_measured = every j in 0..n { measured[j].is_finite() }

  claim succeeds == (is_measured and every i in 0..m { @wanted_input(k, i, measured).is_finite() })

  // A system that's on course always gets the planned input.
  claim if measured == @path.states[k] {
    succeeds and every i in 0..m { result[i] == @path.inputs[k][i] }
  }

  // An input whose gains are 0 is never moved.
  claim if succeeds {
    every i in 0..m {
      if every j in 0..n { @gains[k][i][j] == 0.0 } { result[i] == @path.inputs[k][i] }
    }
  }

  time = @path.start_time + k
  check_state(measured, time)
  @path.limits.nearest(@path.corrected(k, @gains[k], measured)) else fail :input_not_finite(time)
}

// Returns the plan as it will stand after some steps. It drops those, and keeps its length by
// repeating its last input and gain. The states and the cost are simulated again.
pub fn Plan.shifted<n, m, S: System<n, m>>(self, system: S, steps: Size = 1) -> Plan<n, m>
    fails Error {
  require steps <= @path.inputs.size

  claim if succeeds {
    result.path.replays_on(system) and result.path.inputs.size == @path.inputs.size
  }

  claim if succeeds {
    result.path.starts_from(@path.states[steps], @path.start_time + steps, @path.limits)
  }

  claim if succeeds {
    every k in 0..@path.inputs.size {
      source = min(k + steps, @path.inputs.size - 1)
      identical(result.path.inputs[k], @path.inputs[source])
        and identical(result.gains[k], @gains[source])
    }
  }

  // It succeeds whenever the shifted inputs lead to finite states and costs.
  claim every later: Trajectory<n, m> {
    if later.inputs.size == @path.inputs.size
        and later.starts_from(@path.states[steps], @path.start_time + steps, @path.limits)
        and later.replays_on(system)
        and every k in 0..later.inputs.size {
          identical(later.inputs[k], @path.inputs[min(k + steps, @path.inputs.size - 1)])
        } {
      succeeds
    }
  }

  size = @path.inputs.size
  inputs = shifted_items(@path.inputs, steps)
  path = steer(
    system,
    @path.limits,
    @path.states[steps],
    @path.start_time + steps,
    size,
    (k, _) => inputs[k],
  )
  Plan { path, gains: shifted_items(@gains, steps), outcome: :shifted, costs: [path.cost] }
}

fn shifted_items<T: Plain>(items: [T], steps: Size) -> List<T> {
  List.filled_by(items.size, k => items[min(k + steps, items.size - 1)])
}

// Says that each of the path's inputs is the setting that's nearest to this plan's corrected input,
// for the state that the path itself has reached.
pub spec fn Plan.rounds_to<n, m>(self, path: Trajectory<n, m>, notches: [F64; m]) -> Bool {
  path.inputs.size == @path.inputs.size and every k in 0..path.inputs.size {
    every i in 0..m {
      corrected =
        @path.inputs[k][i] + weighted_drift(@gains[k][i], path.states[k], @path.states[k], n)
      identical(
        path.inputs[k][i],
        nearest_setting(corrected, notches[i], @path.limits.low[i], @path.limits.high[i]),
      )
    }
  }
}

// Returns the plan with each input rounded to a multiple of its notch, within its limits. A notch
// of 0 means no rounding. Each step is first corrected for the drift that rounding has caused so
// far. There's no search, so the result may cost more or have a larger breach.
pub fn Plan.rounded<n, m, S: System<n, m>>(self, system: S, notches: [F64; m]) -> Plan<n, m>
    fails Error {
  claim if succeeds {
    result.path.replays_on(system) and result.path.is_alternative_to(@path)
  }

  claim if succeeds {
    identical(result.gains, @gains) and result.outcome is :rounded and result.costs.size == 1
  }

  claim if succeeds { @rounds_to(result.path, notches) }

  // The machine can take every input that it's given.
  tested claim if succeeds {
    every input in result.path.inputs {
      every i in 0..m { notches[i] == 0.0 or is_multiple(input[i], notches[i]) }
    }
  }

  // A bad notch is always refused, and the first one is named.
  claim every at in 0..m {
    if is_first_bad(notches, at) { fails :bad_notch(named) and named == at }
  }

  // Then so is an input whose limits hold no multiple of its notch, however few steps there are.
  spec are_notches = every i in 0..m { is_notch(notches[i]) }

  claim every at in 0..m {
    if are_notches and is_first_unset(notches, @path.limits, at) {
      fails :no_setting(named) and named == at
    }
  }

  // Otherwise it succeeds whenever the rounded inputs lead to finite states and costs.
  claim every other: Trajectory<n, m> {
    if are_notches
        and every i in 0..m {
          has_setting(notches[i], @path.limits.low[i], @path.limits.high[i])
        }
        and other.is_alternative_to(@path)
        and other.replays_on(system)
        and @rounds_to(other, notches) {
      succeeds
    }
  }

  check_notches(notches)
  limits = @path.limits
  check_settings(notches, limits)
  path = steer(system, limits, @path.states[0], @path.start_time, @path.inputs.size, (k, state) => {
    nearest_settings(@path.corrected(k, @gains[k], state), notches, limits)
  })

  Plan { path, gains: @gains, outcome: :rounded, costs: [path.cost] }
}

// Optimizes the plan again, from the state that was measured at its first step.
pub fn Plan.replanned<n, m, S: System<n, m>>(
  self,
  system: S,
  measured: [F64; n],
  options: Options = Options {},
) -> Plan<n, m> fails Error {
  claim if succeeds {
    result.path.replays_on(system) and result.path.inputs.size == @path.inputs.size
  }

  claim if succeeds {
    result.path.starts_from(measured, @path.start_time, @path.limits)
  }

  claim if succeeds { result.costs.size <= options.max_revisions + 1 }

  // It's no worse than carrying on, with the corrections or without them.
  claim if succeeds and @followed_from(system, measured, true) returns corrected {
    result.path.is_as_good_as(corrected)
  }

  claim if succeeds and @followed_from(system, measured, false) returns bare {
    result.path.is_as_good_as(bare)
  }

  // If either way to carry on stays finite, it's only refused for a bad scale, or for gains that
  // overflow on the better way.
  claim if fails problem and @restarted(system, measured) returns first {
    may_refuse(system, first, problem)
  }

  optimize_with_shake(system, @restarted(system, measured), options)
}

// A shake never makes a replan fail or get worse, and leaves no trace unless it's kept.
pub proof fn shake_never_harms_replanning<S: System<n, m>, n, m>(
  earlier: Plan<n, m>,
  system: S,
  measured: [F64; n],
  options: Options,
) {
  spec unshaken = Options { ..options, shake: false }

  claim not (earlier.replanned(system, measured, options) fails
    and earlier.replanned(system, measured, unshaken) succeeds)

  claim if earlier.replanned(system, measured, options) returns plan
      and earlier.replanned(system, measured, unshaken) returns plain {
    plan.keeps_or_beats(plain, options)
  }
}

// Returns the better of two ways to carry on. An unstable system needs the corrections, but they
// can overreact to a state that's far from the plan.
fn Plan.restarted<n, m, S: System<n, m>>(self, system: S, measured: [F64; n]) -> Trajectory<n, m>
    fails Error {
  claim succeeds
    == (@followed_from(system, measured, true) succeeds
      or @followed_from(system, measured, false) succeeds)

  corrected = @followed_from(system, measured, is_corrected: true) catch _ {
    return @followed_from(system, measured, is_corrected: false)
  }

  bare = @followed_from(system, measured, is_corrected: false) catch _ { return corrected }
  if corrected.is_worse_than(bare) { bare } else { corrected }
}

fn Plan.followed_from<n, m, S: System<n, m>>(
  self,
  system: S,
  start: [F64; n],
  is_corrected: Bool,
) -> Trajectory<n, m> fails Error {
  claim if succeeds {
    result.replays_on(system) and result.inputs.size == @path.inputs.size
  }

  claim if succeeds { result.starts_from(start, @path.start_time, @path.limits) }
  claim if succeeds {
    every k, input in result.inputs {
      identical(input, if is_corrected { @input_at(k, result.states[k]) } else { @path.inputs[k] })
    }
  }

  claim every other: Trajectory<n, m> {
    if not is_corrected
        and other.starts_from(start, @path.start_time, @path.limits)
        and other.replays_on(system)
        and identical(other.inputs, @path.inputs) {
      succeeds
    }
  }

  claim every other: Trajectory<n, m> {
    if is_corrected
        and other.inputs.size == @path.inputs.size
        and other.starts_from(start, @path.start_time, @path.limits)
        and other.replays_on(system)
        and every k in 0..other.inputs.size {
          @input_at(k, other.states[k]) returns input and identical(input, other.inputs[k])
        } {
      succeeds
    }
  }

  steer(system, @path.limits, start, @path.start_time, @path.inputs.size, (k, state) => {
    if is_corrected { @path.corrected(k, @gains[k], state) } else { @path.inputs[k] }
  })
}
