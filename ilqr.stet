// Finds a cheap sequence of bounded inputs for a stepped system, by iterative LQR.

pub module

import ./solver/bounds
import ./solver/errors
import ./solver/plans
import ./solver/report
import ./solver/simulation
import ./solver/systems

// What you implement: a step function, a cost for each step and a cost for the last state.
pub trait System<n, m> = systems.System<n, m>

// The range of each input. Make one with `Limits.new(low, high)` or `Limits.unlimited()`.
pub type Limits<m> = bounds.Limits<m>

// The range of each part of the state at one time, which a system's `state_limits` returns.
pub type StateLimits<n> = systems.StateLimits<n>

// Inputs, the states that they lead to, their total cost, and where they're outside their limits.
pub type Trajectory<n, m> = simulation.Trajectory<n, m>
pub type Excursion = report.Excursion

// A trajectory, with feedback gains for each of its steps.
pub type Plan<n, m> = plans.Plan<n, m>

// When the search ends.
pub type Options = plans.Options
pub type Tolerance = plans.Tolerance

// Why it ended.
pub type Outcome = plans.Outcome

// Why a call was refused.
pub type Error = errors.Error

// Applies the inputs in turn. One that's outside its limits is moved to the nearest limit.
pub fn simulate<S: System<n, m>, n, m>(
  system: S,
  limits: Limits<m>,
  start: [F64; n],
  inputs: [[F64; m]],
  start_time: Size = 0,
) -> Trajectory<n, m> fails Error {
  claim if succeeds {
    result.replays_on(system) and result.inputs.size == inputs.size
  }

  claim if succeeds {
    result.reports_on(system) and result.starts_from(start, start_time, limits)
  }

  claim if succeeds {
    every k, input in inputs { identical(some(result.inputs[k]), limits.nearest(input)) }
  }

  // It succeeds whenever the inputs lead to finite states and costs, as a Trajectory's are, and the
  // limits on those states are sound.
  claim every path: Trajectory<n, m> {
    if path.inputs.size == inputs.size
        and path.starts_from(start, start_time, limits)
        and path.replays_on(system)
        and every k in 0..inputs.size {
          identical(some(path.inputs[k]), limits.nearest(inputs[k]))
        } {
      succeeds
    }
  }

  simulation.steer(system, limits, start, start_time, inputs.size, (k, _) => inputs[k])
}

// Improves a guess at the inputs, and returns a plan with as many steps as the guess has. The
// search is local, so the guess decides which minimum is found if there are several.
pub fn solve<S: System<n, m>, n, m>(
  system: S,
  limits: Limits<m>,
  start: [F64; n],
  guess: [[F64; m]],
  start_time: Size = 0,
  options: Options = Options {},
) -> Plan<n, m> fails Error {
  claim if succeeds {
    result.path.replays_on(system) and result.path.inputs.size == guess.size
  }

  claim if succeeds { result.path.starts_from(start, start_time, limits) }
  claim if succeeds {
    simulate(system, limits, start, guess, start_time) returns first and result.comes_from(first)
  }

  claim if succeeds and simulate(system, limits, start, guess, start_time) returns first {
    result.path.is_as_good_as(first)
      and (options.max_revisions > 0 or identical(result.path, first))
  }

  claim if succeeds { result.costs.size <= options.max_revisions + 1 }

  // A guess that can be simulated is only refused for a bad scale, or if its own gains overflow.
  claim if fails problem and simulate(system, limits, start, guess, start_time) returns first {
    plans.may_refuse(system, first, problem)
  }

  plans.optimize_with_shake(system, simulate(system, limits, start, guess, start_time), options)
}

// Whatever the reports say, a guess that keeps the limits on the states gives a plan that keeps
// them and costs no more.
pub proof fn kept_limits_stay_kept<S: System<n, m>, n, m>(
  system: S,
  limits: Limits<m>,
  start: [F64; n],
  guess: [[F64; m]],
  start_time: Size,
  options: Options,
) {
  claim if simulate(system, limits, start, guess, start_time) returns first
      and solve(system, limits, start, guess, start_time, options) returns plan
      and first.keeps_limits_of(system) {
    plan.path.keeps_limits_of(system) and plan.path.cost <= first.cost
  }
}

// A shake never makes `solve` fail or get worse, and leaves no trace unless it's kept.
pub proof fn shake_never_harms_solving<S: System<n, m>, n, m>(
  system: S,
  limits: Limits<m>,
  start: [F64; n],
  guess: [[F64; m]],
  start_time: Size,
  options: Options,
) {
  spec unshaken = Options { ..options, shake: false }

  claim not (solve(system, limits, start, guess, start_time, options) fails
    and solve(system, limits, start, guess, start_time, unshaken) succeeds)

  claim if solve(system, limits, start, guess, start_time, options) returns plan
      and solve(system, limits, start, guess, start_time, unshaken) returns plain {
    plan.keeps_or_beats(plain, options)
  }
}
