// Checks on a path or a plan, which the tests share.

import ilqr { Excursion, Limits, Options, Plan, System, Trajectory, simulate, solve }

// Replays inputs without any of the package's code, and returns the states and the cost.
pub fn replay<S: System<n, m>, n, m>(
  system: S,
  start: [F64; n],
  inputs: [[F64; m]],
  start_time: Int,
) -> (List<[F64; n]>, F64) {
  var states: List<[F64; n]> = [start], cost = 0.0
  for k, input in inputs {
    cost += system.cost(start_time + k, states[k], input)
    states.push(system.step(start_time + k, states[k], input))
  }

  cost += system.final_cost(start_time + inputs.size, states[inputs.size])
  (states, cost)
}

pub fn is_within<m>(limits: Limits<m>, input: [F64; m]) -> Bool {
  every i in 0..m { limits.low[i] <= input[i] <= limits.high[i] }
}

// Works the report out again, without any of the package's code.
pub fn expect_report_of<S: System<n, m>, n, m>(system: S, path: Trajectory<n, m>) {
  var outside = List<Excursion>(), breach = 0.0
  for k, state in path.states[1..] {
    time = path.start_time + k + 1
    limits = system.state_limits(time)
    for part, x in state {
      expect limits.low[part] < limits.high[part]
      distance = (x - x.clamp(limits.low[part], limits.high[part])).abs()
      if distance > 0.0 { outside.push(Excursion { time, part, distance }) }
      breach += distance
    }
  }

  expect path.outside == outside and path.breach == breach
}

// Expects just these times and distances in the report of a path that has one part.
pub fn expect_outside_at(path: Trajectory<1, 1>, wanted: [(Int, F64)]) {
  expect path.outside.size == wanted.size
  for i, (time, distance) in wanted {
    expect path.outside[i].time == time and path.outside[i].part == 0
    expect path.outside[i].distance.is_near(distance, 1e-3)
  }
}

pub fn expect_rules<S: System<n, m>, n, m>(
  system: S,
  limits: Limits<m>,
  start: [F64; n],
  plan: Plan<n, m>,
) {
  path = plan.path
  expect path.states.size == path.inputs.size + 1 and plan.gains.size == path.inputs.size
  expect replay(system, start, path.inputs, path.start_time) == (path.states, path.cost)
  expect path.inputs.all(input => is_within(limits, input))
  expect plan.gains.all(gain => gain.all(row => row.all(x => x.is_finite())))
  expect_report_of(system, path)
  expect plan.costs.last() == path.cost
  for k in 1..plan.costs.size { expect plan.costs[k] < plan.costs[k - 1] }
}

// Expects that moving any one input a little, within its limits, saves next to nothing.
pub fn expect_local_minimum<S: System<n, m>, n, m>(system: S, plan: Plan<n, m>) {
  path = plan.path
  for k in 0..path.inputs.size {
    for i in 0..m {
      for change in [-1e-2, -1e-4, 1e-4, 1e-2] {
        var inputs = copy path.inputs
        inputs[k][i] = (inputs[k][i] + change).clamp(path.limits.low[i], path.limits.high[i])
        (_, cost) = replay(system, path.states[0], inputs, path.start_time)
        expect cost >= path.cost - 1e-7 * path.cost.abs()
      }
    }
  }
}

fn expect_no_worse(path: Trajectory<2, 2>, before: Trajectory<2, 2>) {
  expect path.breach < before.breach or (path.breach == before.breach and path.cost <= before.cost)
}

// Solves, shifts and replans, and checks that the rules hold and that nothing gets worse.
pub fn expect_valid_and_never_worse<S: System<2, 2>>(
  system: S,
  limits: Limits<2>,
  start: [F64; 2],
  guess: [[F64; 2]],
) {
  options = Options { max_revisions: 3 }
  plan = solve(system, limits, start, guess, options: options)
  plain = solve(system, limits, start, guess, options: Options { ..options, shake: false })
  expect_rules(system, limits, start, plan)
  expect_no_worse(plan.path, plain.path)
  expect_no_worse(plain.path, simulate(system, limits, start, guess))

  later = plan.shifted(system)
  expect_rules(system, limits, plan.path.states[1], later)
  again = later.replanned(system, start, options)
  expect_rules(system, limits, start, again)
  bare = simulate(system, limits, start, later.path.inputs, start_time: 1)
  expect_no_worse(again.path, bare)
}
