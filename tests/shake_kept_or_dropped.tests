// Which plan is returned after a shake, and what its costs and its outcome then say.

import ilqr { Limits, Options, Plan, StateLimits, System, solve }
import ./support/plants { Cart }
import ./support/shorthand { zeros }

// It costs one amount to end on a ledge at 0, and another to end off it. The ledge is too wide for
// a probe to see past, but not for a shake. If it has a kink, a search stalls there.
data Ledge { on: F64, off: F64, kink: F64 = 0.0, scale_off: F64 = 1.0 }

fn is_on_ledge(state: [F64; 1]) -> Bool { state[0].abs() < 1e-3 }

Ledge is System<1, 1> {
  fn step(self, _time: Int, state: [F64; 1], input: [F64; 1]) -> [F64; 1] { [state[0] + input[0]] }
  fn cost(self, _time: Int, _state: [F64; 1], _input: [F64; 1]) -> F64 { 0.0 }

  fn final_cost(self, _time: Int, state: [F64; 1]) -> F64 {
    if is_on_ledge(state) { @on + @kink * max(2.0 * state[0], -state[0]) } else { @off }
  }

  fn state_scale(self, state: [F64; 1]) -> [F64; 1] {
    [if is_on_ledge(state) { 1.0 } else { @scale_off }]
  }
}

fn solve_on(ledge: Ledge, options: Options = Options {}) -> Plan<1, 1> {
  solve(ledge, Limits.unlimited(), [0.0], [[0.0]], options: options)
}

test "a shake is kept only if it saves more than the tolerance, whatever the cost's sign" {
  (on, options) = (each(100.0, -100.0), Options { tolerance: 0.25 })
  expect solve_on(Ledge { on, off: on - 25.01 }, options).costs == [on, on - 25.01]
  saving = each(25.0, 1.0, 0.0, -1.0)
  expect solve_on(Ledge { on, off: on - saving }, options).costs == [on]
}

test "a search that stalls is shaken too" {
  expect solve_on(Ledge { on: 100.0, off: 200.0, kink: 1.0 }).outcome == :stalled
  plan = solve_on(Ledge { on: 100.0, off: 50.0, kink: 1.0 })
  expect plan.outcome == :converged and plan.costs == [100.0, 50.0]
}

test "the first plan stands if the shake or the search after it fails" {
  (off, scale_off) = each((F64.nan(), 1.0), (50.0, 0.0))
  plan = solve_on(Ledge { on: 100.0, off, scale_off })
  expect plan.outcome == :converged and plan.costs == [100.0] and plan.path.inputs == [[0.0]]
}

test "a plan that a shake can't improve is the same with the shake off" {
  (limits, guess) = (Limits.new([-1.0], [1.0]), List.filled(40, [0.0]))
  plan = solve(Cart {}, limits, [2.0, 0.0], guess)
  plain = solve(Cart {}, limits, [2.0, 0.0], guess, options: Options { shake: false })
  expect plan.path.cost.is_near(49.9309, 1e-4) and plan.outcome == plain.outcome
  expect plan.path.inputs == plain.path.inputs and plan.gains == plain.gains
  expect plan.costs == plain.costs
}

// It has one breach and cost on a ledge at 0, and others off it. The ledge is too wide for a probe
// to see past, but not for a shake.
data LedgeWithBreach { on: Standing, off: Standing }
data Standing { breach: F64, cost: F64 }

fn LedgeWithBreach.standing(self, input: [F64; 1]) -> Standing {
  if input[0].abs() < 1e-3 { @on } else { @off }
}

LedgeWithBreach is System<1, 1> {
  fn step(self, _time: Int, _state: [F64; 1], input: [F64; 1]) -> [F64; 1] {
    [@standing(input).breach]
  }

  fn cost(self, _time: Int, _state: [F64; 1], input: [F64; 1]) -> F64 { @standing(input).cost }
  fn final_cost(self, _time: Int, _state: [F64; 1]) -> F64 { 0.0 }
  fn state_limits(self, _time: Int) -> StateLimits<1> { StateLimits { high: [0.0] } }
}

fn shaken_to(breach: F64, cost: F64, first_breach: F64 = 8.0) -> Plan<1, 1> {
  ledge = LedgeWithBreach {
    on: Standing { breach: first_breach, cost: 100.0 },
    off: Standing { breach, cost },
  }

  solve(ledge, Limits.new([-1.0], [1.0]), [0.0], zeros(1), options: Options { tolerance: 0.25 })
}

test "a shake that adds to the breach is never kept, whatever it saves" {
  expect shaken_to(8.000001, -1e9).costs == [100.0]
  plan = shaken_to(1e-300, -1e9, first_breach: 0.0)
  expect plan.costs == [100.0] and plan.outcome == :converged
}

test "a shake that cuts the breach by more than the tolerance is kept, and the costs start again" {
  (breach, cost) = (each(5.9, 0.0), each(1e9, 100.0, 1.0))
  plan = shaken_to(breach, cost)
  expect plan.costs == [cost] and plan.path.breach == breach
  expect plan.outcome == if breach > 0.0 { :outside_limits } else { :converged }
}

test "a shake that cuts less of the breach has to save more than the tolerance" {
  breach = each(8.0, 6.0)
  expect shaken_to(breach, 74.9).costs == [100.0, 74.9]
  plan = shaken_to(breach, each(75.0, 200.0))
  expect plan.costs == [100.0] and plan.path.breach == 8.0 and plan.outcome == :outside_limits
}
