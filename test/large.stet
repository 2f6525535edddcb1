// Solves one problem with many steps and one with many states, without a ceiling on the levels
// and with one. It checks the plans, and rounds them.

import ilqr { Limits, Options, Plan, StateLimits, System }

// A row of n tanks that leak into each other. m of them have a pump, and the target level drifts.
data Tanks<n, m> { ceiling: F64 }

Tanks<n, m> is System<n, m> {
  fn step(self, _time: Int, state: [F64; n], input: [F64; m]) -> [F64; n] {
    var next = state
    for i in 1..n {
      flow = 0.1 * (state[i - 1] - state[i]).tanh()
      next[i - 1] -= flow
      next[i] += flow
    }

    for i in 0..m { next[i * n / m] += input[i] }
    next
  }

  fn cost(self, time: Int, state: [F64; n], input: [F64; m]) -> F64 {
    target = 2.0 + (F64(time) / 20.0).sin()
    var total = 0.0
    for level in state { total += (level - target).powi(2) }
    for rate in input { total += rate.powi(2) }
    total
  }

  fn final_cost(self, _time: Int, _state: [F64; n]) -> F64 { 0.0 }
  fn state_limits(self, _time: Int) -> StateLimits<n> { StateLimits { high: [@ceiling; n] } }
}

fn check<n, m>(tanks: Tanks<n, m>, steps: Size) {
  began = Clock.monotonic()
  limits = Limits.new([-0.05; m], [0.2; m])
  plan = ilqr.solve(tanks, limits, [0.0; n], List.filled(steps, [0.0; m]), options: Options {
    tolerance: 1e-6,
  })

  Console.print(
    "{n} states, {m} inputs, {steps} steps, up to {tanks.ceiling}: {plan.costs.size - 1} revisions in {Clock.monotonic() - began}"
  )

  if plan.outcome != :converged or plan.path.cost > plan.costs[0] / 2.0 {
    panic("it wasn't solved")
  }

  var state = [0.0; n]
  for time, input in plan.path.inputs {
    if not input.all(rate => -0.05 <= rate <= 0.2) { panic("an input is outside its limits") }
    state = tanks.step(time, state, input)
    if state != plan.path.states[time + 1] { panic("the replay differs") }
    if state.any(level => level > tanks.ceiling) { panic("a level is above its ceiling") }
  }

  check_rounding(tanks, plan)
  again = plan.shifted(tanks).replanned(tanks, [0.5; n], Options { tolerance: 1e-6 })
  if again.outcome != :converged { panic("it wasn't replanned") }
}

fn check_rounding<n, m>(tanks: Tanks<n, m>, plan: Plan<n, m>) {
  began = Clock.monotonic()
  path = plan.rounded(tanks, [0.025; m]).path
  Console.print("  rounded in {Clock.monotonic() - began}")

  settings = List.filled_by(11, count => F64(count - 2) * 0.025)
  for time, input in path.inputs {
    if not input.all(rate => settings.has(rate)) { panic("an input isn't a setting") }
    next = tanks.step(time, path.states[time], input)
    if next != path.states[time + 1] { panic("the rounded replay differs") }
  }

  if not path.cost.is_near(plan.path.cost, 0.01 * plan.path.cost) { panic("rounding went astray") }
}

fn main() {
  for ceiling in [F64.infinity(), 2.5] {
    check(Tanks<2, 1> { ceiling }, 50_000)
    check(Tanks<40, 10> { ceiling }, 100)
  }
}
