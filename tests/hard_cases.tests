// Problems that are awkward for derivatives: flat, kinked, badly scaled or undefined nearby.

import ilqr { Limits, Options, System, solve }
import math { pi }
import ./support/checks { expect_local_minimum, expect_rules }
import ./support/plants { Cart, Growing, Pendulum }

// Buys at a price that changes with time, and sells all that it has at the end for 2.5.
data Market { prices: List<F64> }

Market is System<1, 1> {
  fn step(self, _time: Int, state: [F64; 1], input: [F64; 1]) -> [F64; 1] { [state[0] + input[0]] }
  fn cost(self, time: Int, _state: [F64; 1], input: [F64; 1]) -> F64 { @prices[time] * input[0] }
  fn final_cost(self, _time: Int, state: [F64; 1]) -> F64 { -2.5 * state[0] }
}

test "a linear cost sends each input to a limit, by the price at its own time" {
  most = each(1e-6, 0.3, 1e6, 1e9)
  market = Market { prices: [9.0, 1.0, 4.0, 2.0, 3.0] }
  plan =
    solve(market, Limits.new([0.0], [most]), [0.0], List.filled(4, [each(0.0, 0.1)]), start_time: 1)
  expect plan.outcome == :converged and plan.path.inputs == [[most], [0.0], [most], [0.0]]
}

test "a cost with no minimum still ends in a valid plan" {
  market = Market { prices: [1.0, 4.0] }
  plan = solve(market, Limits.unlimited(), [0.0], [[0.0], [0.0]])
  expect plan.outcome != :converged and plan.path.cost < -1e100
  expect_rules(market, Limits.unlimited(), [0.0], plan)
}

// It's paid more and more steeply for moving away from 0.
data Escape { is_exponential: Bool }

Escape is System<1, 1> {
  fn step(self, _time: Int, state: [F64; 1], input: [F64; 1]) -> [F64; 1] {
    [0.5 * state[0] + input[0]]
  }

  fn cost(self, time: Int, state: [F64; 1], _input: [F64; 1]) -> F64 { @final_cost(time, state) }

  fn final_cost(self, _time: Int, state: [F64; 1]) -> F64 {
    if @is_exponential { -state[0].exp() } else { -state[0].powi(2) }
  }
}

test "a cost that falls until its derivatives overflow still ends in a valid plan" {
  system = Escape { is_exponential: each(false, true) }
  plan = solve(system, Limits.unlimited(), [1.0], List.filled(4, [0.0]))
  expect plan.outcome == :stalled and plan.path.cost < -1e300
  expect_rules(system, Limits.unlimited(), [1.0], plan)
}

// It drains by a power of its level: 1.5 over a weir, or 0.5 through a hole. Neither a negative
// level nor a negative pump rate gives a number.
data Cistern { rate: F64, power: F64 }

const weir = Cistern { rate: 0.05, power: 1.5 }
const hole = Cistern { rate: 0.2, power: 0.5 }

Cistern is System<1, 1> {
  fn step(self, _time: Int, state: [F64; 1], input: [F64; 1]) -> [F64; 1] {
    [state[0] + input[0] - @rate * state[0].pow(@power)]
  }

  fn cost(self, _time: Int, _state: [F64; 1], input: [F64; 1]) -> F64 { input[0].pow(1.5) }
  fn final_cost(self, _time: Int, state: [F64; 1]) -> F64 { 50.0 * (state[0] - 4.0).powi(2) }
}

test "a system can start at the edge of where it's defined" {
  (cistern, guess) = (each(weir, hole), each(0.0, 0.5))
  limits = Limits.new([0.0], [1.0])
  plan = solve(cistern, limits, [0.0], List.filled(10, [guess]))
  expect plan.outcome == :converged and plan.path.states[10][0].is_near(4.0, 0.05)
  expect_rules(cistern, limits, [0.0], plan)
  expect_local_minimum(cistern, plan)
}

// Its two inputs do the same job and cost nothing, so many plans are equally good.
data Twins { power: F64 }

Twins is System<1, 2> {
  fn step(self, _time: Int, state: [F64; 1], input: [F64; 2]) -> [F64; 1] {
    [state[0] + input[0] + input[1]]
  }

  fn cost(self, _time: Int, _state: [F64; 1], _input: [F64; 2]) -> F64 { 0.0 }
  fn final_cost(self, _time: Int, state: [F64; 1]) -> F64 { (state[0] - 3.0).abs().pow(@power) }
}

test "inputs that are free and redundant reach a cost of 0" {
  limits = each(
    Limits<2>.unlimited(),
    Limits.new([-1.0, -1.0], [1.0, 1.0]),
    Limits.new([0.1, -9.0], [0.1, 9.0]),
  )
  plan = solve(Twins { power: 2.0 }, limits, [0.0], List.filled(4, [0.0, 0.0]))
  expect plan.outcome == :converged and plan.path.cost < 1e-15
  expect_rules(Twins { power: 2.0 }, limits, [0.0], plan)
}

test "a cost with a kink is brought to the kink" {
  plan = solve(Twins { power: 1.0 }, Limits.unlimited(), [0.0], List.filled(4, [0.0, 0.0]))
  expect plan.path.cost < 1e-6
}

// Another system, with its input and its cost in other units.
data Rescaled<S> { inner: S, input_unit: F64, cost_unit: F64 }

Rescaled<S: System<2, 1>> is System<2, 1> {
  fn step(self, time: Int, state: [F64; 2], input: [F64; 1]) -> [F64; 2] {
    @inner.step(time, state, [input[0] / @input_unit])
  }

  fn cost(self, time: Int, state: [F64; 2], input: [F64; 1]) -> F64 {
    @cost_unit * @inner.cost(time, state, [input[0] / @input_unit])
  }

  fn final_cost(self, time: Int, state: [F64; 2]) -> F64 {
    @cost_unit * @inner.final_cost(time, state)
  }
}

test "the units of inputs and costs don't change the answer" {
  (input_unit, cost_unit) = (each(1e-9, 1.0, 1e6), each(1e-30, 1.0, 1e30))
  plain = solve(Pendulum {}, Limits.new([-3.0], [3.0]), [0.28, 0.0], List.filled(40, [0.0]))
  rescaled = Rescaled { inner: Pendulum {}, input_unit, cost_unit }
  limits = Limits.new([-3.0 * input_unit], [3.0 * input_unit])
  plan = solve(rescaled, limits, [0.28, 0.0], List.filled(40, [0.0]))
  expect plan.outcome == :converged and (plan.path.cost / cost_unit).is_near(plain.path.cost, 1e-6)
}

test "huge limits are as good as none" {
  most = each(1e9, F64.max_value())
  free = solve(Pendulum {}, Limits.unlimited(), [2.0, 0.0], List.filled(40, [0.0]))
  plan = solve(Pendulum {}, Limits.new([-most], [most]), [2.0, 0.0], List.filled(40, [0.0]))
  expect plan.outcome == :converged and plan.path.cost.is_near(free.path.cost, 1e-6)
}

// It should reach a spot that's a million units from the origin, and only a few units wide.
data FarAway { scale: F64 }

FarAway is System<1, 1> {
  fn step(self, _time: Int, state: [F64; 1], input: [F64; 1]) -> [F64; 1] { [state[0] + input[0]] }
  fn cost(self, _time: Int, _state: [F64; 1], input: [F64; 1]) -> F64 { 0.01 * input[0].powi(2) }
  fn final_cost(self, _time: Int, state: [F64; 1]) -> F64 { -(-(state[0] - 1e6).powi(2)).exp() }
  fn state_scale(self, _state: [F64; 1]) -> [F64; 1] { [@scale] }
}

test "a system can say how finely its state has to be probed" {
  plan = solve(FarAway { scale: 1.0 }, Limits.unlimited(), [1e6 - 1.0], [[0.0], [0.0]])
  expect plan.outcome == :converged and plan.path.states[2][0].is_near(1e6, 0.01)
}

test "a scale that isn't above 0 is refused" {
  system = FarAway { scale: each(0.0, -1.0, F64.nan(), F64.infinity()) }
  expect solve(system, Limits.unlimited(), [0.0], [[0.0]], start_time: 7) fails :bad_scale(7)
}

// It counts upward, and has no scale at one count.
data Counter { unscaled: F64 }

Counter is System<1, 1> {
  fn step(self, _time: Int, state: [F64; 1], _input: [F64; 1]) -> [F64; 1] { [state[0] + 1.0] }
  fn cost(self, _time: Int, _state: [F64; 1], input: [F64; 1]) -> F64 { input[0].powi(2) }
  fn final_cost(self, _time: Int, _state: [F64; 1]) -> F64 { 0.0 }
  fn state_scale(self, state: [F64; 1]) -> [F64; 1] { [(state[0] - @unscaled).abs()] }
}

test "the scale is asked for at each state, and a bad one is reported with its time" {
  (k, guess) = (each(0..=2), [[0.0], [0.0]])
  counter = Counter { unscaled: F64(k) }
  expect solve(counter, Limits.unlimited(), [0.0], guess, start_time: 7) fails :bad_scale(time)
    and time == 7 + k
}

// Its first state should go to 0. Its second stays at 0, but once the first is below 7, any drift
// in it would be multiplied by 1e200.
data Brittle {}

Brittle is System<2, 1> {
  fn step(self, _time: Int, state: [F64; 2], input: [F64; 1]) -> [F64; 2] {
    [state[0] + input[0], if state[0] < 7.0 { 1e200 * state[1] } else { 0.0 }]
  }

  fn cost(self, time: Int, state: [F64; 2], input: [F64; 1]) -> F64 {
    @final_cost(time, state) + input[0].powi(2)
  }

  fn final_cost(self, _time: Int, state: [F64; 2]) -> F64 { state[0].powi(2) + state[1].powi(2) }
}

test "a revised path whose gains overflow keeps the gains that led to it" {
  plan = solve(Brittle {}, Limits.unlimited(), [10.0, 0.0], [[0.0], [0.0]])
  expect plan.outcome == :stalled and plan.path.cost.is_near(160.0, 1e-6)
  expect plan.gains[0][0][0].is_near(-0.6, 1e-5) and plan.gains[1][0][0].is_near(-0.5, 1e-5)

  // As a guess, the same path has no earlier gains to keep.
  expect solve(Brittle {}, Limits.unlimited(), [10.0, 0.0], plan.path.inputs) fails :no_gains
}

const tenfold = Growing { growth: 10.0 }

test "an unstable system is tamed, though the guess lets it run away" {
  plan = solve(tenfold, Limits.unlimited(), [1.0], List.filled(each(5, 12, 40), [0.0]))
  expect plan.outcome == :converged and plan.path.cost.is_near(100.01, 1e-3)
}

test "a guess that overflows is refused" {
  guess = List.filled(400, [0.0])
  expect solve(tenfold, Limits.unlimited(), [1.0], guess) fails :cost_not_finite(155)
}

test "an input that only touches its limit still corrects drift" {
  plan = solve(tenfold, Limits.new([0.0], [1.0]), [0.0], List.filled(400, [0.0]))
  expect plan.path.cost == 0.0 and plan.gains[0][0][0].is_near(-9.9, 0.01)
}

test "a runaway that no input can correct is refused once its sensitivity overflows" {
  fixed = Limits.new([0.0], [0.0])
  expect solve(tenfold, fixed, [0.0], List.filled(100, [0.0])).outcome == :converged
  expect solve(tenfold, fixed, [0.0], List.filled(400, [0.0])) fails :no_gains
}

// A store of hot water that's charged in joules, at a fixed price, and should end at 330 K.
data HeatStore { joules_per_kelvin: F64 }

HeatStore is System<1, 1> {
  fn step(self, _time: Int, state: [F64; 1], input: [F64; 1]) -> [F64; 1] {
    [state[0] + input[0] / @joules_per_kelvin - 0.01 * (state[0] - 290.0)]
  }

  fn cost(self, _time: Int, _state: [F64; 1], input: [F64; 1]) -> F64 {
    input[0] / @joules_per_kelvin
  }

  fn final_cost(self, _time: Int, state: [F64; 1]) -> F64 { (state[0] - 330.0).powi(2) }
}

test "a large store is heated, though one joule makes no difference to it" {
  store = HeatStore { joules_per_kelvin: each(1.0, 4e9, 1e12) }
  limits = Limits.new([0.0], [5.0 * store.joules_per_kelvin])
  plan = solve(store, limits, [290.0], List.filled(24, [0.0]))
  expect plan.outcome == :converged and plan.path.cost.is_near(41.1936, 1e-3)
}

test "a hanging pendulum is swung up, however small its input's units are" {
  input_unit = each(1.0, 1e9, 1e15)
  rescaled = Rescaled { inner: Pendulum {}, input_unit, cost_unit: 1.0 }
  limits = Limits.new([-3.0 * input_unit], [3.0 * input_unit])
  plan = solve(rescaled, limits, [pi, 0.0], List.filled(120, [0.0]))
  expect plan.outcome == :converged and plan.path.states[120][0].cos() > 0.999
}

// It moves one unit in the direction that it's given, far from the origin, and should end up three
// units north. No direction moves it far for its scale, and a wide probe would mean nothing.
data Walker { origin: F64 }

Walker is System<1, 1> {
  fn step(self, _time: Int, state: [F64; 1], input: [F64; 1]) -> [F64; 1] {
    [state[0] + input[0].sin()]
  }

  fn cost(self, _time: Int, _state: [F64; 1], input: [F64; 1]) -> F64 { 1.0 - input[0].cos() }
  fn final_cost(self, _time: Int, state: [F64; 1]) -> F64 { (state[0] - @origin - 3.0).powi(2) }
}

test "an angle isn't mistaken for an input in small units" {
  (origin, guess) = (each(1e4, 1e6), List.filled(5, [0.0]))
  near = solve(Walker { origin: 0.0 }, Limits.unlimited(), [0.0], guess)
  far = solve(Walker { origin }, Limits.unlimited(), [origin], guess)
  expect far.outcome == :converged and far.path.cost.is_near(near.path.cost, 1e-5)
}

// A dose in moles lowers a reading, and each further nanomole does less good. It should reach 0.
data Dosing { half_effect: F64 }

Dosing is System<1, 1> {
  fn step(self, _time: Int, state: [F64; 1], input: [F64; 1]) -> [F64; 1] {
    [state[0] - input[0] / (@half_effect + input[0])]
  }

  fn cost(self, _time: Int, _state: [F64; 1], input: [F64; 1]) -> F64 { input[0] / @half_effect }
  fn final_cost(self, _time: Int, state: [F64; 1]) -> F64 { 10.0 * state[0].powi(2) }
}

test "a dose is found, though it's a billionth of its limit" {
  (limits, guess) = (Limits.new([0.0], [each(1.0, F64.infinity())]), List.filled(10, [0.0]))
  best = solve(Dosing { half_effect: 1.0 }, limits, [3.0], guess)
  plan = solve(Dosing { half_effect: 1e-9 }, limits, [3.0], guess)
  expect best.path.cost < 5.0 and plan.path.cost.is_near(best.path.cost, 1e-6)
}

// A pendulum whose angle is kept between -pi and pi, so that it jumps where it hangs.
data Wrapped {}

Wrapped is System<2, 1> {
  fn step(self, time: Int, state: [F64; 2], input: [F64; 1]) -> [F64; 2] {
    [angle, spin] = Pendulum {}.step(time, state, input)
    [angle.sin().atan2(angle.cos()), spin]
  }

  fn cost(self, time: Int, state: [F64; 2], input: [F64; 1]) -> F64 {
    Pendulum {}.cost(time, state, input)
  }

  fn final_cost(self, time: Int, state: [F64; 2]) -> F64 { Pendulum {}.final_cost(time, state) }
}

test "a jump in a state isn't mistaken for an input in large units" {
  plan = solve(Wrapped {}, Limits.new([-3.0], [3.0]), [pi, 0.0], List.filled(120, [0.0]))
  expect plan.path.states[120][0].cos() > 0.999
}

// A cart whose goal isn't at 0, and whose final cost is weighted so as to make it get there.
data Docking { goal: F64, weight: F64 }

Docking is System<2, 1> {
  fn step(self, time: Int, state: [F64; 2], input: [F64; 1]) -> [F64; 2] {
    Cart {}.step(time, state, input)
  }

  fn cost(self, time: Int, state: [F64; 2], input: [F64; 1]) -> F64 {
    Cart {}.cost(time, [state[0] - @goal, state[1]], input)
  }

  fn final_cost(self, time: Int, state: [F64; 2]) -> F64 {
    @weight * Cart {}.final_cost(time, [state[0] - @goal, state[1]])
  }
}

test "a steep final cost doesn't end the search early" {
  (goal, weight) = each((1e3, 1e11), (1e6, 1e5), (1e9, 1.0))
  (limits, guess) = (Limits.new([-1.0], [1.0]), List.filled(40, [0.0]))
  best = solve(Docking { goal: 0.0, weight }, limits, [2.0, 0.0], guess)
  options = Options { shake: each(true, false) }
  plan = solve(Docking { goal, weight }, limits, [goal + 2.0, 0.0], guess, options: options)
  expect plan.path.cost.is_near(best.path.cost, 1e-4)
}
