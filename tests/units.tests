// The answer doesn't depend on the units of the inputs, the costs or the limits.

import ilqr { Limits, StateLimits, System, solve }
import math { pi }
import ./support/drawn { Linear, Small, Steps }
import ./support/plants { Pendulum }
import ./support/shorthand { zeros }
import ./support/stores { Reservoir }

// Another system, with its input and its cost in other units.
data Rescaled<S> { inner: S, input_unit: F64, cost_unit: F64 }

Rescaled<S: System<2, 1>> is System<2, 1> {
  fn step(self, time: Int, state: [F64; 2], input: [F64; 1]) -> [F64; 2] {
    @inner.step(time, state, [input[0] / @input_unit])
  }

  fn cost(self, time: Int, state: [F64; 2], input: [F64; 1]) -> F64 {
    @cost_unit * @inner.cost(time, state, [input[0] / @input_unit])
  }

  fn final_cost(self, time: Int, state: [F64; 2]) -> F64 {
    @cost_unit * @inner.final_cost(time, state)
  }
}

test "the units of inputs and costs don't change the answer" {
  (input_unit, cost_unit) = (each(1e-9, 1.0, 1e6), each(1e-30, 1.0, 1e30))
  plain = solve(Pendulum {}, Limits.new([-3.0], [3.0]), [0.28, 0.0], List.filled(40, [0.0]))
  rescaled = Rescaled { inner: Pendulum {}, input_unit, cost_unit }
  limits = Limits.new([-3.0 * input_unit], [3.0 * input_unit])
  plan = solve(rescaled, limits, [0.28, 0.0], List.filled(40, [0.0]))
  expect plan.outcome == :converged and (plan.path.cost / cost_unit).is_near(plain.path.cost, 1e-6)
}

test "a hanging pendulum is swung up, however small its input's units are" {
  input_unit = each(1.0, 1e9, 1e15)
  rescaled = Rescaled { inner: Pendulum {}, input_unit, cost_unit: 1.0 }
  limits = Limits.new([-3.0 * input_unit], [3.0 * input_unit])
  plan = solve(rescaled, limits, [pi, 0.0], List.filled(120, [0.0]))
  expect plan.outcome == :converged and plan.path.states[120][0].cos() > 0.999
}

test "huge limits are as good as none" {
  most = each(1e9, F64.max_value())
  free = solve(Pendulum {}, Limits.unlimited(), [2.0, 0.0], List.filled(40, [0.0]))
  plan = solve(Pendulum {}, Limits.new([-most], [most]), [2.0, 0.0], List.filled(40, [0.0]))
  expect plan.outcome == :converged and plan.path.cost.is_near(free.path.cost, 1e-6)
}

// A store of hot water that's charged in joules, at a fixed price, and should end at 330 K.
data HeatStore { joules_per_kelvin: F64 }

HeatStore is System<1, 1> {
  fn step(self, _time: Int, state: [F64; 1], input: [F64; 1]) -> [F64; 1] {
    [state[0] + input[0] / @joules_per_kelvin - 0.01 * (state[0] - 290.0)]
  }

  fn cost(self, _time: Int, _state: [F64; 1], input: [F64; 1]) -> F64 {
    input[0] / @joules_per_kelvin
  }

  fn final_cost(self, _time: Int, state: [F64; 1]) -> F64 { (state[0] - 330.0).powi(2) }
}

test "a large store is heated, though one joule makes no difference to it" {
  store = HeatStore { joules_per_kelvin: each(1.0, 4e9, 1e12) }
  limits = Limits.new([0.0], [5.0 * store.joules_per_kelvin])
  plan = solve(store, limits, [290.0], List.filled(24, [0.0]))
  expect plan.outcome == :converged and plan.path.cost.is_near(41.1936, 1e-3)
}

// It moves one unit in the direction that it's given, far from the origin, and should end up three
// units north. No direction moves it far for its scale, and a wide probe would mean nothing.
data Walker { origin: F64 }

Walker is System<1, 1> {
  fn step(self, _time: Int, state: [F64; 1], input: [F64; 1]) -> [F64; 1] {
    [state[0] + input[0].sin()]
  }

  fn cost(self, _time: Int, _state: [F64; 1], input: [F64; 1]) -> F64 { 1.0 - input[0].cos() }
  fn final_cost(self, _time: Int, state: [F64; 1]) -> F64 { (state[0] - @origin - 3.0).powi(2) }
}

test "an angle isn't mistaken for an input in small units" {
  (origin, guess) = (each(1e4, 1e6), List.filled(5, [0.0]))
  near = solve(Walker { origin: 0.0 }, Limits.unlimited(), [0.0], guess)
  far = solve(Walker { origin }, Limits.unlimited(), [origin], guess)
  expect far.outcome == :converged and far.path.cost.is_near(near.path.cost, 1e-5)
}

// A dose in moles lowers a reading, and each further nanomole does less good. It should reach 0.
data Dosing { half_effect: F64 }

Dosing is System<1, 1> {
  fn step(self, _time: Int, state: [F64; 1], input: [F64; 1]) -> [F64; 1] {
    [state[0] - input[0] / (@half_effect + input[0])]
  }

  fn cost(self, _time: Int, _state: [F64; 1], input: [F64; 1]) -> F64 { input[0] / @half_effect }
  fn final_cost(self, _time: Int, state: [F64; 1]) -> F64 { 10.0 * state[0].powi(2) }
}

test "a dose is found, though it's a billionth of its limit" {
  (limits, guess) = (Limits.new([0.0], [each(1.0, F64.infinity())]), List.filled(10, [0.0]))
  best = solve(Dosing { half_effect: 1.0 }, limits, [3.0], guess)
  plan = solve(Dosing { half_effect: 1e-9 }, limits, [3.0], guess)
  expect best.path.cost < 5.0 and plan.path.cost.is_near(best.path.cost, 1e-6)
}

// A pendulum whose angle is kept between -pi and pi, so that it jumps where it hangs.
data Wrapped {}

Wrapped is System<2, 1> {
  fn step(self, time: Int, state: [F64; 2], input: [F64; 1]) -> [F64; 2] {
    [angle, spin] = Pendulum {}.step(time, state, input)
    [angle.sin().atan2(angle.cos()), spin]
  }

  fn cost(self, time: Int, state: [F64; 2], input: [F64; 1]) -> F64 {
    Pendulum {}.cost(time, state, input)
  }

  fn final_cost(self, time: Int, state: [F64; 2]) -> F64 { Pendulum {}.final_cost(time, state) }
}

test "a jump in a state isn't mistaken for an input in large units" {
  plan = solve(Wrapped {}, Limits.new([-3.0], [3.0]), [pi, 0.0], List.filled(120, [0.0]))
  expect plan.path.states[120][0].cos() > 0.999
}

// The reservoir, with its level above the floor, its pump and its cost each in other units.
data RescaledReservoir { level: F64, pump: F64, cost: F64 }

RescaledReservoir is System<1, 1> {
  fn step(self, time: Int, state: [F64; 1], input: [F64; 1]) -> [F64; 1] {
    [@level * Reservoir {}.step(time, [state[0] / @level], [input[0] / @pump])[0]]
  }

  fn cost(self, time: Int, state: [F64; 1], input: [F64; 1]) -> F64 {
    @cost * Reservoir {}.cost(time, state, [input[0] / @pump])
  }

  fn final_cost(self, _time: Int, _state: [F64; 1]) -> F64 { 0.0 }

  fn state_limits(self, _time: Int) -> StateLimits<1> {
    StateLimits { low: [0.0], high: [0.3 * @level] }
  }
}

test "limits are kept whatever the units, even if an input hardly moves a state for its scale" {
  set_time_limit(120s)
  (level, rate, cost) = each((1e-5, 1.0, 1.0), (1e6, 1e6, 1e-20), (1e9, 1e-6, 1e20))
  limits = Limits.new([0.0], [0.1 * rate])
  plan = solve(RescaledReservoir { level, pump: rate, cost }, limits, [0.2 * level], zeros(168))
  expect plan.path.outside == [] and (plan.path.cost / cost).is_near(91.771, 0.09)
}

// Another system, whose inputs are each multiplied by a unit of their own.
data InUnits<S> { inner: S, units: [F64; 2] }

fn InUnits.plain(self, input: [F64; 2]) -> [F64; 2] { [input[0] / @units[0], input[1] / @units[1]] }

fn InUnits.scaled(self, input: [F64; 2]) -> [F64; 2] {
  [input[0] * @units[0], input[1] * @units[1]]
}

InUnits<S: System<2, 2>> is System<2, 2> {
  fn step(self, time: Int, state: [F64; 2], input: [F64; 2]) -> [F64; 2] {
    @inner.step(time, state, @plain(input))
  }

  fn cost(self, time: Int, state: [F64; 2], input: [F64; 2]) -> F64 {
    @inner.cost(time, state, @plain(input))
  }

  fn final_cost(self, time: Int, state: [F64; 2]) -> F64 { @inner.final_cost(time, state) }
}

type Exponent = Int where -6 <= it <= 18

test "each input can have its own units, and the cost and the corrections stay the same" (
  system: Linear,
  exponents: [Exponent; 2],
  is_limited: Bool,
  from: [Small; 2],
  steps: Steps,
) {
  (start, guess) = ([F64(from[0]), F64(from[1])], List.filled(steps, [0.0, 0.0]))

  // The four limits are unrelated, so that no best input only just touches one.
  high = if is_limited { [0.5.sqrt(), 0.3.sqrt()] } else { [F64.infinity(); 2] }
  low = if is_limited { [-(0.7.sqrt()), -(1.1.sqrt())] } else { [-F64.infinity(); 2] }
  plain = solve(system, Limits.new(low, high), start, guess)

  other = InUnits { inner: system, units: [10.0.powi(exponents[0]), 10.0.powi(exponents[1])] }
  plan = solve(other, Limits.new(other.scaled(low), other.scaled(high)), start, guess)
  expect plan.outcome == :converged
  expect plan.path.cost.is_near(plain.path.cost, 1e-7 * (1.0 + plain.path.cost))
  for k, gain in plan.gains {
    for i in 0..2 {
      for j in 0..2 {
        expect (gain[i][j] / other.units[i]).is_near(plain.gains[k][i][j], 1e-3)
      }
    }
  }
}

test "an input in small units has the right gain on a path that costs nothing" {
  (unit, response) = (each(1e14, 1e18), each(0, 4))
  motion: [[Small; 4]; 2] = [[0, 0, 0, response], [0, 0, 0, 0]]
  inner = Linear { motions: [motion; 3], mix: [0, -3, 0, 1], target: [0, 0], drift: 0 }
  plan = solve(InUnits { inner, units: [1.0, unit] }, Limits.unlimited(), [0.0, 0.0], [[0.0, 0.0]])
  exact = 3.0 / F64(33 + response * response)
  expect (plan.gains[0][1][1] / unit).is_near(exact, 1e-6)
}

test "an input in small units has the right gain on a path whose costs cancel out" {
  still: [[Small; 4]; 2] = [[0; 4]; 2]
  motions: [[[Small; 4]; 2]; 3] = [[[3, -1, 0, 0], [4, 0, 0, 0]], still, still]
  inner = Linear { motions, mix: [-2, 2, 1, 0], target: [0, 0], drift: 0 }
  system = InUnits { inner, units: [1e11, 1.0] }
  plan = solve(system, Limits.unlimited(), [4.0, 4.0], [[0.0, 0.0], [0.0, 0.0]])
  for gain in plan.gains { expect (gain[0][0] / 1e11).is_near(2.0 / 17.0, 1e-5) }
}

// A linear system with a further cost on its inputs. That's convex, so there's still one minimum,
// but it isn't quadratic, so probes that are too wide get it wrong.
data Curved { inner: Linear }

Curved is System<2, 2> {
  fn step(self, time: Int, state: [F64; 2], input: [F64; 2]) -> [F64; 2] {
    @inner.step(time, state, input)
  }

  fn cost(self, time: Int, state: [F64; 2], input: [F64; 2]) -> F64 {
    @inner.cost(time, state, input) + (input[0] - 1.0).hypot(1.0) + (input[1] + 2.0).hypot(1.0)
  }

  fn final_cost(self, time: Int, state: [F64; 2]) -> F64 { @inner.final_cost(time, state) }
}

type AnyExponent = Int where -18 <= it <= 18

test "units don't change the cost, even with no limits to show how large an input is" (
  inner: Linear,
  exponents: [AnyExponent; 2],
  from: [Small; 2],
  steps: Steps,
) {
  (start, guess) = ([F64(from[0]), F64(from[1])], List.filled(steps, [0.0, 0.0]))
  plain = solve(Curved { inner }, Limits.unlimited(), start, guess)
  units = [10.0.powi(exponents[0]), 10.0.powi(exponents[1])]
  plan = solve(InUnits { inner: Curved { inner }, units }, Limits.unlimited(), start, guess)
  expect plan.path.cost.is_near(plain.path.cost, 1e-7 * (1.0 + plain.path.cost))

  // An input that hardly matters can't show its scale. Its probes may then be too wide to show that
  // the plan is a minimum.
  may_stall = plain.path.cost > 100.0 and exponents.any(exponent => exponent < 0)
  expect plan.outcome == :converged or (may_stall and plan.outcome == :stalled)
}

test "an input in large units converges, though it only affects the cost" {
  inner = Linear { motions: [[[0; 4]; 2]; 3], mix: [1, -2, -2, 0], target: [0, 0], drift: 2 }
  system = InUnits { inner: Curved { inner }, units: [1e-3, 1.0] }
  plan = solve(system, Limits.unlimited(), [1.0, -1.0], [[0.0, 0.0], [0.0, 0.0]])
  expect plan.outcome == :converged
}

test "an input in small units is used, though a unit of it only tips the cost's last digit" {
  inner = Linear { motions: [[[0; 4]; 2]; 3], mix: [0, 1, 0, -3], target: [0, 0], drift: -2 }
  system = InUnits { inner: Curved { inner }, units: [1e18, 1e16] }
  plan = solve(system, Limits.unlimited(), [0.0, 2.0], [[0.0, 0.0]])
  expect plan.path.cost.is_near(7.7945855, 1e-6)
}
