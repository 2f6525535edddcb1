// Following the corrections of a plan that has limits on its states, after a drift or with a notch.

import ilqr { Limits, Plan, StateLimits, System, solve }
import ./support/drawn { Small }
import ./support/plants { slow_cart }
import ./support/shorthand { inf, zeros }

// Applies each corrected input, and adds the drift before step `at`. Returns the states and the
// cost.
fn followed<S: System<n, m>, n, m>(
  system: S,
  plan: Plan<n, m>,
  at: Int,
  drift: [F64; n],
) -> (List<[F64; n]>, F64) {
  var states: List<[F64; n]> = [plan.path.states[0]], cost = 0.0
  for k in 0..plan.gains.size {
    if k == at {
      for j in 0..n { states[k][j] += drift[j] }
    }

    input = plan.input_at(k, states[k])
    cost += system.cost(k, states[k], input)
    states.push(system.step(k, states[k], input))
  }

  cost += system.final_cost(plan.gains.size, states[plan.gains.size])
  (states, cost)
}

// A cart that balances a pole, and should move to 3. Its state is the cart's position and speed,
// and the pole's tilt and spin. A cart that's held to a limit can't catch the pole.
data Pole { furthest: F64 = inf, fastest: F64 = inf }

Pole is System<4, 1> {
  fn step(self, _time: Int, state: [F64; 4], input: [F64; 1]) -> [F64; 4] {
    tilt = state[2]
    speed = state[1] + 0.05 * input[0]
    spin = state[3] + 0.05 * (9.8 * tilt.sin() - input[0] * tilt.cos())
    [state[0] + 0.05 * speed, speed, tilt + 0.05 * spin, spin]
  }

  fn cost(self, _time: Int, state: [F64; 4], input: [F64; 1]) -> F64 {
    (state[0] - 3.0).powi(2) + 10.0 * state[2].powi(2) + 0.1 * input[0].powi(2)
  }

  fn final_cost(self, _time: Int, state: [F64; 4]) -> F64 {
    10.0 * (state[1].powi(2) + state[2].powi(2) + state[3].powi(2))
  }

  fn state_limits(self, _time: Int) -> StateLimits<4> {
    StateLimits { low: [-@furthest, -@fastest, -inf, -inf], high: [@furthest, @fastest, inf, inf] }
  }
}

fn Pole.plan(self) -> Plan<4, 1> {
  solve(self, Limits.new([-10.0], [10.0]), [0.0; 4], zeros(200))
}

test "a pole stays up along a speed limit, after a tiny tilt or with a fine notch" {
  set_time_limit(120s)
  pole = Pole { fastest: 0.5 }
  plan = pole.plan()
  expect plan.path.cost.is_near(466.46, 0.01) and plan.path.breach == 0.0

  rounded = plan.rounded(pole, [0.001]).path
  for (states, cost) in [
    followed(pole, plan, 40, [0.0, 0.0, 0.0001, 0.0]),
    followed(pole, plan, 40, [0.0, 0.0, -0.0001, 0.0]),
    (rounded.states, rounded.cost),
  ] {
    expect states.all(state => state[1].abs() <= 0.51)
    expect states[200][0].is_near(3.0, 0.01) and cost < 467.0
  }
}

test "a pole stays up against a wall, with a fine notch" {
  pole = Pole { furthest: 2.0 }
  plan = pole.plan()
  expect plan.path.cost.is_near(432.01, 0.01)
  rounded = plan.rounded(pole, [0.01]).path
  expect rounded.cost < 433.0 and rounded.states.all(state => state[0] < 2.01)
}

// Its element heats its air, which heats a dish that mustn't pass 60.
data Oven {}

Oven is System<3, 1> {
  fn step(self, _time: Int, state: [F64; 3], input: [F64; 1]) -> [F64; 3] {
    var next = state
    for _ in 0..10 {
      [element, air, dish] = next
      next = [
        element + 0.05 * (input[0] - element),
        air + 0.05 * (element - air),
        dish + 0.05 * (air - dish),
      ]
    }

    next
  }

  fn cost(self, _time: Int, state: [F64; 3], input: [F64; 1]) -> F64 {
    (state[2] - 100.0).powi(2) + 0.1 * input[0].powi(2)
  }

  fn final_cost(self, _time: Int, _state: [F64; 3]) -> F64 { 0.0 }
  fn state_limits(self, _time: Int) -> StateLimits<3> { StateLimits { high: [inf, inf, 60.0] } }
}

fn oven_plan(steps: Size) -> Plan<3, 1> {
  solve(Oven {}, Limits.new([0.0], [200.0]), [20.0; 3], zeros(steps))
}

test "an oven's corrections don't overheat it after a tiny drift" {
  (states, _) = followed(Oven {}, oven_plan(100), 85, [0.0, -0.001, 0.0])
  expect states.all(state => state[2] < 60.01)
}

test "a fine notch doesn't overheat an oven, however long its plan is" {
  rounded = oven_plan(each(30..=129)).rounded(Oven {}, [0.01])
  expect rounded.path.states.all(state => state[2] < 60.05)
}

// Expects that a small drift in any part, at any step, never grows by more than this factor.
fn expect_steady<S: System<n, m>, n, m>(system: S, plan: Plan<n, m>, factor: F64) {
  for at in 0..plan.gains.size by 3 {
    for part in 0..n {
      var drift = [0.0; n]
      drift[part] = if at % 2 == 0 { 1e-5 } else { -1e-5 }
      for k, state in followed(system, plan, at, drift).0 {
        for j in 0..n {
          expect state[j].is_near(plan.path.states[k][j], factor * 1e-5)
        }
      }
    }
  }
}

type Part = Int where 0 <= it <= 2

// A linear system that forgets any drift by itself. One part is drawn toward 2, and has a ceiling.
data Settling { motion: [[Small; 3]; 3], response: [Small; 3], part: Part }
data Capped { inner: Settling, ceiling: F64 }

Capped is System<3, 1> {
  fn step(self, _time: Int, state: [F64; 3], input: [F64; 1]) -> [F64; 3] {
    var next = [0.0; 3]
    for j, row in @inner.motion {
      next[j] = F64(@inner.response[j]) / 4.0 * input[0]
      for i in 0..3 { next[j] += F64(row[i]) / 13.0 * state[i] }
    }

    next
  }

  fn cost(self, time: Int, state: [F64; 3], input: [F64; 1]) -> F64 {
    @final_cost(time, state) + 0.1 * input[0].powi(2)
  }

  fn final_cost(self, _time: Int, state: [F64; 3]) -> F64 { (state[@inner.part] - 2.0).powi(2) }

  fn state_limits(self, _time: Int) -> StateLimits<3> {
    var limits = StateLimits<3> {}
    limits.high[@inner.part] = @ceiling
    limits
  }
}

type Percent = Int where 10 <= it <= 110

test "a stable linear system stays near its plan, wherever its limit is" (
  inner: Settling,
  share: Percent,
) {
  set_time_limit(120s)
  limits = Limits.new([-9.0], [9.0])
  free = solve(Capped { inner, ceiling: inf }, limits, [0.0; 3], zeros(40))
  system = Capped { inner, ceiling: F64(share) / 100.0 * free.path.states[20][inner.part] }
  expect_steady(system, solve(system, limits, [0.0; 3], zeros(40)), 100.0)
}

test "a pole stays near its plan, wherever its limits are" (furthest: Percent?, fastest: Percent?) {
  set_time_limit(120s)
  pole = Pole {
    furthest: furthest.map(share => 0.03 * F64(share)) else inf,
    fastest: fastest.map(share => 0.3 + 0.015 * F64(share)) else inf,
  }

  expect_steady(pole, solve(pole, Limits.new([-10.0], [10.0]), [0.0; 4], zeros(80)), 200.0)
}

// The pole and a cart with a speed limit, which have nothing to do with each other.
data PoleAndCart { pole: Pole }

fn pole_of(state: [F64; 6]) -> [F64; 4] { [state[0], state[1], state[2], state[3]] }

PoleAndCart is System<6, 2> {
  fn step(self, time: Int, state: [F64; 6], input: [F64; 2]) -> [F64; 6] {
    [x, v, tilt, spin] = @pole.step(time, pole_of(state), [input[0]])
    [position, speed] = slow_cart.step(time, [state[4], state[5]], [input[1]])
    [x, v, tilt, spin, position, speed]
  }

  fn cost(self, time: Int, state: [F64; 6], input: [F64; 2]) -> F64 {
    @pole.cost(time, pole_of(state), [input[0]])
      + slow_cart.cost(time, [state[4], state[5]], [input[1]])
  }

  fn final_cost(self, time: Int, state: [F64; 6]) -> F64 {
    @pole.final_cost(time, pole_of(state)) + slow_cart.final_cost(time, [state[4], state[5]])
  }

  fn state_limits(self, _time: Int) -> StateLimits<6> {
    StateLimits {
      low: [-inf, -inf, -inf, -inf, -inf, -0.5],
      high: [@pole.furthest, inf, inf, inf, inf, 0.5],
    }
  }
}

test "a cart steers straight back to its limit, though the pole beside it can't" {
  set_time_limit(120s)
  both = PoleAndCart { pole: Pole { furthest: 2.0 } }
  limits = Limits.new([-10.0, -1.0], [10.0, 1.0])
  plan = solve(both, limits, [0.0, 0.0, 0.0, 0.0, 2.0, 0.0], List.filled(120, [0.0, 0.0]))
  expect_steady(both, plan, 50.0)
  (states, _) = followed(both, plan, 15, [0.0, 0.0, 0.0, 0.0, 0.0, 0.03])
  expect states[16][5].is_near(-0.5, 1e-7)
}

// A cart that should stop at 0. Its two motors do the same job, and only their force has a cost.
data TwoMotors { share: F64, fastest: F64 }

fn TwoMotors.force(self, input: [F64; 2]) -> F64 { input[0] + @share * input[1] }

TwoMotors is System<2, 2> {
  fn step(self, _time: Int, state: [F64; 2], input: [F64; 2]) -> [F64; 2] {
    [position, speed] = state
    [position + 0.1 * speed + 0.005 * @force(input), speed + 0.1 * @force(input)]
  }

  fn cost(self, _time: Int, state: [F64; 2], input: [F64; 2]) -> F64 {
    state[0].powi(2) + 0.1 * @force(input).powi(2)
  }

  fn final_cost(self, _time: Int, state: [F64; 2]) -> F64 {
    10.0 * (state[0].powi(2) + state[1].powi(2))
  }

  fn state_limits(self, _time: Int) -> StateLimits<2> {
    StateLimits { low: [-inf, -@fastest], high: [inf, @fastest] }
  }
}

fn TwoMotors.plan(self) -> Plan<2, 2> {
  solve(self, Limits.new([-1.0; 2], [1.0; 2]), [2.0, 0.0], List.filled(60, [0.0; 2]))
}

test "a speed limit that's never reached doesn't spoil the corrections of two motors" {
  (share, best) = each((0.5, 41.52), (0.7, 39.98), (1.0, 38.26))
  cart = TwoMotors { share, fastest: 100.0 }
  plan = cart.plan()
  expect plan.path.cost.is_near(best, 0.01)

  rounded = plan.rounded(cart, [0.001, 0.001]).path
  for (states, cost) in [followed(cart, plan, 10, [0.0, 0.001]), (rounded.states, rounded.cost)] {
    expect cost.is_near(best, 0.01) and states[60][0].abs() <= 0.01
  }
}

// A stable linear system whose three inputs only act through two forces, and only cost by those.
// Either force may do nothing, or cost nothing.
data Geared { motion: [[Small; 4]; 2], gears: [[Small; 3]; 2], efforts: [Part; 2] }
data Roomy { inner: Geared, room: F64 }

fn Roomy.force(self, which: Int, input: [F64; 3]) -> F64 {
  var total = 0.0
  for i, gear in @inner.gears[which] { total += F64(gear) / 7.0 * input[i] }
  total
}

Roomy is System<2, 3> {
  fn step(self, _time: Int, state: [F64; 2], input: [F64; 3]) -> [F64; 2] {
    var next = [0.0; 2]
    for i, x in [state[0], state[1], @force(0, input), @force(1, input)] {
      for j in 0..2 { next[j] += F64(@inner.motion[j][i]) / 9.0 * x }
    }

    next
  }

  fn cost(self, time: Int, state: [F64; 2], input: [F64; 3]) -> F64 {
    var total = @final_cost(time, state)
    for which, effort in @inner.efforts { total += F64(effort) * @force(which, input).powi(2) }
    total
  }

  fn final_cost(self, _time: Int, state: [F64; 2]) -> F64 {
    (state[0] - 0.3).powi(2) + state[1].powi(2)
  }

  fn state_limits(self, _time: Int) -> StateLimits<2> {
    StateLimits { low: [-@room; 2], high: [@room; 2] }
  }
}

fn expect_no_dearer_with_room(inner: Geared, room: F64) {
  (limits, guess) = (Limits.new([-5.0; 3], [5.0; 3]), List.filled(8, [0.0; 3]))
  (free, fenced) = (Roomy { inner, room: inf }, Roomy { inner, room })
  plain = solve(free, limits, [1.0, -1.0], guess)
  plan = solve(fenced, limits, [1.0, -1.0], guess)
  for at in 0..8 {
    for drift in [[1e-3, 0.0], [0.0, -1e-3]] {
      expect followed(fenced, plan, at, drift).1 <= followed(free, plain, at, drift).1 + 1e-4
    }
  }
}

type Digits = Int where 2 <= it <= 12

test "a drift costs no more with limits that are never reached, however the inputs overlap" (
  inner: Geared,
  digits: Digits,
) {
  set_time_limit(120s)
  expect_no_dearer_with_room(inner, 10.0.powi(digits))
}

test "an input that happens to be beside its limit leaves a correction to the others" {
  motion: [[Small; 4]; 2] = [[3, 3, 2, 2], [0, 0, 3, 2]]
  expect_no_dearer_with_room(
    Geared { motion, gears: [[3, 1, 2], [1, 1, 1]], efforts: [2, 0] },
    100.0,
  )
}
