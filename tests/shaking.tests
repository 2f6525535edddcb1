// Problems in which an input has no slope, so that only a shake gets it moving.

import ilqr { Limits, Options, Plan, StateLimits, System, solve }
import math { pi }
import ./support/checks { expect_local_minimum, expect_rules }
import ./support/shorthand { zeros }

// Its state is the air that it has moved and the heat that it has given, which should end at these
// amounts. Its inputs are a fan and a heater.
data Room { air: F64, heat: F64 }

Room is System<2, 2> {
  fn step(self, _time: Int, state: [F64; 2], input: [F64; 2]) -> [F64; 2] {
    [state[0] + input[0].powi(2), state[1] + input[1]]
  }

  fn cost(self, _time: Int, _state: [F64; 2], input: [F64; 2]) -> F64 {
    0.1 * (input[0].powi(2) + input[1].powi(2))
  }

  fn final_cost(self, _time: Int, state: [F64; 2]) -> F64 {
    (state[0] - @air).powi(2) + (state[1] - @heat).powi(2)
  }
}

const busy = Room { air: 18.0, heat: 10.0 }

fn solve_from_off(room: Room, options: Options = Options {}) -> Plan<2, 2> {
  limits = Limits.new([0.0, 0.0], [1.0, 1.0])
  solve(room, limits, [0.0, 0.0], List.filled(20, [0.0, 0.0]), options: options)
}

test "a fan is turned on, though there's a heater to plan too" {
  plan = solve_from_off(busy)
  [air, heat] = plan.path.states[20]
  expect plan.path.cost.is_near(2.2950, 1e-4)
  expect plan.outcome == :converged and air.is_near(17.95, 1e-3) and heat.is_near(9.95, 1e-3)
  expect_rules(busy, plan.path.limits, [0.0, 0.0], plan)
}

// The least that a room can cost. Air costs 0.1 a unit however it's spread over the steps, and heat
// is cheapest when it's spread evenly.
fn Room.best_cost(self, steps: Int) -> F64 {
  air = (@air - 0.05).clamp(0.0, F64(steps))
  heater = (@heat / (F64(steps) + 0.1)).clamp(0.0, 1.0)
  running = 0.1 * (air + F64(steps) * heater.powi(2))
  running + (air - @air).powi(2) + (F64(steps) * heater - @heat).powi(2)
}

type Amount = Int where -3 <= it <= 25
type Steps = Int where 0 <= it <= 20

// A fan that's off is at the bottom of its range, at the top, or in between.
table Turning | low: F64 | high: F64 {
  forward     | 0.0      | 1.0
  backward    | -1.0     | 0.0
  either      | -1.0     | 1.0
}

fn Turning.limits(self) -> Limits<2> { Limits.new([@low, 0.0], [@high, 1.0]) }

test "a room gets its best plan, whichever inputs are off in the guess, and at whichever steps" (
  air: Amount,
  heat: Amount,
  turning: Turning,
  is_on: [[Bool; 2]; 20],
  steps: Steps,
) {
  (room, limits) = (Room { air: F64(air), heat: F64(heat) }, turning.limits())
  half_speed = if turning == :backward { -0.5 } else { 0.5 }
  guess =
    is_on[..steps].map(on => [if on[0] { half_speed } else { 0.0 }, if on[1] { 0.5 } else { 0.0 }])
  plan = solve(room, limits, [0.0, 0.0], guess)
  expect plan.path.cost.is_near(room.best_cost(steps), 1e-4)
  expect_rules(room, limits, [0.0, 0.0], plan)
}

test "a shake needs a revision to spare, and what it finds counts as one" {
  unrevised = solve_from_off(busy, Options { max_revisions: 0 })
  expect unrevised.path.inputs == List.filled(20, [0.0, 0.0]) and unrevised.costs == [424.0]

  // The heater takes two revisions.
  stuck = solve_from_off(busy, Options { max_revisions: 2 })
  expect stuck.outcome == :converged and stuck.path.cost.is_near(324.4975, 1e-4)
  freed = solve_from_off(busy, Options { max_revisions: 3 })
  expect freed.costs == stuck.costs + [freed.path.cost] and freed.path.cost < 2.3
}

test "a plan that a shake found has the second search's outcome and gains" {
  plan = solve_from_off(busy, Options { max_revisions: 3 })
  unrevised = solve(busy, plan.path.limits, [0.0, 0.0], plan.path.inputs, options: Options {
    max_revisions: 0,
  })

  expect plan.outcome == :out_of_revisions and plan.gains == unrevised.gains
}

test "with the shake off, a fan that's off stays off, even if the whole guess is stuck" {
  (heat, cost) = each((10.0, 324.4975), (0.0, 324.0))
  plan = solve_from_off(Room { air: 18.0, heat }, Options { shake: false })
  expect plan.path.cost.is_near(cost, 1e-4)

  // Rounding in the fan's slope can leave it at 8e-15.
  expect plan.path.inputs.all(input => input[0] < 1e-13)
}

const idle = Room { air: 0.0, heat: 0.0 }

test "replanning starts a fan, with the heater or without it" {
  plan = solve_from_off(idle)
  expect plan.path.inputs == List.filled(20, [0.0, 0.0]) and plan.costs == [0.0]

  (measured, cost) = each(([-18.0, 0.0], 1.7975), ([-18.0, -10.0], 2.2950))
  again = plan.replanned(idle, measured)
  expect again.path.cost.is_near(cost, 1e-4)
  expect_rules(idle, plan.path.limits, measured, again)
}

// A pendulum whose angle is measured from hanging, so that it has no slope at all there.
data Hanging {}

Hanging is System<2, 1> {
  fn step(self, _time: Int, state: [F64; 2], input: [F64; 1]) -> [F64; 2] {
    spin = state[1] + 0.05 * (input[0] - 10.0 * state[0].sin())
    [state[0] + 0.05 * spin, spin]
  }

  fn cost(self, _time: Int, state: [F64; 2], input: [F64; 1]) -> F64 {
    1.0 + state[0].cos() + 0.01 * input[0].powi(2)
  }

  fn final_cost(self, _time: Int, state: [F64; 2]) -> F64 {
    10.0 * (1.0 + state[0].cos()) + state[1].powi(2)
  }
}

test "replanning raises a pendulum that has fallen" {
  limits = Limits.new([-5.0], [5.0])
  upright = solve(Hanging {}, limits, [pi, 0.0], List.filled(100, [0.0]))
  plan = upright.replanned(Hanging {}, [0.0, 0.0])
  expect plan.path.cost < 150.0 and plan.path.states[100][0].cos() < -0.9
  expect_rules(Hanging {}, limits, [0.0, 0.0], plan)
}

test "a room is replanned to its best, whatever it was planned for and wherever it's measured" (
  wanted: [Amount; 2],
  missing: [Amount; 2],
  turning: Turning,
  steps: Steps,
  is_shifted: Bool,
) {
  (room, limits) = (Room { air: F64(wanted[0]), heat: F64(wanted[1]) }, turning.limits())
  var plan = solve(room, limits, [0.0, 0.0], List.filled(steps, [0.0, 0.0]))
  if is_shifted { plan = plan.shifted(room, steps / 2) }

  rest = Room { air: F64(missing[0]), heat: F64(missing[1]) }
  measured = [room.air - rest.air, room.heat - rest.heat]
  again = plan.replanned(room, measured)
  expect again.path.cost.is_near(rest.best_cost(steps), 1e-4)
  expect_rules(room, limits, measured, again)
}

test "with the shake off, or no revision to spare, replanning leaves a fan off" {
  options = each(Options { shake: false }, Options { max_revisions: 0 })
  expect solve_from_off(idle).replanned(idle, [-18.0, 0.0], options).costs == [324.0]
}

// Its state is x, y and a heading, and its inputs are a speed and a rate of turn. It should end up
// one unit to its left, where neither input takes it by itself.
data Rover {}

Rover is System<3, 2> {
  fn step(self, _time: Int, state: [F64; 3], input: [F64; 2]) -> [F64; 3] {
    [x, y, heading] = state
    [speed, turn] = input
    [x + 0.1 * speed * heading.cos(), y + 0.1 * speed * heading.sin(), heading + 0.1 * turn]
  }

  fn cost(self, _time: Int, _state: [F64; 3], input: [F64; 2]) -> F64 {
    0.01 * (input[0].powi(2) + input[1].powi(2))
  }

  fn final_cost(self, _time: Int, state: [F64; 3]) -> F64 {
    100.0 * (state[0].powi(2) + (state[1] - 1.0).powi(2) + state[2].powi(2))
  }
}

test "a rover parks sideways, though every slope is 0 at its guess" {
  limits = Limits.new([-1.0, -1.0], [1.0, 1.0])
  plan = solve(Rover {}, limits, [0.0; 3], List.filled(40, [0.0, 0.0]))
  expect plan.outcome == :converged and plan.costs[0] == 100.0
  expect plan.path.states[40][1].is_near(1.0, 0.01)
  expect_rules(Rover {}, limits, [0.0; 3], plan)
  expect_local_minimum(Rover {}, plan)
}

test "a plan that was found by shaking the guess has the gains of its own path" {
  limits = Limits.new([-1.0, -1.0], [1.0, 1.0])
  plan = solve(Rover {}, limits, [0.0; 3], List.filled(40, [0.0, 0.0]))
  unrevised =
    solve(Rover {}, limits, [0.0; 3], plan.path.inputs, options: Options { max_revisions: 0 })
  expect plan.gains == unrevised.gains
}

test "the search after a shake keeps to the caller's allowance of revisions" {
  (limits, guess) = (Limits.new([-1.0, -1.0], [1.0, 1.0]), List.filled(40, [0.0, 0.0]))
  unrevised = solve(Rover {}, limits, [0.0; 3], guess, options: Options { max_revisions: 0 })
  expect unrevised.path.inputs == guess
  brief = solve(Rover {}, limits, [0.0; 3], guess, options: Options { max_revisions: 1 })
  expect brief.outcome == :out_of_revisions and brief.costs.size == 2
}

// It moves as much air as the square of its speed, and should move a given amount in all.
data Fan { amount: F64 }

Fan is System<1, 1> {
  fn step(self, _time: Int, state: [F64; 1], input: [F64; 1]) -> [F64; 1] {
    [state[0] + input[0].powi(2)]
  }

  fn cost(self, _time: Int, _state: [F64; 1], input: [F64; 1]) -> F64 { 0.1 * input[0].powi(2) }
  fn final_cost(self, _time: Int, state: [F64; 1]) -> F64 { (state[0] - @amount).powi(2) }
}

test "a fan that's off in the guess is turned on for as many steps as it takes" {
  plan = solve(Fan { amount: 18.0 }, Limits.new([0.0], [1.0]), [0.0], List.filled(20, [0.0]))
  expect plan.path.states[20][0].is_near(17.95, 1e-3)
}

// It moves as much air as the square of its speed, and has to move 18 by time 20.
data DeadlineFan {}

DeadlineFan is System<1, 1> {
  fn step(self, _time: Int, state: [F64; 1], input: [F64; 1]) -> [F64; 1] {
    [state[0] + input[0].powi(2)]
  }

  fn cost(self, _time: Int, _state: [F64; 1], input: [F64; 1]) -> F64 { 0.1 * input[0].powi(2) }
  fn final_cost(self, _time: Int, _state: [F64; 1]) -> F64 { 0.0 }

  fn state_limits(self, time: Int) -> StateLimits<1> {
    if time == 20 { StateLimits { low: [18.0] } } else { StateLimits {} }
  }
}

test "a fan that's off is started by the shake, to keep a limit" {
  limits = Limits.new([0.0], [1.0])
  plan = solve(DeadlineFan {}, limits, [0.0], zeros(20))
  expect plan.outcome == :converged and plan.path.outside == []
  expect plan.costs.size == 1 and plan.path.cost.is_near(1.8, 1e-6)

  stuck = solve(DeadlineFan {}, limits, [0.0], zeros(20), options: Options { shake: false })
  expect stuck.outcome == :outside_limits and stuck.path.breach == 18.0
}
