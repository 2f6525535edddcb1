// Tries the whole solver on generated problems.

import ilqr { Limits, Options, StateLimits, System, Trajectory, simulate, solve }
import ./support/checks { expect_rules, is_within, replay }
import ./support/drawn {
  Band, Calm, Linear, Small, StartTime, Steps, Width, limits_of, ordered, weighted,
}
import ./support/plants { Fenced, with_limits_by_turns }

// It has jumps, kinks, poles and many minima, and it panics at an input outside its limits, or at a
// state that isn't finite.
data Hostile { limits: Limits<2>, shape: [Small; 4] }

Hostile is System<2, 2> {
  fn step(self, _time: Int, state: [F64; 2], input: [F64; 2]) -> [F64; 2] {
    if not is_within(@limits, input) { panic("step was given an input outside its limits") }
    if not state.all(x => x.is_finite()) { panic("step was given a state that isn't finite") }
    [weighted(@shape, state, input).sin() + input[0] * state[1], state[0].floor() - input[1]]
  }

  fn cost(self, _time: Int, state: [F64; 2], input: [F64; 2]) -> F64 {
    if not is_within(@limits, input) { panic("cost was given an input outside its limits") }
    if not state.all(x => x.is_finite()) { panic("cost was given a state that isn't finite") }
    weighted(@shape, state, input).abs() + (input[0] * input[1]).cos()
  }

  fn final_cost(self, _time: Int, state: [F64; 2]) -> F64 {
    if not state.all(x => x.is_finite()) { panic("final_cost was given a state that isn't finite") }
    state[0].powi(2) + (state[1] + 9.0).ln()
  }
}

// Solves, shifts and replans, and checks the rules each time.
fn exercise(system: Hostile, start: [F64; 2], guess: [[F64; 2]], measured: [F64; 2]) {
  options = Options { max_revisions: 5 }
  plan = solve(system, system.limits, start, guess, options: options)
  expect_rules(system, system.limits, start, plan)
  if guess.all(input => is_within(system.limits, input)) {
    expect plan.path.cost <= replay(system, start, guess, 0).1
  }

  if guess.is_empty() { return }
  later = plan.shifted(system)
  expect_rules(system, system.limits, plan.path.states[1], later)
  expect_rules(system, system.limits, measured, later.replanned(system, measured, options))
  expect is_within(system.limits, later.input_at(0, measured))
}

test "the rules hold on a hostile system" (
  shape: [Small; 4],
  width: [Width; 2],
  from: Small,
  steps: Steps,
) {
  limits = Limits.new([-0.3, 0.1], [F64(width[0]) / 3.0 - 0.3, 0.1 + F64(width[1]) * 1e-7])
  guess = List.filled(steps, [-0.3, 0.1])
  exercise(Hostile { limits, shape }, [F64(from), 0.5], guess, [1.0, -1.0])
}

test "any floats at all get a valid plan or a refusal, and never a panic" (
  shape: [Small; 4],
  ends: [[F64; 2]; 2],
  start: [F64; 2],
  guess: [[F64; 2]; 3],
  measured: [F64; 2],
) {
  [[a, b], [c, d]] = ends
  limits = Limits.new([min(a, b), min(c, d)], [max(a, b), max(c, d)]) catch _ {
    expect not [a, b, c, d].all(end => end.is_finite())
    return
  }

  exercise(Hostile { limits, shape }, start, guess, measured) catch _ {}
}

fn expect_no_refusal(system: Calm, limits: Limits<2>, start: [F64; 2], guess: [[F64; 2]]) {
  options = Options { max_revisions: 5 }
  plan = solve(system, limits, start, guess, options: options)
  expect_rules(system, limits, start, plan)
  again = plan.shifted(system).replanned(system, start, options)
  expect_rules(system, limits, start, again)
  expect again.input_at(0, start) succeeds
}

test "a calm system is never refused, whatever its limits and its guess" (
  system: Calm,
  ends: [[F64; 2]; 2],
  from: [Small; 2],
  guess: [[F64; 2]; 3],
) {
  [[a, b], [c, d]] = ends
  limits = Limits.new([min(a, b), min(c, d)], [max(a, b), max(c, d)]) catch _ {
    Limits<2>.unlimited()
  }

  finite_guess = guess.map(input => if input.all(x => x.is_finite()) { input } else { [0.0, 0.0] })
  expect_no_refusal(system, limits, [F64(from[0]), F64(from[1])], finite_guess)
}

test "a calm system isn't refused for an input whose range is tiny" {
  limits = Limits.new([-1.0, 0.0], [1.0, each(1e-100, 1e-200, 1e-320)])
  expect_no_refusal(Calm { shape: [1, 2, 3, 4] }, limits, [1.0, 0.0], [[0.0, 0.0], [0.0, 0.0]])
}

// Moves one input a little at a time, and takes a change that's clearly better as a fault.
fn expect_none_better_nearby<S: System<2, 2>>(system: S, path: Trajectory<2, 2>) {
  for k in 0..path.inputs.size {
    for change in [[1e-2, 0.0], [-1e-2, 0.0], [0.0, 1e-2], [0.0, -1e-2]] {
      var inputs = copy path.inputs
      inputs[k] = [inputs[k][0] + change[0], inputs[k][1] + change[1]]
      other = simulate(system, path.limits, path.states[0], inputs, path.start_time)
      expect other.breach >= path.breach - 1e-6
      if other.breach <= path.breach { expect other.cost >= path.cost - 1e-5 * (1.0 + path.cost) }
    }
  }
}

// Its cost and its breach are both convex, so it has just one best plan.
test "a linear problem with limits on its states gets the same best plan from any guess" (
  inner: Linear,
  bands: [[Band; 2]; 2],
  from: [Small; 2],
  guess: [[Small; 2]; 5],
  start_time: StartTime,
  steps: Steps,
) {
  system = with_limits_by_turns(inner, [limits_of(bands[0]), limits_of(bands[1])])
  (limits, start) = (Limits.new([-2.0, -1.0], [1.0, 3.0]), [F64(from[0]), F64(from[1])])
  zeros = List.filled(steps, [0.0, 0.0])
  plan = solve(system, limits, start, zeros, start_time)
  inputs = guess[..steps].map(([a, b]) => [F64(a), F64(b)])
  other = solve(system, limits, start, inputs, start_time)

  // The margin inside one limit can add about as much to the breach of another.
  expect (other.path.breach == 0.0) == (plan.path.breach == 0.0)
  expect other.path.breach.is_near(plan.path.breach, 1e-8 + 1e-6 * plan.path.breach)

  // A guess whose own breach is lower, if only by rounding, mustn't be given up for the other plan.
  slack = 1e-4 * (1.0 + plan.path.cost)
  expect other.path.cost <= plan.path.cost + slack
    or simulate(system, limits, start, inputs, start_time).breach < plan.path.breach
  expect plan.path.cost <= other.path.cost + slack
    or simulate(system, limits, start, zeros, start_time).breach < other.path.breach
  expect plan.outcome == if plan.path.breach > 0.0 { :outside_limits } else { :converged }
  expect_none_better_nearby(system, plan.path)
  expect_rules(system, limits, start, plan)
}

fn expect_no_worse(path: Trajectory<2, 2>, before: Trajectory<2, 2>) {
  expect path.breach < before.breach or (path.breach == before.breach and path.cost <= before.cost)
}

// Solves, shifts and replans, and checks that the rules hold and that nothing gets worse.
fn exercise_fenced<S: System<2, 2>>(
  system: Fenced<S, 2>,
  limits: Limits<2>,
  start: [F64; 2],
  guess: [[F64; 2]],
) {
  options = Options { max_revisions: 3 }
  plan = solve(system, limits, start, guess, options: options)
  plain = solve(system, limits, start, guess, options: Options { ..options, shake: false })
  expect_rules(system, limits, start, plan)
  expect_no_worse(plan.path, plain.path)
  expect_no_worse(plain.path, simulate(system, limits, start, guess))

  later = plan.shifted(system)
  expect_rules(system, limits, plan.path.states[1], later)
  again = later.replanned(system, start, options)
  expect_rules(system, limits, start, again)
  bare = simulate(system, limits, start, later.path.inputs, start_time: 1)
  expect_no_worse(again.path, bare)
}

test "the rules hold on a hostile system with limits on its states" (
  shape: [Small; 4],
  bands: [[Band; 2]; 2],
  width: [Width; 2],
  from: Small,
) {
  set_time_limit(120s)
  limits = Limits.new([-0.3, 0.1], [F64(width[0]) / 3.0 - 0.3, 0.1 + F64(width[1]) * 1e-7])
  turns = [limits_of(bands[0]), limits_of(bands[1])]
  system = with_limits_by_turns(Hostile { limits, shape }, turns)
  exercise_fenced(system, limits, [F64(from), 0.5], List.filled(3, [-0.3, 0.1]))
}

test "a calm system is never refused, whatever the limits on its states" (
  inner: Calm,
  ends: [[[F64; 2]; 2]; 2],
  input_ends: [[F64; 2]; 2],
  from: [Small; 2],
) {
  set_time_limit(120s)
  system = with_limits_by_turns(inner, [ordered(ends[0]), ordered(ends[1])])
  limits = Limits.new(ordered(input_ends).low, ordered(input_ends).high)
  exercise_fenced(system, limits, [F64(from[0]), F64(from[1])], List.filled(2, [0.0, 0.0]))
}

test "a breach that two parts share is spread where it's cheapest" {
  motions: [[[Small; 4]; 2]; 3] = [
    [[1, 0, 4, 4]; 2],
    [[3, 3, 4, 0]; 2],
    [[0, 0, 0, 2], [0, 0, 0, -1]],
  ]
  inner = Linear { motions, mix: [0, 0, -3, 0], target: [0, 0], drift: 1 }
  odd = limits_of([Band { low: 3, width: none }, Band { low: none, width: 0 }])
  guess = [[0.0, 0.0], [0.0, each(0.0, 1.0)], [0.0, 0.0]]
  system = with_limits_by_turns(inner, [StateLimits {}, odd])
  plan = solve(system, Limits.new([-2.0, -1.0], [1.0, 3.0]), [0.0, 0.0], guess, start_time: 2)
  expect plan.path.cost.is_near(48.45, 1e-3)
}

test "a breach that two parts share isn't left at a lucky total that no cheaper plan matches" {
  motions: [[[Small; 4]; 2]; 3] = [
    [[3, 0, 3, 4], [2, 0, 3, 4]],
    [[1, 3, 0, 0], [0, 3, 0, 0]],
    [[0, 0, 0, 0], [0, 0, 0, 2]],
  ]
  inner = Linear { motions, mix: [1, 1, 0, 0], target: [0, 0], drift: 0 }
  even = limits_of([Band { low: 1, width: none }, Band { low: -4, width: 2 }])
  guess = [[0.0, each(0.0, 1.0)], [0.0, 0.0], [0.0, 0.0]]
  system = with_limits_by_turns(inner, [even, StateLimits {}])
  plan = solve(system, Limits.new([-2.0, -1.0], [1.0, 3.0]), [-4.0, 0.0], guess, start_time: 3)
  expect plan.path.cost.is_near(62.5208, 1e-3)
}

test "a guess that has the least breach already is made cheap for that breach" {
  motions: [[[Small; 4]; 2]; 3] = [
    [[0, 0, 3, 0], [0, 0, 1, 1]],
    [[0; 4]; 2],
    [[3, 1, 1, 0], [-2, -3, 1, 0]],
  ]
  inner = Linear { motions, mix: [1, 1, 1, 0], target: [0, 0], drift: 0 }
  odd = limits_of([Band { low: 3, width: none }, Band { low: none, width: 2 }])
  guess = [[0.0, 0.0], [0.0, each(0.0, -1.0)]]
  system = with_limits_by_turns(inner, [StateLimits {}, odd])
  plan = solve(system, Limits.new([-2.0, -1.0], [1.0, 3.0]), [-3.0, -4.0], guess, start_time: 2)
  expect plan.path.cost.is_near(19.5729, 1e-3)
}

test "a linear problem converges, though a plain interior point method would go round in circles" {
  motions: [[[Small; 4]; 2]; 3] = [
    [[0; 4]; 2],
    [[0, 0, 0, 2], [0, 0, 4, 3]],
    [[-1, -2, -2, -2], [-2, -2, -2, -2]],
  ]
  inner = Linear { motions, mix: [0, 3, 0, 3], target: [2, -4], drift: 3 }
  even = limits_of([Band { low: none, width: none }, Band { low: 4, width: none }])
  odd = limits_of([Band { low: 0, width: none }, Band { low: 2, width: none }])
  limits = Limits.new([-2.0, -1.0], [1.0, 3.0])
  plan = solve(
    with_limits_by_turns(inner, [even, odd]),
    limits,
    [0.0, 0.0],
    [[0.0; 2]; 2],
    start_time: 1,
  )
  expect plan.outcome == :converged
}
