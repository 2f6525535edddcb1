// The rules that must always hold do, even for a hostile system and for any floats at all.

import ilqr { Limits, Options, System, solve }
import ./support/checks { expect_rules, expect_valid_and_never_worse, is_within, replay }
import ./support/drawn { Band, Small, Steps, Width, limits_of, weighted }
import ./support/plants { with_limits_by_turns }

// It has jumps, kinks, poles and many minima, and it panics at an input outside its limits, or at a
// state that isn't finite.
data Hostile { limits: Limits<2>, shape: [Small; 4] }

Hostile is System<2, 2> {
  fn step(self, _time: Int, state: [F64; 2], input: [F64; 2]) -> [F64; 2] {
    if not is_within(@limits, input) { panic("step was given an input outside its limits") }
    if not state.all(x => x.is_finite()) { panic("step was given a state that isn't finite") }
    [weighted(@shape, state, input).sin() + input[0] * state[1], state[0].floor() - input[1]]
  }

  fn cost(self, _time: Int, state: [F64; 2], input: [F64; 2]) -> F64 {
    if not is_within(@limits, input) { panic("cost was given an input outside its limits") }
    if not state.all(x => x.is_finite()) { panic("cost was given a state that isn't finite") }
    weighted(@shape, state, input).abs() + (input[0] * input[1]).cos()
  }

  fn final_cost(self, _time: Int, state: [F64; 2]) -> F64 {
    if not state.all(x => x.is_finite()) { panic("final_cost was given a state that isn't finite") }
    state[0].powi(2) + (state[1] + 9.0).ln()
  }
}

// Solves, shifts and replans, and checks the rules each time.
fn exercise(system: Hostile, start: [F64; 2], guess: [[F64; 2]], measured: [F64; 2]) {
  options = Options { max_revisions: 5 }
  plan = solve(system, system.limits, start, guess, options: options)
  expect_rules(system, system.limits, start, plan)
  if guess.all(input => is_within(system.limits, input)) {
    expect plan.path.cost <= replay(system, start, guess, 0).1
  }

  if guess.is_empty() { return }
  later = plan.shifted(system)
  expect_rules(system, system.limits, plan.path.states[1], later)
  expect_rules(system, system.limits, measured, later.replanned(system, measured, options))
  expect is_within(system.limits, later.input_at(0, measured))
}

test "the rules hold on a hostile system" (
  shape: [Small; 4],
  width: [Width; 2],
  from: Small,
  steps: Steps,
) {
  limits = Limits.new([-0.3, 0.1], [F64(width[0]) / 3.0 - 0.3, 0.1 + F64(width[1]) * 1e-7])
  guess = List.filled(steps, [-0.3, 0.1])
  exercise(Hostile { limits, shape }, [F64(from), 0.5], guess, [1.0, -1.0])
}

test "any floats at all get a valid plan or a refusal, and never a panic" (
  shape: [Small; 4],
  ends: [[F64; 2]; 2],
  start: [F64; 2],
  guess: [[F64; 2]; 3],
  measured: [F64; 2],
) {
  [[a, b], [c, d]] = ends
  limits = Limits.new([min(a, b), min(c, d)], [max(a, b), max(c, d)]) catch _ {
    expect not [a, b, c, d].all(end => end.is_finite())
    return
  }

  exercise(Hostile { limits, shape }, start, guess, measured) catch _ {}
}

test "the rules hold on a hostile system with limits on its states" (
  shape: [Small; 4],
  bands: [[Band; 2]; 2],
  width: [Width; 2],
  from: Small,
) {
  set_time_limit(120s)
  limits = Limits.new([-0.3, 0.1], [F64(width[0]) / 3.0 - 0.3, 0.1 + F64(width[1]) * 1e-7])
  turns = [limits_of(bands[0]), limits_of(bands[1])]
  system = with_limits_by_turns(Hostile { limits, shape }, turns)
  expect_valid_and_never_worse(system, limits, [F64(from), 0.5], List.filled(3, [-0.3, 0.1]))
}
