// A stable system with gentle costs always gets a plan, whatever its limits.

import ilqr { Limits, Options, solve }
import ./support/checks { expect_rules, expect_valid_and_never_worse }
import ./support/drawn { Calm, Small, ordered }
import ./support/plants { with_limits_by_turns }

fn expect_no_refusal(system: Calm, limits: Limits<2>, start: [F64; 2], guess: [[F64; 2]]) {
  options = Options { max_revisions: 5 }
  plan = solve(system, limits, start, guess, options: options)
  expect_rules(system, limits, start, plan)
  again = plan.shifted(system).replanned(system, start, options)
  expect_rules(system, limits, start, again)
  expect again.input_at(0, start) succeeds
}

test "a calm system is never refused, whatever its limits and its guess" (
  system: Calm,
  ends: [[F64; 2]; 2],
  from: [Small; 2],
  guess: [[F64; 2]; 3],
) {
  [[a, b], [c, d]] = ends
  limits = Limits.new([min(a, b), min(c, d)], [max(a, b), max(c, d)]) catch _ {
    Limits<2>.unlimited()
  }

  finite_guess = guess.map(input => if input.all(x => x.is_finite()) { input } else { [0.0, 0.0] })
  expect_no_refusal(system, limits, [F64(from[0]), F64(from[1])], finite_guess)
}

test "a calm system isn't refused for an input whose range is tiny" {
  limits = Limits.new([-1.0, 0.0], [1.0, each(1e-100, 1e-200, 1e-320)])
  expect_no_refusal(Calm { shape: [1, 2, 3, 4] }, limits, [1.0, 0.0], [[0.0, 0.0], [0.0, 0.0]])
}

test "a calm system is never refused, whatever the limits on its states" (
  inner: Calm,
  ends: [[[F64; 2]; 2]; 2],
  input_ends: [[F64; 2]; 2],
  from: [Small; 2],
) {
  set_time_limit(120s)
  system = with_limits_by_turns(inner, [ordered(ends[0]), ordered(ends[1])])
  limits = Limits.new(ordered(input_ends).low, ordered(input_ends).high)
  expect_valid_and_never_worse(system, limits, [F64(from[0]), F64(from[1])], List.filled(2, [
    0.0, 0.0,
  ]))
}
