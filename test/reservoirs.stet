// Plans up to a year for reservoirs that have an outlet. Each plan has to be good, and take
// seconds.

import ilqr { Limits, StateLimits, System, Trajectory }
import math { tau }

// How the outlet goes by the level. Both roots are infinitely steep at 0.
type Outlet = root_of_size | root_of_depth

// The demand is four times as much for the day that starts at `surge`.
data DrainedReservoir { outlet: Outlet, rate: F64, surge: Int? = none }

DrainedReservoir is System<1, 1> {
  fn step(self, time: Int, state: [F64; 1], input: [F64; 1]) -> [F64; 1] {
    [level] = state
    usual = 0.04 + 0.02 * (tau * F64(time % 24 - 8) / 24.0).sin()
    demand = if @surge is some(start) and start <= time < start + 24 { 4.0 * usual } else { usual }
    head = match @outlet {
      :root_of_size => level.abs().sqrt()
      :root_of_depth => max(level, 0.0).sqrt()
    }

    [level + input[0] - demand - @rate * head]
  }

  fn cost(self, time: Int, _state: [F64; 1], input: [F64; 1]) -> F64 {
    price = match time % 24 {
      0..=6 | 23 => 8.0
      16..=19 => 35.0
      else => 20.0
    }

    price * input[0]
  }

  fn final_cost(self, _time: Int, _state: [F64; 1]) -> F64 { 0.0 }
  fn state_limits(self, _time: Int) -> StateLimits<1> { StateLimits { low: [1.0], high: [1.3] } }
}

fn timed_path(
  reservoir: DrainedReservoir,
  guess: F64,
  steps: Size,
  allowed: Duration,
) -> Trajectory<1, 1> {
  began = Clock.monotonic()
  path = ilqr.solve(reservoir, Limits.new([0.0], [0.1]), [1.2], List.filled(steps, [guess])).path
  took = Clock.monotonic() - began
  Console.print("{reservoir}, {steps} × {guess}: {path.cost}, outside by {path.breach}, in {took}")
  if took >= allowed { panic("it took too long") }
  path
}

// Whether the guess drains it or floods it, the plan is quick, and about the same.
fn check_any_guess(reservoir: DrainedReservoir) {
  paths = [0.0, 0.06, 0.1].map(guess => timed_path(reservoir, guess, 1000, 5s))
  for path in paths {
    is_alike = path.cost.is_near(paths[0].cost, 0.002 * path.cost)
      and path.breach.is_near(paths[0].breach, 0.001 * path.breach)
    if not is_alike { panic("the plan depends on the guess") }
  }
}

fn main() {
  for outlet in Outlet.all {
    for rate in [0.01, 0.02, 0.04] {
      check_any_guess(DrainedReservoir { outlet, rate })
      check_any_guess(DrainedReservoir { outlet, rate, surge: 48 })
    }
  }

  calm = timed_path(DrainedReservoir { outlet: :root_of_size, rate: 0.04 }, 0.0, 8760, 10s)
  if calm.breach > 0.0 or not calm.cost.is_near(11_601.91, 0.01) { panic("it isn't the best plan") }

  drained =
    timed_path(DrainedReservoir { outlet: :root_of_depth, rate: 0.02, surge: 48 }, 0.06, 8760, 10s)
  if drained.breach > 26.11 or drained.cost > 7956.0 { panic("it isn't a good plan") }
}
