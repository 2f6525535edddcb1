// Plans a year for reservoirs that have an outlet. Each plan has to be good, and take seconds.

import ilqr { Limits, Plan, StateLimits, System }
import math { tau }

// How the outlet goes by the level. Both roots are infinitely steep at 0.
type Outlet = root_of_size | root_of_depth

// The demand is four times as much for the day that starts at `surge`.
data Reservoir { outlet: Outlet, rate: F64, surge: Int? = none }

Reservoir is System<1, 1> {
  fn step(self, time: Int, state: [F64; 1], input: [F64; 1]) -> [F64; 1] {
    [level] = state
    usual = 0.04 + 0.02 * (tau * F64(time % 24 - 8) / 24.0).sin()
    demand = if @surge is some(start) and start <= time < start + 24 { 4.0 * usual } else { usual }
    head = match @outlet {
      :root_of_size => level.abs().sqrt()
      :root_of_depth => max(level, 0.0).sqrt()
    }

    [level + input[0] - demand - @rate * head]
  }

  fn cost(self, time: Int, _state: [F64; 1], input: [F64; 1]) -> F64 {
    price = match time % 24 {
      0..=6 | 23 => 8.0
      16..=19 => 35.0
      else => 20.0
    }

    price * input[0]
  }

  fn final_cost(self, _time: Int, _state: [F64; 1]) -> F64 { 0.0 }
  fn state_limits(self, _time: Int) -> StateLimits<1> { StateLimits { low: [1.0], high: [1.3] } }
}

fn plan_a_year(reservoir: Reservoir, guess: F64) -> Plan<1, 1> {
  began = Clock.monotonic()
  plan = ilqr.solve(reservoir, Limits.new([0.0], [0.1]), [1.2], List.filled(8760, [guess]))
  took = Clock.monotonic() - began
  Console.print(
    "{reservoir.outlet} × {reservoir.rate}, from {guess}: {plan.path.cost} with a breach of {plan.path.breach} in {took}"
  )
  if took >= 10s { panic("it took too long") }
  plan
}

fn main() {
  calm = plan_a_year(Reservoir { outlet: :root_of_size, rate: 0.04 }, 0.0).path
  if calm.breach > 0.0 or not calm.cost.is_near(11_601.91, 0.01) { panic("it isn't the best plan") }

  drained = plan_a_year(Reservoir { outlet: :root_of_depth, rate: 0.02, surge: 48 }, 0.06).path
  if drained.breach > 26.11 or drained.cost > 7956.0 { panic("it isn't a good plan") }
}
