// Where a path is outside the limits on its states.

import ilqr { Excursion, Limits, Options, StateLimits, System, simulate, solve }
import ./support/checks { expect_outside_at, expect_report_of }
import ./support/plants { Cart, Echo }
import ./support/shorthand { inf, zeros }
import ./support/stores { Tank, tank_inputs }

test "simulating reports where a tank runs dry, and changes no input" {
  path = simulate(Tank {}, tank_inputs(), [0.0], zeros(3))
  expect_outside_at(path, [(1, 1.0), (2, 2.0), (3, 4.5)])
  expect path.breach == 7.5 and path.cost == 0.0 and path.inputs == zeros(3)
}

test "a system with no state limits has nothing to report" {
  path = simulate(Cart {}, Limits.unlimited(), [1e100, -1e100], zeros(3))
  expect path.outside == [] and path.breach == 0.0
}

test "a deadline stays put when a plan is shifted" {
  options = Options { max_revisions: 0 }
  plan = solve(Tank {}, tank_inputs(), [0.0], [[1.0], [1.0], [2.0]], options: options)
  expect_outside_at(plan.path, [(3, 0.5)])
  later = plan.shifted(Tank {})
  expect later.path.inputs == [[1.0], [2.0], [2.0]]
  expect_outside_at(later.path, [(3, 0.5)])
}

test "a low end that isn't below its high end is refused, if the plan covers its time" {
  tank = Tank { deadline_low: each(2.0, 2.5, F64.nan()) }
  expect simulate(tank, tank_inputs(), [0.0], zeros(3)) fails :bad_state_limits(3, 0)
  expect solve(tank, tank_inputs(), [0.0], zeros(3)) fails :bad_state_limits(3, 0)
  expect solve(tank, tank_inputs(), [0.0], zeros(1), start_time: 3) succeeds

  short = solve(tank, tank_inputs(), [0.0], zeros(2))
  expect short.shifted(tank) fails :bad_state_limits(3, 0)
  expect solve(Tank {}, tank_inputs(), [0.0], zeros(3))
    .replanned(tank, [0.0]) fails :bad_state_limits(3, 0)
}

test "the ends are included with no allowance, either may be left out, and the start is a fact" {
  (floor, ceiling) = (StateLimits { low: [1.0, 1.0] }, StateLimits { high: [1.0, 1.0] })
  tiny = F64.epsilon()
  inputs = [[1.0, 1.0 - tiny], [1.0 + tiny, 1.0], [-2.0, 0.5], [-1e300, 1.0]]
  echo = Echo { limits: [floor, ceiling, floor, ceiling], start_time: 10 }
  path = simulate(echo, Limits.unlimited(), [-9.0, 9.0], inputs, start_time: 10)
  expect path.outside == [
    Excursion { time: 11, part: 1, distance: tiny },
    Excursion { time: 12, part: 0, distance: tiny },
    Excursion { time: 13, part: 0, distance: 3.0 },
    Excursion { time: 13, part: 1, distance: 0.5 },
  ]
}

test "a distance that's too large for a float is reported as infinite" {
  echo = Echo { limits: [StateLimits { low: [1e308] }] }
  path = simulate(echo, Limits.unlimited(), [0.0], [[-1e308]])
  expect path.cost == 0.0 and path.breach == inf
  expect path.outside == [Excursion { time: 1, part: 0, distance: inf }]
}

test "any floats at all get an exact report, or a refusal that names a bad pair of ends" (
  ends: [[[F64; 2]; 2]; 2],
  is_ordered: Bool,
  states: [[F64; 2]; 2],
) {
  echo = Echo {
    limits: ends.map(([a, b]) => {
      if is_ordered {
        StateLimits {
          low: [min(a[0], b[0]), min(a[1], b[1])],
          high: [max(a[0], b[0]), max(a[1], b[1])],
        }
      } else {
        StateLimits { low: a, high: b }
      }
    }),
    start_time: 10,
  }

  inputs = states.map(state => if state.all(x => x.is_finite()) { state } else { [0.0, 1.0] })
  path = simulate(echo, Limits.unlimited(), [0.0, 0.0], inputs, start_time: 10) catch problem {
    :bad_state_limits(time, part) = problem else panic("nothing else is wrong")
    expect not (echo.state_limits(time).low[part] < echo.state_limits(time).high[part])
    return
  }

  expect_report_of(echo, path)
}
