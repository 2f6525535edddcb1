// Rounding a plan to the settings that a machine has.

import ilqr { Limits, Options, Plan, StateLimits, System, simulate, solve }
import ./support/checks { expect_outside_at, expect_rules }
import ./support/drawn { Band, Calm, Linear, Small, StartTime, Steps, Width, limits_of, ordered }
import ./support/plants { Echo, Growing, with_limits_by_turns }
import ./support/shorthand { inf, zeros }
import ./support/stores { Reservoir, Tank, pump, tank_inputs }

fn tank_plan() -> Plan<1, 1> { solve(Tank {}, tank_inputs(), [0.0], zeros(3)) }

test "a plan that's near its settings already gets exactly those" {
  plan = tank_plan().rounded(Tank {}, [0.5])
  expect plan.path.inputs == [[1.0], [1.0], [2.5]] and plan.path.cost == 7.5
  expect plan.path.outside == [] and plan.path.breach == 0.0
}

test "each step makes up for the rounding before it, and the report shows what that leaves" {
  plan = tank_plan().rounded(Tank {}, [0.75])
  expect plan.path.inputs == [[0.75], [1.5], [2.25]]
  expect plan.path.states == [[0.0], [-0.25], [0.25], [1.5]]
  expect plan.outcome == :rounded and plan.costs == [7.5] and plan.gains == tank_plan().gains
  expect_outside_at(plan.path, [(1, 0.25)])
  expect_rules(Tank {}, tank_inputs(), [0.0], plan)
}

test "a rounded plan is corrected, shifted and replanned, with no more rounding" {
  plan = tank_plan().rounded(Tank {}, [0.75])
  expect plan.input_at(1, [-0.35])[0].is_near(1.6, 1e-3)

  later = plan.shifted(Tank {})
  expect later.path.inputs == [[1.5], [2.25], [2.25]] and later.outcome == :shifted

  again = later.replanned(Tank {}, [-0.25])
  for k, wanted in [1.25, 2.5, 0.0] { expect again.path.inputs[k][0].is_near(wanted, 1e-3) }
  expect again.path.cost.is_near(5.0, 1e-3)
}

test "a plan is rounded from its own first state and start time" {
  plan = solve(Tank {}, tank_inputs(), [0.3], zeros(2), start_time: 1).rounded(Tank {}, [0.5])
  expect plan.path.start_time == 1 and plan.path.inputs == [[0.5], [2.5]]
  expect_outside_at(plan.path, [(2, 0.2), (3, 0.2)])
  expect_rules(Tank {}, tank_inputs(), [0.3], plan)
}

// Its inputs are all added to its state. It pays for their squares, and for ending away from 3.
data Adder<m> { final_weight: F64 }

Adder<m> is System<1, m> {
  fn step(self, _time: Int, state: [F64; 1], input: [F64; m]) -> [F64; 1] {
    var next = state
    for x in input { next[0] += x }
    next
  }

  fn cost(self, _time: Int, _state: [F64; 1], input: [F64; m]) -> F64 {
    var total = 0.0
    for x in input { total += x * x }
    total
  }

  fn final_cost(self, _time: Int, state: [F64; 1]) -> F64 {
    @final_weight * (state[0] - 3.0).powi(2)
  }
}

const aimless = Adder<1> { final_weight: 0.0 }

// Returns a plan that has just these inputs, and gains of 0.
fn plan_of(inputs: [[F64; 1]], limits: Limits<1>) -> Plan<1, 1> {
  solve(aimless, limits, [0.0], inputs, options: Options { max_revisions: 0 })
}

test "halfway goes away from 0, and no input becomes -0" {
  guess = [[0.25], [-0.25], [0.75], [-0.1]]
  plan = plan_of(guess, Limits.new([-1.0], [1.0])).rounded(aimless, [0.5])
  expect plan.path.inputs == [[0.5], [-0.5], [1.0], [0.0]] and plan.path.inputs[3][0].bits() == 0
  expect plan.path.cost == 1.5
}

test "halfway goes by floats, which put 0.15 just short of it for a notch of 0.1" {
  echo = Echo { limits: List.filled(3, StateLimits<1> {}) }
  (guess, options) = ([[0.15], [-0.15], [0.25]], Options { max_revisions: 0 })
  plan = solve(echo, Limits.new([-1.0], [1.0]), [0.0], guess, options: options)
  expect plan.rounded(echo, [0.1]).path.inputs == [[0.1], [-0.1], [3.0 * 0.1]]
}

test "an input at a limit that isn't a multiple gets the last setting before it" {
  plan = plan_of([[1.0], [-1.0], [0.4]], Limits.new([-1.0], [1.0])).rounded(aimless, [0.6])
  expect plan.path.inputs == [[0.6], [-0.6], [0.6]]
}

test "an input at a limit that's a multiple stays there, though floats put that just beyond it" {
  plan = plan_of([[0.3], [-0.3], [0.22]], Limits.new([-0.3], [0.3])).rounded(aimless, [0.1])
  expect plan.path.inputs == [[0.3], [-0.3], [0.2]]
}

test "an input whose limits hold no multiple isn't passed off as rounded" {
  (low, notch) = each((0.1, 0.5), (0.3, 1.0))
  expect plan_of([[0.3], [0.39]], Limits.new([low], [0.4]))
    .rounded(aimless, [notch]) fails :no_setting(0)
}

test "the first input that has no setting is named, after any bad notch" {
  trio = Adder<3> { final_weight: 10.0 }
  limits = Limits.new([0.0, 0.1, 0.3], [1.0, 0.4, 0.3])
  steps = each(0, 1, 4)
  plan = solve(trio, limits, [0.0], List.filled(steps, [0.0; 3]))
  expect plan.rounded(trio, [0.5, 0.5, 0.5]) fails :no_setting(1)
  expect plan.rounded(trio, [0.5, 0.0, 0.5]) fails :no_setting(2)
  expect plan.rounded(trio, [0.5, 0.5, -1.0]) fails :bad_notch(2)

  // An input of exactly 1 is halfway to 2, which is outside its limits.
  expect plan.rounded(trio, [2.0, 0.25, 0.1]).path.inputs == List.filled(steps, [0.0, 0.25, 0.3])
}

const pair = Adder<2> { final_weight: 10.0 }

fn pair_plan() -> Plan<1, 2> {
  solve(pair, Limits.new([0.0, 0.0], [2.0, 2.0]), [0.0], [[0.0, 0.0], [0.0, 0.0]])
}

test "an input whose notch is 0 is corrected, but isn't rounded" {
  expect pair_plan().path.inputs.all(input => input.all(x => x.is_near(0.732, 1e-3)))
  plan = pair_plan().rounded(pair, [1.0, 0.0])
  for k, free in [0.732, 0.604] {
    expect plan.path.inputs[k][0] == 1.0 and plan.path.inputs[k][1].is_near(free, 1e-3)
  }

  expect plan.path.cost.is_near(4.027, 1e-3)
}

test "a bad notch is refused, naming the first input that has one" {
  expect pair_plan().rounded(pair, [1.0, each(-0.5, F64.nan(), inf)]) fails :bad_notch(1)
  expect pair_plan().rounded(pair, [-1.0, -1.0]) fails :bad_notch(0)
}

test "a plan of no steps rounds to one of no steps, if its notch is sound" {
  empty = solve(Tank {}, tank_inputs(), [0.0], zeros(0))
  plan = empty.rounded(Tank {}, [0.5])
  expect plan.path.inputs == [] and plan.path.states == [[0.0]] and plan.outcome == :rounded
  expect empty.rounded(Tank {}, [-0.5]) fails :bad_notch(0)
}

test "an unstable system stays near its plan" {
  smooth = solve(Growing {}, Limits.new([-1.0], [1.0]), [1.0], zeros(100))
  path = smooth.rounded(Growing {}, [0.25]).path
  expect path.inputs[..7] == [[-0.75], [-0.25], [-0.25], [0.0], [0.0], [0.0], [-0.25]]
  expect path.states.size == 101 and path.states[3..].all(state => state[0].abs() <= 0.2)
}

test "a rounded path is refused as its simulation would be" {
  // The notch is so coarse that every input is 0, and the state runs away.
  (system, limits) = (Growing { growth: 10.0 }, Limits<1>.unlimited())
  plan = solve(system, limits, [0.0], zeros(200)).replanned(system, [1.0])
  expect plan.rounded(system, [1e300]) fails :cost_not_finite(155)
  expect simulate(system, limits, [1.0], zeros(200)) fails :cost_not_finite(155)

  expect plan.rounded(Growing { growth: inf }, [0.5]) fails :state_not_finite(1)
  expect plan.rounded(Growing { growth: 1e308 }, [0.5]) fails :input_not_finite(1)
  expect tank_plan().rounded(Tank { deadline_low: 2.0 }, [0.5]) fails :bad_state_limits(3, 0)
}

test "a reservoir's rounding errors don't add up over a week" {
  plan = solve(Reservoir {}, pump(), [1.2], zeros(168)).rounded(Reservoir {}, [0.025])
  settings = List.filled_by(5, count => [F64(count) * 0.025])
  expect plan.path.inputs.size == 168 and plan.path.inputs.all(input => settings.has(input))
  expect plan.path.states.all(level => 0.98 <= level[0] <= 1.32)
  expect_rules(Reservoir {}, pump(), [1.2], plan)
}

// Tries each multiple of the notch within the limits, and keeps the nearest.
fn slow_setting(corrected: F64, notch: F64, low: F64, high: F64) -> F64 {
  if notch == 0.0 { return corrected }
  List
      .filled_by(61, count => F64(count - 30) * notch)
      .filter(x => low <= x <= high)
      .min_by(x => ((x - corrected).abs(), -x.abs()))
    else panic("0 is within the limits")
}

test "a rounded plan has the inputs that correcting and rounding by hand would give" (
  inner: Linear,
  bands: [[Band; 2]; 2],
  eighths: [Width; 2],
  from: [Small; 2],
  start_time: StartTime,
  steps: Steps,
) {
  system = with_limits_by_turns(inner, [limits_of(bands[0]), limits_of(bands[1])])
  (limits, start) = (Limits.new([-2.0, -0.7], [0.95, 3.0]), [F64(from[0]), F64(from[1])])
  smooth = solve(system, limits, start, List.filled(steps, [0.0, 0.0]), start_time)
  notches = [F64(eighths[0]) / 8.0, F64(eighths[1]) / 8.0]
  var state = start, inputs = List<[F64; 2]>()
  for k in 0..steps {
    var input = smooth.input_at(k, state)
    for i in 0..2 {
      input[i] = slow_setting(input[i], notches[i], limits.low[i], limits.high[i])
    }

    inputs.push(input)
    state = system.step(start_time + k, state, input)
  }

  plan = smooth.rounded(system, notches)
  expect plan.path.inputs == inputs and plan.path.start_time == start_time
  expect plan.gains == smooth.gains and plan.outcome == :rounded and plan.costs.size == 1
  expect_rules(system, limits, start, plan)
  expect plan.rounded(system, notches).path.inputs == inputs
}

test "a calm system is rounded within its limits by any floats, unless an input has no setting" (
  system: Calm,
  ends: [[F64; 2]; 2],
  notches: [F64; 2],
  from: [Small; 2],
) {
  limits = Limits.new(ordered(ends).low, ordered(ends).high)
  start = [F64(from[0]), F64(from[1])]
  smooth = solve(system, limits, start, [[0.0; 2]; 3], options: Options { max_revisions: 3 })
  if notches.find_where(notch => notch < 0.0 or not notch.is_finite()) is some(i) {
    expect smooth.rounded(system, notches) fails :bad_notch(named) and named == i
  }

  var sound = notches
  for i, notch in notches {
    sound[i] = if notch.is_finite() { notch.abs() } else { 0.0 }
  }

  // Each input that's refused must hold no multiple, and is then left unrounded.
  for _ in 0..2 {
    _ = smooth.rounded(system, sound) catch :no_setting(i) {
      (low, high) = (limits.low[i], limits.high[i])
      expect sound[i] > 0.0 and not (low <= 0.0 <= high)
      for end in [low, high] {
        for count in [(end / sound[i]).floor(), (end / sound[i]).ceil()] {
          multiple = count * sound[i]
          expect not (multiple.is_finite() and low <= multiple <= high)
        }
      }

      sound[i] = 0.0
    }
  }

  expect_rules(system, limits, start, smooth.rounded(system, sound))
}
