// A plan gets the least breach that there is, and the least cost for that. Each generated test is
// followed by hand-picked cases that it rarely draws.

import ilqr { Limits, Options, Plan, StateLimits, System, Trajectory, simulate, solve }
import ./support/checks { expect_rules }
import ./support/drawn { Band, Linear, Small, StartTime, Steps, limits_of }
import ./support/plants { with_limits_by_turns }
import ./support/shorthand { inf }

type Capacity = Int where 1 <= it <= 4
type Amount = Int where 0 <= it <= 3
type StoreSteps = Int where 0 <= it <= 6

// A store whose numbers are all whole, so that one of its best plans has whole inputs. It's full of
// ties, and of limits that can only just be kept.
data Store { days: [Day; 8] }
data Day { demand: Amount, price: Small, low: Small?, width: Capacity? }

fn Day.limits(self) -> StateLimits<1> {
  low = @low.map(end => F64(end)) else -inf
  StateLimits { low: [low], high: [@width.map(width => F64((@low else 0) + width)) else inf] }
}

Store is System<1, 1> {
  fn step(self, time: Int, state: [F64; 1], input: [F64; 1]) -> [F64; 1] {
    [state[0] + input[0] - F64(@days[time].demand)]
  }

  fn cost(self, time: Int, _state: [F64; 1], input: [F64; 1]) -> F64 {
    F64(@days[time].price) * input[0]
  }

  fn final_cost(self, _time: Int, _state: [F64; 1]) -> F64 { 0.0 }
  fn state_limits(self, time: Int) -> StateLimits<1> { @days[time].limits() }
}

// Tries every whole input at every level, and returns the least breach and its least cost.
fn Store.best(self, start: Int, start_time: Int, steps: Int) -> (Int, Int) {
  var best_at = Map.of_pairs([(start, (0, 0))])
  for time in start_time..start_time + steps {
    var later = Map<Int, (Int, Int)>()
    (today, tomorrow) = (@days[time], @days[time + 1])
    for level, (breach, cost) in best_at {
      for input in 0..=3 {
        next = level + input - today.demand
        below = tomorrow.low.map(low => max(low - next, 0)) else 0
        above = tomorrow.width.map(width => max(next - (tomorrow.low else 0) - width, 0)) else 0
        found = (breach + below + above, cost + today.price * input)
        later[next] = min(found, later.get(next) else found)
      }
    }

    best_at = later
  }

  best_at.values().min() else panic("there's always a level")
}

fn expect_best(store: Store, start: Int, plan: Plan<1, 1>) {
  (breach, cost) = store.best(start, plan.path.start_time, plan.path.inputs.size)
  expect plan.path.breach.is_near(F64(breach), 1e-6 * F64(breach))
  expect plan.path.cost.is_near(F64(cost), 1e-4)
  expect plan.outcome == if breach > 0 { :outside_limits } else { :converged }
  expect_rules(store, plan.path.limits, [F64(start)], plan)
}

test "a store gets its least breach, and the least cost for that, when solved and when replanned" (
  store: Store,
  start: Small,
  guess: [Amount; 6],
  steps: StoreSteps,
  measured: Small,
  shake: Bool,
) {
  (limits, options) = (Limits.new([0.0], [3.0]), Options { shake })
  inputs = guess[..steps].map(input => [F64(input)])
  plan = solve(store, limits, [F64(start)], inputs, options: options)
  expect_best(store, start, plan)
  expect_best(
    store,
    measured,
    plan.shifted(store, min(steps, 1)).replanned(store, [F64(measured)], options),
  )
}

fn store_of(days: [Day]) -> Store {
  var all = [Day { demand: 0, price: 0, low: none, width: none }; 8]
  for time, day in days { all[time] = day }
  Store { days: all }
}

test "a breach that could be at either of two times is put where it's cheaper" {
  store = store_of([
    Day { demand: 0, price: each(1, -1), low: none, width: none },
    Day { demand: 1, price: 0, low: 2, width: none },
    Day { demand: 0, price: 0, low: -1, width: 1 },
  ])
  expect_best(
    store,
    0,
    solve(store, Limits.new([0.0], [3.0]), [0.0], [[each(0.0, 1.0, 2.0)], [0.0]]),
  )
}

test "limits that leave no room to spare are kept, if the numbers are round" {
  store = store_of([
    Day { demand: 0, price: -4, low: none, width: none },
    Day { demand: 1, price: 0, low: 3, width: 1 },
    Day { demand: 2, price: 0, low: none, width: 2 },
  ])
  expect_best(store, 2, solve(store, Limits.new([0.0], [3.0]), [2.0], [[3.0], [2.0]]))
}

test "a plan that costs nothing converges" {
  store = store_of([
    Day { demand: 0, price: 1, low: none, width: none },
    Day { demand: 0, price: 0, low: none, width: 1 },
  ])
  expect_best(store, 0, solve(store, Limits.new([0.0], [3.0]), [0.0], [[0.0]]))
}

// Moves one input a little at a time, and takes a change that's clearly better as a fault.
fn expect_none_better_nearby<S: System<2, 2>>(system: S, path: Trajectory<2, 2>) {
  for k in 0..path.inputs.size {
    for change in [[1e-2, 0.0], [-1e-2, 0.0], [0.0, 1e-2], [0.0, -1e-2]] {
      var inputs = copy path.inputs
      inputs[k] = [inputs[k][0] + change[0], inputs[k][1] + change[1]]
      other = simulate(system, path.limits, path.states[0], inputs, path.start_time)
      expect other.breach >= path.breach - 1e-6
      if other.breach <= path.breach { expect other.cost >= path.cost - 1e-5 * (1.0 + path.cost) }
    }
  }
}

// Its cost and its breach are both convex, so it has just one best plan.
test "a linear problem with limits on its states gets the same best plan from any guess" (
  inner: Linear,
  bands: [[Band; 2]; 2],
  from: [Small; 2],
  guess: [[Small; 2]; 5],
  start_time: StartTime,
  steps: Steps,
) {
  system = with_limits_by_turns(inner, [limits_of(bands[0]), limits_of(bands[1])])
  (limits, start) = (Limits.new([-2.0, -1.0], [1.0, 3.0]), [F64(from[0]), F64(from[1])])
  zeros = List.filled(steps, [0.0, 0.0])
  plan = solve(system, limits, start, zeros, start_time)
  inputs = guess[..steps].map(([a, b]) => [F64(a), F64(b)])
  other = solve(system, limits, start, inputs, start_time)

  // The margin inside one limit can add about as much to the breach of another.
  expect (other.path.breach == 0.0) == (plan.path.breach == 0.0)
  expect other.path.breach.is_near(plan.path.breach, 1e-8 + 1e-6 * plan.path.breach)

  // A guess whose own breach is lower, if only by rounding, mustn't be given up for the other plan.
  slack = 1e-4 * (1.0 + plan.path.cost)
  expect other.path.cost <= plan.path.cost + slack
    or simulate(system, limits, start, inputs, start_time).breach < plan.path.breach
  expect plan.path.cost <= other.path.cost + slack
    or simulate(system, limits, start, zeros, start_time).breach < other.path.breach
  expect plan.outcome == if plan.path.breach > 0.0 { :outside_limits } else { :converged }
  expect_none_better_nearby(system, plan.path)
  expect_rules(system, limits, start, plan)
}

test "a breach that two parts share is spread where it's cheapest" {
  motions: [[[Small; 4]; 2]; 3] = [
    [[1, 0, 4, 4]; 2],
    [[3, 3, 4, 0]; 2],
    [[0, 0, 0, 2], [0, 0, 0, -1]],
  ]
  inner = Linear { motions, mix: [0, 0, -3, 0], target: [0, 0], drift: 1 }
  odd = limits_of([Band { low: 3, width: none }, Band { low: none, width: 0 }])
  guess = [[0.0, 0.0], [0.0, each(0.0, 1.0)], [0.0, 0.0]]
  system = with_limits_by_turns(inner, [StateLimits {}, odd])
  plan = solve(system, Limits.new([-2.0, -1.0], [1.0, 3.0]), [0.0, 0.0], guess, start_time: 2)
  expect plan.path.cost.is_near(48.45, 1e-3)
}

test "a breach that two parts share isn't left at a lucky total that no cheaper plan matches" {
  motions: [[[Small; 4]; 2]; 3] = [
    [[3, 0, 3, 4], [2, 0, 3, 4]],
    [[1, 3, 0, 0], [0, 3, 0, 0]],
    [[0, 0, 0, 0], [0, 0, 0, 2]],
  ]
  inner = Linear { motions, mix: [1, 1, 0, 0], target: [0, 0], drift: 0 }
  even = limits_of([Band { low: 1, width: none }, Band { low: -4, width: 2 }])
  guess = [[0.0, each(0.0, 1.0)], [0.0, 0.0], [0.0, 0.0]]
  system = with_limits_by_turns(inner, [even, StateLimits {}])
  plan = solve(system, Limits.new([-2.0, -1.0], [1.0, 3.0]), [-4.0, 0.0], guess, start_time: 3)
  expect plan.path.cost.is_near(62.5208, 1e-3)
}

test "a guess that has the least breach already is made cheap for that breach" {
  motions: [[[Small; 4]; 2]; 3] = [
    [[0, 0, 3, 0], [0, 0, 1, 1]],
    [[0; 4]; 2],
    [[3, 1, 1, 0], [-2, -3, 1, 0]],
  ]
  inner = Linear { motions, mix: [1, 1, 1, 0], target: [0, 0], drift: 0 }
  odd = limits_of([Band { low: 3, width: none }, Band { low: none, width: 2 }])
  guess = [[0.0, 0.0], [0.0, each(0.0, -1.0)]]
  system = with_limits_by_turns(inner, [StateLimits {}, odd])
  plan = solve(system, Limits.new([-2.0, -1.0], [1.0, 3.0]), [-3.0, -4.0], guess, start_time: 2)
  expect plan.path.cost.is_near(19.5729, 1e-3)
}

test "a linear problem converges, though a plain interior point method would go round in circles" {
  motions: [[[Small; 4]; 2]; 3] = [
    [[0; 4]; 2],
    [[0, 0, 0, 2], [0, 0, 4, 3]],
    [[-1, -2, -2, -2], [-2, -2, -2, -2]],
  ]
  inner = Linear { motions, mix: [0, 3, 0, 3], target: [2, -4], drift: 3 }
  even = limits_of([Band { low: none, width: none }, Band { low: 4, width: none }])
  odd = limits_of([Band { low: 0, width: none }, Band { low: 2, width: none }])
  limits = Limits.new([-2.0, -1.0], [1.0, 3.0])
  plan = solve(
    with_limits_by_turns(inner, [even, odd]),
    limits,
    [0.0, 0.0],
    [[0.0; 2]; 2],
    start_time: 1,
  )
  expect plan.outcome == :converged
}
