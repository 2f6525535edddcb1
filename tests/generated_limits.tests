// Tries limits on the states in generated problems.

import ilqr { Limits, Options, Plan, StateLimits, System, solve }
import ./support/checks { expect_rules }
import ./support/drawn { Small }
import ./support/shorthand { inf }

type Width = Int where 1 <= it <= 4
type Amount = Int where 0 <= it <= 3
type Steps = Int where 0 <= it <= 6

// A store whose numbers are all whole, so that one of its best plans has whole inputs. It's full of
// ties, and of limits that can only just be kept.
data Store { days: [Day; 8] }
data Day { demand: Amount, price: Small, low: Small?, width: Width? }

fn Day.limits(self) -> StateLimits<1> {
  low = @low.map(end => F64(end)) else -inf
  StateLimits { low: [low], high: [@width.map(width => F64((@low else 0) + width)) else inf] }
}

Store is System<1, 1> {
  fn step(self, time: Int, state: [F64; 1], input: [F64; 1]) -> [F64; 1] {
    [state[0] + input[0] - F64(@days[time].demand)]
  }

  fn cost(self, time: Int, _state: [F64; 1], input: [F64; 1]) -> F64 {
    F64(@days[time].price) * input[0]
  }

  fn final_cost(self, _time: Int, _state: [F64; 1]) -> F64 { 0.0 }
  fn state_limits(self, time: Int) -> StateLimits<1> { @days[time].limits() }
}

// Tries every whole input at every level, and returns the least breach and its least cost.
fn Store.best(self, start: Int, start_time: Int, steps: Int) -> (Int, Int) {
  var best_at = Map.of_pairs([(start, (0, 0))])
  for time in start_time..start_time + steps {
    var later = Map<Int, (Int, Int)>()
    (today, tomorrow) = (@days[time], @days[time + 1])
    for level, (breach, cost) in best_at {
      for input in 0..=3 {
        next = level + input - today.demand
        below = tomorrow.low.map(low => max(low - next, 0)) else 0
        above = tomorrow.width.map(width => max(next - (tomorrow.low else 0) - width, 0)) else 0
        found = (breach + below + above, cost + today.price * input)
        later[next] = min(found, later.get(next) else found)
      }
    }

    best_at = later
  }

  best_at.values().min() else panic("there's always a level")
}

fn expect_best(store: Store, start: Int, plan: Plan<1, 1>) {
  (breach, cost) = store.best(start, plan.path.start_time, plan.path.inputs.size)
  expect plan.path.breach.is_near(F64(breach), 1e-6 * F64(breach))
  expect plan.path.cost.is_near(F64(cost), 1e-4)
  expect plan.outcome == if breach > 0 { :outside_limits } else { :converged }
  expect_rules(store, plan.path.limits, [F64(start)], plan)
}

test "a store gets its least breach, and the least cost for that, when solved and when replanned" (
  store: Store,
  start: Small,
  guess: [Amount; 6],
  steps: Steps,
  measured: Small,
  shake: Bool,
) {
  (limits, options) = (Limits.new([0.0], [3.0]), Options { shake })
  inputs = guess[..steps].map(input => [F64(input)])
  plan = solve(store, limits, [F64(start)], inputs, options: options)
  expect_best(store, start, plan)
  expect_best(
    store,
    measured,
    plan.shifted(store, min(steps, 1)).replanned(store, [F64(measured)], options),
  )
}

fn store_of(days: [Day]) -> Store {
  var all = [Day { demand: 0, price: 0, low: none, width: none }; 8]
  for time, day in days { all[time] = day }
  Store { days: all }
}

test "a breach that could be at either of two times is put where it's cheaper" {
  store = store_of([
    Day { demand: 0, price: each(1, -1), low: none, width: none },
    Day { demand: 1, price: 0, low: 2, width: none },
    Day { demand: 0, price: 0, low: -1, width: 1 },
  ])
  expect_best(
    store,
    0,
    solve(store, Limits.new([0.0], [3.0]), [0.0], [[each(0.0, 1.0, 2.0)], [0.0]]),
  )
}

test "limits that leave no room to spare are kept, if the numbers are round" {
  store = store_of([
    Day { demand: 0, price: -4, low: none, width: none },
    Day { demand: 1, price: 0, low: 3, width: 1 },
    Day { demand: 2, price: 0, low: none, width: 2 },
  ])
  expect_best(store, 2, solve(store, Limits.new([0.0], [3.0]), [2.0], [[3.0], [2.0]]))
}

test "a plan that costs nothing converges" {
  store = store_of([
    Day { demand: 0, price: 1, low: none, width: none },
    Day { demand: 0, price: 0, low: none, width: 1 },
  ])
  expect_best(store, 0, solve(store, Limits.new([0.0], [3.0]), [0.0], [[0.0]]))
}
