# ilqr
Finds a cheap sequence of bounded inputs for any stepped system, such as a cart, a heated tank or a
reservoir, by iterative LQR. You supply a step function and costs, with no derivatives. You get the
inputs, the states that they lead to, and feedback gains for correcting drift. The states can have
limits too, and a plan can be rounded to the settings that a machine has.

Add it with `stet add PATH/TO/THIS/FOLDER control/ilqr`.

```stet
import control/ilqr { Limits, Options, System }

// Its state is a position and a speed, and its one input is a force. It should stop at 0.
data Cart { seconds: F64 }

Cart is System<2, 1> {
  fn step(self, _time: Int, state: [F64; 2], input: [F64; 1]) -> [F64; 2] {
    [position, speed] = state
    [position + @seconds * speed, speed + @seconds * input[0]]
  }

  fn cost(self, _time: Int, state: [F64; 2], input: [F64; 1]) -> F64 {
    state[0].powi(2) + 0.1 * input[0].powi(2)
  }

  fn final_cost(self, _time: Int, state: [F64; 2]) -> F64 {
    10.0 * (state[0].powi(2) + state[1].powi(2))
  }
}

fn main() {
  cart = Cart { seconds: 0.1 }
  var state = [2.0, 0.0]
  var plan = ilqr.solve(cart, Limits.new([-1.0], [1.0]), state, List.filled(40, [0.0]))
  Console.print("{plan.outcome}, at a cost of {plan.path.cost.to_fixed(1)}")

  for time in 0..60 {
    // Apply the first input and measure the new state. A real cart would go here.
    state = cart.step(time, state, plan.input_at(0, state))
    plan = plan.shifted(cart).replanned(cart, state, Options { max_revisions: 3 })
  }

  Console.print("{state[0].abs().to_fixed(2)} from the goal")
}
```

demo/main.stet heats a tank in the hours when power is cheap, so that it's hot by morning.

| Call | What it does |
|-|-|
| `Limits.new(low, high)` | Gives each input a range. An end may be infinite, and `Limits.unlimited()` has none. |
| `solve(system, limits, start, guess)` | Improves a guess at the inputs, and returns a plan with as many steps. It also takes a `start_time` and `options`. |
| `plan.path` | Has the `inputs`, the `states`, the `cost`, and what's `spent` before each step. |
| `plan.path.outside`, `plan.path.breach` | List where a state is outside its limits, and add up those distances. |
| `plan.gains` | Has a matrix for each step, with a row for each input and a column for each state. |
| `plan.outcome`, `plan.costs` | Say why the search ended, and what the plan cost after each revision. |
| `plan.input_at(k, measured)` | Returns `inputs[k] + gains[k] × (measured − states[k])`, kept within the limits. |
| `plan.shifted(system, steps = 1)` | Drops the first steps, and keeps the plan's length by repeating its last input. |
| `plan.replanned(system, measured)` | Optimizes again, from the state that was measured at the plan's first step. |
| `plan.rounded(system, notches)` | Rounds each input to a multiple of its notch, correcting for that as it goes. |
| `simulate(system, limits, start, inputs)` | Just runs the inputs. |

`Options` has `max_revisions` (500), `tolerance` (1e-9 of the cost) and `shake` (true). A call fails
with an `Error` if its limits are empty, or if it has no finite path or gains to work from.

## Limits on the states
Give your system a `state_limits`, and you get the cheapest plan that the search finds within them.

```stet
import control/ilqr { Limits, StateLimits, System }

// It loses one unit at each step, and is filled at a price.
data Tank { prices: List<F64> }

Tank is System<1, 1> {
  fn step(self, _time: Int, state: [F64; 1], input: [F64; 1]) -> [F64; 1] {
    [state[0] + input[0] - 1.0]
  }

  fn cost(self, time: Int, _state: [F64; 1], input: [F64; 1]) -> F64 { @prices[time] * input[0] }
  fn final_cost(self, _time: Int, _state: [F64; 1]) -> F64 { 0.0 }

  // It mustn't run dry or overflow, and has to be nearly full at time 3.
  fn state_limits(self, time: Int) -> StateLimits<1> {
    StateLimits { low: [if time == 3 { 1.5 } else { 0.0 }], high: [2.0] }
  }
}

fn main() {
  tank = Tank { prices: [3.0, 2.0, 1.0] }
  plan = ilqr.solve(tank, Limits.new([0.0], [3.0]), [0.0], List.filled(3, [0.0]))
  Console.print("{plan.outcome}, at a cost of {plan.path.cost.to_fixed(1)}")  // 7.5

  // Limits that can't be kept aren't a refusal, so look at the report.
  for place in plan.path.outside {
    Console.print("part {place.part} is {place.distance} outside at time {place.time}")
  }
}
```

- Leave out `low` or `high`, or make an end infinite, for no limit. The ends are included, with no
  allowance for rounding. A low end that isn't below its high end, or a NaN, is refused as
  `bad_state_limits(time, part)`.
- The limits go by the same `time` as the costs, so a deadline stays put when a plan is shifted.
  They apply to every state but the first. Input limits always come first, and your functions may
  still be given a state that's outside its limits.
- Every path has a report, `outside`, in order of time and then part. Its `breach` is the sum of the
  distances, each in its own part's units. One plan is *worse* than another if its breach is larger,
  or is the same and it costs more. The cost is your own, with no penalty in it.
- `simulate` and `shifted` only report. `solve` and `replanned` first repair a breach, whatever that
  costs, in up to `max_revisions` revisions that `plan.costs` doesn't list. Then they look for a
  cheaper plan with no more of a breach. If one is left, the outcome is `outside_limits`, unless
  it's `out_of_revisions`.
- **The search is local, so a breach doesn't prove that no plan exists.** A pendulum that falls in
  your guess may still fall in the plan. Try a guess that's nearer to keeping the limits.
- **A real system that drifts needs a margin.** The cheapest plan runs right along a limit. Its
  gains steer back there, as far as free inputs can, but only after the drift. So tighten each limit
  by as much as the system may drift before it can be corrected.
- Staying near the plan comes before steering straight back. A tank can do both, but a cart that's
  held to its speed limit drops the pole that it's balancing. So if steering straight back would
  move some part of the state over 15 times as far as gentler gains do, you get gentle ones, and the
  state may be outside its limit for longer. That's decided for each part, and for the whole plan.
- A plan aims 1e-9 of a state's scale inside a limit. Limits that can only be kept with no room at
  all to spare may be missed by a rounding error, which is then reported.
- A breach that can't be avoided may leave little freedom before it. If rounding or the system's
  curves make every change there add to it, only the later steps are made cheaper.
- Such a breach is slower to plan for if it takes the system to a kink in `step`, as at an outlet
  that goes by the root of a level that has fallen to 0. A year of that usually takes seconds. It
  can take minutes if the breach comes late in the year and runs through a kink that's steep on both
  sides.

A revision typically takes 5 to 15 times as long with state limits, but a linear system with a
convex quadratic cost usually needs just one. A system without them pays nothing for this. These
were measured on one machine:

| Call | Shake off | Shake on |
|-|-:|-:|
| Solving the cart above, with its speed limited to 0.5 | 0.34 ms | 0.78 ms |
| Its 60 replans | 18 ms | 38 ms |
| Keeping a reservoir between two levels, 168 steps | 1.8 ms | 3.5 ms |
| The same, starting too low | 3.5 ms | 7.3 ms |
| The same for a year, 8,760 steps | 110 ms | 210 ms |
| Parking a car inside a box, 500 steps | 1.3 s | 1.9 s |
| The same, starting outside it, 200 steps | 3.9 s | 5.8 s |
| Solving 40 states and 10 inputs, 100 steps | 380 ms | 700 ms |

With an outlet that goes by the root of its level, the reservoir's year takes about twice as long,
even from a guess that drains it. With a surge that empties it too, it takes about ten times.

## Rounding to a machine's settings
A pump that's set in notches can't take just any input, and if you round each one by hand, the
errors add up. `rounded` takes a notch for each input. With the tank and the plan above:

```stet
notched = plan.rounded(tank, [0.75])
Console.print("{notched.path.inputs}")  // [[0.75], [1.5], [2.25]], from 1, 1 and 2.5
Console.print("{notched.path.breach}")  // 0.25, as the level dips below 0 at time 1
```

- At each step, it takes the plan's corrected input for the state that the rounded inputs have
  reached, and rounds each part to the nearest multiple of its notch. Halfway goes away from 0, and
  rounding never gives −0. An input whose notch is 0 is corrected, but isn't rounded.
- You get a plan with the same first state, start time, number of steps and gains. Its outcome is
  `rounded`, even if it has a breach, and `costs` holds just its own cost. `input_at`, `shifted` and
  `replanned` work on it as on any plan, and don't round.
- **Limits on the states need a margin for rounding.** There's no new search, so the plan may cost
  more or have a larger breach, which its report shows. The gains only make up for an error after
  it's made, and not at all while they're 0, so half a notch may not be margin enough. A reservoir
  that's planned to stay above 1 sinks to 0.98 in a week, with a notch of 0.025. Solve with tighter
  limits, round with a system that has the real ones, and look at the report.
- Input limits still come first. If the nearest multiple is outside them, you get the nearest one
  that's within, so a pump from 0 to 1 with a notch of 0.6 never runs above 0.6. A limit that's a
  multiple but for float error, as 0.3 is of 0.1, counts as one.
- A notch that's negative, infinite or NaN is refused as `bad_notch(input)`, naming the first. If
  there's none, the first input whose limits hold no multiple of its notch is refused as
  `no_setting(input)`. Both go for a plan of no steps too. A path that stops being finite is
  refused, as it is by `simulate`.

Rounding is one pass over the steps. It took 17 ms for 500,000 steps of the reservoir.

## Where corrections can fail
The gains are worked out for a small drift from the plan. If any of these apply, replan as you go.
- An input that the plan presses against its limit isn't corrected. If that leaves none to correct
  an unstable system, a drift grows until one is free again.
- A large drift or a coarse notch can ask for more than an input's limits allow, or take the system
  where it behaves differently. An unstable one may then run away.
- The gains serve your costs, and the limits that the plan presses against. A part of the state that
  neither depends on may be left to drift, even past a limit that the plan stays clear of.
- A cost that's very steep gives very large gains, and so does an input that costs nothing.

## Getting a good plan
- The search is local. If there are several minima, the guess decides which one you get.
- An unstable system may run away under your guess, as it does under zeros. If a state gets a
  million times its scale from where it began, the search starts afresh from the first state, so
  the guess then has little say. A linear system with a convex cost gets its minimum, except that:
  - The guess still has to stay finite, and so does its cost. With a growth of 1.2 a step and a
    squared cost, zeros do for about 1,900 steps. For more, give a guess that holds the system.
  - If the guess or the best plan lingers for 100 steps or so at the very edge of what the inputs
    can hold, the search may end `stalled` or `out_of_revisions`, and the plan may be dear.
  - A tiny state needs a `state_scale`, or its runaway may go unnoticed.
- `outcome` is `converged`, `out_of_revisions`, or `stalled` if no trial was cheaper although the
  derivatives don't show a minimum, as at a kink or where they overflow. A plan with a breach says
  `outside_limits` in place of `converged` or `stalled`. The plan is valid in every case. Smooth
  costs converge best.
- `converged` goes by slopes, so it can also mean a point with no slope that isn't a minimum, such
  as a hanging pendulum or a fan that's off. The shake, below, is there to get away from one.
- Gains leave out how `step` curves, and any direction in which a cost curves downward, as level ×
  flow does. Replanning makes up for that.
- `time` moves on with each shift, so a forecast has to reach that much further. For a fixed
  deadline, solve for the steps that are left, as the demo does.
- A typical change in a state is taken to be its size, or 1 if that's more, and derivatives start
  from 1e-4 of that. If that's far out, give your system a `state_scale`, or a poor plan may be
  called `converged`. Nanometers need one, as do map coordinates, and a total that starts at 0 and
  runs into billions. An input's scale is worked out from what it does to the states.
- A revision's time grows with the number of steps, and with the cube of the states and inputs. It
  took about 1 µs a step for 2 states and 1 input, and 0.2 ms for 40 and 10.

## The shake
When a search ends `converged`, `stalled` or `outside_limits`, `solve` and `replanned` move each
input a little and search once more. If that cuts the breach by more than `tolerance` of it, you get
the second plan whatever it costs, and `plan.costs` starts again there. If it adds nothing to the
breach and saves more than `tolerance` of the cost, you also get the second plan, which counts as
one more revision. Otherwise you get the first, just as it was.

It has limits, so a plan that says `converged` can still be poor. If so, give another guess.
- It's one small shake, of up to 1% of each input's scale. With a loose `tolerance`, such as 0.1,
  the second search may stop before it gets anywhere.
- It needs a revision to spare. A search that used all of its `max_revisions` isn't shaken, even if
  it says `converged`.
- The search is still local, so it may not find the best minimum.

The second search has its own `max_revisions`, so a call may make nearly twice that many, and each
search may have a repair before it. It adds the most where the first search had little to do. These
were measured on one machine, with no state limits:

| Call | Shake off | Shake on |
|-|-:|-:|
| Solving the cart above | 0.14 ms | 0.19 ms |
| Its 60 replans | 1.8 ms | 3.7 ms |
| Replanning a pendulum that's already upright, 100 steps | 0.06 ms | 0.33 ms |
| Replanning one that has fallen, which only the shake raises | 0.05 ms | 10 ms |
| Parking a car, 500 steps | 360 ms | 490 ms |
| Solving 40 states and 10 inputs, 100 steps | 180 ms | 220 ms |
| Solving 2 states and 1 input, 50,000 steps | 1.5 s | 1.6 s |

Pass `Options { shake: false }` if you have a fixed time for each step, or don't want a replan to
jump to another minimum.

## What's proved
The proofs are for a system about which nothing is known, at several sizes, and for the systems in
demo/ and test/. Other sizes run the same code, but aren't proved one by one. The rules are about
calls that return or are refused. It isn't proved that a call never panics, in your functions or in
the solver, or how long it takes.

**Of every call that succeeds:**
- A plan has exactly one more state than it has inputs, and a gain for each input.
- It begins at the state that you gave, and replaying its inputs gives its states and its cost,
  bit for bit. That includes a plan that was shifted, replanned or rounded.
- Every planned, corrected or rounded input is within the limits that you gave.
- `input_at` returns the formula in the table above. So a system that's on course gets the planned
  input, and an input whose gains are 0 is never moved.
- Every path's report is exact. It lists each place after the first state that's outside its limits,
  with the distance, in order, and nothing else. The breach is their sum, and is 0 only if there are
  none. Each low end was below its high end at those times.
- A plan with a breach never says `converged` or `stalled`, and only such a plan says
  `outside_limits`. Any other outcome may come with a breach, so look at the report.
- Each accepted revision has a lower simulated cost, and no more of a breach than the repaired
  guess. `plan.costs` lists no more than `max_revisions` of them.
- `solve` returns your guess, moved within the input limits, or something better, and with no
  revisions allowed it's the guess. So a guess that keeps the state limits gives a plan that keeps
  them and costs no more. `replanned` is no worse than carrying on with the old plan, with its
  corrections or without them.
- A shake never makes a plan worse. You get exactly the plan that `shake: false` gives, unless that
  plan had a revision to spare and the shake beat it in one of two ways:
  - It cut the breach by more than `tolerance` of it. `costs` then holds just the new cost.
  - It saved more than `tolerance` of the cost, with no more of a breach. `costs` gets one more
    entry.
- A shift keeps the remaining inputs and gains as they were.
- Rounding keeps the first state, the start time, the number of steps and the gains, says `rounded`,
  and lists just its own cost. Each input is rounded from the corrected one, for the state that the
  rounded path has reached. With a notch of 0 it's just corrected. Otherwise it's never −0, and it's
  `round(corrected / notch) × notch` if that's within its limits and under 1e15 notches from 0.
- A plan's inputs, states, gains and costs are finite. This is checked on every call, which drops or
  refuses whatever isn't.

**Of when a call succeeds:**
- `simulate` and `shifted` succeed whenever their inputs lead to finite states and costs, and each
  low end is below its high end.
- `rounded` refuses a bad notch, and names the first. Next it refuses the first input for which it
  finds no setting, which is never one with a notch of 0. Whether it finds one is only tested.
  Otherwise it succeeds whenever its rounded inputs lead to finite states and costs, and each low
  end is below its high end.
- `input_at` succeeds exactly when the measurement and the formula's answer are finite.
- If its guess can be simulated, `solve` is only refused for one of two reasons. It's `bad_scale` if
  your `state_scale` isn't finite and above 0 on some path that's as good as the guess. It's
  `no_gains` if the solver finds no gains for the guess itself, and when that happens is only
  tested. The same goes for `replanned`, whose guess is the better way of carrying on, with the
  corrections or without them.
- Neither is refused with the shake on if it succeeds with the shake off.

**Of your functions:** `step` and `cost` are never given an input outside its limits, even while
derivatives are estimated, or in a call that fails. The proof covers the two functions through which
the solver calls them. A script checks the source to see that nothing goes around those, and that
the solver makes no limits of its own.

## What's only tested
- That a plan is a minimum, and that its gains and its outcome are the right ones. Tests compare
  them with hand calculations and with slow descent, for free and held inputs, and for systems that
  change with time. They also solve a pendulum, a car, a reservoir and many awkward cases, and
  generated unstable systems from a guess that runs away.
- That corrected or rounded inputs keep a system near its plan. Tests follow generated stable
  linear systems and poles along their limits, and round a few examples.
- That limits which a plan never comes near don't make its corrections worse. Tests compare
  generated systems whose inputs overlap, with such limits and without.
- That a breach is repaired, that what's left is the least, that the plan is the cheapest for it,
  and that its gains steer back to a limit. Generated stores are compared with their best plans,
  found by trying every whole input, and generated linear problems are solved from two guesses.
- That a reservoir with an outlet is planned in seconds. A script times it for a year, and for 1,000
  steps with several outlets and guesses.
- That a shake is tried when it should be, that it frees a stuck input, and that a plan which it
  finds is kept, with its own gains and outcome.
- That every rounded input is a multiple of its notch, and that `no_setting` is only given when
  there's none within its limits. Also which setting an input gets if the nearest multiple is
  outside its limits, or is 1e15 notches or more from 0, and that rounding never moves an input by
  more than a notch. Tests compare it with trying every multiple.
- That the answer doesn't depend on an input's units, or the gains on a large fixed cost.
- That a stable system with gentle costs is never refused as `no_gains`, whatever its limits. So
  it's only tested that state limits which can't be kept give a plan, and not a refusal.
- Which error a refusal of `simulate`, `shifted`, `input_at` or a rounded path gives, and the time
  or part in any error.
- That derivatives are taken at the right time, and that your functions only get finite states. They
  may get any finite state, and should return NaN for one that makes no sense, rather than panic.

Indexes are checked at run time, so asking for a step that the plan doesn't have panics.
