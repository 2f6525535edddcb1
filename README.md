# ilqr
Steering a cart, heating a tank and refilling a reservoir all mean choosing many inputs whose
effects come later. This package chooses them for you, by iterative LQR. You give it a step
function, costs, limits and a starting state, and it needs no derivatives. It gives you a *plan*,
which has cheap inputs, the states that they lead to, and feedback gains that correct drift.

Add it with `stet add PATH/TO/THIS/FOLDER control/ilqr`.

## Making and following a plan
Describe your system as a `System<n, m>`, whose state is n numbers and which takes m inputs. Then
call `solve` with a guess at the inputs. The plan has as many steps as the guess.

```stet
import control/ilqr { Limits, Options, System }

// Its state is a position and a speed, and its one input is a force. It should stop at 0.
data Cart { seconds: F64 }

Cart is System<2, 1> {
  fn step(self, _time: Int, state: [F64; 2], input: [F64; 1]) -> [F64; 2] {
    [position, speed] = state
    [position + @seconds * speed, speed + @seconds * input[0]]
  }

  fn cost(self, _time: Int, state: [F64; 2], input: [F64; 1]) -> F64 {
    state[0].powi(2) + 0.1 * input[0].powi(2)
  }

  fn final_cost(self, _time: Int, state: [F64; 2]) -> F64 {
    10.0 * (state[0].powi(2) + state[1].powi(2))
  }
}

fn main() {
  cart = Cart { seconds: 0.1 }
  var state = [2.0, 0.0]
  var plan = ilqr.solve(cart, Limits.new([-1.0], [1.0]), state, List.filled(40, [0.0]))
  Console.print("{plan.outcome}, at a cost of {plan.path.cost.to_fixed(1)}")

  for time in 0..60 {
    // Apply the first input and measure the new state. A real cart would go here.
    state = cart.step(time, state, plan.input_at(0, state))
    plan = plan.shifted(cart).replanned(cart, state, Options { max_revisions: 3 })
  }

  Console.print("{state[0].abs().to_fixed(2)} from the goal")
}
```
```text
converged, at a cost of 49.9
0.00 from the goal
```

The simplest way to follow a plan is to apply `plan.input_at(k, measured)` at each step k. The cart
above also shifts its plan and replans at every step, which copes with more drift. demo/main.stet
compares the two on a tank that's heated while power is cheap.

| Call | What it does |
|-|-|
| `Limits.new(low, high)` | Gives each input one range for all steps. An end may be infinite, and `Limits.unlimited()` has none. |
| `solve(system, limits, start, guess)` | Moves the guess within the limits, and improves it. It also takes a `start_time` and `options`. |
| `plan.path` | Has the `inputs`, the `states`, the `cost`, and what's `spent` before each step. |
| `plan.gains` | Has a matrix for each step, with a row for each input and a column for each state. |
| `plan.outcome`, `plan.costs` | Say why the search ended, and what the plan cost at first and after each revision. |
| `plan.input_at(k, measured)` | Returns `inputs[k] + gains[k] × (measured − states[k])`, kept within the limits. |
| `plan.shifted(system, steps = 1)` | Drops the first steps, and keeps the plan's length by repeating its last input and gain. |
| `plan.replanned(system, measured)` | Optimizes again, from the state that was measured at the plan's first step. |
| `plan.rounded(system, notches)` | Rounds each input to a multiple of its notch, correcting for that as it goes. |
| `simulate(system, limits, start, inputs)` | Moves the inputs within the limits, and just runs them. |

The search revises the guess until a revision would save no more than `tolerance` of the cost (1e-9
by default), or it has made `max_revisions` (500). Both are in `Options`. The plan is valid whatever
its outcome is.

| Outcome | What it means |
|-|-|
| `converged` | No small change is expected to save more than the tolerance. |
| `stalled` | No trial was cheaper, although the derivatives don't show a minimum. |
| `outside_limits` | The search converged or stalled, and a state is outside its limits. |
| `out_of_revisions` | The search used all of its revisions before it converged. |
| `shifted`, `rounded` | The plan was made from another one, with no search. |

After any of the first three, `solve` and `replanned` *shake* the plan. They move each input by up
to 1% of its scale and search once more, which frees an input that has no slope, such as a fan
that's off. You get the second plan if it saves more than `tolerance` of the cost, and keeps any
limits on the states as well as the first. You also get it, whatever it costs, if it's nearer to
keeping them by more than that fraction. Pass `Options { shake: false }` to leave this out.

## Keeping the states within limits
Give your system a `state_limits`, and you get the cheapest plan that the search finds within them.

```stet
import control/ilqr { Limits, StateLimits, System }

// It loses one unit at each step, and is filled at a price.
data Tank { prices: List<F64> }

Tank is System<1, 1> {
  fn step(self, _time: Int, state: [F64; 1], input: [F64; 1]) -> [F64; 1] {
    [state[0] + input[0] - 1.0]
  }

  fn cost(self, time: Int, _state: [F64; 1], input: [F64; 1]) -> F64 { @prices[time] * input[0] }
  fn final_cost(self, _time: Int, _state: [F64; 1]) -> F64 { 0.0 }

  // It mustn't run dry or overflow, and has to be nearly full at time 3.
  fn state_limits(self, time: Int) -> StateLimits<1> {
    StateLimits { low: [if time == 3 { 1.5 } else { 0.0 }], high: [2.0] }
  }
}

fn main() {
  tank = Tank { prices: [3.0, 2.0, 1.0] }
  plan = ilqr.solve(tank, Limits.new([0.0], [3.0]), [0.0], List.filled(3, [0.0]))
  Console.print("{plan.outcome}, at a cost of {plan.path.cost.to_fixed(1)}")

  // Limits that can't be kept aren't a refusal, so look at the report.
  for place in plan.replanned(tank, [5.0]).path.outside {
    Console.print("part {place.part} is {place.distance} outside at time {place.time}")
  }
}
```
```text
converged, at a cost of 7.5
part 0 is 2 outside at time 1
part 0 is 1 outside at time 2
```

Leave out `low` or `high`, or make an end infinite, for no limit. The ends are included, with no
allowance for rounding. The limits apply to every state but the first, and go by the same `time` as
the costs, so a deadline stays put when a plan is shifted. Input limits always come first.

Every path has a report, `outside`, in order of time and then part. Its `breach` is the sum of the
distances, each in its own part's units. One plan is *worse* than another if its breach is larger,
or is the same and it costs more. The cost is your own, with no penalty in it.

`simulate` and `shifted` only report a breach. `solve` and `replanned` first repair it, whatever
that costs, in up to `max_revisions` revisions that `plan.costs` doesn't list. Then they look for a
cheaper plan with no more of a breach.

## Rounding to a machine's settings
A pump that's set in notches can't take just any input, and if you round each one by hand, the
errors add up. `rounded` corrects each step for the rounding before it.

```stet
import control/ilqr { Limits, System }

// It should deliver 2.8 in all, and pays for running hard.
data Pump {}

Pump is System<1, 1> {
  fn step(self, _time: Int, state: [F64; 1], input: [F64; 1]) -> [F64; 1] { [state[0] + input[0]] }
  fn cost(self, _time: Int, _state: [F64; 1], input: [F64; 1]) -> F64 { input[0].powi(2) }
  fn final_cost(self, _time: Int, state: [F64; 1]) -> F64 { 100.0 * (state[0] - 2.8).powi(2) }
}

fn main() {
  plan = ilqr.solve(Pump {}, Limits.new([0.0], [1.0]), [0.0], List.filled(4, [0.0]))
  Console.print(plan.path.inputs.map(input => input[0].to_fixed(2)).join(" "))
  Console.print("{plan.rounded(Pump {}, [0.5]).path.inputs}")
}
```
```text
0.70 0.70 0.70 0.70
[[0.5], [1], [0.5], [1]]
```

Each corrected input goes to the nearest multiple of its notch that's within its limits. Halfway
goes away from 0, and the result is never −0. An input whose notch is 0 is only corrected.
`input_at`, `shifted` and `replanned` work on a rounded plan as on any other, and don't round.

## If something goes wrong
### A call is refused
| Error | Why it's given |
|-|-|
| `bad_limits(input)` | No finite number is within that input's limits. |
| `input_not_finite(time)` | An input is NaN, or is infinite and has no limit on that side. |
| `state_not_finite(time)`, `cost_not_finite(time)` | The guess, the measurement, or the path that's simulated, shifted or rounded isn't finite. |
| `bad_scale(time)` | Your `state_scale` isn't finite and above 0. |
| `no_gains` | The system is so sensitive along the guess that its gains overflow. |
| `bad_state_limits(time, part)` | A low end isn't below its high end, or one of them is NaN. |
| `bad_notch(input)` | A notch is negative, infinite or NaN. The first is named, even for a plan of no steps. |
| `no_setting(input)` | No notch is bad, but an input's limits hold no multiple of its notch. The first is named in the same way. |

An unstable system may overflow under your guess. With a growth of 1.2 a step and a squared cost,
zeros do for about 1,900 steps. For more than that, give a guess that holds the system.

### A call panics
- Your functions may be given any finite state, even one that's outside its limits. They should
  return NaN for one that makes no sense, rather than panic.
- `time` moves on with each shift, so a forecast has to reach that much further. For a fixed
  deadline, solve for the steps that are left, as the demo does.
- Asking for a step that the plan doesn't have panics.

### The plan costs too much
- The search is local, even with the shake. If there are several minima, the guess decides which one
  you get, so try another.
- `converged` goes by slopes, so it can also mean a point with no slope that isn't a minimum, such
  as a hanging pendulum. The shake usually gets away from one, but it's only one small shake. With
  a loose `tolerance`, such as 0.1, its search may stop before it gets anywhere. A search that used
  all of its `max_revisions` isn't shaken, even if it says `converged`.
- The search may stall at a kink, or where the derivatives overflow. Smooth costs converge best.
- A typical change in a state is taken to be its size, or 1 if that's more, and derivatives start
  from 1e-4 of that. If that's far out, give your system a `state_scale`, or the search may be slow
  and stall, or call a poor plan `converged`. Nanometers need one, as do map coordinates, and a
  total that starts at 0 and runs into billions. An input's scale is worked out from its effect.
- If an unstable system gets a million times its scale from where it began, the search starts afresh
  from the first state, so the guess has little say. A linear system with a convex cost then gets
  its minimum, with two exceptions. A tiny state needs a `state_scale`, or its runaway may go
  unnoticed. And if the guess or the best plan lingers for 100 steps or so at the very edge of what
  the inputs can hold, the search may end `stalled` or `out_of_revisions` with a dear plan.
- A breach that can't be avoided may leave little freedom before it. If rounding or the system's
  curves make every change there add to it, only the later steps are made cheaper. So a breach at
  the end can spoil inputs that have nothing to do with it, such as the heater of a car whose goal
  is out of reach. Ask for a goal that can be reached.

### The plan is outside its state limits
- Only the report is sure to tell you. `out_of_revisions`, `shifted` and `rounded` may each come
  with a breach.
- The search is local, so a breach doesn't prove that no plan exists. A pendulum that falls in your
  guess may still fall in the plan. Try a guess that's nearer to keeping the limits.
- A plan aims 1e-9 of a state's scale inside a limit, so its inputs and cost may be off by about as
  much. Limits that leave no room at all to spare may be missed by a rounding error.

### The real system crosses a limit
- **A system that drifts needs a margin.** The cheapest plan runs right along a limit. Its gains
  steer back there, as far as free inputs can, but only after the drift. So tighten each limit by as
  much as the system may drift before it can be corrected.
- Staying near the plan comes before steering straight back. A tank can do both, but a cart that's
  held to its speed limit drops the pole that it's balancing. So if steering straight back would
  move some part of the state over 15 times as far as gentler gains do, you get gentle ones, and the
  state may be outside its limit for longer. That's decided for each part, and for the whole plan.
- The gains serve your costs, and the limits that the plan presses against. A part of the state that
  neither depends on may be left to drift, even past a limit that the plan stays clear of.

### The corrections don't hold the system
The gains are worked out for a small drift from the plan. If any of these apply, replan as you go.
- An input that the plan presses against its limit has gains of 0. If that leaves none to correct an
  unstable system, a drift grows until one is free again.
- A large drift or a coarse notch can ask for more than an input's limits allow, or take the system
  where it behaves differently. An unstable one may then run away.
- A cost that's very steep gives very large gains, and so does an input that costs nothing.
- The gains leave out how `step` curves, and any direction in which a cost curves downward, as
  level × flow does.

If a replan jumps to a very different plan, the shake may have found another minimum. Turn it off
if you don't want that.

### A rounded plan isn't what you expected
- **Limits on the states need a margin for rounding.** There's no new search, so the plan may cost
  more or have a larger breach. The gains only make up for an error after it's made, and not at all
  while they're 0, so half a notch may not be margin enough. A reservoir that's planned to stay
  above 1 sinks to 0.98 in a week, with a notch of 0.025. Solve with tighter limits, round with a
  system that has the real ones, and look at the report.
- Halfway goes by the float `input / notch`, so 0.15 with a notch of 0.1 gives 0.1 and not 0.2. A
  multiple is the float `count × notch`, so 0.25 gives 3 × 0.1, which is just above 0.3.
- A pump from 0 to 1 with a notch of 0.6 never runs above 0.6, since 1 isn't a multiple. A limit
  that's a multiple but for float error, as 0.3 is of 0.1, does count as one.

### A call is slow
- A revision's time grows with the number of steps, and with the cube of the states and inputs. It
  took about 1 µs a step for 2 states and 1 input, and 0.2 ms for 40 and 10.
- A revision typically takes 5 to 15 times as long with state limits, but a linear system with a
  convex quadratic cost usually needs just one. A system without them pays nothing for this.
- The shake's search has its own `max_revisions`, so a call may make nearly twice that many, and
  each search may have a repair before it. The shake adds the most where the first search had little
  to do. Turn it off if you have a fixed time for each step.
- A breach that can't be avoided is slower to plan for if it takes the system to a kink in `step`,
  as at an outlet that goes by the root of the level. Such an outlet about doubles the time for the
  reservoir's year below, even from a guess that drains it. With a surge that empties it, the year
  takes about ten times as long. It can take minutes if the breach comes late in the year and runs
  through a kink that's steep on both sides.

These were measured on one machine, where rounding 500,000 steps of the reservoir took 17 ms.

| Call | State limits | Shake off | Shake on |
|-|-|-:|-:|
| Solving the cart above | None | 0.14 ms | 0.19 ms |
| | A speed of 0.5 | 0.34 ms | 0.78 ms |
| Its 60 replans | None | 1.8 ms | 3.7 ms |
| | A speed of 0.5 | 18 ms | 38 ms |
| Replanning an upright pendulum, 100 steps | None | 0.06 ms | 0.33 ms |
| Replanning a fallen one, which only the shake raises | None | 0.05 ms | 10 ms |
| A reservoir, 168 steps | Two levels | 1.8 ms | 3.5 ms |
| The same, starting too low | Two levels | 3.5 ms | 7.3 ms |
| The same for a year, 8,760 steps | Two levels | 110 ms | 210 ms |
| Parking a car, 500 steps | None | 360 ms | 490 ms |
| | A box | 1.3 s | 1.9 s |
| The same, starting outside it, 200 steps | A box | 3.9 s | 5.8 s |
| 40 states and 10 inputs, 100 steps | None | 180 ms | 220 ms |
| | Some | 380 ms | 700 ms |
| 2 states and 1 input, 50,000 steps | None | 1.5 s | 1.6 s |

## What's proved
The proofs are for a system about which nothing is known, at several sizes, and for the systems in
demo/ and test/. Other sizes run the same code, but aren't proved one by one. The rules are about
calls that return or are refused. It isn't proved that a call never panics, in your functions or in
the solver, or how long it takes.

### What a call returns
- A plan has exactly one more state than it has inputs, and a gain for each input.
- It begins at the state that you gave, and replaying its inputs gives its states and its cost,
  bit for bit. That includes a plan that was shifted, replanned or rounded.
- Every planned, corrected or rounded input is within the limits that you gave.
- `input_at` returns the formula in the table above. So a system that's on course gets the planned
  input, and an input whose gains are 0 is never moved.
- Every path's report is exact. It lists each place after the first state that's outside its limits,
  with the distance, in order, and nothing else. The breach is their sum, and is 0 only if there are
  none. Each low end was below its high end at those times.
- A plan with a breach never says `converged` or `stalled`, and only such a plan says
  `outside_limits`.
- Each accepted revision has a lower simulated cost, and no more of a breach than the repaired
  guess. `plan.costs` lists no more than `max_revisions` of them.
- `solve` returns your guess, moved within the input limits, or something better, and with no
  revisions allowed it's the guess. So a guess that keeps the state limits gives a plan that keeps
  them and costs no more. `replanned` is no worse than carrying on with the old plan, with its
  corrections or without them.
- A shake never makes a plan worse. You get exactly the plan that `shake: false` gives, unless that
  plan had a revision to spare and the shake beat it in one of two ways:
  - It cut the breach by more than `tolerance` of it. `costs` then holds just the new cost.
  - It saved more than `tolerance` of the cost, with no more of a breach. `costs` gets one more
    entry.
- A shift keeps the remaining inputs and gains as they were.
- Rounding keeps the first state, the start time, the number of steps and the gains, says `rounded`,
  and lists just its own cost. Each input is rounded from the corrected one, for the state that the
  rounded path has reached. With a notch of 0 it's just corrected. Otherwise it's never −0, and it's
  `round(corrected / notch) × notch` if that's within its limits and under 1e15 notches from 0.
- A plan's inputs, states, gains and costs are finite. This is checked on every call, which drops or
  refuses whatever isn't.

### Which calls succeed
- `simulate` and `shifted` succeed whenever their inputs lead to finite states and costs, and each
  low end is below its high end.
- `rounded` refuses a bad notch, and names the first. Next it refuses the first input for which it
  finds no setting, which is never one with a notch of 0. Whether it finds one is only tested.
  Otherwise it succeeds whenever its rounded inputs lead to finite states and costs, and each low
  end is below its high end.
- `input_at` succeeds exactly when the measurement and the formula's answer are finite.
- If its guess can be simulated, `solve` is only refused for one of two reasons. It's `bad_scale` if
  your `state_scale` isn't finite and above 0 on some path that's as good as the guess. It's
  `no_gains` if the solver finds no gains for the guess itself, and when that happens is only
  tested. The same goes for `replanned`, whose guess is the better way of carrying on, with the
  corrections or without them.
- Neither is refused with the shake on if it succeeds with the shake off.

### What your functions are given
`step` and `cost` are never given an input outside its limits, even while derivatives are estimated,
or in a call that fails. The proof covers the two functions through which the solver calls them. A
script checks the source to see that nothing goes around those, and that the solver makes no limits
of its own.

## What's only tested
- A plan is a minimum, and its gains and its outcome are the right ones. Tests compare them with
  hand calculations and with slow descent, for free and held inputs, and for systems that change
  with time. They also solve a pendulum, a car, a reservoir and many awkward cases, and generated
  unstable systems from a guess that runs away.
- Corrected or rounded inputs keep a system near its plan. Tests follow generated stable linear
  systems and poles along their limits, and round a few examples.
- Limits that a plan never comes near don't make its corrections worse, even if two inputs do the
  same job. Tests compare generated systems with such limits and without.
- A breach is repaired, what's left is the least, the plan is the cheapest for it, and its gains
  steer back to a limit. Generated stores are compared with their best plans, found by trying every
  whole input, and generated linear problems are solved from two guesses.
- A reservoir with an outlet is planned in seconds. A script times it for a year, and for 1,000
  steps with several outlets and guesses.
- A shake is tried when it should be, it frees a stuck input, and a plan that it finds is kept, with
  its own gains and outcome.
- Every rounded input is a multiple of its notch, and is never more than a notch from the corrected
  one. `no_setting` is only given when the limits hold no multiple. Tests compare the setting with
  trying every multiple, and cover one that's beyond a limit, or 1e15 notches or more from 0.
- The answer doesn't depend on an input's units, and the gains don't depend on a large fixed cost.
- A stable system with gentle costs is never refused as `no_gains`, whatever its limits. So it's
  only tested that state limits which can't be kept give a plan, and not a refusal.
- `simulate`, `shifted`, `input_at` and a rounded path are refused with the right error, and each
  error has the right time or part.
- Derivatives are taken at the right time, and your functions only get finite states.
