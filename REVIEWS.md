# Reviews

## 2027-01-09, at 59a3a99
I called the package from programs that aren't committed, and found three bugs.

These gave the right answers: 1,200 random linear problems of 3 states, 2 inputs and 40 steps, each
solved from two guesses, with no state limits, limits built around a known path, and tighter ones; a
battery and a reservoir in units from 1e-3 to 1e6; two unrelated reservoirs in one system; a heat
pump in °C and in kelvins; input limits up to 1e300; 100,000 steps; rounding a cart and a lift
against a wall; rounding twice; and notches from 5e-324 to 1e308.

### Bugs, worst first
**1. Along a state limit, the gains turn a tiny drift or a fine notch into a runaway.** A cart
balances a pole. Its state is [x, v, a, w], from all zeros, and its input u is from −10 to 10.
- A step is v′ = v + 0.05u, w′ = w + 0.05 × (9.8 sin a − u cos a), x′ = x + 0.05v′ and
  a′ = a + 0.05w′. It costs (x − 3)² + 10a² + 0.1u², and the final cost is 10 × (v² + a² + w²).
- v must be from −0.5 to 0.5. From 200 zeros, `solve` says `converged`, at a cost of 466.46, with no
  breach. The pole never tilts more than 0.094.

| What I did with that plan | What the program gave | What can be had |
|-|-|-|
| Followed `input_at`, and added 0.0001 to a before step 40 | The pole falls, v reaches 40, and x ends at 99 | v reaches 0.5005, and x ends at 3 |
| `rounded`, with a notch of 0.001 | The pole falls, v reaches 43, and it costs 404,783 | v reaches 0.5001, and it costs 466.47 |

The last column is the same plan, corrected with the gains that `solve` gives when v has no limit.
SPEC.md promises gains for correcting drift, and the ticket wants rounding errors not to add up.
README.md's remedy, a margin, doesn't help: solved with a limit of 0.45, the two runs reach speeds of
34. `input_at` gives no warning, though the rounded plan does report its breach. With a limit of ±2
on x in place of the one on v, a notch of 0.01 drops the pole and the report is empty. The cost goes
from 432 to 3,226.

**2. A linear system with a convex cost can get a plan that's 1,900 times too dear.** Take case 5 of
the rounding ticket, with 200 steps in place of 100. A step takes x to 1.2x + u, where u is from −1
to 1. It costs x² + u², the final cost is x², x starts at 1, and the guess is zeros.
- The right cost is 1.952. There's only one minimum, and the plan of 100 steps, padded with zeros,
  simulates to that.
- `solve` gives 3,754, and lets x climb to 5 and stay there. It does say `stalled`, but the problem
  has no kink, and solving again from that plan gives the same cost.
- 15 of the lengths 100, 105, … 400 fail like this, as `stalled` or `out_of_revisions`. With limits
  of ±2 on x, which the best plan never touches, every length that I tried was right.

**3. A reservoir with an outlet can take minutes where a second or so would do.** Take case 6 of
the rounding ticket, and also drain it at each step, by the amount below. The plans are right.

| Drain | Steps | Guess | Time | For comparison |
|-|-:|-:|-:|-|
| 0.04 × √abs(level) | 8,760 | 0 | 182 s | 0.5 s from a guess of 0.09, for the same cost |
| 0.02 × √max(level, 0), and four times the demand at times 48 to 71 | 26,280 | 0.06 | 241 s | 3 s if the drain is 0.02 × level |

The second takes 40 s for 8,760 steps, and 3 s for 720. In the first, `plan.costs` lists only two
revisions. README.md gives 0.2 s for a year without the drain.

### Known gaps, for the owner to decide
- If an input's limits hold no multiple of its notch, `rounded` succeeds with an input that the
  machine can't take, and nothing in the plan says so. With limits of 0.3 and 0.4 and a notch of 1,
  0.39 becomes 0.3, the further limit. Should that be refused?
- Halfway goes by floats, so 0.15 with a notch of 0.1 gives 0.1. A reader of the ticket expects 0.2.
- Without a `state_scale`, the reservoir of case 6 costs 120 in place of 91.8 if its amounts are
  multiplied by 1e-9, and 93.2 if 5,000,000 is added to its levels. Each takes seconds in place of
  6 ms, and says `stalled`.

## 2027-01-09, a second review, at bb3f5ab
I looked where the review above didn't, with callers that aren't committed. I found one new bug, and
found that its bug 1 reaches further than README.md says. The code hasn't changed since that review.

These gave the right answers, by a formula or by agreeing from several guesses: least-effort moves
into a final box, of up to 3,000 steps; discounted savings with a log cost; an epidemic with a cap;
a lander; a house that's too cold or too hot, or meets a cold snap; final weights up to 1e14; state
limits up to 1e308; and 200 replans of a car in its lane, with noise. Batteries and carts with kinks
agreed to within 1%. Systems of 0 to 300 states converged. I also solved 1,500 random linear
problems from two guesses, with flat, linear and discounted costs, fixed inputs, and inputs that
only work at times. All but three agreed, and in those the dearer plan didn't say `converged`.

### Bugs, worst first
**1. If two inputs do the same job, a state limit that's never reached ruins the gains.** A cart has
two motors, u and w, each from −1 to 1, and its force is a = u + 0.5w. Its state is [x, v], from
[2, 0], and it should stop at 0.
- A step is x′ = x + 0.1v + 0.005a and v′ = v + 0.1a. It costs x² + 0.1a², and the final cost is
  10 × (x² + v²). The guess is 60 steps of zeros.
- I solved it with no state limits, and with v from −100 to 100. Both plans say `converged`, cost
  41.521 and end at x = 0.002. The speed stays under 1.5, so the limit should change nothing.

| | With no limit, which is right | With the limit |
|-|-|-|
| The largest gain | 9.9 | 56,133 |
| Following `input_at`, with 0.001 added to v before step 10 | Costs 41.522, and ends at 0.002 | Costs 377, and ends at −3.67 |
| `rounded`, with notches of 0.001 | Costs 41.521, and ends at 0.002 | Costs 358, and ends at −3.56 |

With no corrections at all, that drift only takes the cart to 0.007. So the gains that SPEC.md
promises for correcting drift make it 500 times worse, and there's no refusal and no breach to warn
of it. For 86 of the lengths from 30 to 129, rounding adds over 10% to the cost, and for none
without the limit. It also happens with a = u + 0.7w, and less badly with a = u + w. It goes away if
each motor has a cost of its own, even 1e-6 × (u² + w²). Unlike bug 1 above, the plan is nowhere
near a limit.

**2. The runaway along a state limit also hits stable systems.** This may be the same fault as bug 1
above, but README.md only warns of it for an unstable system. An oven's element heats its air, which
heats a dish. Its state is [e, a, d], from all 20s, and its input u is from 0 to 200.
- A step does this ten times, each from the values before it: e′ = e + 0.05 × (u − e),
  a′ = a + 0.05 × (e − a) and d′ = d + 0.05 × (a − d).
- It costs (d − 100)² + 0.1u², there's no final cost, and d must be at most 60. From 100 zeros,
  `solve` says `converged`, with no breach.

| What I did with that plan | The hottest that d gets | Without the gains |
|-|-|-|
| Followed `input_at`, and took 0.001 off a before step 85 | 68.2 | 60.0000 |
| `rounded`, with a notch of 0.01 | 62.7 | 60.0002, rounding each input by hand |

The oven forgets a drift by itself, so a correction should never do worse than that by degrees. The
rounded inputs swing through 36, 144, 0, 0 and 147 where the plan has about 60. A margin of 5 isn't
enough: solved with a limit of 55, the rounded plan reaches 61.2. Rounding takes d past 61 for 71 of
the lengths from 30 to 129. The rounded plan reports its breach, but `input_at` gives no warning.

### A known gap, for the owner to decide
README.md says that an unavoidable breach may leave only the later steps to be made cheaper. If the
breach is at the end, that can spoil inputs which have nothing to do with it.
- A car has a heater. The state is [x, y, h, T], from [0, 0, 0.5, 0]. The speed s is from 0 to 1,
  the turn r from −1 to 1, and the heat q from 0 to 2. A step adds 0.1s cos h, 0.1s sin h and 0.1r
  to x, y and h, and takes T to 0.9T + q. It costs 0.1 × (s² + r²) + (T − 5)² + q², with no final
  cost. At time 50, x must be at least 6, which is out of reach.
- From 50 steps of zeros, the plan costs 219.4, takes 2.3 s and says `out_of_revisions`. With a goal
  of 4 it converges in 0.05 s. Putting that plan's heat into the first gives exactly the same breach,
  1.027, for a cost of 62.1.
