# Reviews

## 2027-01-09, at 59a3a99
I called the package from programs that aren't committed, and found three bugs.

These gave the right answers: 1,200 random linear problems of 3 states, 2 inputs and 40 steps, each
solved from two guesses, with no state limits, limits built around a known path, and tighter ones; a
battery and a reservoir in units from 1e-3 to 1e6; two unrelated reservoirs in one system; a heat
pump in °C and in kelvins; input limits up to 1e300; 100,000 steps; rounding a cart and a lift
against a wall; rounding twice; and notches from 5e-324 to 1e308.

### Bugs, worst first
**1. Along a state limit, the gains turn a tiny drift or a fine notch into a runaway.** A cart
balances a pole. Its state is [x, v, a, w], from all zeros, and its input u is from −10 to 10.
- A step is v′ = v + 0.05u, w′ = w + 0.05 × (9.8 sin a − u cos a), x′ = x + 0.05v′ and
  a′ = a + 0.05w′. It costs (x − 3)² + 10a² + 0.1u², and the final cost is 10 × (v² + a² + w²).
- v must be from −0.5 to 0.5. From 200 zeros, `solve` says `converged`, at a cost of 466.46, with no
  breach. The pole never tilts more than 0.094.

| What I did with that plan | What the program gave | What can be had |
|-|-|-|
| Followed `input_at`, and added 0.0001 to a before step 40 | The pole falls, v reaches 40, and x ends at 99 | v reaches 0.5005, and x ends at 3 |
| `rounded`, with a notch of 0.001 | The pole falls, v reaches 43, and it costs 404,783 | v reaches 0.5001, and it costs 466.47 |

The last column is the same plan, corrected with the gains that `solve` gives when v has no limit.
SPEC.md promises gains for correcting drift, and the ticket wants rounding errors not to add up.
README.md's remedy, a margin, doesn't help: solved with a limit of 0.45, the two runs reach speeds of
34. `input_at` gives no warning, though the rounded plan does report its breach. With a limit of ±2
on x in place of the one on v, a notch of 0.01 drops the pole and the report is empty. The cost goes
from 432 to 3,226.

**2. A linear system with a convex cost can get a plan that's 1,900 times too dear.** Take case 5 of
the rounding ticket, with 200 steps in place of 100. A step takes x to 1.2x + u, where u is from −1
to 1. It costs x² + u², the final cost is x², x starts at 1, and the guess is zeros.
- The right cost is 1.952. There's only one minimum, and the plan of 100 steps, padded with zeros,
  simulates to that.
- `solve` gives 3,754, and lets x climb to 5 and stay there. It does say `stalled`, but the problem
  has no kink, and solving again from that plan gives the same cost.
- 15 of the lengths 100, 105, … 400 fail like this, as `stalled` or `out_of_revisions`. With limits
  of ±2 on x, which the best plan never touches, every length that I tried was right.

**3. A reservoir with an outlet can take minutes where a second or so would do.** Take case 6 of
the rounding ticket, and also drain it at each step, by the amount below. The plans are right.

| Drain | Steps | Guess | Time | For comparison |
|-|-:|-:|-:|-|
| 0.04 × √abs(level) | 8,760 | 0 | 182 s | 0.5 s from a guess of 0.09, for the same cost |
| 0.02 × √max(level, 0), and four times the demand at times 48 to 71 | 26,280 | 0.06 | 241 s | 3 s if the drain is 0.02 × level |

The second takes 40 s for 8,760 steps, and 3 s for 720. In the first, `plan.costs` lists only two
revisions. README.md gives 0.2 s for a year without the drain.

### Known gaps, for the owner to decide
- If an input's limits hold no multiple of its notch, `rounded` succeeds with an input that the
  machine can't take, and nothing in the plan says so. With limits of 0.3 and 0.4 and a notch of 1,
  0.39 becomes 0.3, the further limit. Should that be refused?
- Halfway goes by floats, so 0.15 with a notch of 0.1 gives 0.1. A reader of the ticket expects 0.2.
- Without a `state_scale`, the reservoir of case 6 costs 120 in place of 91.8 if its amounts are
  multiplied by 1e-9, and 93.2 if 5,000,000 is added to its levels. Each takes seconds in place of
  6 ms, and says `stalled`.
