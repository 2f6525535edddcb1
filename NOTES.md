# Notes

## Rules that must always hold
1. My plan has exactly one more state than it has inputs, and a correction rule for each input.
2. If I replay the inputs from the starting state, I get exactly the plan's states and its cost.
3. No input that I'm given is outside its limits, even after a correction, a shift or a replan.
4. A revised plan is only accepted if its simulated cost is lower, so I never get back a plan that
   is worse than the one I started from.
5. I'm never given a NaN or an infinity as an input, a state, a cost or a gain.
6. My step and cost functions are never called with an input outside its limits.
7. With the shake on, I never get a costlier plan than the same call gives with it off, and I'm
   never refused where that call succeeds.
8. If the shake finds nothing better, I get exactly the plan that I'd get with it off.
9. `plan.costs` falls at every entry, and lists no more than `max_revisions` revisions.

## Other rules
- The same problem always gets the same plan.
- Each input has one fixed range, for every step. A state has no limits, and is kept in range by a
  cost.
- The numbers of states and inputs are part of a system's type. The number of steps is chosen at run
  time.
- `state_scale` is optional, and gains leave out a cost's downward curvature. README.md has to warn
  of what each can cost.
- `simulate` and `solve` move an input that's outside its limits to the nearest limit, and refuse NaN.
- A trial that stops being finite is dropped like a costlier one. A guess that does is refused.
- An input that the search presses against a limit has a gain of 0, so corrections don't move it.
- In `solve` and `replanned` alike, a search that ends `converged` or `stalled`, having accepted
  fewer than `max_revisions`, is followed by one shake and one more search. That has its own
  allowance of revisions.
- A shake moves each input by up to 1% of its scale, away from any limit that's in the way.
- The second result is kept only if it saves more than `tolerance` of the first one's cost, taken
  without its sign. It then counts as one more revision at the end of `plan.costs`, and brings its
  own gains and outcome. Otherwise, or if the second search fails, the first plan is returned as it
  was.
- With `shake: false` there's no shake in either call, and no time is spent on one.
- To find an input's scale, `step` and `cost` may be given any input within its limits. An unlimited
  input that has no effect is tried at up to 1e24 times its size.
- If a search reaches a path whose gains overflow, it ends there, with the gains of its last
  revision. Only a guess whose own gains overflow is refused as `no_gains`.
- `replanned` starts from the cheaper of the old inputs with and without their corrections.
- A shifted plan's outcome is `shifted`, and its gains are the old ones, until it's replanned.
