# Notes

## Open questions
None.

## Rules that must always hold
1. My plan has exactly one more state than it has inputs, and a correction rule for each input.
2. If I replay the inputs from the starting state, I get exactly the plan's states and its cost.
   That and rule 10 hold for a rounded plan too, by its own inputs.
3. No input that I'm given is outside its limits, even after a correction, a shift, a replan or
   rounding.
4. A revised plan is only accepted if its simulated cost is lower, and its breach is no larger than
   the repaired guess's.
5. I'm never given a NaN or an infinity as an input, a state, a cost or a gain.
6. My step and cost functions are never called with an input outside its limits.
7. With the shake on, I never get a worse plan than the same call gives with it off, and I'm
   never refused where that call succeeds.
8. If the shake finds nothing better, I get exactly the plan that I'd get with it off.
9. `plan.costs` falls at every entry, and lists no more than `max_revisions` revisions.
10. A path's report is exact. If it's empty, every state after the first is within its limits, and
    whatever it lists is really outside.
11. `solve` never gives me a plan that's worse than my guess, nor a replan one that's worse than
    carrying on. So a guess that keeps the state limits gives a plan that keeps them and costs no
    more.
12. If I never call `plan.rounded`, I get exactly the plans that I'd get without it in the package.
13. Every rounded input whose notch is above 0 is a multiple of that notch, but for float error.

A path's *breach* is the sum of the distances in its report. One plan is *worse* than another if its
breach is larger, or is the same and it costs more.

## Other rules
- The same problem always gets the same plan.
- Each input has one fixed range, for every step. It comes before any limit on a state.
- Each part of the state may have a low end, a high end or both, by the same time as the costs. The
  ends are included, with no allowance for rounding.
- Any call that makes a path is refused if, at the time of one of its states after the first, a low
  end isn't below its high end, or either is NaN. The first such time and part are named. The limits
  at a path's first time aren't checked.
- A guess with a breach is first repaired, whatever that costs, in up to `max_revisions` revisions
  of its own. `plan.costs` begins after them.
- A plan with a breach says `outside_limits` in place of `converged` or `stalled`. Like those,
  `out_of_revisions` goes by the search for a cheaper plan, and not by the repair.
- A plan aims 1e-9 of a state's scale inside a limit, so its inputs and cost may be off by about as
  much. README.md has to warn that limits with no room to spare may be missed by rounding.
- A guess's breach is compared to the last digit. If rounding makes it lower than that of every
  cheaper plan, none of those is accepted.
- A distance or a breach that's too large for a float is reported as infinite.
- A small drift or a fine notch leaves the system near its plan, and that comes before steering back
  to a limit. Where a plan presses against one, its gains steer straight back to it, as far as free
  inputs can, unless that would move some part of the state over 15 times as far as gentler gains
  do. That's decided for each part of the state, and for the whole plan. README.md has to say where
  corrections can still fail.
- Limits on the states that a plan never comes near don't make its corrections worse, even if two
  inputs do the same job.
- The numbers of states and inputs are part of a system's type. The number of steps is chosen at run
  time.
- `state_scale` is optional, and gains leave out a cost's downward curvature. README.md has to warn
  of what each can cost.
- `simulate` and `solve` move an input that's outside its limits to the nearest limit, and refuse
  NaN.
- A guess has run away if a state gets a million times its first scale from where it began. The
  first revision of a repair or a search then starts afresh from the first state, and is kept like
  any other if it's better. README.md has to give the limits that remain for unstable systems.
- A trial that stops being finite is dropped like a costlier one. A guess that does is refused.
- An input that the search presses against a limit has a gain of 0, so corrections don't move it.
- In `solve` and `replanned` alike, a search that ends `converged`, `stalled` or `outside_limits`,
  having accepted fewer than `max_revisions`, is followed by one shake and one more search. That has
  its own repair, and its own allowance of revisions.
- A shake moves each input by up to 1% of its scale, away from any limit that's in the way.
- The second result is kept if it cuts the breach by more than `tolerance` of it, and `plan.costs`
  then holds just its cost. Or it's kept if it doesn't add to the breach, and saves more than
  `tolerance` of the first one's cost, taken without its sign. It then counts as one more revision
  at the end of `plan.costs`. Either way it brings its own gains and outcome. Otherwise, or if the
  second search fails, the first plan is returned as it was.
- With `shake: false` there's no shake in either call, and no time is spent on one.
- To find an input's scale, `step` and `cost` may be given any input within its limits. An unlimited
  input that has no effect is tried at up to 1e24 times its size.
- If a search or a repair reaches a path whose gains overflow, the plan has the gains of its last
  revision. Only a guess whose own gains overflow is refused as `no_gains`.
- `replanned` starts from the better of the old inputs with and without their corrections.
- A shifted plan's outcome is `shifted`, and its gains are the old ones, until it's replanned.
- `rounded` goes through the steps in order. It takes the corrected input for the state that the
  rounded inputs have reached, and rounds each part to the nearest multiple of its notch. Halfway
  goes away from 0, and the result is never −0. An input whose notch is 0, or −0, is only corrected.
- A multiple is the float `count × notch`, and halfway goes by the float `input / notch`. A notch
  that's too fine for floats to show leaves the input as it is.
- If the nearest multiple is outside the input's limits, I get the nearest one that's within them.
  A multiple that only misses a limit by float error, as 3 × 0.1 misses 0.3, counts as within it,
  and I get that limit.
- A notch that's negative, infinite or NaN is refused before anything else, even for a plan of no
  steps, and the first such input is named. Next, so is an input whose notch is above 0 and whose
  limits hold no finite multiple of it, as `no_setting`. A rounded path is refused as a simulated
  one is.
- A rounded plan keeps the first state, the start time, the number of steps and the gains. Its
  outcome is `rounded`, even with a breach, and `plan.costs` holds just its own cost. There's no
  search, so it may be worse than the plan that it came from. README.md has to warn that limits on
  the states need a margin for it.
- Correcting, shifting and replanning a rounded plan don't round.
- A new outcome or refusal may be added, though a `match` that lists them all then needs a new arm.
