# Notes

## Open questions
None.

## Rules that must always hold
README.md says what a *breach* is, and when one plan is *worse* than another.

1. My plan has exactly one more state than it has inputs, and a correction rule for each input.
2. If I replay any plan's own inputs from its starting state, I get exactly its states and its cost.
3. No input is outside its limits, whether I'm given it after a correction, a shift, a replan or
   rounding, or my step and cost functions are called with it.
4. A revised plan is only accepted if its simulated cost is lower, and its breach is no larger than
   the repaired guess's. So `plan.costs` falls at every entry, and it lists no more than
   `max_revisions` revisions.
5. I'm never given a NaN or an infinity as an input, a state, a cost or a gain.
6. With the shake on, I get exactly the plan that I'd get with it off, unless it finds a better one.
   I'm never refused where that call succeeds.
7. Every path's report is exact. If it's empty, every state after the first is within its limits,
   and whatever it lists is really outside.
8. `solve` never gives me a plan that's worse than my guess, nor a replan one that's worse than
   carrying on. So a guess that keeps the state limits gives a plan that keeps them and costs no
   more.
9. Every rounded input whose notch is above 0 is a multiple of that notch, but for float error.

## Other rules
- The same problem always gets the same plan.
- `bad_state_limits` can come from any call that makes a path, and names the first bad time and
  part. The limits at a path's first time aren't checked.
- `out_of_revisions` goes by the search for a cheaper plan, and not by the repair before it.
- A guess's breach is compared to the last digit. If rounding makes it lower than that of every
  cheaper plan, none of those is accepted.
- A distance or a breach that's too large for a float is reported as infinite.
- A runaway is measured by the first state's scale. Starting afresh is the first revision of a
  repair or a search, and is only kept if it's better.
- A trial that stops being finite is dropped like a costlier one.
- If a search or a repair reaches a path whose gains overflow, the plan has the gains of its last
  revision.
- To find an input's scale, `step` and `cost` may be given any input within its limits. An unlimited
  input that has no effect is tried at up to 1e24 times its size.
- A shake moves each input away from any limit that's in the way. Its saving is compared with the
  first plan's cost, taken without its sign. If its search fails, the first plan is returned.
- A notch of −0 counts as 0. One that's too fine for floats to show leaves the input as it is.
- If a multiple only misses a limit by float error, I get that limit. Limits whose only multiples
  overflow are refused as `no_setting`.
- A new outcome or refusal may be added, though a `match` that lists them all then needs a new arm.
