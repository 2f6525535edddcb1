// Brings a cheap trial back within the breach that's allowed, so that it needn't be dropped. Only a
// system with limits on its states needs this.

import ./approximation { Approximation, approximate }
import ./changes { Change }
import ./mending { Mend, Request, propose_repair }
import ./repair { eagerness_at }
import ./report { Excursion }
import ./simulation { Trajectory }
import ./systems { System }
import ./trials { follow }

// A trial whose breach is too large by no more than this fraction may just have been unlucky in its
// rounding. It gets more tries, each at a slightly smaller size than the last.
const bad_luck = 1e-14
const max_tries = 30
const slightly_smaller = 0.9999

// Once a trial can't be brought back within its limits, a smaller one is only worth that work if,
// for its size, it's out by less than this fraction as much. A smooth curve gives a half.
const nearer_enough = 0.6

// Each step back toward the limits about doubles the digits that are right, so a few are enough.
const max_restorations = 5

// It serves the trials of one proposal, from the largest to the smallest.
pub data Rescue {
  allowed_breach: F64,

  // A trial that's out by more than this, for its size, is no better than one that has failed.
  hopeless_excess: F64 = F64.infinity(),
}

// Returns a path beside the trial whose breach is allowed. The trial came from following the
// change along `path`, at this size.
pub fn Rescue.attempt<S: System<n, m>, n, m>(
  edit self,
  system: S,
  path: Trajectory<n, m>,
  change: Change<n, m>,
  size: F64,
  take trial: Trajectory<n, m>,
) -> Trajectory<n, m>? {
  proved require trial.replays_on(system) and trial.is_alternative_to(path)

  claim if result is some(rescued) {
    rescued.breach <= @allowed_breach
      and rescued.replays_on(system)
      and rescued.is_alternative_to(path)
  }

  if trial.breach <= (1.0 + bad_luck) * @allowed_breach
      and luckier_trial(system, path, change, size, @allowed_breach) is some(lucky) {
    return lucky
  }

  excess = (trial.breach - @allowed_breach) / size
  if excess > @hopeless_excess { return none }
  found = restored(system, trial, path.outside, @allowed_breach)
  if found is none { @hopeless_excess = nearer_enough * excess }
  found
}

// A breach that's only moved from place to place still rounds up or down. If the guess's own total
// rounded down, it can take several tries, each a little smaller, to match it.
fn luckier_trial<S: System<n, m>, n, m>(
  system: S,
  path: Trajectory<n, m>,
  change: Change<n, m>,
  size: F64,
  allowed_breach: F64,
) -> Trajectory<n, m>? {
  claim if result is some(trial) {
    trial.breach <= allowed_breach and trial.replays_on(system) and trial.is_alternative_to(path)
  }

  for tries in 1..=max_tries {
    smaller = size * slightly_smaller.powi(tries)
    trial = follow(system, path, change, smaller) catch _ { continue }
    if trial.breach <= allowed_breach { return trial }
  }

  none
}

// Returns the trial if its breach is allowed, or else one beside it whose breach is. A system that
// curves takes a trial a little outside any limit that it was meant to run along. `earlier` is
// the report of the path that the trial came from.
fn restored<S: System<n, m>, n, m>(
  system: S,
  take trial: Trajectory<n, m>,
  earlier: [Excursion],
  allowed_breach: F64,
) -> Trajectory<n, m>? {
  claim if result is some(path) and (old trial).replays_on(system) {
    path.breach <= allowed_breach and path.replays_on(system) and path.is_alternative_to(old trial)
  }

  var path = trial
  for _ in 0..max_restorations {
    if path.breach <= allowed_breach { break }
    excess = path.breach - allowed_breach
    model = approximate(system, path) catch _ { return none }
    mend = try propose_restoring(path, model, earlier, allowed_breach)
    path = follow(system, path, mend.change, 1.0) catch _ { return none }

    // It's too far out to be worth the work, and a smaller trial will do better.
    if path.breach - allowed_breach > excess / 2.0 { return none }
  }

  if path.breach <= allowed_breach { path } else { none }
}

// A repair has already cut the earlier breach as far as it could. If that ended at a kink, the
// approximation still promises more there, and chasing that would spoil the trial. So this leaves
// those places alone, if mending the others will do.
fn propose_restoring<n, m>(
  path: Trajectory<n, m>,
  model: Approximation<n, m>,
  earlier: [Excursion],
  allowed_breach: F64,
) -> Mend<n, m>? {
  corridor = try model.corridor
  excess = path.breach - allowed_breach
  request = Request { excess, eagerness: eagerness_at(1), may_clear: excess == path.breach }
  spared = Set.of(earlier.map(place => (place.time, place.part)))
  left =
    path.outside.filter(place => spared.has((place.time, place.part))).sum(place => place.distance)
  if 0.0 < left <= allowed_breach
      and propose_repair(path, model, corridor, Request { ..request, spared }) is some(sparing)
      and sparing.cut >= excess / 2.0 {
    return sparing
  }

  propose_repair(path, model, corridor, request)
}
