// Makes one revision that lowers the cost. Approximations only propose it, and a simulation
// decides.

import ./approximation { Approximation }
import ./backward { Proposal, propose }
import ./changes { are_gains_for }
import ./confined { propose_within }
import ./proposals {
  DampingLevel, best_proposal, damping_at, last_damping_level, negligible_saving,
}
import ./rescue { Rescue }
import ./simulation { Trajectory }
import ./systems { System }
import ./trials { Revision, bears_out, follow, level_after, max_halvings }

// Changes too small to show in a breach can go on saving this fraction of the cost for ever. So a
// proposal that promises no more is only tried at the first level of damping.
const crawl = 1e-6

// A cheaper path, and the damping that it took. It `fell_short` if it saved much less than its
// proposal promised.
pub data Cheaper<n, m> { revision: Revision<n, m>, level: DampingLevel, fell_short: Bool }

pub fn Cheaper.next_level<n, m>(self) -> DampingLevel {
  level_after(@level, last_damping_level, @fell_short)
}

// Returns a cheaper trajectory whose breach is at most `allowed_breach`, or none if there's no more
// to gain. `level` is a hint at how much damping that will take.
pub fn revise<S: System<n, m>, n, m>(
  system: S,
  path: Trajectory<n, m>,
  model: Approximation<n, m>,
  level: DampingLevel,
  tolerance: F64,
  allowed_breach: F64,
) -> Cheaper<n, m>? {
  claim if result is some(found) {
    improves_on(system, found.revision.path, path, allowed_breach)
  }

  claim if result is some(found) { are_gains_for(found.revision.gains, path) }

  if revise_from_level(system, path, model, level, tolerance, allowed_breach) is some(revised) {
    return revised
  }

  // Damping that an earlier trajectory needed mustn't hide what this one could gain.
  if level > 0 {
    revise_from_level(system, path, model, 0, tolerance, allowed_breach)
  } else {
    none
  }
}

spec fn improves_on<S: System<n, m>, n, m>(
  system: S,
  revised: Trajectory<n, m>,
  path: Trajectory<n, m>,
  allowed_breach: F64,
) -> Bool {
  revised.cost < path.cost
    and revised.breach <= allowed_breach
    and revised.replays_on(system)
    and revised.is_alternative_to(path)
}

// Adds damping until a trial is cheaper, or there's too little left to save.
fn revise_from_level<S: System<n, m>, n, m>(
  system: S,
  path: Trajectory<n, m>,
  model: Approximation<n, m>,
  first_level: DampingLevel,
  tolerance: F64,
  allowed_breach: F64,
) -> Cheaper<n, m>? {
  claim if result is some(found) {
    improves_on(system, found.revision.path, path, allowed_breach)
  }

  claim if result is some(found) { are_gains_for(found.revision.gains, path) }

  if model.corridor is not none {
    return revise_within_limits(system, path, model, first_level, tolerance, allowed_breach)
  }

  negligible = negligible_saving(path.cost, model.cost_scale, tolerance)
  for level in first_level..=last_damping_level {
    proposal = propose(path, model, damping_at(level)) else continue
    if proposal.saving <= negligible { break }
    if try_proposal(system, path, proposal, level, allowed_breach) is some(found) { return found }
  }

  none
}

// The same, for a system that has limits on its states. Its proposals are slow to make, and the
// path may have a breach.
fn revise_within_limits<S: System<n, m>, n, m>(
  system: S,
  path: Trajectory<n, m>,
  model: Approximation<n, m>,
  first_level: DampingLevel,
  tolerance: F64,
  allowed_breach: F64,
) -> Cheaper<n, m>? {
  claim if result is some(found) {
    improves_on(system, found.revision.path, path, allowed_breach)
  }

  claim if result is some(found) { are_gains_for(found.revision.gains, path) }

  negligible = negligible_saving(path.cost, model.cost_scale, tolerance)
  var idle_damping = 0.0
  for level in first_level..=last_damping_level {
    if is_idle(level, idle_damping) { continue }
    best = best_proposal(path, model, damping_at(level)) else continue
    proposal = best.proposal()
    may_crawl = level == first_level

    // A trade that fails at every size is up against the system's curves, and damping won't help.
    if proposal.saving <= negligible {
      trade = try worthwhile_trade(path, model, level, negligible, may_crawl)
      return try_around_breach(system, path, model, trade, level, allowed_breach)
    }

    if is_crawl(path, proposal.saving) and not may_crawl { break }
    found = try_around_breach(system, path, model, proposal, level, allowed_breach)
    if found is not none { return found }
    if best is :confined(failed) { idle_damping = failed.idle_damping }
  }

  none
}

// Says that even the next level would give much the same proposal as the one that has just failed.
fn is_idle(level: DampingLevel, idle_damping: F64) -> Bool {
  damping_at(min(level + 1, last_damping_level)) < idle_damping
}

fn is_crawl<n, m>(path: Trajectory<n, m>, saving: F64) -> Bool {
  path.breach > 0.0 and saving <= crawl * path.cost.abs()
}

// The same breach may be cheaper if it's spread over other places. Rounding can make it a little
// larger then, so this is only tried once there's nothing else to save.
fn worthwhile_trade<n, m>(
  path: Trajectory<n, m>,
  model: Approximation<n, m>,
  level: DampingLevel,
  negligible: F64,
  may_crawl: Bool,
) -> Proposal<n, m>? {
  if path.breach == 0.0 { return none }
  trade = (try propose_within(path, model, try model.corridor, damping_at(level), :traded)).proposal
  if trade.saving <= negligible { return none }
  if is_crawl(path, trade.saving) and not may_crawl { return none }
  trade
}

// A breach can be at the bottom of a curve, as a car's is that heads straight for its lane. It has
// no slope there, and yet any change adds to it. So if a proposal fails or falls short on a path
// that has a breach, this also tries leaving the breach alone, unless the damping is already so
// heavy that there's no level above it.
fn try_around_breach<S: System<n, m>, n, m>(
  system: S,
  path: Trajectory<n, m>,
  model: Approximation<n, m>,
  proposal: Proposal<n, m>,
  level: DampingLevel,
  allowed_breach: F64,
) -> Cheaper<n, m>? {
  proved require are_gains_for(proposal.change.gains, path)

  claim if result is some(found) {
    improves_on(system, found.revision.path, path, allowed_breach)
  }

  claim if result is some(found) { are_gains_for(found.revision.gains, path) }

  found = try_proposal(system, path, proposal, level, allowed_breach)
  fell_short = found?.fell_short else true
  if path.breach > 0.0 and fell_short and level < last_damping_level {
    revise_after_breach(system, path, model, level, allowed_breach, found)
  } else {
    found
  }
}

// Revises only the steps after the breach. Returns that or the revision that fell `short`,
// whichever is cheaper, unless it's a crawl.
fn revise_after_breach<S: System<n, m>, n, m>(
  system: S,
  path: Trajectory<n, m>,
  model: Approximation<n, m>,
  level: DampingLevel,
  allowed_breach: F64,
  take short: Cheaper<n, m>?,
) -> Cheaper<n, m>? {
  proved require if short is some(found) {
    improves_on(system, found.revision.path, path, allowed_breach)
      and are_gains_for(found.revision.gains, path)
  }

  claim if result is some(found) {
    improves_on(system, found.revision.path, path, allowed_breach)
  }

  claim if result is some(found) { are_gains_for(found.revision.gains, path) }

  var best = short, best_cost = best?.revision.path.cost else path.cost
  if model.corridor is some(corridor)
      and propose_within(path, model, corridor, damping_at(level), :untouched) is some(later)
      and later.proposal.saving > path.cost - best_cost
      and try_proposal(system, path, later.proposal, level, allowed_breach) is some(other)
      and other.revision.path.cost < best_cost {
    best_cost = other.revision.path.cost
    best = other
  }

  if is_crawl(path, path.cost - best_cost) { none } else { best }
}

fn try_proposal<S: System<n, m>, n, m>(
  system: S,
  path: Trajectory<n, m>,
  take proposal: Proposal<n, m>,
  level: DampingLevel,
  allowed_breach: F64,
) -> Cheaper<n, m>? {
  claim if result is some(found) {
    improves_on(system, found.revision.path, path, allowed_breach)
  }

  claim if result is some(found) { identical(found.revision.gains, (old proposal).change.gains) }

  cheaper = try try_shrinking(system, path, proposal, allowed_breach)
  Cheaper {
    fell_short: not bears_out(path.cost - cheaper.cost, proposal.saving),
    revision: Revision { path: cheaper, gains: proposal.change.gains },
    level,
  }
}

// Simulates the proposal at shrinking sizes, and returns the cheapest trial that beats the path.
fn try_shrinking<S: System<n, m>, n, m>(
  system: S,
  path: Trajectory<n, m>,
  proposal: Proposal<n, m>,
  allowed_breach: F64,
) -> Trajectory<n, m>? {
  claim if result is some(revised) { improves_on(system, revised, path, allowed_breach) }

  var best: Trajectory<n, m>? = none, rescue = Rescue { allowed_breach }
  for halvings in 0..=max_halvings {
    size = 0.5.powi(halvings)
    cost_to_beat = best?.cost else path.cost

    // A trial that stops being finite went too far, just as one that costs more did.
    var trial = follow(system, path, proposal.change, size) catch _ { continue }

    // With no limits on the states, every breach is 0.
    if not (trial.breach <= allowed_breach) {
      if trial.cost >= cost_to_beat { continue }
      trial = rescue.attempt(system, path, proposal.change, size, trial) else continue
    }

    saving = path.cost - trial.cost
    if trial.cost < cost_to_beat { best = trial }
    if bears_out(saving, proposal.saving, size) { break }
  }

  best
}
