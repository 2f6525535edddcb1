// Looks for a trajectory with less of a breach, whatever it costs. As in the search for a cheaper
// one, approximations only propose it, and a simulation decides.

import ./approximation { Approximation, approximate, has_scales }
import ./changes { are_gains_for }
import ./confined { propose_within }
import ./errors { Error }
import ./input_scales { input_scales_of }
import ./matrices { Matrix }
import ./mending { Mend, Request, propose_repair }
import ./runaway { revise_afresh }
import ./simulation { Trajectory, steer }
import ./systems { System }
import ./trials { Revision, bears_out, follow, level_after, max_halvings }

// At level 0, a repair makes almost any change that cuts the breach. Each later level is a hundred
// times as reluctant, and the last hardly moves.
const last_reluctance_level = 9
pub type ReluctanceLevel = Int where 0 <= it <= last_reluctance_level

pub fn eagerness_at(level: ReluctanceLevel) -> F64 { 100.0.powi(4 - level) }

// A cut of less than this fraction of the breach may only be rounding.
const negligible_cut = 1e-10

// A repair that leaves a breach trims each input to a multiple of a power of two, which is near
// this fraction of the input's scale.
const last_digit = 1e-13

// `gains` are those of the last revision, if there was one.
pub data Repair<n, m> { path: Trajectory<n, m>, gains: List<Matrix<m, n>>? }

// A path with less of a breach, and the reluctance that the next revision should start with.
data Nearer<n, m> { revision: Revision<n, m>, next_level: ReluctanceLevel }

// Says that the path answers the same question, with less of a breach.
pub spec fn is_nearer<S: System<n, m>, n, m>(
  system: S,
  path: Trajectory<n, m>,
  before: Trajectory<n, m>,
) -> Bool {
  path.breach < before.breach and path.replays_on(system) and path.is_alternative_to(before)
}

// Revises the guess until it has no breach, or no more of that can be cut.
pub fn repair<S: System<n, m>, n, m>(
  system: S,
  take guess: Trajectory<n, m>,
  max_revisions: Size,
) -> Repair<n, m> fails Error {
  claim if succeeds {
    if result.gains is some(gains) {
      is_nearer(system, result.path, old guess) and are_gains_for(gains, result.path)
    } else {
      identical(result.path, old guess)
    }
  }

  claim if succeeds and max_revisions == 0 { identical(result.path, old guess) }
  claim if fails {
    fails :bad_scale(_) and any path: Trajectory<n, m> {
      (identical(path, old guess) or is_nearer(system, path, old guess))
        and not has_scales(system, path)
    }
  }

  first_breach = guess.breach
  var path = guess, gains: List<Matrix<m, n>>? = none, revisions = 0

  // A path that has run away is started afresh, and that counts as the first revision.
  if max_revisions > 0
      and path.breach > 0.0
      and revise_afresh(system, path) is some(afresh)
      and afresh.path.breach < path.breach {
    (path, gains, revisions) = (afresh.path, afresh.gains, 1)
  }

  var level: ReluctanceLevel = 0
  for _ in revisions..max_revisions {
    if path.breach == 0.0 { break }
    model = approximate(system, path)

    // Reluctance that an earlier trajectory needed mustn't hide what this one could gain.
    var found = mend_at_levels(system, path, model, level, last_reluctance_level)
    if found is none and level > 0 { found = mend_at_levels(system, path, model, 0, level - 1) }
    nearer = found
      else return settled(system, path, model, first_breach) else Repair { path, gains }
    (path, gains, level) = (nearer.revision.path, nearer.revision.gains, nearer.next_level)
  }

  Repair { path, gains }
}

// The last revision of a repair that leaves a breach. Many plans may have that breach, apart from
// rounding, and the search after this may not add even that much. So this picks a cheap one.
fn settled<S: System<n, m>, n, m>(
  system: S,
  path: Trajectory<n, m>,
  model: Approximation<n, m>,
  first_breach: F64,
) -> Repair<n, m>? {
  claim if result is some(found) {
    found.path.breach < first_breach
      and (found.path.replays_on(system) or identical(found.path, path))
      and found.path.is_alternative_to(path)
      and found.gains is some(gains)
      and are_gains_for(gains, found.path)
  }

  trade = (try propose_within(path, model, try model.corridor, 0.0, :traded)).proposal.change
  var best = follow(system, path, trade, 1.0) catch _ { path }
  if best.cost >= path.cost or not is_about_as_near(best, path) { best = path }

  trimmed = with_digits_trimmed(system, best) catch _ { best }
  if is_about_as_near(trimmed, best) { best = trimmed }

  is_repaired =
    best.breach < first_breach and first_breach - best.breach > negligible_cut * first_breach
  if is_repaired { Repair { path: best, gains: trade.gains } } else { none }
}

fn is_about_as_near<n, m>(path: Trajectory<n, m>, other: Trajectory<n, m>) -> Bool {
  path.breach <= (1.0 + negligible_cut) * other.breach
}

// Simulates the path with the last few digits of its free inputs dropped. If a system's own numbers
// are round, its sums are then exact. So a state can rest right on its limit, and the breach isn't
// a lucky one that no cheaper plan could match.
fn with_digits_trimmed<S: System<n, m>, n, m>(system: S, path: Trajectory<n, m>) -> Trajectory<n, m>
    fails Error {
  claim if succeeds { result.replays_on(system) and result.is_alternative_to(path) }

  var inputs = copy path.inputs
  for i, scale in input_scales_of(system, path).typical {
    grain = 2.0.pow((last_digit * scale).log2().floor())
    for edit input in inputs {
      if path.limits.low[i] < input[i] < path.limits.high[i] {
        input[i] = (input[i] / grain).round() * grain
      }
    }
  }

  steer(system, path.limits, path.states[0], path.start_time, inputs.size, (k, _) => inputs[k])
}

fn mend_at_levels<S: System<n, m>, n, m>(
  system: S,
  path: Trajectory<n, m>,
  model: Approximation<n, m>,
  first_level: ReluctanceLevel,
  final_level: ReluctanceLevel,
) -> Nearer<n, m>? {
  claim if result is some(found) { is_nearer(system, found.revision.path, path) }
  claim if result is some(found) { are_gains_for(found.revision.gains, path) }

  corridor = try model.corridor
  for level in first_level..=final_level {
    request = Request { excess: path.breach, eagerness: eagerness_at(level), may_clear: level == 0 }
    mend = propose_repair(path, model, corridor, request) else continue
    if mend.cut <= negligible_cut * path.breach { break }
    nearer = try_mending(system, path, mend) else continue
    fell_short = not bears_out(path.breach - nearer.breach, mend.cut)
    return Nearer {
      revision: Revision { path: nearer, gains: mend.change.gains },
      next_level: level_after(level, last_reluctance_level, fell_short),
    }
  }

  none
}

// Simulates the mend at shrinking sizes, and returns the trial that cuts the breach most.
fn try_mending<S: System<n, m>, n, m>(
  system: S,
  path: Trajectory<n, m>,
  mend: Mend<n, m>,
) -> Trajectory<n, m>? {
  claim if result is some(nearer) { is_nearer(system, nearer, path) }

  var best: Trajectory<n, m>? = none
  for halvings in 0..=max_halvings {
    size = 0.5.powi(halvings)
    trial = follow(system, path, mend.change, size) catch _ { continue }
    cut = path.breach - trial.breach
    if cut <= negligible_cut * path.breach { continue }
    if trial.breach < (best?.breach else path.breach) { best = trial }
    if bears_out(cut, mend.cut, size) { break }
  }

  best
}
