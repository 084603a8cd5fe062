// Looks for a path by which a test passes without checking anything.
//
// A fork is a check if the test would have failed, had it gone the other way. That one idea covers
// `if bad: fail()`, an error that's expected, and a failure that's caught and reported later.
import ./paths { Fork, Path, Pin, Plan }

pub type Outcome<Step> =
  | unchecked(Path<Step>)
  | always_skipped(Path<Step>)
  | checked
  | inconclusive  // No path passes, and none fails on purpose.

// Fails with a Problem if the answer depends on a path that's lost.
pub fn search<Step: Owned>(follow: fn(Plan) -> Path<Step>) -> Outcome<Step> {
  // The path that's shown for a suspect is one on which the test doesn't fail.
  claim if succeeds {
    if result is :unchecked(path) { path.ending is :passed | :skipped }
  }

  start = Plan { stops_at_check: true }
  var plan = copy start, can_fail = false

  // This many forks at the start of the next path are already known not to be checks.
  var cleared: Size = 0
  loop {
    path = follow(plan)
    if path.ending is :lost(problem) { fail problem }
    if path.ending is :checked | :failed { can_fail = true }

    var settled: Size = path.forks.size
    if path.ending.is_green() {
      check = first_check(path.forks, cleared, follow) else {
        can_run = paths.any_path(start, follow, other => other.ending != :skipped)
        return if path.ending == :passed or can_run {
          :unchecked(path)
        } else {
          :always_skipped(path)
        }
      }

      // Every path that passes through this check is checked too.
      settled = check + 1
      cleared = check
      can_fail = true
    }

    plan.ways = paths.next_ways(path.forks[..settled], 0) else break
    cleared = min(cleared, plan.ways.size - 1)
  }

  if can_fail { :checked } else { :inconclusive }
}

fn first_check<Step>(forks: [Fork], start: Size, follow: fn(Plan) -> Path<Step>) -> Size? {
  for at in start..forks.size {
    if is_check(forks[..at].map(earlier => earlier.way), forks[at], follow) { return at }
  }

  none
}

fn is_check<Step>(ways_to_it: List<Bool>, fork: Fork, follow: fn(Plan) -> Path<Step>) -> Bool {
  if fork.kind == :incidental or (fork.kind == :raising and not fork.way) { return false }

  // The other way is taken on each later visit too, so that polling until a timeout is a check.
  pin = Pin { start: ways_to_it.size, fork: Fork { ..fork, way: not fork.way } }

  // An assertion that held counts if the test could have failed with it. If its failure can also
  // be ignored, the search finds the path on which it is.
  if fork.kind == :assertion and fork.way {
    failing = Plan { ways: ways_to_it, pin, stops_at_check: true }
    return paths.any_path(failing, follow, path => path.ending is :checked | :failed | :doomed)
  }

  var has_failed = false
  can_avoid_failing = paths.any_path(Plan { ways: ways_to_it, pin }, follow, path => {
    // A later assertion that happens to fail has nothing to do with this fork.
    is_by_chance = path.forks[pin.start..].any(later => later.kind == :assertion and not later.way)
    if path.ending == :failed and not is_by_chance { has_failed = true }

    // Letting an earlier error go on, as `if strict: raise` does, is no check of its own.
    path.ending.is_green() or path.ending is :endless | :doomed
  })

  has_failed and not can_avoid_failing
}
