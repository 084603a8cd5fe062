// Looks for a path by which a test passes without checking anything.
//
// A fork is a check if the test would have failed, had it gone the other way. That one idea covers
// `if bad: fail()`, an error that's expected, and a failure that's caught and reported later.
//
// A repeat is a check if one of its causes could have turned it, and failed the test by that.
import ./paths { Fork, Path, Pin, Plan, Repeat }

pub type Outcome<Step> =
  | unchecked(Path<Step>)
  | always_skipped(Path<Step>)
  | checked
  | inconclusive  // No path passes, and none fails on purpose.

// Fails with a Problem if the answer depends on a path that's lost.
pub fn search<Step: Owned>(follow: fn(Plan) -> Path<Step>) -> Outcome<Step> {
  // The path that's shown for a suspect is one on which the test doesn't fail.
  claim if succeeds {
    if result is :unchecked(path) { path.ending is :passed | :skipped }
  }

  var reopened = Set<Fork>()
  loop {
    var repeated = Set<Fork>(), bypassed = Map<(Fork, Fork), Plan>()
    outcome = search_once(plan => {
      path = if reopened.is_empty() { follow(plan) } else { follow(Plan { ..plan, reopened }) }
      for repeat in path.repeats { repeated.add(repeat.fork) }
      note_bypassed(path, edit bypassed)
      path
    })

    if outcome is not :checked { return outcome }

    // An assertion may pass on one path and be doomed on another, where a way around it has passed
    // for a check. The search stops at a path's first check, so it may not have seen it pass.
    known = reopened.size
    for (doomed, _), plan in bypassed {
      if reopened.has(doomed) { continue }
      if repeated.has(doomed) or can_reach_aim(plan, follow) { reopened.add(doomed) }
    }

    // Look again, since the next doomed assertion may lie behind one of those.
    if reopened.size == known { return outcome }
  }
}

// For each doomed assertion and each fork on the way to its doom, keeps a plan that turns that fork
// and aims for the assertion to pass.
fn note_bypassed<Step>(path: Path<Step>, edit plans: Map<(Fork, Fork), Plan>) {
  for doomed in path.bypassed {
    last_cause = doomed.causes.max() else panic("a doomed assertion has a cause")
    for at in 0..=last_cause {
      _ = plans.get_or_insert_by(
        (copy doomed.fork, copy path.forks[at]),
        () => plan_to_undo(path.forks, at, doomed),
      )
    }
  }
}

fn search_once<Step: Owned>(follow: fn(Plan) -> Path<Step>) -> Outcome<Step> {
  claim if succeeds {
    if result is :unchecked(path) { path.ending is :passed | :skipped }
  }

  start = Plan { stops_at_check: true }
  var plan = copy start, can_fail = false

  // This many forks at the start of the next path are already known not to be checks.
  var cleared: Size = 0
  loop {
    path = follow(plan)
    if path.ending is :checked | :failed { can_fail = true }

    var settled: Size = path.forks.size
    if path.ending.is_green() {
      check = first_check(path, cleared, follow) else {
        // The rounds that were followed stand for those of a path that's cut short.
        can_run = paths.any_path(start, follow, other => other.ending is not (:skipped | :cut))
        return if path.ending == :passed or can_run {
          :unchecked(path)
        } else {
          :always_skipped(path)
        }
      }

      // Every path that passes through this check is checked too.
      settled = check + 1
      cleared = check
      can_fail = true
    } else if first_repeated_assertion(path, plan.ways.size, follow) is some(forks_before) {
      // What comes after an assertion that's a check doesn't matter, even if it can't be followed.
      settled = forks_before
      can_fail = true
    } else if path.ending is :lost(problem) {
      fail problem
    }

    plan.ways = paths.next_ways(path.forks[..settled], 0) else break
    cleared = min(cleared, plan.ways.size - 1)
  }

  if can_fail { :checked } else { :inconclusive }
}

// Returns an unchecked path on which no assertion is a repeat, if it can find one.
pub fn path_without_repeats<Step: Owned>(follow: fn(Plan) -> Path<Step>) -> Path<Step>? {
  claim if result is some(path) { path.ending is :passed | :skipped }

  outcome = search(plan => {
    var path = follow(plan)
    for repeat in replace(edit path.repeats, Set()) {
      if repeat.fork.kind == :assertion {
        path.forks.truncate(repeat.forks_before)
        path.ending = :cut
        break
      }

      path.repeats.add(repeat)
    }

    path
  }) catch _ {
    return none
  }

  :unchecked(path) = take outcome else return none
  path
}

// Returns the first fork that's a check, or that has a repeat right after it that is.
fn first_check<Step>(path: Path<Step>, start: Size, follow: fn(Plan) -> Path<Step>) -> Size? {
  for at in start..path.forks.size {
    if is_check(path, at, follow) { return at }
    for repeat in path.repeats {
      if repeat.forks_before == at + 1 and is_repeated_check(path.forks, repeat, follow) {
        return at
      }
    }
  }

  none
}

// Returns the number of forks before it. The first `known` forks were on an earlier path.
fn first_repeated_assertion<Step>(
  path: Path<Step>,
  known: Size,
  follow: fn(Plan) -> Path<Step>,
) -> Size? {
  for repeat in path.repeats {
    if repeat.fork.kind != :assertion or repeat.forks_before < known { continue }

    // This only saves work. If the verdict depends on a lost path, the search will come to it.
    is_a_check = is_repeated_check(path.forks, repeat, follow) catch _ { return none }
    if is_a_check { return repeat.forks_before }
  }

  none
}

// The other way is taken on each later visit too, so that polling until a timeout is a check.
fn pin_other_way(forks: [Fork], at: Int) -> Pin { Pin { start: at, fork: forks[at].turned() } }

fn plan_for(forks: [Fork], take pin: Pin, stops_at_check: Bool = false) -> Plan {
  Plan { ways: forks[..pin.start].map(earlier => earlier.way), pin, stops_at_check }
}

fn is_check<Step>(original: Path<Step>, at: Int, follow: fn(Plan) -> Path<Step>) -> Bool {
  forks = original.forks
  fork = forks[at]
  if fork.kind == :incidental or (fork.kind == :raising and not fork.way) { return false }
  pin = Pin { ..pin_other_way(forks, at), asserted: original.asserted }

  // An assertion that held counts if the test could have failed with it. If its failure can also
  // be ignored, the search finds the path on which it is.
  if fork.kind == :assertion and fork.way {
    failing = plan_for(forks, pin, stops_at_check: true)
    return paths.any_path(failing, follow, path => path.ending is :checked | :failed | :doomed)
  }

  always_fails(plan_for(forks, pin), follow)
}

fn is_repeated_check<Step>(forks: [Fork], repeat: Repeat, follow: fn(Plan) -> Path<Step>) -> Bool {
  for cause in repeat.causes {
    // The forks in between stay as they were, or one of them might be what turns the repeat.
    var pin = Pin { ..pin_other_way(forks, cause), aim: repeat.fork.turned() }
    for at in cause..repeat.forks_before {
      if not repeat.causes.has(at) { pin.kept.push(forks[at]) }
    }

    is_a_check = if repeat.fork.kind == :assertion {
      can_fail_at_aim(plan_for(forks, pin, stops_at_check: true), follow)
    } else {
      always_fails(plan_for(forks, pin), follow)
    }

    if is_a_check { return true }
  }

  false
}

// A path that misses an assertion runs on to the test's end, and each later branch doubles the
// number of those. After this many, the whole way is taken to miss it.
const max_misses = 16

fn can_fail_at_aim<Step>(plan: Plan, follow: fn(Plan) -> Path<Step>) -> Bool {
  var can_fail = false, misses = 0
  _ = paths.any_path(plan, follow, path => {
    can_fail = path.has_turned and path.ending is :checked | :failed | :doomed
    if path.ending != :unmoved { misses += 1 }
    can_fail or misses == max_misses
  })

  can_fail
}

fn plan_to_undo(forks: [Fork], at: Int, doomed: Repeat) -> Plan {
  plan_for(forks, Pin { ..pin_other_way(forks, at), aim: doomed.fork }, stops_at_check: true)
}

// A way that can't be followed as far as the aim is taken to miss it.
fn can_reach_aim<Step>(start: Plan, follow: fn(Plan) -> Path<Step>) -> Bool {
  var plan = start
  for _ in 0..max_misses {
    path = follow(plan)
    if path.has_turned { return true }
    plan.ways = paths.next_ways(path.forks, start.ways.size) else break
  }

  false
}

fn always_fails<Step>(plan: Plan, follow: fn(Plan) -> Path<Step>) -> Bool {
  has_aim = plan.pin?.aim is not none
  var has_failed = false
  can_avoid_failing = paths.any_path(plan, follow, path => {
    // A later assertion that happens to fail has nothing to do with this fork.
    is_by_chance =
      path.forks[plan.ways.size..].any(later => later.kind == :assertion and not later.way)
    if path.ending == :failed and not is_by_chance and (path.has_turned or not has_aim) {
      has_failed = true
    }

    // Letting an earlier error go on, as `if strict: raise` does, is no check of its own.
    path.ending.is_green() or path.ending is :endless | :doomed
  })

  has_failed and not can_avoid_failing
}
