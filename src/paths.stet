// A path is one way through a test. Wherever the way depends on something unknown, the path comes
// to a fork. Following a plan from the start of the test gives one path, so a search needs no
// state but its next plan.
import ./lexer { Problem, Span }

// A place in the code, and the helper calls that led to it. Two calls of a helper have different
// sites, just as two copies of its body would.
pub type Site = List<Span>

pub type ForkKind =
  | outside     // It depends on code outside the suite.
  | assertion   // An assertion holds or fails, where something might catch the failure.
  | raising     // Outside code raises an error or not, and only the error can be a check.
  | incidental  // It's unknown to the checker, but tells nothing about the code under test.

pub data Fork { site: Site, kind: ForkKind, way: Bool }

pub fn Fork.turned(self) -> Fork { Fork { ..self, way: not @way } }

pub fn Fork.is_at(self, kind: ForkKind, site: Site) -> Bool { @kind == kind and @site == site }

// A condition or an assertion that would have been this fork, if earlier forks hadn't decided it.
// `causes` are their positions in the path.
pub data Repeat { fork: Fork, causes: List<Int>, forks_before: Int }

pub type Ending =
  | passed
  | skipped
  | failed   // By an assertion or a `raise` in the suite.
  | crashed  // By any other error.
  | checked  // It reached a real assertion whose failure nothing can catch, and stopped there.
  | cut      // It went around a loop more often than is followed.
  | endless  // A pin kept it in a loop.
  | doomed   // It ended by an error that was raised before the pin had any say.
  | unmoved  // It came to a pin's aim, which could only go the wrong way.
  | lost(Problem)

pub fn Ending.is_green(self) -> Bool { self is :passed | :skipped }

pub data Path<Step> {
  forks: List<Fork>,
  steps: List<Step>,
  ending: Ending,
  repeats: Set<Repeat> = Set(),
  asserted: Set<Span> = Set(),  // The assertions that it came to, and that couldn't fail.

  // Doomed assertions that the pinned fork's own way leads around, each with the way that it
  // passes.
  bypassed: Set<Repeat> = Set(),
  has_turned: Bool = false,  // It came to a pin's aim, and went the way that was wanted.
}

// Past the end of `ways`, each fork goes the way `false`.
pub data Plan {
  ways: List<Bool> = [],
  pin: Pin? = none,
  stops_at_check: Bool = false,
  reopened: Set<Fork> = Set(),  // Doomed assertions that pass on some other path.
}

// After the first `start` forks, each fork of this site and kind goes this way, and is left out of
// the path.
pub data Pin {
  start: Int,
  fork: Fork,

  // A later question, which goes this way if it can. No check stops the path until it has.
  aim: Fork? = none,
  kept: List<Fork> = [],  // Forks on the way to the aim, each of which is pinned for one visit.
  asserted: Set<Span> = Set(),  // As on the path that this one turns off from.
}

pub fn Pin.target(self) -> read Fork {
  if @aim is some(aim) { aim } else { @fork }
}

// Returns the ways to the next path, depth first, without changing the first `kept` of them.
pub fn next_ways(forks: [Fork], kept: Size) -> List<Bool>? {
  // The search ends only once every fork has gone both ways.
  claim (result is none) == every at in kept..forks.size { forks[at].way }

  // It turns at the last fork that has a way left, so it passes over no path and repeats none.
  claim if result is some(ways) {
    kept < ways.size <= forks.size
      and ways[ways.size - 1]
      and not forks[ways.size - 1].way
      and (every at in 0..ways.size - 1 { ways[at] == forks[at].way })
      and (every at in ways.size..forks.size { forks[at].way })
  }

  last_open = try forks.find_last_where(fork => not fork.way)
  if last_open < kept { return none }
  forks[..last_open].map(fork => fork.way) + [true]
}

// Returns whether `is_wanted` holds for any path that begins as `start` says. Fails with a Problem
// if a path is lost first.
pub fn any_path<Step>(
  start: Plan,
  follow: fn(Plan) -> Path<Step>,
  is_wanted: fn(Path<Step>) -> Bool,
) -> Bool {
  var plan = start
  loop {
    path = follow(plan)
    if path.ending is :lost(problem) { fail problem }
    if is_wanted(path) { return true }
    plan.ways = next_ways(path.forks, start.ways.size) else return false
  }
}
