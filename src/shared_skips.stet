// A skip at the top of a conftest.py, which the runner loads before the tests beside and below it.
part of runner

// How such a file's top level ends, and where it skips or may.
pub data SharedSkip { ending: Ending, place: Span? }

// Returns none if the top level has no skip, whether or not it can be followed.
pub fn shared_skip_in(suite: Suite, file: Int, max_work: Int) -> SharedSkip? {
  if not suite.skips.are_near(file) { return none }
  var probe = Runner { suite, file, max_work, heap: Heap(:probing_top_level) }
  if probe.load_alone().place is none and probe.top_level.unfollowed_skip is none { return none }

  var runner = Runner { suite, file, max_work }
  found = runner.load_alone()
  if found.ending == :passed and probe.top_level.unfollowed_skip is some(problem) {
    return SharedSkip { ending: :lost(problem), place: none }
  }

  found
}

fn Runner.load_alone(edit self) -> SharedSkip {
  ending = @ending_of(start_of(@file), inner => _ = inner.load_file(inner.file))
  place = if ending == :skipped {
    steps.place_of_skip(@path.steps)
  } else {
    @top_level.possible_skip
  }

  SharedSkip { ending, place }
}

// Nothing else that the file does is seen by its tests.
fn Runner.obey_shared_skip(edit self, shared: SharedSkip) {
  match (shared.ending, shared.place) {
    (:passed, some(place)) => @may_skip(place)
    (:passed, none) => {}
    (:skipped, some(place)) => @skip(place)
    (ending, _) => fail Halt { ending }
  }
}

// Loads a file for a probe. A statement that can't be followed only puts in doubt what it names, as
// in a class's body.
fn Runner.load_what_can_be(edit self, scope: Int, file: Int) {
  for (member, callees) in @suite.scripts[file].members(file) {
    statement = member.statement
    trouble = @trouble_in(inner => inner.execute_member(scope, statement) catch Raised(raised) {
      if raised.name == skip_error { fail raised }
      fail failure_to_load(statement.span)
    })

    problem = if statement.action is :unreadable(unread, _) {
      unread
    } else {
      trouble else continue
    }

    @give_up_on(scope, member, problem)
    if callees.any(name => is_skipping_call(@suite, file, name)) {
      @top_level.unfollowed_skip = @top_level.unfollowed_skip else problem
    }
  }
}

// unittest's `skip` only makes a decorator.
fn is_skipping_call(suite: Suite, file: Int, callee: Str) -> Bool {
  is_mark = callee == "skip"
    and suite.scripts[file].imports.any(imported => imported.name == "unittest.skip")
  not is_mark and suite.skips.behind_name(callee, file, :by_calls)
}
