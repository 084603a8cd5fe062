// Collects the tests in classes. A method may be run by several, and is judged in each of them.
part of verdicts

fn Discovery.collect_classes(
  edit self,
  suite: Suite,
  loaded: Runner,
  setups: Setups,
  max_work: Int,
) {
  for (name, at) in loaded.candidate_classes() {
    class = loaded.classes[at]
    is_collected = class.has_test_base() or loaded.is_marked_for_tests(at, name)
    may_be_collected = class.has_unknown_base()
      or class.problem is not none
      or (loaded.place_of_open_switch(at) is not none and not loaded.has_member(at, "__init__"))
    if not (is_collected or may_be_collected) { continue }
    lineage = class.lineage().map(ancestor => loaded.classes[ancestor].id)
    if is_collected or not loaded.tests_of(at).is_empty() { @test_classes.extend(lineage) }
    if class.has_unknown_base() or lineage.any(id => suite.class(id).reads_any_attribute) {
      @with_unseen_calls.extend(lineage)
    }

    for (method, problem) in loaded.unfollowed_tests_of(at) {
      @record(suite, method, :not_understood(problem), class.id)
    }

    @doubt_bases(suite, loaded, at)
    runner = loaded.for_class(at)
    extended = setups.for_class(suite, runner)
    obstacle = obstacle_in(suite, loaded, at, is_collected)
    trial = Trial { class, runner, setups: extended else setups, obstacle, max_work }
    running = @judge_methods(suite, trial, loaded.tests_of(at))

    // A method that its override calls counts as inherited.
    _ = @judge_methods(suite, trial, runner.tests_called_by(running))
  }
}

// How the tests of one class are judged.
type Trial {
  class: read Class,
  runner: read Runner,
  setups: read Setups,
  obstacle: Verdict?,
  max_work: Int,
}

// Returns those of the tests that the class may run.
fn Discovery.judge_methods(
  edit self,
  suite: Suite,
  trial: Trial,
  tests: [Closure],
) -> List<Closure> {
  var running = List<Closure>()
  for test in tests {
    is_off = trial.class.problem is none and trial.runner.where_turned_off(test) is not none
    verdict = match trial.obstacle {
      some(common) if not is_off => copy common
      else => judge_after(trial.setups, suite, trial.runner, test, trial.max_work)
    }

    if verdict is not :never_run(_) { running.push(test) }
    id = trial.class.id
    @record(suite, test.function, as_run_by(suite, id, test.function, verdict), id)
  }

  running
}

// Returns the verdict that all of a class's tests get, if it keeps them from being followed.
fn obstacle_in(suite: Suite, loaded: Runner, at: Int, is_collected: Bool) -> Verdict? {
  class = loaded.classes[at]
  if class.problem is some(problem) { return :not_understood(problem) }
  if class.has_test_base() { return none }
  has_init = loaded.has_member(at, "__init__")
  if is_collected and not has_init { return none }
  written = suite.class(class.id)
  if not class.has_unknown_base() {
    if has_init { return :never_run(:has_init) }
    span = loaded.place_of_open_switch(at) else panic("nothing else may collect the class")
    message = "`{written.name}` is only collected if this is True, so its tests may or may not run"
    return :not_understood(Problem { span, message })
  }

  :not_understood(Problem {
    span: written.span,
    message: "`{written.name}` has an outside base that isn't in test_bases, so its tests may or may not run",
  })
}

// A suspect's path begins with the heir, if that's the class in which it passes.
fn as_run_by(suite: Suite, class: ClassId, test: FunctionId, take verdict: Verdict) -> Verdict {
  if suite.class_of(test) != class and edit verdict is :suspect(_, path) {
    span = suite.class(class).span
    path.insert(0, Step { span, origin: span, event: :inherited })
  }

  verdict
}

// Notes why a method wouldn't be run, in case no class turns out to run it.
fn Discovery.note_unclaimed(edit self, suite: Suite, file: Int, loaded: Runner) {
  for at, span in loaded.fates.overwritten_classes.value {
    if loaded.classes[at].id.file == file { @overwritten_classes[loaded.classes[at].id] = span }
  }

  for method in loaded.fates.used.value {
    if suite.class_of(method) is none { continue }
    message =
      "it's used as a value here or in a file that imports it, by something that may call it"
    _ = @uncollected.get_or_insert(method, :not_understood(Problem {
      span: suite.function(method).span,
      message,
    }))
  }
}

// Returns the verdict on a method that has a test's name, and that no class was found to run.
fn Discovery.unclaimed_verdict(self, suite: Suite, test: FunctionId, class: ClassId) -> Verdict {
  if @uncollected.get(test) is some(verdict) { return verdict }
  if not suite.is_test_file(test.file) { return :never_run(:not_a_test_file) }
  if @unloaded.get(test.file) is some(verdict) { return verdict }
  if suite.class(class).problem is some(problem) { return :not_understood(problem) }
  span = @overwritten_classes.get(class) else return :never_run(:no_collected_class)
  :never_run(:class_overwritten(span))
}

// Returns the verdict on a method that looks like a test, but hasn't a test's name. One in a class
// that has nothing to do with tests, such as a fake, is there for the code under test to call.
fn Discovery.misnamed_method(self, suite: Suite, method: Function, class: ClassId) -> Verdict? {
  written = suite.class(class)
  is_special = known_hooks.method_named(method.name) is not none
    or (method.name.starts_with("__") and method.name.ends_with("__"))
  if is_special or written.is_nested or suite.mentions_method(class.file, method.name) {
    return none
  }

  holds_tests = written.name.lower_ascii().contains("test")
    or suite.config.matches(:test_classes, written.name)
    or written.switch_values().any(value => value.form is :constant(:flag(true)))
    or suites.has_test_base(written, suite.config)
    or @test_classes.has(class)
    or suite.methods_in(class).any(id => suite.config.matches(:test_names, suite.function(id).name))
  if not holds_tests { return none }
  if not @with_unseen_calls.has(class) { return :never_run(:not_a_test_name) }
  message = "its name doesn't match test_names, but an outside base or a `getattr` may call it"
  :not_understood(Problem { span: method.span, message })
}
