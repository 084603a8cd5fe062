// Gives each test in a suite its one verdict.
part heirs, doubts

import ./kinship { Kinship }
import ./known_hooks
import ./lexer { Problem, Span }
import ./runner { Class, Runner, SharedSkip }
import ./scripts { Function }
import ./search
import ./setups { Setups }
import ./steps { Step }
import ./suites { ClassId, FunctionId, Suite }
import ./survey { Note }
import ./values { Closure }

pub type Verdict =
  | effective(List<Note>)
  | suspect(Weakness, path: List<Step>)
  | never_run(Absence)
  | not_understood(Problem)

// Why a path checks nothing.
pub table Weakness | message: Str {
  swallowed        | "passes although a failure is caught and ignored"
  echo             | "passes by repeating a stand-in's preset answer"
  self_comparison  | "passes by comparing a value with itself"
  always_true      | "passes by an assertion that can't fail on this path"
  skipped          | "can be skipped before it checks anything"
  bypassed         | "passes without reaching an assertion"
  no_assertion     | "has no assertion"
}

pub type Absence =
  | not_a_test_file
  | not_a_test_name
  | nested(in_function: Text)
  | overwritten(Span)
  | class_overwritten(Span)
  | has_init
  | no_collected_class
  | never_defined
  | skipped(Span)
  | turned_off(Span)

pub data Entry { test: FunctionId, verdict: Verdict }

// What loading the test files showed.
type Discovery {
  kinship: Kinship,
  always_skipping: Set<FunctionId>,             // The fixtures that do, outside classes.
  shared_skips: Map<Int, SharedSkip?> = Map(),  // For each conftest.py.
  collected: Map<FunctionId, Verdict> = Map(),
  judged_in: Map<FunctionId, ClassId> = Map(),    // The class in which a method got that verdict.
  uncollected: Map<FunctionId, Verdict> = Map(),  // For those that were overwritten or passed on.
  overwritten_classes: Map<ClassId, Span> = Map(),
  unloaded: Map<Int, Verdict> = Map(),  // By file.
  test_classes: Set<ClassId> = Set(),   // Those that may be collected, and their ancestors.
  // Those whose methods may be called without being named.
  with_unseen_calls: Set<ClassId> = Set(),
}

pub fn check(suite: Suite, max_work: Int) -> List<Entry> {
  claim lists_nothing_twice(result)
  claim every file in 0..suite.scripts.size {
    lists_tests_of(result, suite, file, suite.scripts[file].functions.size)
  }

  var discovery = Discovery {
    kinship: Kinship(suite),
    always_skipping: setups.find_always_skipping(suite, max_work),
  }

  for file in 0..suite.scripts.size {
    if suite.is_test_file(file) { discovery.collect(suite, file, max_work) }
  }

  var entries = List<Entry>()
  for file, script in suite.scripts {
    for index in 0..script.functions.size {
      invariant lists_nothing_twice(entries)
      invariant every entry in entries {
        entry.test.file < file or (entry.test.file == file and entry.test.index < index)
      }

      invariant every done in 0..file {
        lists_tests_of(entries, suite, done, suite.scripts[done].functions.size)
      }

      invariant lists_tests_of(entries, suite, file, index)

      test = FunctionId { file, index }
      if discovery.verdict(suite, test) is some(verdict) { entries.push(Entry { test, verdict }) }
    }
  }

  entries
}

spec fn lists_nothing_twice(entries: [Entry]) -> Bool {
  every later in 0..entries.size {
    every earlier in 0..later { entries[earlier].test != entries[later].test }
  }
}

// Each of a file's first `count` functions is listed if it's a test.
spec fn lists_tests_of(entries: [Entry], suite: Suite, file: Int, count: Int) -> Bool {
  every index in 0..count {
    if is_test(suite, file, index) {
      any entry in entries { entry.test.file == file and entry.test.index == index }
    }
  }
}

spec fn is_test(suite: Suite, file: Int, index: Int) -> Bool {
  suite.scripts.get(file) is some(script)
    and script.functions.get(index) is some(function)
    and suite.config.matches(:test_names, function.name)
    and not function.is_local_helper
}

// Does as the runner does: loads a file, and takes each function that then has a test's name.
fn Discovery.collect(edit self, suite: Suite, file: Int, max_work: Int) {
  shared_skips = suite.shared_files_of(file).reversed().filter_map(shared => {
    @shared_skips.get_or_insert_by(shared, () => runner.shared_skip_in(suite, shared, max_work))
  })

  loaded = runner.load(suite, file, shared_skips, max_work) catch failure {
    @unloaded[file] = match failure {
      Problem(problem) => {
        @doubt_unloaded(suite, file, problem)
        :not_understood(problem)
      }
      runner.FileSkipped(skipped) => :never_run(:skipped(skipped.span))
      runner.FileTurnedOff(off) => :never_run(:turned_off(off.span))
    }

    return
  }

  setups = Setups(suite, file, loaded, @always_skipping)
  for (name, test) in loaded.named_functions() {
    if not suite.config.matches(:test_names, name) { continue }
    @record(suite, test.function, judge_after(setups, suite, loaded, test, max_work), none)
  }

  @collect_classes(suite, loaded, setups, max_work)
  for function, span in loaded.fates.overwritten.value {
    is_inherited = suite.class_of(function) is some(class) and @test_classes.has(class)
    if function.file != file and not is_inherited { continue }
    if loaded.fates.used.has(function) {
      message = "it's overwritten here, by something that may still call it"
      @uncollected[function] = :not_understood(Problem { span, message })
    } else {
      _ = @uncollected.get_or_insert(function, :never_run(:overwritten(span)))
    }
  }

  @note_unclaimed(suite, file, loaded)
  @doubt_loaded(suite, file, loaded)
}

fn judge_after(
  setups: Setups,
  suite: Suite,
  loaded: Runner,
  test: Closure,
  max_work: Int,
) -> Verdict {
  obstacles = setups.obstacles_to(suite, loaded, test)
  verdict = judge(suite, loaded, test, obstacles.parameters, max_work)
  if verdict is :never_run(_) { return verdict }
  setup = obstacles.skipping else return verdict
  message = "`{setup}` may skip the test, and isn't followed"
  :not_understood(Problem { span: suite.function(test.function).span, message })
}

// A function that's collected under several names or in several classes is listed once, by the
// worst of its verdicts. On a tie, that's the first class's by path and line.
fn Discovery.record(
  edit self,
  suite: Suite,
  test: FunctionId,
  take verdict: Verdict,
  class: ClassId?,
) {
  if @collected.get(test) is some(other) {
    comes_first = class is some(own)
      and @judged_in.get(test) is some(earlier)
      and suite.place_of(own) < suite.place_of(earlier)
    is_tie = concern(verdict) == concern(other)
    if concern(verdict) < concern(other) or (is_tie and not comes_first) { return }
  }

  @collected[test] = verdict
  if class is some(own) { @judged_in[test] = own }
}

table concern(verdict: Verdict) -> Int {
  :never_run(_)      => 0
  :effective(_)      => 1
  :not_understood(_) => 2
  :suspect(_, _)     => 3
}

// Returns none for a function that isn't a test.
fn Discovery.verdict(self, suite: Suite, test: FunctionId) -> Verdict? {
  claim if is_test(suite, test.file, test.index) { result is not none }

  if @collected.get(test) is some(verdict) { return verdict }
  function = suite.function(test)
  if function.is_local_helper { return none }
  if not suite.config.matches(:test_names, function.name) {
    if not (suite.is_test_file(test.file) and looks_like_a_test(suite, function)) { return none }
    if suite.class_of(test) is some(class) { return @misnamed_method(suite, function, class) }
    return :never_run(:not_a_test_name)
  }

  if suite.class_of(test) is some(class) { return @unclaimed_verdict(suite, test, class) }
  if not suite.is_test_file(test.file) { return :never_run(:not_a_test_file) }
  if @unloaded.get(test.file) is some(verdict) { return verdict }
  if function.home is :in_function(name) { return :never_run(:nested(name)) }
  @uncollected.get(test) else Verdict.never_run(:never_defined)
}

// A function that asserts, and that nothing calls, was probably meant as a test.
fn looks_like_a_test(suite: Suite, function: Function) -> Bool {
  own_parameters = if function.home is :in_class(_, _) { 1 } else { 0 }
  is_bare = function.code is :readable(code)
    and code.parameters.size <= own_parameters
    and not function.is_decorated
  function.home is not :in_function(_)
    and (is_bare or function.name.lower_ascii().contains("test"))
    and not suite.mentions_name(function.span.file, function.name)
    and not suite.config.matches(:hook_names, function.name)
    and suite.seems_to_assert(function.span.file, function.mentions)
}

fn judge(
  suite: Suite,
  loaded: Runner,
  test: Closure,
  unfollowed: Map<Text, Problem>,
  max_work: Int,
) -> Verdict {
  // A suspect's path never rests on something that the checker noted as a guess.
  claim if result is :suspect(_, path) {
    every step in path { step.event != :guessed }
  }

  if loaded.where_turned_off(test) is some(span) { return :never_run(:turned_off(span)) }
  function = suite.function(test.function)
  var budget = max_work
  outcome = search.search(
    plan => loaded.follow(test, unfollowed, plan, edit budget)
  ) catch problem {
    return :not_understood(problem)
  }

  match outcome {
    :checked => {
      // The notes are extras, so they get less work than the verdict.
      budget = max_work / 10
      assertions = if function.code is :readable(code) {
        suite.assertions_in(code.body)
      } else {
        []
      }

      :effective(
        survey.notes(
          function.span,
          assertions,
          plan => loaded.follow(test, unfollowed, plan, edit budget),
        )
      )
    }
    :inconclusive => :not_understood(Problem {
      span: function.span,
      message: "no path through it passes or reaches a check",
    })
    :always_skipped(path) => :never_run(:skipped(steps.place_of_skip(path.steps)))
    :unchecked(path) => {
      if path.steps.first_where(step => step.event == :guessed) is some(step) {
        message = "the verdict depends on a value that the checker can't work out"
        return :not_understood(Problem { span: step.span, message })
      }

      // A helper's answer that holds here may fail on another path. If that failure is ignored,
      // that path shows what's really wrong.
      if path.steps.any(step => step.event == :held_again(:plain))
          and search.path_without_repeats(
            plan => loaded.follow(test, unfollowed, plan, edit budget)
          ) is some(other)
          and weakness_of(other.steps, has_assertion: true) == :swallowed
          and other.steps.all(step => step.event != :guessed) {
        return :suspect(:swallowed, other.steps)
      }

      has_assertion = loaded.seems_to_assert(test.function.file, function.mentions)
      :suspect(weakness_of(path.steps, has_assertion), path.steps)
    }
  }
}

fn weakness_of(path: [Step], has_assertion: Bool) -> Weakness {
  // A hook's assertions wouldn't count even if they were sound.
  own = path.filter(step => not step.is_in_hook or step.event == :skipped)
  shown = own.filter_map(step => weakness_shown_by(step.event))
  shown.min_by(weakness => Int(weakness))
    else if has_assertion { Weakness.bypassed } else { Weakness.no_assertion }
}

table weakness_shown_by(event: steps.Event) -> Weakness? {
  :caught or :dropped                         => :swallowed
  :skipped                                    => :skipped
  :held_anyway(:preset) or :found(_, :preset) => :echo
  :held_again(:preset)                        => :echo
  :held_anyway(:itself) or :found(_, :itself) => :self_comparison
  :held_again(:itself)                        => :self_comparison
  :held_anyway(_) or :held_again(_)           => :always_true
  :expected                                   => :always_true
  else                                        => none
}
