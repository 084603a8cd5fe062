// A class that isn't followed may still inherit a method. That method is then not understood,
// unless it's suspect anyway: it may run, and may check nothing when it does.
part of verdicts

fn Discovery.doubt(edit self, suite: Suite, classes: [ClassId], problem: Problem) {
  for test in tests_in(suite, classes) { @record(suite, test, :not_understood(problem), none) }
}

fn tests_in(suite: Suite, classes: [ClassId]) -> List<FunctionId> {
  classes
    .flat_map(class => suite.methods_in(class))
    .filter(method => suite.config.matches(:test_names, suite.function(method).name))
}

fn Discovery.doubt_behind(edit self, suite: Suite, file: Int, names: [Text], problem: Problem) {
  @doubt(suite, @kinship.classes_behind(suite, file, names), problem)
}

fn Discovery.doubt_unloaded(edit self, suite: Suite, file: Int, problem: Problem) {
  names = suite.scripts[file].mentions.keys() + @kinship.imported_test_classes(suite, file)
  @doubt_behind(suite, file, names, problem)
}

// For a class that's collected, or may be.
fn Discovery.doubt_bases(edit self, suite: Suite, loaded: Runner, class: Int) {
  for ancestor in loaded.classes[class].lineage() {
    for base in loaded.classes[ancestor].unread_bases {
      problem = Problem { span: base, message: "this base isn't followed, and may have the test" }
      @doubt_behind(suite, base.file, kinship.mentions_at(suite, base), problem)
    }
  }
}

fn Discovery.doubt_loaded(edit self, suite: Suite, file: Int, loaded: Runner) {
  for (name, problem) in loaded.unreadable_names() {
    if suite.config.matches(:test_classes, name) or @kinship.is_class_name(suite, file, name) {
      @doubt_behind(suite, file, [name], problem)
    }
  }

  for name in loaded.names_of_unknown_values() {
    if not suite.config.matches(:test_classes, name) { continue }
    sources = @kinship.sources_of(suite, file, name)
    for class in @kinship.classes_behind(suite, file, sources) {
      message = "`{name}` isn't followed, and may be made from this class"
      @doubt(suite, [class], Problem { span: suite.class(class).span, message })
    }
  }

  @doubt_given_away(suite, loaded)
  if @kinship.sees_unfollowed_tests(file) { @doubt_unfollowed(suite, file, loaded) }

  // The runner doesn't find a class in a function, but that function might run its tests.
  nested = suite.scripts[file].classes.filter(class => class.is_nested)
  bases = nested.flat_map(class => class.base_mentions.keys())
  for test in tests_in(suite, @kinship.classes_behind(suite, file, bases)) {
    message = "a nested class may inherit the test, and isn't followed"
    problem = Problem { span: suite.function(test).span, message }
    _ = @uncollected.get_or_insert(test, :not_understood(problem))
  }
}

// Outside code may make a test class out of one that it's given. If that's a test class already,
// it's taken to be run as it is.
fn Discovery.doubt_given_away(edit self, suite: Suite, loaded: Runner) {
  for at, span in loaded.fates.given_classes.value {
    class = loaded.classes[at]
    is_marked = loaded.is_marked_for_tests(at, suite.class(class.id).name)
    runs_itself = (class.has_test_base() or (is_marked and not loaded.has_member(at, "__init__")))
      and suite.is_test_file(class.id.file)
      and not (loaded.fates.overwritten_classes.has(at) or loaded.is_turned_off(at))
    if runs_itself { continue }
    problem = Problem { span, message: "its class is given to outside code here, which may run it" }
    for test in loaded.tests_of(at) {
      @record(suite, test.function, :not_understood(problem), none)
    }
  }
}

// To the runner, a class from a file that isn't followed is like any other.
fn Discovery.doubt_unfollowed(edit self, suite: Suite, file: Int, loaded: Runner) {
  var names = @kinship.imported_test_classes(suite, file)
  for (_, class) in loaded.candidate_classes() {
    for ancestor in loaded.classes[class].order {
      if ancestor is :outside(name, _) { names.push(name) }
    }
  }

  for class in @kinship.classes_behind(suite, file, names) {
    if suite.is_followed(class.file) { continue }
    message = "a test file may run this class's tests, but its file isn't in helper_files"
    @doubt(suite, [class], Problem { span: suite.class(class).span, message })
  }
}
