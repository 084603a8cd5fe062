// Finds the hooks and fixtures that run before a test, and that may skip it. They aren't followed,
// so this goes by what's written in them.
import ./runner { Runner }
import ./suites { FunctionId, Suite }
import ./values { Closure }

// What runs before the tests of one file, or of one of its classes.
pub type Setups {
  file: Int,

  // For each name, the nearest fixture comes first, and hides those of other files and classes.
  fixtures: Map<Text, List<FunctionId>> = Map(),
  skipping_hook: Text? = none,
  skipping_all: Text? = none,
}

pub fn Setups.new(suite: Suite, file: Int, loaded: Runner) -> Setups {
  var setups = Setups { file }
  if not suite.sees_a_skip(file) { return setups }
  homes = [file] + suite.shared_files_of(file)
  for home in homes + plugins_of(suite, homes) { setups.add_fixtures(suite, home) }

  setups.skipping_hook = setups.find_skipping_hook(suite, loaded)
  setups.find_skipping_all(suite)
  setups
}

// Returns what runs before the tests of the class that `runner` is for, if it adds anything.
pub fn Setups.for_class(self, suite: Suite, runner: Runner) -> Setups? {
  own = try runner.preparation()
  if not suite.sees_a_skip(@file) or (own.fixtures.is_empty() and own.hooks.is_empty()) {
    return none
  }

  var setups = copy self
  for name, method in own.fixtures {
    setups.fixtures.get_or_insert(name, []).insert(0, method.function)
  }

  for name, hook in own.hooks {
    reported = suite.function(hook.function).name
    if setups.hook_may_skip(suite, name, hook.function) and not suite.accepts_skips_of(reported) {
      setups.skipping_hook = setups.skipping_hook else reported
    }
  }

  setups.find_skipping_all(suite)
  setups
}

fn Setups.find_skipping_all(edit self, suite: Suite) {
  automatic = @fixtures.keys().filter(name => @is_automatic(suite, name))
  @skipping_all =
    @skipping_hook else automatic.first_where(name => @may_skip_unaccepted(suite, name))
}

fn Setups.is_automatic(self, suite: Suite, name: Str) -> Bool {
  @fixtures.get(name) is some(found)
    and found.any(id => suite.function(id).fixture?.is_automatic == true)
}

// Returns the name of a hook or a fixture that may skip a test of this file.
pub fn Setups.skipping(self, suite: Suite, loaded: Runner, test: Closure) -> Text? {
  if @skipping_all is some(name) { return name }
  loaded.fixtures_used_by(test).first_where(name => @may_skip_unaccepted(suite, name))
}

// Returns the parameters of a test whose fixtures have no skips but accepted ones.
pub fn Setups.accepted_parameters(self, suite: Suite, test: Closure) -> List<Text> {
  :readable(code) = suite.function(test.function).code else return []
  code.parameters.filter_map(parameter => {
    if @is_accepted(suite, parameter.name) { parameter.name } else { none }
  })
}

// No other function is called these.
const sure_hooks: List<Text> = ["setup_module", "setUpModule", "setup_function"]

// Any other name in `hook_names` may also be that of a fixture or of a helper.
fn Setups.find_skipping_hook(self, suite: Suite, loaded: Runner) -> Text? {
  for (name, hook) in loaded.named_functions() {
    is_sure = sure_hooks.has(name)
    is_named = suite.config.matches(:hook_names, name) and not name.starts_with("tear")
    if not ((is_sure or is_named) and @hook_may_skip(suite, name, hook.function)) { continue }
    is_called = loaded.used.has(hook.function)
      or [@file, hook.function.file].any(
        home => suite.scripts[home].functions.any(function => function.mentions.has(name))
      )

    if is_sure or not (is_called or suite.function(hook.function).is_decorated) { return name }
  }

  none
}

fn Setups.hook_may_skip(self, suite: Suite, name: Str, hook: FunctionId) -> Bool {
  if suite.accepts_skips_of(name) or not suite.seems_to_skip(hook, @file) { return false }
  not @reads_accepted(suite, hook) or suite.seems_to_skip_itself(hook, @file)
}

// Returns whether a function has a `self.db` or the like, where `db` is an autouse fixture whose
// skip is accepted. That's enough to make it seem to skip.
fn Setups.reads_accepted(self, suite: Suite, id: FunctionId) -> Bool {
  suite.function(id).mentions.any(mention => {
    name = mention.strip_prefix(".") else return false
    suite.accepts_skips_of(name)
      and @is_automatic(suite, name)
      and suite.is_skipping_name(@file, name)
  })
}

fn plugins_of(suite: Suite, homes: [Int]) -> List<Int> {
  var plugins = Set<Int>(), waiting = copy homes
  while waiting.pop() is some(home) {
    for name in suite.scripts[home].plugins {
      plugin = suite.imported_file(home, name) else continue
      if plugins.add(plugin) { waiting.push(plugin) }
    }
  }

  plugins.keys()
}

// Which of a file's names are looked at.
type Wanted = all | exported | one(name: Text, imported_as: Text)

// Returns the name under which one of them is wanted.
fn Wanted.name_for(self, name: Str, lists_exports: Bool) -> Text? {
  match self {
    :all => name
    :exported => if lists_exports or not name.starts_with("_") { name } else { none }
    :one(wanted, imported_as) => if name == wanted { imported_as } else { none }
  }
}

// Adds those that a file defines or imports.
fn Setups.add_fixtures(edit self, suite: Suite, home: Int) {
  var waiting: List<(Int, Wanted)> = [(home, :all)], seen = Set<(Int, Wanted)>()
  while waiting.pop() is some((file, wanted)) {
    if not seen.add((file, copy wanted)) { continue }
    script = suite.scripts[file]
    lists_exports = script.mentions.has("__all__")
    for id in suite.fixtures_in(file) {
      name = wanted.name_for(suite.function(id).name, lists_exports) else continue
      @fixtures.get_or_insert(suite.function(id).fixture?.name else name, []).push_unique(id)
    }

    for imported in script.imports {
      (source, member) = imported.source_and_member() else continue
      inner: Wanted = if member != "*" {
        :one(member, wanted.name_for(imported.alias else member, lists_exports) else continue)
      } else if wanted == :all {
        :exported
      } else {
        copy wanted
      }

      waiting.push((suite.imported_file(file, source) else continue, inner))
    }
  }
}

// Returns whether a fixture has a skip in it, or asks for one that has.
fn Setups.may_skip(self, suite: Suite, wanted: Str) -> Bool {
  var waiting: List<Text> = ["{wanted}"], seen = Set<Text>()
  while waiting.pop() is some(name) {
    if not seen.add(name) { continue }
    for id in @given_for(suite, name) {
      if suite.seems_to_skip(id, @file) { return true }
      waiting.extend(requests_of(suite, id))
    }
  }

  false
}

fn Setups.may_skip_unaccepted(self, suite: Suite, wanted: Str) -> Bool {
  @may_skip(suite, wanted) and not @is_accepted(suite, wanted)
}

// Returns whether `accepted_skips` names a fixture, or else accounts for every skip behind it. What
// leads to no named fixture is never accepted, even if it only seemed to skip.
fn Setups.is_accepted(self, suite: Suite, wanted: Str) -> Bool {
  if suite.config.is_empty(:accepted_skips) { return false }
  if suite.accepts_skips_of(wanted) { return true }
  var waiting: List<Text> = ["{wanted}"], seen = Set<Text>(), has_named = false
  while waiting.pop() is some(name) {
    if not seen.add(name) { continue }
    if suite.accepts_skips_of(name) {
      has_named = has_named or suite.is_skipping_name(@file, name) or @may_skip(suite, name)
      continue
    }

    // One that wasn't found may still be there, as after `db = fixture(open_db)`.
    if not @fixtures.has(name) and suite.is_skipping_name(@file, name) { return false }
    for id in @given_for(suite, name) {
      if suite.seems_to_skip_itself(id, @file) { return false }
      has_named = has_named or @reads_accepted(suite, id)
      waiting.extend(requests_of(suite, id))
    }
  }

  has_named
}

// Returns the fixtures that run when a name is asked for. One that asks for its own name gets the
// one that it hides.
fn Setups.given_for(self, suite: Suite, name: Str) -> [FunctionId] {
  found = @fixtures.get(name) else return []
  var home = (found[0].file, suite.class_of(found[0])), goes_on = false
  for at, id in found {
    if (id.file, suite.class_of(id)) != home {
      if not replace(edit goes_on, false) { return found[..at] }
      home = (id.file, suite.class_of(id))
    }

    if requests_of(suite, id).has(name) { goes_on = true }
  }

  found
}

fn requests_of(suite: Suite, id: FunctionId) -> [Text] {
  (suite.function(id).fixture else panic("only fixtures are kept")).requests
}
