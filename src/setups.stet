// Finds the hooks and fixtures that run before a test, and that keep it from being understood. That
// goes by what's written in them. They're only followed to see whether a skip that's to be accepted
// always happens.
import ./known_hooks
import ./lexer { Problem }
import ./runner { Runner }
import ./skips { Route }
import ./suites { FunctionId, Suite }
import ./values { Closure }

// What runs before the tests of one file, or of one of its classes.
pub type Setups {
  file: Int,

  // For each name, the nearest fixture comes first, and hides those of other files and classes.
  fixtures: Map<Text, List<FunctionId>> = Map(),
  always_skipping: Set<FunctionId> = Set(),  // Those of them that do.
  hooks: List<Hook> = [],                    // Those that seem to skip.

  // What may skip every test, with `accepted_skips` and without. The second is only needed where
  // something always skips.
  skipping_all: Text? = none,
  skipping_all_regardless: Text? = none,
  always_skips_all: Bool = false,
}

// It's only followed, to see whether it `always_skips`, if `accepted_skips` names it.
type Hook { name: Text, is_accepted: Bool, always_skips: Bool }

// Returns the fixtures outside classes that always skip, if `accepted_skips` may name any.
pub fn find_always_skipping(suite: Suite, max_work: Int) -> Set<FunctionId> {
  var found = Set<FunctionId>()
  if suite.config.is_empty(:accepted_skips) { return found }
  for file in 0..suite.scripts.size {
    found.extend(runner.always_skipping_fixtures(suite, file, max_work))
  }

  found
}

pub fn Setups.new(
  suite: Suite,
  file: Int,
  loaded: Runner,
  always_skipping: Set<FunctionId>,
) -> Setups {
  var setups = Setups { file }
  if not suite.skips.are_near(file) { return setups }
  homes = [file] + suite.shared_files_of(file)
  for home in homes + plugins_of(suite, homes) { setups.add_fixtures(suite, home) }

  if not always_skipping.is_empty() {
    for _, found in setups.fixtures {
      setups.always_skipping.extend(found.filter(id => always_skipping.has(id)))
    }
  }

  setups.add_file_hooks(suite, loaded)
  setups.find_skipping_all(suite)
  setups
}

// Returns what runs before the tests of the class that `runner` is for, if it adds anything.
pub fn Setups.for_class(self, suite: Suite, runner: Runner) -> Setups? {
  own = try runner.preparation()
  if not suite.skips.are_near(@file) or (own.fixtures.is_empty() and own.hooks.is_empty()) {
    return none
  }

  var setups = copy self
  for name, method in own.fixtures {
    setups.fixtures.get_or_insert(name, []).insert(0, method.function)
    may_be_accepted = not suite.config.is_empty(:accepted_skips)
      and @has_skip_in(suite, method.function, :by_any_name)
    if may_be_accepted and runner.always_skips(method) {
      setups.always_skipping.add(method.function)
    }
  }

  for name, hook in own.hooks {
    if not @has_skip_in(suite, hook.function, :by_any_name) { continue }
    setups.add_hook(suite, runner, hook, name, reported: suite.function(hook.function).name)
  }

  setups.find_skipping_all(suite)
  setups
}

fn Setups.find_skipping_all(edit self, suite: Suite) {
  automatic = @fixtures.keys().filter(name => @is_automatic(suite, name))
  @skipping_all = @hooks.first_where(hook => not hook.is_accepted)?.name
    else automatic.first_where(name => @may_skip_unaccepted(suite, name))
  @always_skips_all = @hooks.any(hook => hook.always_skips) or @undo_acceptance(suite, automatic)
  if @always_skips_all or not @always_skipping.is_empty() {
    @skipping_all_regardless =
      @hooks.first()?.name else automatic.first_where(name => @may_skip(suite, name))
  }
}

fn Setups.has_skip_in(self, suite: Suite, id: FunctionId, route: Route) -> Bool {
  suite.skips.in_body(suite.function(id), @file, route)
}

fn Setups.has_skip_behind(self, suite: Suite, name: Str) -> Bool {
  suite.skips.behind_name(name, @file, :by_any_name)
}

fn Setups.is_automatic(self, suite: Suite, name: Str) -> Bool {
  @fixtures.get(name) is some(found)
    and found.any(id => suite.function(id).fixture?.is_automatic == true)
}

// What keeps one test from being understood.
pub data Obstacles {
  skipping: Text?,                 // The name of a hook or a fixture that may skip the test.
  parameters: Map<Text, Problem>,  // Those that no path can be given a value for.
}

// If `accepted_skips` names what always skips a test, that setting does nothing for the test.
pub fn Setups.obstacles_to(self, suite: Suite, loaded: Runner, test: Closure) -> Obstacles {
  used = loaded.fixtures_used_by(test)
  accepts =
    not (@always_skips_all or @undo_acceptance(suite, used + supplied_parameters(suite, test)))
  skipping = if accepts {
    @skipping_all else used.first_where(name => @may_skip_unaccepted(suite, name))
  } else {
    @skipping_all_regardless else used.first_where(name => @may_skip(suite, name))
  }

  Obstacles { skipping, parameters: @unfollowed_parameters(suite, loaded, test, accepts) }
}

// A parameter's skip is found by its name, among the fixtures that the test's file can see, and not
// by `may_skip`. So the two can differ: this misses a fixture that's imported under another name,
// or is only asked for from a file that can't see it, and it counts one that a nearer one hides.
fn Setups.unfollowed_parameters(
  self,
  suite: Suite,
  loaded: Runner,
  test: Closure,
  accepts: Bool,
) -> Map<Text, Problem> {
  function = suite.function(test.function)
  var found = Map<Text, Problem>()
  :readable(code) = function.code else return found
  for parameter in code.parameters {
    name = parameter.name
    in_class = loaded.preparation()?.fixtures.get(name).map(own => suite.function(own.function))
    reason = if suite.has_check_behind(name, in_class, @file) {
      "with an assertion or a stand-in"
    } else if suite.skips.behind_parameter(name, in_class, @file)
        and not (accepts and @is_accepted(suite, name)) {
      "that may skip the test"
    } else {
      continue
    }

    message = "`{name}` seems to come from a fixture {reason}, and fixtures aren't followed"
    found[name] = Problem { span: function.span, message }
  }

  found
}

fn supplied_parameters(suite: Suite, test: Closure) -> List<Text> {
  code = suite.function(test.function).code_or_outline() else return []
  code.parameters.filter(parameter => parameter.fallback is none).map(parameter => parameter.name)
}

fn Setups.add_file_hooks(edit self, suite: Suite, loaded: Runner) {
  for (name, hook) in loaded.named_functions() {
    treatment = known_hooks.treatment_of_function(name, suite.config)
    if treatment == :ignored or not @has_skip_in(suite, hook.function, :by_any_name) { continue }
    if treatment == :may_skip or not @has_other_use(suite, loaded, name, hook.function) {
      @add_hook(suite, loaded, hook, name, reported: name)
    }
  }
}

// Returns whether a function with a hook's name seems to be a fixture or a helper.
fn Setups.has_other_use(self, suite: Suite, loaded: Runner, name: Str, id: FunctionId) -> Bool {
  suite.function(id).is_decorated
    or loaded.fates.used.has(id)
    or [@file, id.file].any(
      home => suite.scripts[home].functions.any(function => function.mentions.has(name))
    )
}

fn Setups.add_hook(
  edit self,
  suite: Suite,
  loaded: Runner,
  hook: Closure,
  name: Str,
  reported: Str,
) {
  is_named = suite.accepts_skips_of(name) or suite.accepts_skips_of(reported)
  only_seems_to =
    @reads_accepted(suite, hook.function) and not @has_skip_in(suite, hook.function, :by_calls)
  @hooks.push(Hook {
    name: reported,
    is_accepted: is_named or only_seems_to,
    always_skips: is_named and loaded.always_skips(hook),
  })
}

// Returns whether a function has a `self.db` or the like, where `db` is an autouse fixture whose
// skip is accepted. That's enough to make it seem to skip.
fn Setups.reads_accepted(self, suite: Suite, id: FunctionId) -> Bool {
  suite.function(id).mentions.any(mention => {
    name = mention.strip_prefix(".") else return false
    suite.accepts_skips_of(name) and @is_automatic(suite, name) and @has_skip_behind(suite, name)
  })
}

fn plugins_of(suite: Suite, homes: [Int]) -> List<Int> {
  var plugins = Set<Int>(), waiting = copy homes
  while waiting.pop() is some(home) {
    for name in suite.scripts[home].plugins {
      plugin = suite.imported_file(home, name) else continue
      if plugins.add(plugin) { waiting.push(plugin) }
    }
  }

  plugins.keys()
}

// Which of a file's names are looked at.
type Wanted = all | exported | one(name: Text, imported_as: Text)

// Returns the name under which one of them is wanted.
fn Wanted.name_for(self, name: Str, lists_exports: Bool) -> Text? {
  match self {
    :all => name
    :exported => if lists_exports or not name.starts_with("_") { name } else { none }
    :one(wanted, imported_as) => if name == wanted { imported_as } else { none }
  }
}

// Adds those that a file defines or imports.
fn Setups.add_fixtures(edit self, suite: Suite, home: Int) {
  var waiting: List<(Int, Wanted)> = [(home, :all)], seen = Set<(Int, Wanted)>()
  while waiting.pop() is some((file, wanted)) {
    if not seen.add((file, copy wanted)) { continue }
    script = suite.scripts[file]
    lists_exports = script.mentions.has("__all__")
    for id in suite.fixtures_in(file) {
      name = wanted.name_for(suite.function(id).name, lists_exports) else continue
      @fixtures.get_or_insert(suite.function(id).fixture?.name else name, []).push_unique(id)
    }

    for imported in script.imports {
      (source, member) = imported.source_and_member() else continue
      inner: Wanted = if member != "*" {
        :one(member, wanted.name_for(imported.alias else member, lists_exports) else continue)
      } else if wanted == :all {
        :exported
      } else {
        copy wanted
      }

      waiting.push((suite.imported_file(file, source) else continue, inner))
    }
  }
}

// What a search does at a name that's asked for.
type Visit = found | look_behind | pass_over

// Goes through these names, and those that their fixtures ask for in turn. Each is visited once,
// with its fixtures. Returns whether anything was found.
fn Setups.search(
  self,
  suite: Suite,
  wanted: [Text],
  visit: fn(Str, [FunctionId]) -> Visit,
) -> Bool {
  var waiting = copy wanted, seen = Set<Text>()
  while waiting.pop() is some(name) {
    if not seen.add(name) { continue }
    given = @given_for(suite, name)
    match visit(name, given) {
      :found => return true
      :look_behind => for id in given { waiting.extend(requests_of(suite, id)) }
      :pass_over => {}
    }
  }

  false
}

// Returns whether these names lead to any fixture that `is_wanted` holds for.
fn Setups.lead_to(self, suite: Suite, wanted: [Text], is_wanted: fn(FunctionId) -> Bool) -> Bool {
  @search(suite, wanted, (_, given) => if given.any(is_wanted) { :found } else { :look_behind })
}

// Returns whether a fixture has a skip in it, or asks for one that has.
fn Setups.may_skip(self, suite: Suite, wanted: Str) -> Bool {
  @lead_to(suite, ["{wanted}"], id => @has_skip_in(suite, id, :by_any_name))
}

fn Setups.may_skip_unaccepted(self, suite: Suite, wanted: Str) -> Bool {
  @may_skip(suite, wanted) and not @is_accepted(suite, wanted)
}

// Returns whether `accepted_skips` names a fixture, or else accounts for every skip behind it. What
// leads to no named fixture is never accepted, even if it only seemed to skip.
fn Setups.is_accepted(self, suite: Suite, wanted: Str) -> Bool {
  if suite.config.is_empty(:accepted_skips) { return false }
  if suite.accepts_skips_of(wanted) { return true }
  var has_named = false
  has_other_skip = @search(suite, ["{wanted}"], (name, given) => {
    if suite.accepts_skips_of(name) {
      has_named = has_named or @has_skip_behind(suite, name) or @may_skip(suite, name)
      return :pass_over
    }

    // One that wasn't found may still be there, as after `db = fixture(open_db)`.
    if given.is_empty() and @has_skip_behind(suite, name) { return :found }
    if given.any(id => @has_skip_in(suite, id, :by_calls)) { return :found }
    has_named = has_named or given.any(id => @reads_accepted(suite, id))
    :look_behind
  })

  has_named and not has_other_skip
}

// Returns whether these fixtures lead to one that always skips, and that `accepted_skips` names
// or covers.
fn Setups.undo_acceptance(self, suite: Suite, wanted: [Text]) -> Bool {
  if @always_skipping.is_empty() { return false }
  var named = List<Text>()
  _ = @search(suite, wanted, (name, _) => {
    if not suite.accepts_skips_of(name) { return :look_behind }
    named.push(name)
    :pass_over
  })

  @lead_to(suite, named, id => @always_skipping.has(id))
}

// Returns the fixtures that run when a name is asked for. One that asks for its own name gets the
// one that it hides.
fn Setups.given_for(self, suite: Suite, name: Str) -> [FunctionId] {
  found = @fixtures.get(name) else return []
  var home = (found[0].file, suite.class_of(found[0])), goes_on = false
  for at, id in found {
    if (id.file, suite.class_of(id)) != home {
      if not replace(edit goes_on, false) { return found[..at] }
      home = (id.file, suite.class_of(id))
    }

    if requests_of(suite, id).has(name) { goes_on = true }
  }

  found
}

fn requests_of(suite: Suite, id: FunctionId) -> [Text] {
  (suite.function(id).fixture else panic("only fixtures are kept")).requests
}
