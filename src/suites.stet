// All the scripts that were read, and the settings to read them by.
import ./config { Config, Key }
import ./expressions { Expr }
import ./lexer { Span }
import ./modules { Importers, Modules }
import ./scripts { Class, Function, Script }
import ./statements { Statement }

// A file can be imported by any of its paths.
pub data Source { path: Text, text: Text, other_paths: List<Text> = [] }

pub fn Source.paths(self) -> List<Text> { [@path] + @other_paths }

// A function, by the position of its script in the suite and its own position in that script.
pub data FunctionId { file: Int, index: Int }

// The same for a class.
pub data ClassId { file: Int, index: Int }

pub type Suite {
  pub readonly scripts: List<Script>,
  pub readonly config: Config,
  pub readonly modules: Modules,
  all_modules: Modules,  // With those that aren't followed.
  importers: Importers,
  mentions: Set<Text>,
  assertions: Set<Text>,
  checks: Set<Text>,  // With the stand-ins and the patchers.
  skips: Set<Text>,
  files_near_skips: Set<Int>,  // Those that have one, or import a file that has.

  // These go by names, so each comes with the files that can see such a function. What's said of a
  // test mustn't depend on any other file.
  asserting_functions: Map<Text, Set<Int>>,
  checking_functions: Map<Text, Set<Int>>,
  skipping_functions: Map<Text, Set<Int>>,
  skipping_helpers: Map<Text, Set<Int>>,  // Without the fixtures.
  reassigned_names: Map<Text, Set<Int>>,  // Only `accepted_skips` needs these.
  checking_fixtures: Map<Text, Set<Int>>,
  skipping_fixtures: Map<Text, Set<Int>>,
  instance_fixtures: Map<FunctionId, Set<Int>>,  // Those that get at a test's class or its `self`.
}

pub fn Suite.new(sources: [Source], take config: Config) -> Suite {
  // No file is lost or changed on its way into the suite.
  claim result.scripts.size == sources.size
  claim every file in 0..sources.size {
    identical(result.scripts[file], scripts.parse(sources[file].path, sources[file].text, file))
  }

  var parsed = List<Script>(), mentions = Set<Text>()
  for file, source in sources {
    script = scripts.parse(source.path, source.text, file)
    mentions.add_all(script.mentions)
    parsed.push(script)
  }

  assertions = mentions.filter(name => is_assertion(name, config))
  checks = assertions.union(mentions.filter(name => config.matches(:stand_ins, name)))
  (modules, all_modules, importers) = Modules.find(
    parsed,
    sources.map(source => source.paths()),
    config,
    script => {
      script.mentions.any(name => checks.has(name))
        or script.functions.any(function => is_assertion(function.name, config))
        or script.classes.any(class => has_test_base(class, config))
    },
  )

  var suite = Suite {
    scripts: parsed,
    config,
    modules,
    all_modules,
    importers,
    mentions,
    assertions,
    checks,
    skips: Set(),
    files_near_skips: Set(),
    asserting_functions: Map(),
    checking_functions: Map(),
    skipping_functions: Map(),
    skipping_helpers: Map(),
    reassigned_names: Map(),
    checking_fixtures: Map(),
    skipping_fixtures: Map(),
    instance_fixtures: Map(),
  }

  suite.asserting_functions = suite.find_users(assertions, script => suite.uses_in(script))
  suite.find_checks()
  suite.find_skips()
  suite.find_instance_fixtures()
  suite
}

const assertion_keys: List<Key> =
  config.plain_assertions + [:assert_raises, :assert_raises_text, :assertions, :fail_calls]

fn is_assertion(name: Str, settings: Config) -> Bool {
  if name is "assert" | "AssertionError" { return true }

  // A helper may have `self` under any name. And `self.assertions` is more likely data than a call.
  if name.starts_with(".assert") and name.get(".assert".size) is some('A'..='Z') {
    return is_assertion("self{name}", settings)
  }

  is_data = name.starts_with("self.assert") and name.get("self.assert".size) is some('a'..='z')
  not is_data and assertion_keys.any(key => settings.matches(key, name))
}

pub fn has_test_base(class: Class, settings: Config) -> Bool {
  class.base_mentions.any(name => settings.matches(:test_bases, name.trim_prefix(".")))
}

fn Suite.names_for(self, keys: [Key]) -> Set<Text> {
  @mentions.filter(name => keys.any(key => @config.matches(key, name)))
}

// Returns each function that's mentioned anywhere, with each name that it mentions.
fn Suite.uses_in(self, script: Script) -> List<(Text, Text)> {
  var uses = List<(Text, Text)>()
  for function in script.functions {
    if not is_mentioned(function.name, @mentions) { continue }
    for name in function.mentions { uses.push((function.name, name)) }
  }

  uses
}

// Finds the functions that seem to lead to one of these names. Another name for one counts as one.
fn Suite.find_users(
  self,
  names: Set<Text>,
  uses_in: fn(Script) -> List<(Text, Text)>,
) -> Map<Text, Set<Int>> {
  var users = Map<Text, Map<Int, List<Text>>>(), waiting = List<(Int, Text)>()
  for file in @modules.all_files {
    script = @scripts[file]
    var uses = uses_in(script)
    for imported in script.imports {
      if imported.alias is some(alias) and imported.name.cut_last('.').1 is some(name) {
        uses.push((alias, name))
      }
    }

    for (user, name) in uses {
      if names.has(name) { waiting.push((file, user)) }
      users.get_or_insert(name.trim_prefix("."), Map()).get_or_insert(file, []).push(user)
    }
  }

  var found = Map<Text, Set<Int>>()
  while waiting.pop() is some((home, name)) {
    for file in @importers.spread(home, edit found.get_or_insert(name, Set())) {
      for user in (users.get(name) else break).get(file) else continue {
        waiting.push((file, user))
      }
    }
  }

  found
}

// Returns a file's own fixtures, and not those of its classes.
pub fn Suite.fixtures_in(self, file: Int) -> List<FunctionId> {
  var found = List<FunctionId>()
  for index, function in @scripts[file].functions {
    if function.fixture is not none and function.home == :top_level {
      found.push(FunctionId { file, index })
    }
  }

  found
}

// Finds the fixtures that `is_wanted` holds for.
fn Suite.find_fixtures(self, is_wanted: fn(FunctionId) -> Bool) -> Map<Text, Set<Int>> {
  var found = Map<Text, Set<Int>>()
  for file in 0..@scripts.size {
    for id in @fixtures_in(file) {
      name = @function(id).fixture?.name else @function(id).name
      if @mentions.has(name) and is_wanted(id) {
        _ = @importers.spread(file, edit found.get_or_insert(name, Set()))
      }
    }
  }

  found
}

fn Suite.find_checks(edit self) {
  @checks.add_all(@names_for([:patchers]))
  @checking_functions = @find_users(@checks, script => @uses_in(script))
  @checking_fixtures = @find_fixtures(id => @seems_to_check(id.file, id))
}

// Returns whether a function seems to lead to an assertion or a stand-in, as a file sees it.
pub fn Suite.seems_to_check(self, file: Int, id: FunctionId) -> Bool {
  @function(id).mentions.any(name => {
    @checks.has(name) or is_seen_from(file, name, @checking_functions)
  })
}

fn Suite.find_instance_fixtures(edit self) {
  for file in 0..@scripts.size {
    for id in @fixtures_in(file) {
      if @function(id).mentions.has_any(Set.of(["request.cls", "request.instance"])) {
        _ = @importers.spread(file, edit @instance_fixtures.get_or_insert(id, Set()))
      }
    }
  }
}

pub fn Suite.fixtures_with_test_instance(self, file: Int) -> List<FunctionId> {
  @instance_fixtures.filter_map((id, files) => if files.has(file) { id } else { none })
}

// `skip` is a common word, so it doesn't count as the name of a variable or of an argument.
fn Suite.find_skips(edit self) {
  other_names = @scripts.map(script => script.other_names().map(((_, other)) => other))
  @skips = @mentions.union(Set.of(other_names.flat_map(names => names))).filter(name => {
    name is "Skipped" | "outcomes.Skipped"
      or @config.matches(:skip_calls, name)
      or @config.matches(:may_skip_calls, name)
  })

  if @skips.is_empty() { return }
  for file, script in @scripts {
    if script.mentions.has_any(@skips) or other_names[file].any(name => @skips.has(name)) {
      _ = @importers.spread(file, edit @files_near_skips)
    }
  }

  @skipping_functions = @find_skipping(ways_to_skip)
  @skipping_fixtures = @find_fixtures(id => @may_lead_to_skip(id.file, id))
  @skipping_helpers = @find_skipping(function => {
    if function.fixture?.is_declared == true { [] } else { function.outer_names().keys() }
  })

  if @config.is_empty(:accepted_skips) { return }
  for file, script in @scripts {
    for name in script.names_reassigned() {
      _ = @importers.spread(file, edit @reassigned_names.get_or_insert(name, Set()))
    }
  }
}

// Returns whether a file can see code that sets a `global` or an attribute of this name.
pub fn Suite.may_be_reassigned(self, file: Int, name: Str) -> Bool {
  is_seen_from(file, name, @reassigned_names)
}

fn Suite.find_skipping(self, ways: fn(Function) -> List<Text>) -> Map<Text, Set<Int>> {
  @find_users(@skips, script => {
    var uses = script.other_names()
    for function in script.functions {
      if not is_mentioned(function.name, @mentions) { continue }
      for name in ways(function) { uses.push((function.name, name)) }
    }

    uses
  })
}

// Returns whether a fixture seems to skip, or to ask for one that does, as a file sees it.
pub fn Suite.may_lead_to_skip(self, file: Int, id: FunctionId) -> Bool {
  ways_to_skip(@function(id)).any(name => @is_skipping_name(file, name))
}

fn ways_to_skip(function: Function) -> List<Text> {
  function.outer_names().keys() + (function.fixture?.requests else [])
}

pub fn Suite.is_skipping_name(self, file: Int, name: Str) -> Bool {
  @skips.has(name) or is_seen_from(file, name, @skipping_functions)
}

// A fixture can't be called, and unittest's `skip` only makes a decorator.
pub fn Suite.may_skip_if_called(self, file: Int, name: Str) -> Bool {
  is_mark =
    name == "skip" and @scripts[file].imports.any(imported => imported.name == "unittest.skip")
  not is_mark and (@skips.has(name) or is_seen_from(file, name, @skipping_helpers))
}

pub fn Suite.accepts_skips_of(self, name: Str) -> Bool { @config.matches(:accepted_skips, name) }

pub fn Suite.sees_a_skip(self, file: Int) -> Bool { @files_near_skips.has(file) }

// Returns whether a function has a skip in it, or seems to call one that has. A method may call
// what only the test's own file can see.
pub fn Suite.seems_to_skip(self, id: FunctionId, test_file: Int) -> Bool {
  @skips_by(@skipping_functions, id, test_file)
}

// The same, but the `db` in `self.db = db` isn't taken for a call of the fixture `db`.
pub fn Suite.seems_to_skip_itself(self, id: FunctionId, test_file: Int) -> Bool {
  @skips_by(@skipping_helpers, id, test_file)
}

fn Suite.skips_by(self, callees: Map<Text, Set<Int>>, id: FunctionId, test_file: Int) -> Bool {
  file = if @class_of(id) is none { id.file } else { test_file }
  @function(id).outer_names().any(name => @skips.has(name) or is_seen_from(file, name, callees))
}

pub fn Suite.shared_files_of(self, file: Int) -> List<Int> {
  @all_modules.shared_files_above(@scripts[file].path)
}

// Returns the file that an import names, whether or not it's followed.
pub fn Suite.imported_file(self, importer: Int, name: Str) -> Int? {
  @all_modules.file_of(try @all_modules.resolve(@scripts[importer].path, name))
}

fn is_seen_from(file: Int, name: Str, functions: Map<Text, Set<Int>>) -> Bool {
  functions.get(name.trim_prefix("."))?.has(file) == true
}

fn is_mentioned(name: Str, mentions: Set<Text>) -> Bool {
  mentions.has(name) or mentions.has(".{name}")
}

pub fn Suite.is_test_file(self, file: Int) -> Bool {
  @config.matches_path(:test_files, @scripts[file].path)
}

// Returns whether a name is written in a file, or in any that imports it.
pub fn Suite.mentions_name(self, file: Int, name: Str) -> Bool {
  if not is_mentioned(name, @mentions) { return false }
  if is_mentioned(name, @scripts[file].mentions) { return true }
  var reached = Set<Int>()
  @importers.spread(file, edit reached)
    .any(importer => is_mentioned(name, @scripts[importer].mentions))
}

pub fn Suite.is_followed(self, file: Int) -> Bool { @modules.all_files.has(file) }

// Returns these files, with all that import them, directly or not.
pub fn Suite.with_importers(self, files: [Int]) -> Set<Int> {
  var reached = Set<Int>()
  for file in files { _ = @importers.spread(file, edit reached) }
  reached
}

pub fn Suite.files_seen_from(self, file: Int) -> Set<Int> { @importers.seen_from([file]) }

// Returns whether a method's name is written in any file that an heir of its class can see.
pub fn Suite.mentions_method(self, file: Int, name: Str) -> Bool {
  if @mentions_name(file, name) { return true }
  attribute = ".{name}"
  if not @mentions.has(attribute) { return false }
  @importers.seen_from(@with_importers([file]).keys()).any(other => {
    @is_followed(other) and @scripts[other].mentions.has(attribute)
  })
}

// This goes by names alone, so it's only for guessing what an author meant.
pub fn Suite.seems_to_assert(self, file: Int, names: Set<Text>) -> Bool {
  names.any(name => @is_asserting_name(file, name))
}

fn Suite.is_asserting_name(self, file: Int, name: Str) -> Bool {
  @assertions.has(name) or is_seen_from(file, name, @asserting_functions)
}

// Returns the statements in a block that are assertions, or that seem to call one.
pub fn Suite.assertions_in(self, block: [Statement]) -> List<Span> {
  block.flat_map(statement => match statement.action {
    :assert(_) => [statement.span]
    :evaluate(call) if @calls_assertion(call) => [call.span]
    else => @assertions_in(statement.children())
  })
}

// Returns whether a block has a statement that asserts, or that seems to call or raise what does.
pub fn Suite.has_assertion(self, block: [Statement]) -> Bool {
  block.any(statement => match statement.action {
    :assert(_) => true
    :evaluate(expr) | :assign(_, expr) | :give_back(some(expr)) | :manage(expr, _, _)
      if @calls_assertion(expr) => true
    :raise(some(error)) => @names_assertion(if error.form is :call(kind, _) { kind } else { error })
    else => @has_assertion(statement.children())
  })
}

pub fn Suite.ends_by_failing(self, block: [Statement]) -> Bool {
  match (block.last() else return false).action {
    :raise(some(_)) => true
    :assert(condition) => condition.form is :constant(:flag(false))
    :evaluate(expr) =>
      expr.form is :call(callee, _) and @config.matches(:fail_calls, callee.dotted_name() else "")
    else => false
  }
}

fn Suite.calls_assertion(self, expr: Expr) -> Bool {
  :call(callee, arguments) = expr.form else return false
  if @names_assertion(callee) { return true }

  // A method is known by its own name, in `self.a()`, `super().a()` and `Base.a(self)`.
  :attribute(owner, name) = callee.form else return false
  subject = if owner.form is :call(inner, _) { inner } else { owner }
  is_method = subject.form is :name("self" | "cls" | "super")
    or arguments.first()?.value.form is some(:name("self"))
  is_method and @is_asserting_name(expr.span.file, ".{name}")
}

fn Suite.names_assertion(self, expr: Expr) -> Bool {
  @is_asserting_name(expr.span.file, expr.dotted_name() else "")
}

// Returns whether a file can see a decorated function of this name that has an assertion or makes a
// stand-in.
pub fn Suite.is_checking_fixture(self, file: Int, name: Str) -> Bool {
  is_seen_from(file, name, @checking_fixtures)
}

// The same for one that may skip a test.
pub fn Suite.is_skipping_fixture(self, file: Int, name: Str) -> Bool {
  is_seen_from(file, name, @skipping_fixtures)
}

pub fn Suite.function(self, id: FunctionId) -> read Function {
  @scripts[id.file].functions[id.index]
}

pub fn Suite.class(self, id: ClassId) -> read Class { @scripts[id.file].classes[id.index] }

// Returns the class that a function is written in.
pub fn Suite.class_of(self, id: FunctionId) -> ClassId? {
  if @function(id).home is :in_class(_, index) { ClassId { file: id.file, index } } else { none }
}

pub fn Suite.methods_in(self, id: ClassId) -> List<FunctionId> {
  script = @scripts[id.file]
  class = @class(id)
  var methods = List<FunctionId>()
  for index in script.function_on(class.span.line)..script.function_on(class.last_line + 1) {
    method = FunctionId { file: id.file, index }
    if @class_of(method) == id { methods.push(method) }
  }

  methods
}

pub fn Suite.place_of(self, id: ClassId) -> (Text, Int) {
  (@scripts[id.file].path, @class(id).span.line)
}
