// All the scripts that were read, and the settings to read them by.
import ./config { Config, Key }
import ./expressions { Expr }
import ./leads { Finder, Leads, Sightings, is_mentioned }
import ./lexer { Span }
import ./modules { Importers, Modules }
import ./scripts { Class, Function, Script }
import ./skips { Skips }
import ./statements { Statement }

// A file can be imported by any of its paths.
pub data Source { path: Text, text: Text, other_paths: List<Text> = [] }

pub fn Source.paths(self) -> List<Text> { [@path] + @other_paths }

// A function, by the position of its script in the suite and its own position in that script.
pub data FunctionId { file: Int, index: Int }

// The same for a class.
pub data ClassId { file: Int, index: Int }

pub type Suite {
  pub readonly scripts: List<Script>,
  pub readonly config: Config,
  pub readonly modules: Modules,
  all_modules: Modules,  // With those that aren't followed.
  importers: Importers,
  mentions: Set<Text>,
  assertions: Leads,
  checks: Leads,  // With the stand-ins and the patchers.
  checking_fixtures: Sightings,
  pub readonly skips: Skips,
  reassigned_names: Sightings,  // These are only found if there's a skip to accept.
  instance_fixtures: Map<FunctionId, Set<Int>>,  // Those that get at a test's class or its `self`.
}

pub fn Suite.new(sources: [Source], take config: Config) -> Suite {
  // No file is lost or changed on its way into the suite.
  claim result.scripts.size == sources.size
  claim every file in 0..sources.size {
    identical(result.scripts[file], scripts.parse(sources[file].path, sources[file].text, file))
  }

  var parsed = List<Script>(), mentions = Set<Text>()
  for file, source in sources {
    script = scripts.parse(source.path, source.text, file)
    mentions.add_all(script.mentions)
    parsed.push(script)
  }

  assertion_names = mentions.filter(name => is_assertion(name, config))
  check_names = assertion_names.union(mentions.filter(name => config.matches(:stand_ins, name)))
  (modules, all_modules, importers) = Modules.find(
    parsed,
    sources.map(source => source.paths()),
    config,
    script => {
      script.mentions.any(name => check_names.has(name))
        or script.functions.any(function => is_assertion(function.name, config))
        or script.classes.any(class => has_test_base(class, config))
    },
  )

  finder = Finder { scripts: parsed, followed: modules.all_files, importers, mentions }
  patchers = mentions.filter(name => config.matches(:patchers, name))
  assertions = finder.leads_to(assertion_names, all_names_in, _ => [])
  checks = finder.leads_to(check_names.union(patchers), all_names_in, _ => [])
  checking_fixtures =
    finder.fixtures_where(fixture => seems_to_check(fixture, fixture.span.file, checks))
  found_skips = Skips.find(finder, config)
  reassigned_names = if found_skips.is_empty() or config.is_empty(:accepted_skips) {
    Sightings()
  } else {
    finder.sightings_of(script => script.names_reassigned())
  }

  instance_fixtures = find_instance_fixtures(parsed, importers)
  Suite {
    scripts: parsed,
    config,
    modules,
    all_modules,
    importers,
    mentions,
    assertions,
    checks,
    checking_fixtures,
    skips: found_skips,
    reassigned_names,
    instance_fixtures,
  }
}

const assertion_keys: List<Key> =
  config.plain_assertions + [:assert_raises, :assert_raises_text, :assertions, :fail_calls]

fn is_assertion(name: Str, settings: Config) -> Bool {
  if name is "assert" | "AssertionError" { return true }

  // A helper may have `self` under any name. And `self.assertions` is more likely data than a call.
  if name.starts_with(".assert") and name.get(".assert".size) is some('A'..='Z') {
    return is_assertion("self{name}", settings)
  }

  is_data = name.starts_with("self.assert") and name.get("self.assert".size) is some('a'..='z')
  not is_data and assertion_keys.any(key => settings.matches(key, name))
}

pub fn has_test_base(class: Class, settings: Config) -> Bool {
  class.base_mentions.any(name => settings.matches(:test_bases, name.trim_prefix(".")))
}

fn all_names_in(function: Function) -> List<Text> { function.mentions.keys() }

fn seems_to_check(fixture: Function, file: Int, checks: Leads) -> Bool {
  fixture.mentions.any(name => checks.has(file, name))
}

// Returns whether a test's parameter seems to come from a fixture that leads to an assertion or a
// stand-in. `in_class` is the fixture of that name that the test's class has.
pub fn Suite.has_check_behind(
  self,
  parameter: Str,
  in_class: read Function?,
  test_file: Int,
) -> Bool {
  fixture = in_class else return @checking_fixtures.has(test_file, parameter)
  seems_to_check(fixture, test_file, @checks)
}

// Returns a file's own fixtures, and not those of its classes.
pub fn Suite.fixtures_in(self, file: Int) -> List<FunctionId> {
  var found = List<FunctionId>()
  for index, function in @scripts[file].functions {
    if function.is_file_fixture() { found.push(FunctionId { file, index }) }
  }

  found
}

fn find_instance_fixtures(parsed: [Script], importers: Importers) -> Map<FunctionId, Set<Int>> {
  ways_in = Set<Text>.of(["request.cls", "request.instance"])
  var found = Map<FunctionId, Set<Int>>()
  for file, script in parsed {
    for index, function in script.functions {
      if function.is_file_fixture() and function.mentions.has_any(ways_in) {
        _ = importers.spread(file, edit found.get_or_insert(FunctionId { file, index }, Set()))
      }
    }
  }

  found
}

pub fn Suite.fixtures_with_test_instance(self, file: Int) -> List<FunctionId> {
  @instance_fixtures.filter_map((id, files) => if files.has(file) { id } else { none })
}

// Returns whether a file can see code that sets a `global` or an attribute of this name.
pub fn Suite.may_be_reassigned(self, file: Int, name: Str) -> Bool {
  @reassigned_names.has(file, name)
}

pub fn Suite.accepts_skips_of(self, name: Str) -> Bool { @config.matches(:accepted_skips, name) }

pub fn Suite.shared_files_of(self, file: Int) -> List<Int> {
  @all_modules.shared_files_above(@scripts[file].path)
}

// Returns the file that an import names, whether or not it's followed.
pub fn Suite.imported_file(self, importer: Int, name: Str) -> Int? {
  @all_modules.file_of(try @all_modules.resolve(@scripts[importer].path, name))
}

pub fn Suite.is_test_file(self, file: Int) -> Bool {
  @config.matches_path(:test_files, @scripts[file].path)
}

// Returns whether a name is written in a file, or in any that imports it.
pub fn Suite.mentions_name(self, file: Int, name: Str) -> Bool {
  if not is_mentioned(name, @mentions) { return false }
  if is_mentioned(name, @scripts[file].mentions) { return true }
  var reached = Set<Int>()
  @importers.spread(file, edit reached)
    .any(importer => is_mentioned(name, @scripts[importer].mentions))
}

pub fn Suite.is_followed(self, file: Int) -> Bool { @modules.all_files.has(file) }

// Returns these files, with all that import them, directly or not.
pub fn Suite.with_importers(self, files: [Int]) -> Set<Int> {
  var reached = Set<Int>()
  for file in files { _ = @importers.spread(file, edit reached) }
  reached
}

pub fn Suite.files_seen_from(self, file: Int) -> Set<Int> { @importers.seen_from([file]) }

// Returns whether a method's name is written in any file that an heir of its class can see.
pub fn Suite.mentions_method(self, file: Int, name: Str) -> Bool {
  if @mentions_name(file, name) { return true }
  attribute = ".{name}"
  if not @mentions.has(attribute) { return false }
  @importers.seen_from(@with_importers([file]).keys()).any(other => {
    @is_followed(other) and @scripts[other].mentions.has(attribute)
  })
}

// This goes by names alone, so it's only for guessing what an author meant.
pub fn Suite.seems_to_assert(self, file: Int, names: Set<Text>) -> Bool {
  names.any(name => @assertions.has(file, name))
}

// Returns the statements in a block that are assertions, or that seem to call one.
pub fn Suite.assertions_in(self, block: [Statement]) -> List<Span> {
  block.flat_map(statement => match statement.action {
    :assert(_) => [statement.span]
    :evaluate(call) if @calls_assertion(call) => [call.span]
    else => @assertions_in(statement.children())
  })
}

// Returns whether a block has a statement that asserts, or that seems to call or raise what does.
pub fn Suite.has_assertion(self, block: [Statement]) -> Bool {
  block.any(statement => match statement.action {
    :assert(_) => true
    :evaluate(expr) | :assign(_, expr) | :give_back(some(expr)) | :manage(expr, _, _)
      if @calls_assertion(expr) => true
    :raise(some(error)) => @names_assertion(error.without_call())
    else => @has_assertion(statement.children())
  })
}

pub fn Suite.ends_by_failing(self, block: [Statement]) -> Bool {
  match (block.last() else return false).action {
    :raise(some(_)) => true
    :assert(condition) => condition.form is :constant(:flag(false))
    :evaluate(expr) =>
      expr.form is :call(callee, _) and @config.matches(:fail_calls, callee.dotted_name() else "")
    else => false
  }
}

fn Suite.calls_assertion(self, expr: Expr) -> Bool {
  :call(callee, arguments) = expr.form else return false
  if @names_assertion(callee) { return true }

  // A method is known by its own name, in `self.a()`, `super().a()` and `Base.a(self)`.
  :attribute(owner, name) = callee.form else return false
  is_method = owner.without_call().form is :name("self" | "cls" | "super")
    or arguments.first()?.value.form is some(:name("self"))
  is_method and @assertions.has(expr.span.file, ".{name}")
}

fn Suite.names_assertion(self, expr: Expr) -> Bool {
  @assertions.has(expr.span.file, expr.dotted_name() else "")
}

pub fn Suite.function(self, id: FunctionId) -> read Function {
  @scripts[id.file].functions[id.index]
}

pub fn Suite.class(self, id: ClassId) -> read Class { @scripts[id.file].classes[id.index] }

// Returns the class that a function is written in.
pub fn Suite.class_of(self, id: FunctionId) -> ClassId? {
  if @function(id).home is :in_class(_, index) { ClassId { file: id.file, index } } else { none }
}

pub fn Suite.methods_in(self, id: ClassId) -> List<FunctionId> {
  script = @scripts[id.file]
  class = @class(id)
  var methods = List<FunctionId>()
  for index in script.function_on(class.span.line)..script.function_on(class.last_line + 1) {
    method = FunctionId { file: id.file, index }
    if @class_of(method) == id { methods.push(method) }
  }

  methods
}

pub fn Suite.place_of(self, id: ClassId) -> (Text, Int) {
  (@scripts[id.file].path, @class(id).span.line)
}
