// All the scripts that were read, and the settings to read them by.
import ./config { Config, Key }
import ./expressions { Expr }
import ./lexer { Span }
import ./modules { Importers, Modules }
import ./scripts { Function, Script }
import ./statements { Statement }

// A file can be imported by any of its paths.
pub data Source { path: Text, text: Text, other_paths: List<Text> = [] }

pub fn Source.paths(self) -> List<Text> { [@path] + @other_paths }

// A function, by the position of its script in the suite and its own position in that script.
pub data FunctionId { file: Int, index: Int }

pub type Suite {
  pub readonly scripts: List<Script>,
  pub readonly config: Config,
  pub readonly modules: Modules,
  importers: Importers,
  mentions: Set<Text>,
  assertions: Set<Text>,

  // These go by names, so each comes with the files that can see such a function. What's said of a
  // test mustn't depend on any other file.
  asserting_functions: Map<Text, Set<Int>>,
  checking_fixtures: Map<Text, Set<Int>>,
  skipping_fixtures: Map<Text, Set<Int>>,
}

pub fn Suite.new(sources: [Source], take config: Config) -> Suite {
  // No file is lost or changed on its way into the suite.
  claim result.scripts.size == sources.size
  claim every file in 0..sources.size {
    identical(result.scripts[file], scripts.parse(sources[file].path, sources[file].text, file))
  }

  var parsed = List<Script>(), mentions = Set<Text>()
  for file, source in sources {
    script = scripts.parse(source.path, source.text, file)
    mentions.add_all(script.mentions)
    parsed.push(script)
  }

  assertions = mentions.filter(name => is_assertion(name, config))
  checks = assertions.union(mentions.filter(name => config.matches(:stand_ins, name)))
  (modules, importers) = Modules.find(
    parsed,
    sources.map(source => source.paths()),
    config,
    script => {
      script.mentions.any(name => checks.has(name))
        or script.functions.any(function => is_assertion(function.name, config))
    },
  )

  var suite = Suite {
    scripts: parsed,
    config,
    modules,
    importers,
    mentions,
    assertions,
    asserting_functions: Map(),
    checking_fixtures: Map(),
    skipping_fixtures: Map(),
  }

  suite.asserting_functions = suite.find_users(assertions)
  suite.checking_fixtures = suite.find_fixtures(checks.union(suite.names_for([:patchers])))
  suite.skipping_fixtures = suite.find_fixtures(suite.names_for([:skip_calls, :may_skip_calls]))
  suite
}

const assertion_keys: List<Key> = [
  :assert_true,
  :assert_false,
  :assert_equal,
  :assert_raises,
  :assertions,
  :fail_calls,
]

fn is_assertion(name: Str, settings: Config) -> Bool {
  name is "assert" | "AssertionError" or assertion_keys.any(key => settings.matches(key, name))
}

fn Suite.names_for(self, keys: [Key]) -> Set<Text> {
  @mentions.filter(name => keys.any(key => @config.matches(key, name)))
}

// Finds the functions that seem to lead to one of these names. Another name for one counts as one.
fn Suite.find_users(self, names: Set<Text>) -> Map<Text, Set<Int>> {
  var users = Map<Text, Map<Int, List<Text>>>(), waiting = List<(Int, Text)>()
  for file in @modules.all_files {
    script = @scripts[file]
    var uses = List<(Str, Str)>()
    for function in script.functions {
      if not is_mentioned(function.name, @mentions) { continue }
      for name in function.mentions { uses.push((function.name, name)) }
    }

    for imported in script.imports {
      if imported.alias is some(alias) and imported.name.cut_last('.').1 is some(name) {
        uses.push((alias, name))
      }
    }

    for (user, name) in uses {
      if names.has(name) { waiting.push((file, user)) }
      users.get_or_insert(name.trim_prefix("."), Map()).get_or_insert(file, []).push(user)
    }
  }

  var found = Map<Text, Set<Int>>()
  while waiting.pop() is some((home, name)) {
    for file in @importers.spread(home, edit found.get_or_insert(name, Set())) {
      for user in (users.get(name) else break).get(file) else continue {
        waiting.push((file, user))
      }
    }
  }

  found
}

// Finds the decorated functions that seem to lead to one of these names.
fn Suite.find_fixtures(self, names: Set<Text>) -> Map<Text, Set<Int>> {
  users = @find_users(names)
  var found = Map<Text, Set<Int>>()
  for file, script in @scripts {
    for function in script.functions {
      if not function.is_decorated or function.home != :top_level { continue }
      if not @mentions.has(function.name) { continue }
      if function.mentions.any(name => names.has(name) or is_seen_from(file, name, users)) {
        _ = @importers.spread(file, edit found.get_or_insert(function.name, Set()))
      }
    }
  }

  found
}

fn is_seen_from(file: Int, name: Str, functions: Map<Text, Set<Int>>) -> Bool {
  functions.get(name.trim_prefix("."))?.has(file) == true
}

fn is_mentioned(name: Str, mentions: Set<Text>) -> Bool {
  mentions.has(name) or mentions.has(".{name}")
}

pub fn Suite.is_test_file(self, file: Int) -> Bool {
  @config.matches_path(:test_files, @scripts[file].path)
}

// Returns whether a name is written in a file, or in any that imports it.
pub fn Suite.mentions_name(self, file: Int, name: Str) -> Bool {
  if not is_mentioned(name, @mentions) { return false }
  if is_mentioned(name, @scripts[file].mentions) { return true }
  var reached = Set<Int>()
  @importers.spread(file, edit reached)
    .any(importer => is_mentioned(name, @scripts[importer].mentions))
}

// This goes by names alone, so it's only for guessing what an author meant.
pub fn Suite.seems_to_assert(self, file: Int, names: Set<Text>) -> Bool {
  names.any(name => @is_asserting_name(file, name))
}

fn Suite.is_asserting_name(self, file: Int, name: Str) -> Bool {
  @assertions.has(name) or is_seen_from(file, name, @asserting_functions)
}

// Returns the statements in a block that are assertions, or that seem to call one.
pub fn Suite.assertions_in(self, block: [Statement]) -> List<Span> {
  block.flat_map(statement => match statement.action {
    :assert(_) => [statement.span]
    :evaluate(call) if call.form is :call(callee, _) and @names_assertion(callee) => [call.span]
    else => @assertions_in(statement.children())
  })
}

// Returns whether a block has a statement that asserts, or that seems to call or raise what does.
pub fn Suite.has_assertion(self, block: [Statement]) -> Bool {
  block.any(statement => match statement.action {
    :assert(_) => true
    :evaluate(expr) | :assign(_, expr) | :give_back(some(expr)) | :manage(expr, _, _)
      if expr.form is :call(callee, _) and @names_assertion(callee) => true
    :raise(some(error)) => @names_assertion(if error.form is :call(kind, _) { kind } else { error })
    else => @has_assertion(statement.children())
  })
}

pub fn Suite.ends_by_failing(self, block: [Statement]) -> Bool {
  match (block.last() else return false).action {
    :raise(some(_)) => true
    :assert(condition) => condition.form is :constant(:flag(false))
    :evaluate(expr) =>
      expr.form is :call(callee, _) and @config.matches(:fail_calls, callee.dotted_name() else "")
    else => false
  }
}

fn Suite.names_assertion(self, expr: Expr) -> Bool {
  @is_asserting_name(expr.span.file, expr.dotted_name() else "")
}

// Returns whether a file can see a decorated function of this name that has an assertion or makes a
// stand-in.
pub fn Suite.is_checking_fixture(self, file: Int, name: Str) -> Bool {
  is_seen_from(file, name, @checking_fixtures)
}

// The same for one that may skip a test.
pub fn Suite.is_skipping_fixture(self, file: Int, name: Str) -> Bool {
  is_seen_from(file, name, @skipping_fixtures)
}

pub fn Suite.function(self, id: FunctionId) -> read Function {
  @scripts[id.file].functions[id.index]
}
