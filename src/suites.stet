// All the scripts that were read, and the settings to read them by.
import ./config { Config, Key }
import ./expressions { Expr }
import ./lexer { Span }
import ./modules { Modules }
import ./scripts { Function, Script }
import ./statements { Statement }

pub data Source { path: Text, text: Text }

// A function, by the position of its script in the suite and its own position in that script.
pub data FunctionId { file: Int, index: Int }

pub type Suite {
  pub readonly scripts: List<Script>,
  pub readonly config: Config,
  pub readonly modules: Modules,
  mentions: Set<Text>,
  asserting_names: Set<Text>,
  checking_fixtures: Set<Text>,
}

pub fn Suite.new(sources: [Source], take config: Config) -> Suite {
  var parsed = List<Script>(), mentions = Set<Text>()
  for file, source in sources {
    script = scripts.parse(source.path, source.text, file)
    mentions.add_all(script.mentions)
    parsed.push(script)
  }

  assertions = mentions.filter(name => is_assertion(name, config))
  checks = assertions.union(mentions.filter(name => config.matches(:stand_ins, name)))
  modules = Modules.find(parsed, config, script => {
    script.mentions.any(name => checks.has(name))
      or script.functions.any(function => is_assertion(function.name, config))
  })

  asserting_names = find_asserting_names(parsed, assertions.keys())
  var checking_fixtures = Set<Text>()
  for script in parsed {
    for function in script.functions {
      has_check = function.mentions.any(name => checks.has(name) or asserting_names.has(name))
      if has_check and function.is_decorated and function.home == :top_level {
        checking_fixtures.add(function.name)
      }
    }
  }

  Suite { scripts: parsed, config, modules, mentions, asserting_names, checking_fixtures }
}

const assertion_keys: List<Key> = [
  :assert_true,
  :assert_false,
  :assert_equal,
  :assert_raises,
  :assertions,
  :fail_calls,
]

fn is_assertion(name: Str, settings: Config) -> Bool {
  name is "assert" | "AssertionError" or assertion_keys.any(key => settings.matches(key, name))
}

// Returns the names of assertions, and of the functions that seem to lead to one.
fn find_asserting_names(parsed: [Script], assertions: [Text]) -> Set<Text> {
  var users = Map<Text, List<Text>>()
  for script in parsed {
    for function in script.functions {
      for name in function.mentions {
        users.get_or_insert(name, []).extend([function.name, ".{function.name}"])
      }
    }
  }

  var found = Set<Text>()
  var waiting = copy assertions
  while waiting.pop() is some(name) {
    if found.add(name) and users.get(name) is some(names) { waiting.extend(names) }
  }

  found
}

pub fn Suite.is_test_file(self, file: Int) -> Bool {
  @config.matches_path(:test_files, @scripts[file].path)
}

pub fn Suite.mentions_name(self, name: Str) -> Bool {
  @mentions.has(name) or @mentions.has(".{name}")
}

// This goes by names alone, so it's only for guessing what an author meant.
pub fn Suite.seems_to_assert(self, names: Set<Text>) -> Bool {
  names.any(name => @asserting_names.has(name))
}

// Returns the statements in a block that are assertions, or that seem to call one.
pub fn Suite.assertions_in(self, block: [Statement]) -> List<Span> {
  block.flat_map(statement => match statement.action {
    :assert(_) => [statement.span]
    :evaluate(call) if call.form is :call(callee, _) and @names_assertion(callee) => [call.span]
    else => @assertions_in(statement.children())
  })
}

// Returns whether a block has a statement that asserts, or that seems to call or raise what does.
pub fn Suite.has_assertion(self, block: [Statement]) -> Bool {
  block.any(statement => match statement.action {
    :assert(_) => true
    :evaluate(expr) | :assign(_, expr) | :give_back(some(expr)) | :manage(expr, _, _)
      if expr.form is :call(callee, _) and @names_assertion(callee) => true
    :raise(some(error)) => @names_assertion(if error.form is :call(kind, _) { kind } else { error })
    else => @has_assertion(statement.children())
  })
}

pub fn Suite.ends_by_failing(self, block: [Statement]) -> Bool {
  match (block.last() else return false).action {
    :raise(some(_)) => true
    :assert(condition) => condition.form is :constant(:flag(false))
    :evaluate(expr) =>
      expr.form is :call(callee, _) and @config.matches(:fail_calls, callee.dotted_name() else "")
    else => false
  }
}

fn Suite.names_assertion(self, expr: Expr) -> Bool {
  @asserting_names.has(expr.dotted_name() else "")
}

// Returns whether a decorated function of this name has an assertion or makes a stand-in.
pub fn Suite.is_checking_fixture(self, name: Str) -> Bool { @checking_fixtures.has(name) }

pub fn Suite.function(self, id: FunctionId) -> read Function {
  @scripts[id.file].functions[id.index]
}
