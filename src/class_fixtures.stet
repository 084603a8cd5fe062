// What else runs before a test in a class, and isn't followed: its fixtures and its other hooks.
part of runner

pub data Preparation {
  fixtures: Map<Text, Closure> = Map(),  // By the name that a test asks for.
  hooks: Map<Text, Closure> = Map(),
}

// unittest calls these, whatever `hook_names` says.
const case_hooks: List<Text> = ["__init__", "run", "asyncSetUp"]

fn Runner.find_preparation(self, class: Int) -> Preparation {
  lineage = @classes[class].lineage()
  var found = Preparation {}
  for name in Set.of(lineage.flat_map(at => @classes[at].other_names.keys())) {
    method = (@inherited(class, name) else continue).function() else continue
    if @suite.function(method.function).fixture is some(fixture) {
      _ = found.fixtures.get_or_insert(fixture.name else name, method)
    } else if @is_unfollowed_hook(class, name) {
      found.hooks[name] = method
    }
  }

  found
}

fn Runner.is_unfollowed_hook(self, class: Int, name: Str) -> Bool {
  if case_hooks.has(name) { return @classes[class].has_test_base() }
  is_followed = class_hooks.has(name) or name is "setup_method" | "setUp"
  if is_followed or name.starts_with("tear") or not @suite.config.matches(:hook_names, name) {
    return false
  }

  // One that's called is a helper.
  calls = Set.of(["self.{name}", "cls.{name}"])
  not @classes[class].lineage().any(at => {
    @suite.methods_in(@classes[at].id).any(id => @suite.function(id).mentions.has_any(calls))
  })
}

pub fn Runner.preparation(self) -> read Preparation? { (try @instance).preparation.value }

// Returns those of its class's fixtures and hooks that run before a test.
fn Runner.preparers_of(self, test: Closure) -> List<Closure> {
  preparation = @preparation() else return []
  var found = preparation.hooks.values(), seen = Set<Text>()
  if preparation.fixtures.is_empty() { return found }
  var waiting = @fixtures_used_by(test)
  for parameter in readable_code(@suite, test.function).parameters { waiting.push(parameter.name) }
  for name, method in preparation.fixtures {
    if @suite.function(method.function).fixture?.is_automatic == true { waiting.push(name) }
  }

  while waiting.pop() is some(name) {
    if not seen.add(name) { continue }
    method = preparation.fixtures.get(name) else continue
    found.push(method)
    waiting.extend(@suite.function(method.function).fixture?.requests else [])
  }

  found
}

// Whatever they could change or set is unknown.
fn Runner.give_away_preparers(edit self, test: Closure, span: Span) {
  class = @class_of(:instance)
  var reached = @preparers_of(test)
    .map(method => Value { shape: :function(attached(method, :instance, class)) })

  for fixture in @suite.fixtures_with_test_instance(@file) {
    reached.append(@expose_to(fixture, :instance, keeps: false))
  }

  @give_away_unseen(reached, span)
}
