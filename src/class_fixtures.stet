// What else runs before a test in a class, and isn't followed: its fixtures and its other hooks.
part of runner

pub data Preparation {
  fixtures: Map<Text, Closure> = Map(),  // By the name that a test asks for.
  hooks: Map<Text, Closure> = Map(),
}

fn Runner.find_preparation(self, class: Int) -> Preparation {
  lineage = @classes[class].lineage()
  var found = Preparation {}
  for name in Set.of(lineage.flat_map(at => @classes[at].other_names.keys())) {
    method = (@inherited(class, name) else continue).function() else continue
    if @suite.function(method.function).fixture is some(fixture) {
      _ = found.fixtures.get_or_insert(fixture.name else name, method)
    } else if @is_unfollowed_hook(class, name) {
      found.hooks[name] = method
    }
  }

  found
}

fn Runner.is_unfollowed_hook(self, class: Int, name: Str) -> Bool {
  match known_hooks.treatment_of_method(name, @suite.config) {
    :followed | :ignored => false
    :may_skip => true
    :may_skip_in_test_case => @classes[class].has_test_base()
    :may_skip_unless_helper => not @calls_own_method(class, name)
  }
}

fn Runner.calls_own_method(self, class: Int, name: Str) -> Bool {
  calls = Set.of(["self.{name}", "cls.{name}"])
  @classes[class].lineage().any(at => {
    @suite.methods_in(@classes[at].id).any(id => @suite.function(id).mentions.has_any(calls))
  })
}

pub fn Runner.preparation(self) -> read Preparation? { (try @instance).preparation.value }

// Returns those of its class's fixtures and hooks that run before a test.
fn Runner.preparers_of(self, test: Closure) -> List<Closure> {
  preparation = @preparation() else return []
  var found = preparation.hooks.values(), seen = Set<Text>()
  if preparation.fixtures.is_empty() { return found }
  var waiting = @fixtures_used_by(test)
  for parameter in readable_code(@suite, test.function).parameters { waiting.push(parameter.name) }
  for name, method in preparation.fixtures {
    if @suite.function(method.function).fixture?.is_automatic == true { waiting.push(name) }
  }

  while waiting.pop() is some(name) {
    if not seen.add(name) { continue }
    method = preparation.fixtures.get(name) else continue
    found.push(method)
    waiting.extend(@suite.function(method.function).fixture?.requests else [])
  }

  found
}

// Whatever they could change or set is unknown.
fn Runner.give_away_preparers(edit self, test: Closure, span: Span) {
  class = @class_of(:instance)
  var reached = @preparers_of(test)
    .map(method => Value { shape: :function(attached(method, :instance, class)) })

  for fixture in @suite.fixtures_with_test_instance(@file) {
    reached.append(@expose_to(fixture, :instance, keeps: false))
  }

  @give_away_unseen(reached, span)
}
