// Follows a hook or a fixture by itself, just to tell whether it always skips. Whatever can't be
// followed may be a way past the skip.
part of runner

// Returns those of a file's own fixtures that always skip.
pub fn always_skipping_fixtures(suite: Suite, file: Int, max_work: Int) -> List<FunctionId> {
  fixtures = suite.fixtures_in(file)
    .filter(id => suite.skips.in_body(suite.function(id), file, :by_any_name))
  if fixtures.is_empty() { return [] }
  var runner = Runner { suite, file, max_work, heap: Heap(:probing_top_level) }
  scope = runner.load_file(file) catch _ { return [] }
  runner.path.steps.clear()
  fixtures.filter(function => {
    runner.always_skips(Closure { function, scope, header: none, attachment: :plain })
  })
}

// A path that fails doesn't let the test run either.
pub fn Runner.always_skips(self, setup: Closure) -> Bool {
  var budget = @max_work, has_skipped = false
  gets_through = paths.any_path(
    Plan {},
    plan => @path_through(setup, plan, edit budget, inner => inner.run_setup(setup)),
    path => {
      if path.ending == :skipped { has_skipped = true }
      path.ending == :passed
    },
  ) catch _ {
    return false
  }

  has_skipped and not gets_through
}

fn Runner.run_setup(edit self, setup: Closure) {
  @heap.stage = :probing_setup
  function = @suite.function(setup.function)
  code = function.code_or_outline() else return
  first = match @instance {
    some(instance) => first_argument_of(attached(setup, :instance, instance.class))
    none => []
  }

  scope = @scope_for_call(setup, first.first(), function.span)
  for at, parameter in code.parameters {
    @bind(scope, parameter.name, :value(first.get(at) else @heap.unknown()), function.span)
  }

  _ = @execute_block(scope, code.body)
}

// Returns a variable of a file or of a class, as a hook or a fixture finds it. Any of the suite's
// other functions may have run by then, as `pytest_configure` does.
fn Runner.as_setup_finds(edit self, name: Str, value: Value) -> Value {
  if @heap.stage != :probing_setup { return value }
  if @heap.is_own_collection(value) { _ = @heap.share([value]) }
  is_data = value.shape is :constant(_) | :object(_) and @heap.name_of(value) is none
  if is_data and @suite.may_be_reassigned(@file, name) {
    @heap.outside_name("?{name}")
  } else {
    value
  }
}
