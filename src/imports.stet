// Imports. One of a file in the suite runs that file, and any other names outside code.
part of runner

// Returns the scope of a file's variables, after running its top level if that hasn't begun.
fn Runner.load_file(edit self, file: Int) -> Int {
  if @file_scopes.get(file) is some(scope) { return scope }
  script = @suite.scripts[file]
  if script.damage is some(problem) { fail problem }
  scope = @new_scope(none)
  @file_scopes[file] = scope
  earlier_callbacks = @callbacks.waiting.size
  if @heap.stage == :probing_top_level {
    @load_what_can_be(scope, file)
  } else {
    _ = @execute_block(scope, script.top_level)
  }

  if @is_on_a_path() { @give_away_callbacks(earlier_callbacks, start_of(file)) }
  scope
}

fn Runner.scope_of_module(edit self, stem: Str) -> Int? {
  @load_file(try @suite.modules.file_of(stem))
}

fn Runner.find_module(edit self, name: Str, span: Span) -> Value {
  stem = @suite.modules.resolve(@suite.scripts[span.file].path, name) else {
    @give_away_within_reach(span)
    @may_raise(span)
    return @heap.outside_name(name)
  }

  _ = @scope_of_module(stem)
  Value { shape: :module(stem) }
}

fn Runner.import_module(edit self, scope: Int, imported: Import, span: Span) {
  whole = @find_module(imported.name, span)
  (first, rest) = imported.name.cut('.')

  // A package that has helpers in it stays in sight when its code under test is imported too.
  is_known = @find(scope, first) is some(:value(Value { shape: :module(stem), .. }))
    and "/{stem}".ends_with("/{first}")
  if is_known and imported.alias is none and whole.shape is not :module(_) { return }

  // `import a.b` defines a, and `import a.b as c` defines c as a.b.
  value = match (whole.shape, rest) {
    _ if imported.alias is not none => whole
    (_, none) => whole
    (:module(stem), some(inner)) => Value { shape: :module(stem[..stem.size - inner.size - 1]) }
    else => @heap.outside_name(first)
  }

  @bind(scope, imported.alias else first, :value(value), span)
}

fn Runner.import_names(edit self, scope: Int, source: Str, names: [Import], span: Span) {
  stem = @suite.modules.resolve(@suite.scripts[span.file].path, source)
  inner = if stem is some(found) { @scope_of_module(found) } else { none }
  for imported in names {
    if imported.name != "*" {
      binding: Binding = if stem is some(found) {
        @member(found, imported.name)
      } else {
        :value(@find_module("{source.trim_suffix(".")}.{imported.name}", span))
      }

      @bind(scope, imported.alias else imported.name, binding, span)
    } else if inner is some(loaded) {
      for name in @exported_names(loaded, span) {
        if @variable(loaded, name) is some(binding) { @bind(scope, name, binding, span) }
      }
    } else {
      @give_away_within_reach(span)
      @may_raise(span)
    }
  }
}

// Returns the names that `import *` takes from a file.
fn Runner.exported_names(edit self, scope: Int, span: Span) -> List<Text> {
  if @find(scope, "__all__") is none {
    return @scopes[scope].variables.keys().filter(name => not name.starts_with("_"))
  }

  unclear = Problem { span, message: "the checker can't tell which names this imports" }
  listed = @look_up(scope, "__all__", span)
  (@heap.items(listed) else fail unclear).map(item => {
    :constant(:text(name)) = item.shape else fail unclear
    name
  })
}

fn Runner.member(edit self, stem: Str, name: Str) -> Binding {
  if @scope_of_module(stem) is some(scope) and @variable(scope, name) is some(binding) {
    return binding
  }

  inner = modules.inside(stem, name)
  if @suite.modules.has(inner) {
    _ = @scope_of_module(inner)
    return :value(Value { shape: :module(inner) })
  }

  // A folder of tests often has the name of the code that it tests.
  outside = @heap.outside_name(stem.cut_last('/').1 else stem)
  :value(@attribute(outside, name, is_on_the_way: false))
}
