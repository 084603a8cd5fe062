// A function's defaults and decorators, which see the variables as they are when it's defined.
part of runner

// A decorator may fork, so it's only worked out as its test runs. `variables` are those it names.
type Header {
  defaults: Map<Text, Binding> = Map(),
  variables: Map<Text, Binding> = Map(),
  cases: List<Cases> = [],
  fixtures: List<Text> = [],  // Those that `usefixtures` names.
}

// Returns the position of a new header, if the function needs one.
fn Runner.read_header(edit self, scope: Int, function: Parsed) -> Int? {
  :readable(code) = function else return none
  var header = Header {}
  if @plan is none {
    header.cases = @read_cases(scope, code.decorators)
    header.fixtures = @read_fixtures(scope, code.decorators)
  }

  for name in code.decorator_mentions {
    if @find(scope, name) is some(binding) { header.variables[name] = binding }
  }

  for parameter in code.parameters {
    if parameter.fallback is some(expr) { header.defaults[parameter.name] = @default(scope, expr) }
  }

  if header == (Header {}) { return none }

  @headers.edit_value(headers => headers.push(header))
  @headers.size - 1
}

// A default that can't be followed only matters to a call that needs it.
fn Runner.default(edit self, scope: Int, expr: Expr) -> Binding {
  var value = values.nothing()
  trouble = @trouble_in(inner => value = inner.evaluate(scope, expr))
  if trouble is some(problem) { :unreadable(problem) } else { :value(value) }
}

fn Runner.default_of(self, function: Closure, name: Str) -> Value? {
  (try @headers[try function.header].defaults.get(name)).needed()
}

fn Runner.defaults_of(self, function: Closure) -> List<Value> {
  @headers[function.header else return []].defaults.filter_map((_, binding) => {
    if binding is :value(value) { value } else { none }
  })
}

fn Runner.cases_of(self, function: Closure) -> List<Cases> {
  @headers[function.header else return []].cases
}

fn Runner.read_fixtures(self, scope: Int, marks: [Expr]) -> List<Text> {
  marks.flat_map(mark => @arguments_of_mark(scope, mark, "usefixtures")).filter_map(argument => {
    if argument.value.form is :constant(:text(name)) { return name }
    var trial = copy self
    if (try trial.preview(scope, argument.value)).shape is :constant(:text(name)) {
      name
    } else {
      none
    }
  })
}

pub fn Runner.fixtures_used_by(self, test: Closure) -> List<Text> {
  own = if test.header is some(at) { @headers[at].fixtures[..] } else { [] }
  own + @read_fixtures(0, @file_marks.value)
}

fn Runner.scope_of_decorators(edit self, function: Closure) -> Int {
  variables = copy @headers[function.header else return function.scope].variables
  @scopes.push(Frozen.of(Scope { variables, parent: function.scope }))
  @scopes.size - 1
}
