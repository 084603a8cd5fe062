// A function's defaults and decorators, which see the variables as they are when it's defined. A
// class's marks are kept in the same way.
part of runner

// A decorator may fork, so it's only worked out as its test runs. `variables` are those it names.
type Header {
  defaults: Map<Text, Binding> = Map(),
  variables: Map<Text, Binding> = Map(),
  cases: List<Cases> = [],
  fixtures: List<Text> = [],  // Those that `usefixtures` names.
}

// Returns the position of a new header, if the function needs one.
fn Runner.read_header(edit self, scope: Int, code: Code) -> Int? {
  var header = Header {}
  if not @is_on_a_path() {
    header.cases = @read_cases(scope, code.decorators)
    header.fixtures = @read_fixtures(scope, code.decorators)
  }

  for name in code.decorator_mentions {
    if @find(scope, name) is some(binding) { header.variables[name] = binding }
  }

  for parameter in code.parameters {
    if parameter.fallback is some(expr) { header.defaults[parameter.name] = @default(scope, expr) }
  }

  if header == (Header {}) { return none }

  @headers.edit_value(headers => headers.push(header))
  @headers.size - 1
}

// A default that can't be followed only matters to a call that needs it.
fn Runner.default(edit self, scope: Int, expr: Expr) -> Binding {
  var value = values.nothing()
  trouble = @trouble_in(inner => value = inner.evaluate(scope, expr))
  if trouble is some(problem) { :unreadable(problem) } else { :value(value) }
}

fn Runner.default_of(self, function: Closure, name: Str) -> Value? {
  (try @headers[try function.header].defaults.get(name)).needed()
}

fn Runner.defaults_of(self, function: Closure) -> List<Value> {
  @headers[function.header else return []].defaults.filter_map((_, binding) => {
    if binding is :value(value) { value } else { none }
  })
}

fn Runner.cases_in(self, header: Int?) -> List<Cases> { @headers[header else return []].cases }

// Some of a class's marks, in the order in which they apply, and the scope around that class.
type Marking { marks: List<Expr>, scope: Int, header: Int? }

fn Runner.read_marking(edit self, scope: Int, marks: [Expr], names: Set<Text>) -> List<Marking> {
  if marks.is_empty() { return [] }
  code = Code { decorators: marks, decorator_mentions: names, parameters: [], body: [] }
  [Marking { marks, scope: @home_of(scope), header: @read_header(scope, code) }]
}

// Returns a class's own marks and those that it inherits.
fn Runner.markings_of(self, class: Int) -> List<Marking> {
  @classes[class].lineage().flat_map(at => @classes[at].markings)
}

fn Runner.read_fixtures(self, scope: Int, marks: [Expr]) -> List<Text> {
  marks.flat_map(mark => @arguments_of_mark(scope, mark, "usefixtures")).filter_map(argument => {
    if argument.value.form is :constant(:text(name)) { return name }
    var trial = copy self
    if (try trial.preview(scope, argument.value)).shape is :constant(:text(name)) {
      name
    } else {
      none
    }
  })
}

pub fn Runner.fixtures_used_by(self, test: Closure) -> List<Text> {
  var headers: List<Int?> = [test.header]
  if @instance is some(instance) {
    headers.append(@markings_of(instance.class).map(marking => marking.header))
  }

  headers.flat_map(header => @headers[header else return []].fixtures)
    + @read_fixtures(0, @top_level.file_marks.value)
}

fn Runner.scope_of_decorators(edit self, outer: Int, header: Int?) -> Int {
  variables = copy @headers[header else return outer].variables
  @scopes.push(Frozen.of(Scope { variables, parent: outer }))
  @scopes.size - 1
}
