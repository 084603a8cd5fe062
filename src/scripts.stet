// A parsed file. Its functions are found from the `def` lines alone, so none is lost to a mistake
// or to unknown syntax around it.
part class_syntax
part members

import ./expressions { Cursor, Expr }
import ./layout
import ./lexer { Line, Problem, Span, Token }
import ./names
import ./statements { Import, Statement }

pub data Script {
  path: Text,
  source: Text,
  damage: Problem?,
  top_level: List<Statement>,
  functions: List<Function>,  // In the order of their lines.
  classes: List<Class>,       // Likewise.
  imports: List<Import>,      // From anywhere in the file. `from a import b` imports a.b.
  plugins: List<Text>,        // The modules that it has the runner import.
  mentions: Set<Text>,
}

pub data Function {
  name: Text,
  span: Span,
  home: Home,
  kind: MethodKind,
  is_decorated: Bool,
  is_manager: Bool,  // It's under @contextmanager, and so only runs where the suite uses it.
  is_local_helper: Bool = false,  // It's nested, and the function around it calls it.
  mentions: Set<Text>,
  own_words: Set<Text>,       // The mentions that are only its parameters, variables or labels.
  attributes_set: Set<Text>,  // The b of each `a.b = c`.
  globals_set: Set<Text>,     // What it assigns under `global`.
  nonlocals_set: Set<Text>,   // Likewise.
  fixture: Fixture?,
  code: Parsed,
  outline: Code?,  // What can be read of one that's outside the syntax, unless it's nested.
}

// What the runner makes of a decorated function that isn't nested, if that's a fixture. This is
// read from tokens, since most fixtures have a `yield`, which is outside the syntax.
pub data Fixture {
  name: Text?,  // In place of the function's own.
  is_automatic: Bool,
  is_declared: Bool,     // It has a decorator named `fixture`, so it can't be called as a helper.
  requests: List<Text>,  // The other fixtures that it asks for.
}

pub type Home = top_level | in_function(Text) | in_class(name: Text, position: Int)
pub type MethodKind = plain | static | for_class
pub type Parsed = readable(Code) | unreadable(Problem)

pub data Code {
  decorators: List<Expr>,
  decorator_mentions: Set<Text>,
  parameters: List<Parameter>,
  body: List<Statement>,
}

pub data Parameter { name: Text, fallback: Expr? }

pub fn parse(path: Str, text: Str, file: Int) -> Script {
  claim result.functions.map(function => (function.name, function.span))
    == lexer.lex(result.source, file).lines.filter_map(line => definition_on(line))

  // Only a nested function can be left off the list as a local helper.
  claim every function in result.functions {
    if function.is_local_helper { function.home is :in_function(_) }
  }

  // To Python, a CR by itself ends a line too.
  source = if text.has('\r') { text.replace("\r\n", "\n").replace("\r", "\n") } else { "{text}" }
  lexed = lexer.lex(source, file)
  lines = lexed.lines
  var functions = find_functions(lines)
  if functions.any(function => function.home is :in_function(_)) {
    var called = Set<Span>()
    _ = find_calls(lines, edit called)
    for edit function in functions {
      function.is_local_helper = function.home is :in_function(_) and called.has(function.span)
    }
  }

  top_level = statements.parse_block(lines, 0)
  classes = find_classes(lines)
  plugins = plugins_in(top_level)
  var imports = imports_in(top_level) + plugins.map(name => Import { name, alias: none })
  for function in functions {
    if function.code is :readable(code) and function.mentions.has("import") {
      imports.append(imports_in(code.body))
    }
  }

  for class in classes {
    for member in class.body { imports.append(imports_in([member.statement])) }
  }

  Script {
    path,
    source,
    damage: lexed.damage,
    top_level,
    functions,
    classes,
    imports,
    plugins,
    mentions: names.mentions_in(lines),
  }
}

fn find_functions(lines: [Line]) -> List<Function> {
  // Each `def` line gives one function, with its name and its place, whatever is around it.
  claim result.map(function => (function.name, function.span))
    == lines.filter_map(line => definition_on(line))
  claim every function in result { not function.is_local_helper }

  var functions = List<Function>(), enclosing = List<(Int, Home)>(), classes = 0
  for at, line in lines {
    while enclosing.last() is some((indent, _)) and indent >= line.indent { _ = enclosing.pop() }
    if names.class_name(line) is some(name) {
      enclosing.push((line.indent, :in_class(name, classes)))
      classes += 1
    }

    name = names.defined_name(line) else continue
    home: Home = if enclosing.last() is some((_, nearest)) { nearest } else { :top_level }
    functions.push(parse_function(lines, at, name, home))
    enclosing.push((line.indent, :in_function(name)))
  }

  functions
}

spec fn definition_on(line: Line) -> (Text, Span)? {
  match line.tokens {
    [first, name, ..] if first.text == "def" and name.kind == :word => (name.text, first.span)
    [first, second, name, ..]
      if first.text == "async" and second.text == "def" and name.kind == :word =>
        (name.text, first.span)
    else => none
  }
}

fn imports_in(block: [Statement]) -> List<Import> {
  block.flat_map(statement => match statement.action {
    :import_modules(imports) => imports
    :import_names(source, members) =>
      members.map(member => Import { ..member, name: "{source.trim_suffix(".")}.{member.name}" })
    else => imports_in(statement.children())
  })
}

fn plugins_in(block: [Statement]) -> List<Text> {
  block.flat_map(statement => match statement.action {
    :assign([Expr { form: :name("pytest_plugins"), .. }], value) => texts_in(value)
    else => plugins_in(statement.children())
  })
}

fn texts_in(listed: Expr) -> List<Text> {
  match listed.form {
    :constant(:text(name)) => [name]
    :list(items) | :tuple(items) => items.flat_map(item => texts_in(item))
    else => []
  }
}

// Returns each name that stands for another, with that other. After `import c as a`, a.b stands for
// c.b, and so does b after `from c import b` or `b = c.b`.
pub fn Script.other_names(self) -> List<(Text, Text)> {
  origins = Map.of_pairs(@imports.filter_map(imported => {
    (imported.alias else (try imported.source_and_member()).1, imported.name)
  }))

  var pairs = assigned_names(@top_level) + origins.map((name, origin) => (name, origin))
  for name in @mentions {
    (first, some(rest)) = name.cut('.') else continue
    pairs.push((name, "{origins.get(first) else continue}.{rest}"))
  }

  pairs
}

// Returns the names of the variables and the attributes that it may change, wherever they belong.
pub fn Script.names_reassigned(self) -> Set<Text> {
  var names = Set.of(attributes_assigned(@top_level))
  for function in @functions {
    names.add_all(function.globals_set.union(function.attributes_set))
  }

  names
}

fn attributes_assigned(block: [Statement]) -> List<Text> {
  block.flat_map(statement => match statement.action {
    :assign([Expr { form: :attribute(_, name), .. }], _) => [name]
    else => attributes_assigned(statement.children())
  })
}

pub const switch_name = "__test__"

// Returns the b of each `__test__ = b` in a block, and both parts of each `a.__test__ = b`.
pub fn switches_in(block: [Statement]) -> List<(Expr?, Expr)> {
  block.flat_map(statement => match statement.action {
    :assign(targets, value) => targets.filter_map(target => match target.form {
      :name(name) if name == switch_name => (none, value)
      :attribute(owner, name) if name == switch_name => (owner, value)
      else => none
    })
    else => switches_in(statement.children())
  })
}

fn assigned_names(block: [Statement]) -> List<(Text, Text)> {
  block.flat_map(statement => match statement.action {
    :assign([Expr { form: :name(name), .. }], value) if value.dotted_name() is some(other) => [
      (name, other),
    ]
    else => assigned_names(statement.children())
  })
}

// Adds each function to `called` if the body that defines it has a call of it, outside its own
// lines. Returns how often this body calls each name that it doesn't define. A class's methods
// can't be called by their names alone, so they hide nothing.
fn find_calls(body: [Line], edit called: Set<Span>, is_class: Bool = false) -> Map<Text, Int> {
  var calls = Map<Text, Int>(), defined = List<(Text, Span, Int)>(), at = 0
  while body.get(at) is some(line) {
    name = names.defined_name(line)
    opens_class = names.class_name(line) is not none
    end = if name is not none or opens_class { layout.end_of_block(body, at) } else { at + 1 }
    var own = find_calls(body[at + 1..end], edit called, opens_class)
    for callee in names.calls_in(line) { own.increment(callee) }
    for callee, count in own { calls.get_or_insert(callee, 0) += count }
    if name is some(text) and not is_class {
      defined.push((text, line.tokens[0].span, own.get(text) else 0))
    }

    at = end
  }

  for (name, span, own_calls) in defined {
    if calls.get(name) is some(count) and count > own_calls { called.add(span) }
  }

  for (name, _, _) in defined { _ = calls.swap_remove(name) }
  calls
}

// Returns the position of the function that's defined on a line.
pub fn Script.function_on(self, line: Int) -> Int {
  @functions.partition_point(function => function.span.line < line)
}

// Returns a function's name, after that of its class if it's a method.
pub fn Function.full_name(self) -> Text {
  if @home is :in_class(class, _) { class + "." + @name } else { @name }
}

// Returns whether it's one of a file's own fixtures, and not one of a class's.
pub fn Function.is_file_fixture(self) -> Bool { @fixture is not none and @home == :top_level }

fn parse_function(lines: [Line], at: Int, name: Str, take home: Home) -> Function {
  first = layout.first_decorator(lines, at)
  own_lines = lines[at..layout.end_of_block(lines, at)]
  var kind = MethodKind.plain, decorators = List<Line>()
  for line in lines[first..at] {
    match (home, line.tokens) {
      (:in_class(_, _), [_, word]) if word.text == "staticmethod" => kind = :static
      (:in_class(_, _), [_, word]) if word.text == "classmethod" => kind = :for_class
      else => decorators.push(line)
    }
  }

  code = Parsed.readable(parse_code(decorators, own_lines)) catch problem {
    Parsed.unreadable(problem)
  }

  parameters = names.parameters_on(lines[at])
  mentions = names.mentions_in(own_lines)
  globals_set = names.names_set_under("global", own_lines, mentions)
  nonlocals_set = names.names_set_under("nonlocal", own_lines, mentions)
  var own_words = names.variables_and_labels_in(own_lines)
  for (parameter, _) in parameters { own_words.add(parameter) }
  for word in globals_set.keys() + nonlocals_set.keys() + names.plain_defaults_on(lines[at]) {
    _ = own_words.swap_remove(word)
  }

  is_property = decorators.any(
    line => line.tokens.last()?.text is some("property" | "cached_property" | "setter")
  )
  is_method = home is :in_class(_, _)
  may_be_fixture =
    not decorators.is_empty() and (home == :top_level or (is_method and not is_property))
  supplied = parameters[min(if is_method and kind != :static { 1 } else { 0 }, parameters.size)..]
  has_outline = code is :unreadable(_) and home is not :in_function(_)
  Function {
    name,
    span: lines[at].tokens[0].span,
    home,
    kind,
    is_decorated: first < at,
    is_manager: decorators.any(
      line => line.tokens.last()?.text.ends_with("contextmanager") == true
    ),
    mentions,
    own_words,
    attributes_set: names.attributes_set_in(own_lines),
    globals_set,
    nonlocals_set,
    fixture: if may_be_fixture { read_fixture(decorators, supplied) } else { none },
    code,
    outline: if has_outline { outline_of(own_lines) } else { none },
  }
}

// Its decorators, its defaults and its `global` statements are left out.
fn outline_of(lines: [Line]) -> Code {
  var body = layout.body_of(lines).filter(line => line.tokens[0].text != "global")
  if layout.has_definition_after_colon(lines[0]) { body.clear() }
  Code {
    decorators: [],
    decorator_mentions: Set(),
    parameters: names.parameters_on(lines[0])
      .map(((name, _)) => Parameter { name, fallback: none }),
    body: statements.parse_block(body, body.first()?.indent else 0),
  }
}

pub fn Function.code_or_outline(self) -> read Code? {
  if @code is :readable(code) { code } else { @outline }
}

fn read_fixture(decorators: [Line], parameters: [(Text, Bool)]) -> Fixture {
  var name: Text? = none, is_automatic = false
  for line in decorators {
    for at in 0..line.tokens.size {
      [label, sign, value, next, ..] = line.tokens[at..] else break
      if sign.text != "=" { continue }
      is_whole = next.text is "," | ")"
      if label.text == "autouse" {
        is_automatic = not (is_whole and value.text is "False" | "None" | "0")
      } else if label.text == "name" and is_whole and value.kind == :string {
        name = value.text.trim_chars(ascii_set(`"'`))
      }
    }
  }

  requests = parameters.filter(((_, has_default)) => not has_default).map(((wanted, _)) => wanted)
  is_declared = decorators.any(line => {
    end = line.tokens.find_where(token => token.text == "(") else line.tokens.size
    line.tokens[..end].last()?.text == "fixture"
  })

  Fixture { name, is_automatic, is_declared, requests }
}

// Returns the names by which a function can reach something outside itself.
pub fn Function.outer_names(self) -> Set<Text> { @mentions.difference(@own_words) }

// Asks about those without making a set of them.
pub fn Function.any_outer_name(self, is_wanted: fn(Str) -> Bool) -> Bool {
  @mentions.any(name => not @own_words.has(name) and is_wanted(name))
}

fn parse_code(decorator_lines: [Line], lines: [Line]) -> Code {
  var decorators = List<Expr>()
  for line in decorator_lines { decorators.push(parse_decorator(line)) }

  var cursor = Cursor.new(lines[0].tokens), parameters = List<Parameter>()
  cursor.need("def")
  _ = cursor.name()
  cursor.need("(")
  while not cursor.eat(")") {
    name = cursor.name()
    if cursor.eat(":") { _ = cursor.expression() }  // Types are ignored.
    parameters.push(Parameter {
      name,
      fallback: if cursor.eat("=") { cursor.expression() } else { none },
    })

    cursor.end_item(")")
  }

  if cursor.eat("->") { _ = cursor.expression() }
  Code {
    decorators,
    decorator_mentions: names.mentions_in(decorator_lines),
    parameters,
    body: statements.parse_function_body(lines, edit cursor),
  }
}

fn parse_decorator(line: Line) -> Expr {
  var cursor = Cursor.new(line.tokens)
  cursor.need("@")
  decorator = cursor.expression()
  if not cursor.is_at_end() { fail cursor.unexpected() }
  decorator
}
