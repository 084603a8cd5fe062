// A parsed file. Its functions are found from the `def` lines alone, so none is lost to a mistake
// or to unknown syntax around it.
import ./expressions { Cursor, Expr }
import ./lexer { Line, Problem, Span }
import ./statements { Statement }

pub data Script {
  path: Text,
  source: Text,
  damage: Problem?,
  top_level: List<Statement>,
  functions: List<Function>,  // In the order of their lines.
  mentions: Set<Text>,
}

pub data Function {
  name: Text,
  span: Span,
  home: Home,
  is_decorated: Bool,
  mentions: Set<Text>,
  code: Parsed,
}

pub type Home = top_level | in_function(Text) | in_class(Text)
pub type Parsed = readable(Code) | unreadable(Problem)
pub data Code { decorators: List<Expr>, parameters: List<Parameter>, body: List<Statement> }
pub data Parameter { name: Text, fallback: Expr? }

pub fn parse(path: Str, source: Str, file: Int) -> Script {
  lexed = lexer.lex(source, file)
  lines = lexed.lines
  var functions = List<Function>(), enclosing = List<(Int, Home)>()
  for at, line in lines {
    while enclosing.last() is some((indent, _)) and indent >= line.indent { _ = enclosing.pop() }
    if statements.class_name(line) is some(name) { enclosing.push((line.indent, :in_class(name))) }
    name = statements.defined_name(line) else continue
    home: Home = if enclosing.last() is some((_, nearest)) { nearest } else { :top_level }
    functions.push(parse_function(lines, at, name, home))
    enclosing.push((line.indent, :in_function(name)))
  }

  Script {
    path,
    source,
    damage: lexed.damage,
    top_level: statements.parse_top_level(lines),
    functions,
    mentions: lexer.mentions_in(lines),
  }
}

// Returns the position of the function that's defined on a line.
pub fn Script.function_on(self, line: Int) -> Int {
  @functions.partition_point(function => function.span.line < line)
}

fn parse_function(lines: [Line], at: Int, name: Str, take home: Home) -> Function {
  var first = at
  while first > 0 and lines[first - 1].tokens[0].text == "@" { first -= 1 }
  own_lines = lines[at..statements.end_of_block(lines, at)]
  code = Parsed.readable(parse_code(lines[first..at], own_lines)) catch problem {
    Parsed.unreadable(problem)
  }

  Function {
    name,
    span: lines[at].tokens[0].span,
    home,
    is_decorated: first < at,
    mentions: lexer.mentions_in(own_lines),
    code,
  }
}

fn parse_code(decorator_lines: [Line], lines: [Line]) -> Code {
  var decorators = List<Expr>()
  for line in decorator_lines { decorators.push(parse_decorator(line)) }

  var cursor = Cursor.new(lines[0].tokens), parameters = List<Parameter>()
  cursor.need("def")
  _ = cursor.name()
  cursor.need("(")
  while not cursor.eat(")") {
    name = cursor.name()
    if cursor.eat(":") { _ = cursor.expression() }  // Types are ignored.
    parameters.push(Parameter {
      name,
      fallback: if cursor.eat("=") { cursor.expression() } else { none },
    })

    cursor.end_item(")")
  }

  if cursor.eat("->") { _ = cursor.expression() }
  Code { decorators, parameters, body: statements.parse_function_body(lines, edit cursor) }
}

fn parse_decorator(line: Line) -> Expr {
  var cursor = Cursor.new(line.tokens)
  cursor.need("@")
  decorator = cursor.expression()
  if not cursor.is_at_end() { fail cursor.unexpected() }
  decorator
}
