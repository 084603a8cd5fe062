// The syntax of statements, and the parser for blocks of them.
import ./expressions { Cursor, Expr }
import ./layout
import ./lexer { Line, Problem, Span }
import ./names

// A compound statement's span is its first line.
pub data Statement { span: Span, action: Action }

pub type Action =
  | pass
  | leave_loop
  | next_round
  | evaluate(Expr)
  | assign(targets: List<Expr>, value: Expr)
  | update(target: Expr, operator: Text, value: Expr)
  | assert(Expr)
  | give_back(Expr?)
  | raise(Expr?)
  | branch(arms: List<Arm>, otherwise: List<Statement>)
  | for_loop(target: Expr, items: Expr, Loop)
  | while_loop(condition: Expr, Loop)
  | attempt(Attempt)
  | manage(manager: Expr, target: Expr?, body: List<Statement>)
  | define(line: Int)  // The function is parsed by itself, and found by its line.
  | define_class(line: Int)  // Likewise.
  | decorate(head: Text, mentions: Set<Text>)  // The decorator is parsed with its function.
  | import_modules(List<Import>)
  | import_names(module_name: Text, List<Import>)
  // `name` is all that the statement can define, if that much is known.
  | unreadable(Problem, name: Text?)

pub data Arm { condition: Expr, body: List<Statement> }
pub data Loop { body: List<Statement>, otherwise: List<Statement> }
pub data Handler { span: Span, types: Expr?, name: Text?, body: List<Statement> }
pub data Import { name: Text, alias: Text? }

// Returns a and b for the a.b of `from a import b`.
pub fn Import.source_and_member(self) -> (Text, Text)? {
  (before, some(member)) = @name.cut_last('.') else return none
  (if before.skip(0, ".") == before.size { "{before}." } else { before }, member)
}

pub data Attempt {
  body: List<Statement>,
  mentions: Set<Text>,  // The names in the body.
  handlers: List<Handler>,
  otherwise: List<Statement>,
  cleanup: List<Statement>,
}

// Returns the statements that are directly inside this one.
pub fn Statement.children(self) -> List<Statement> {
  match @action {
    :branch(arms, otherwise) => arms.flat_map(arm => arm.body) + otherwise
    :for_loop(_, _, bodies) | :while_loop(_, bodies) => bodies.body + bodies.otherwise
    :attempt(attempt) => attempt.body
      + attempt.handlers.flat_map(handler => handler.body)
      + attempt.otherwise
      + attempt.cleanup
    :manage(_, _, body) => body
    else => []
  }
}

pub fn Statement.is_import(self) -> Bool { @action is :import_modules(_) | :import_names(_, _) }

// Python's own limit.
const max_block_depth = 100

type Parser { lines: [Line], at: Int, depth: Int, recovers: Bool }

// Parses a file's top level, a class's body or an outline. A statement that's outside the syntax
// becomes `:unreadable`.
pub fn parse_block(lines: [Line], indent: Int) -> List<Statement> {
  var parser = Parser { lines, at: 0, depth: 0, recovers: true }
  parser.block(indent) catch problem {
    [Statement { span: problem.span, action: :unreadable(problem, none) }]
  }
}

// Parses the body of the function on `lines[0]`, whose header `cursor` has read up to the colon.
pub fn parse_function_body(lines: [Line], edit cursor: Cursor) -> List<Statement> {
  var parser = Parser { lines, at: 1, depth: 0, recovers: false }
  body = parser.body(edit cursor, lines[0].indent)
  if lines.get(parser.at) is some(line) { fail bad_indent(line) }
  body
}

fn span_of(line: Line) -> Span {
  line.tokens[0].span.through(line.tokens[line.tokens.size - 1].span)
}

fn bad_indent(line: Line) -> Problem {
  Problem { span: span_of(line), message: "the indentation is uneven" }
}

fn Parser.block(edit self, indent: Int) -> List<Statement> {
  var statements = List<Statement>()
  while @lines.get(@at) is some(line) and line.indent >= indent {
    if line.indent > indent { fail bad_indent(line) }
    start = @at
    depth = @depth
    statement = @statement() catch problem {
      if not @recovers { fail problem }
      @at = layout.end_of_block(@lines, start)
      @depth = depth
      Statement { span: span_of(line), action: :unreadable(problem, names.assigned_name(line)) }
    }

    statements.push(statement)
  }

  statements
}

// Parses a colon and what it introduces, on the same line or on those below.
fn Parser.body(edit self, edit cursor: Cursor, indent: Int) -> List<Statement> {
  cursor.need(":")
  if not cursor.is_at_end() { return [simple_statement(edit cursor)] }
  first = @lines.get(@at) else fail cursor.unexpected()
  if first.indent <= indent {
    fail Problem { span: cursor.here(), message: "the block is empty" }
  }

  if @depth == max_block_depth {
    fail Problem { span: cursor.here(), message: "it's nested too deeply" }
  }

  @depth += 1
  statements = @block(first.indent)
  @depth -= 1
  statements
}

// Returns the rest of the next line, if that continues a statement with `keyword`.
fn Parser.clause(edit self, keyword: Str, indent: Int) -> Cursor? {
  line = try @lines.get(@at)
  var cursor = Cursor.new(line.tokens)
  if line.indent != indent or not cursor.eat(keyword) { return none }
  @at += 1
  cursor
}

fn Parser.optional_body(edit self, keyword: Str, indent: Int) -> List<Statement> {
  var cursor = @clause(keyword, indent) else return []
  @body(edit cursor, indent)
}

fn Parser.statement(edit self) -> Statement {
  line = @lines[@at]
  span = span_of(line)
  indent = line.indent
  if names.defined_name(line) is not none {
    @at = layout.end_of_block(@lines, @at)
    return Statement { span, action: :define(span.line) }
  }

  // A class in a function is outside the syntax.
  if @recovers and names.class_name(line) is not none {
    @at = layout.end_of_block(@lines, @at)
    return Statement { span, action: :define_class(span.line) }
  }

  @at += 1
  var cursor = Cursor.new(line.tokens)
  action: Action = if cursor.eat("@") {
    :decorate(line.tokens.get(1)?.text else "", names.mentions_in([line]))
  } else if cursor.eat("if") {
    @branch(edit cursor, indent)
  } else if cursor.eat("for") {
    target = loop_target(edit cursor)
    items = cursor.expressions()
    :for_loop(target, items, @loop_bodies(edit cursor, indent))
  } else if cursor.eat("while") {
    condition = cursor.expression()
    :while_loop(condition, @loop_bodies(edit cursor, indent))
  } else if cursor.eat("try") {
    :attempt(@attempt(edit cursor, indent))
  } else if cursor.eat("with") {
    has_brackets = are_managers_in_brackets(line) and cursor.eat("(")
    @manage(edit cursor, indent, has_brackets)
  } else {
    simple_statement(edit cursor).action
  }

  Statement { span, action }
}

fn Parser.branch(edit self, edit cursor: Cursor, indent: Int) -> Action {
  var arms: List<Arm> = [@arm(edit cursor, indent)]
  loop {
    var next = @clause("elif", indent) else break
    arms.push(@arm(edit next, indent))
  }

  :branch(arms, @optional_body("else", indent))
}

fn Parser.arm(edit self, edit cursor: Cursor, indent: Int) -> Arm {
  condition = cursor.expression()
  Arm { condition, body: @body(edit cursor, indent) }
}

fn Parser.loop_bodies(edit self, edit cursor: Cursor, indent: Int) -> Loop {
  body = @body(edit cursor, indent)
  Loop { body, otherwise: @optional_body("else", indent) }
}

fn Parser.attempt(edit self, edit cursor: Cursor, indent: Int) -> Attempt {
  header = @at - 1
  body = @body(edit cursor, indent)
  mentions = names.mentions_in(@lines[header..@at])
  var handlers = List<Handler>()
  loop {
    var clause = @clause("except", indent) else break
    start = @lines[@at - 1].tokens[0].span
    types: Expr? = if clause.sees(":") { none } else { clause.expression() }
    name: Text? = if clause.eat("as") { clause.name() } else { none }
    span = clause.since(start)
    handlers.push(Handler { span, types, name, body: @body(edit clause, indent) })
  }

  otherwise = @optional_body("else", indent)
  Attempt { body, mentions, handlers, otherwise, cleanup: @optional_body("finally", indent) }
}

// Tells `with (a, b):` from `with (a or b).open():`.
fn are_managers_in_brackets(line: Line) -> Bool {
  var depth = 0
  for at in 1..line.tokens.size {
    depth += layout.depth_change(line.tokens[at])
    if depth == 0 {
      return line.tokens[at].text == ")" and line.tokens.get(at + 1)?.text == ":"
    }
  }

  false
}

// Reads `with a, b:` as one `with` inside another.
fn Parser.manage(edit self, edit cursor: Cursor, indent: Int, has_brackets: Bool) -> Action {
  if @depth == max_block_depth {
    fail Problem { span: cursor.here(), message: "it's nested too deeply" }
  }

  manager = cursor.expression()
  target: Expr? = if cursor.eat("as") { as_target(cursor.postfix()) } else { none }
  if not cursor.eat(",") or (has_brackets and cursor.sees(")")) {
    if has_brackets { cursor.need(")") }
    return :manage(manager, target, @body(edit cursor, indent))
  }

  span = cursor.here()
  @depth += 1
  inner = Statement { span, action: @manage(edit cursor, indent, has_brackets) }
  @depth -= 1
  :manage(manager, target, [inner])
}

fn loop_target(edit cursor: Cursor) -> Expr {
  start = cursor.here()
  var targets: List<Expr> = [cursor.postfix()]
  while cursor.eat(",") { targets.push(cursor.postfix()) }
  span = cursor.since(start)
  cursor.need("in")
  as_target(
    if targets.size == 1 { targets.remove(0) } else { Expr { span, form: :tuple(targets) } }
  )
}

fn as_target(take target: Expr) -> Expr {
  if not is_target(target) {
    fail Problem { span: target.span, message: "this can't be assigned to" }
  }

  target
}

fn is_target(target: Expr) -> Bool {
  match target.form {
    :name(_) | :attribute(_, _) | :index(_, _) => true
    :tuple(parts) | :list(parts) => parts.all(part => is_target(part))
    else => false
  }
}

// Parses a statement that takes up the rest of its line.
fn simple_statement(edit cursor: Cursor) -> Statement {
  start = cursor.here()
  action = simple_action(edit cursor)
  if not cursor.is_at_end() { fail cursor.unexpected() }
  Statement { span: cursor.since(start), action }
}

fn simple_action(edit cursor: Cursor) -> Action {
  if cursor.eat("pass") { return :pass }
  if cursor.eat("break") { return :leave_loop }
  if cursor.eat("continue") { return :next_round }
  if cursor.eat("return") { return :give_back(optional_value(edit cursor)) }
  if cursor.eat("import") { return import_modules(edit cursor) }

  if cursor.eat("from") { return import_names(edit cursor) }

  // A cause or a message makes no difference to whether a test fails.
  if cursor.eat("raise") {
    error = optional_value(edit cursor)
    if cursor.eat("from") { _ = cursor.expression() }
    return :raise(error)
  }

  if cursor.eat("assert") {
    condition = cursor.expression()
    if cursor.eat(",") { _ = cursor.expression() }
    return :assert(condition)
  }

  assignment(edit cursor)
}

fn optional_value(edit cursor: Cursor) -> Expr? {
  if cursor.is_at_end() { none } else { cursor.expressions() }
}

fn assignment(edit cursor: Cursor) -> Action {
  var value = cursor.expressions()
  if cursor.eat_one_of(lexer.update_operators) is some(operator) {
    return :update(as_target(value), operator.trim_suffix("="), cursor.expressions())
  }

  if value.form is :name(_) and cursor.eat(":") {
    _ = cursor.expression()  // A type, which is ignored.
    if cursor.is_at_end() { return :pass }
  }

  var targets = List<Expr>()
  while cursor.eat("=") {
    targets.push(as_target(replace(edit value, cursor.expressions())))
  }

  if targets.is_empty() { :evaluate(value) } else { :assign(targets, value) }
}

fn dotted_name(edit cursor: Cursor) -> Text {
  var name = cursor.name()
  while cursor.eat(".") { name.add(".{cursor.name()}") }
  name
}

fn with_alias(edit cursor: Cursor, name: Str) -> Import {
  Import { name, alias: if cursor.eat("as") { cursor.name() } else { none } }
}

fn import_modules(edit cursor: Cursor) -> Action {
  var imports = List<Import>()
  loop {
    imports.push(with_alias(edit cursor, dotted_name(edit cursor)))
    if not cursor.eat(",") { return :import_modules(imports) }
  }
}

fn import_names(edit cursor: Cursor) -> Action {
  var module_name = ""
  while cursor.eat_one_of([".", "..."]) is some(dots) { module_name.add(dots) }
  if module_name.is_empty() or not cursor.sees("import") {
    module_name.add(dotted_name(edit cursor))
  }

  cursor.need("import")
  if cursor.eat("*") {
    return :import_names(module_name, [Import { name: "*", alias: none }])
  }

  has_brackets = cursor.eat("(")
  var names = List<Import>()
  loop {
    name = cursor.name()
    names.push(with_alias(edit cursor, name))
    if not cursor.eat(",") or cursor.sees(")") { break }
  }

  if has_brackets { cursor.need(")") }
  :import_names(module_name, names)
}
