// The syntax of expressions, and the parser for one line's tokens.
import ./lexer { Problem, Span, Token }

pub data Expr { span: Span, form: Form }

// A literal whose value isn't worked out, such as 2.5 or b"\x00", is kept as it's spelled.
pub type Constant = nothing | flag(Bool) | number(Int) | text(Text) | spelled(Text)

pub type Form =
  | constant(Constant)
  | template(frame: Text, List<Expr>)  // An f-string, as a format and the expressions that fill it.
  | name(Text)
  | list(List<Expr>)
  | tuple(List<Expr>)
  | set(List<Expr>)
  | dict(List<(Expr, Expr)>)
  | attribute(Expr, Text)
  | index(Expr, Expr)
  | slice(List<Expr>)  // The a:b in x[a:b].
  | call(Expr, List<Argument>)
  | signed(Text, Expr)
  | arithmetic(Expr, List<(Text, Expr)>)
  | comparison(Expr, List<(Relation, Expr)>)
  | negation(Expr)
  | junction(Joiner, List<Expr>)
  | choice(condition: Expr, if_true: Expr, if_false: Expr)

pub data Argument { label: Text?, value: Expr }

pub table Joiner | word: Str {
  conjunction    | "and"
  disjunction    | "or"
}

pub table Relation | words: Str {
  equal            | "=="
  not_equal        | "!="
  less             | "<"
  at_most          | "<="
  greater          | ">"
  at_least         | ">="
  not_identical    | "is not"
  identical        | "is"
  not_member       | "not in"
  member           | "in"
}

// Returns a.b.c for an expression that's nothing more than that.
pub fn Expr.dotted_name(self) -> Text? {
  match @form {
    :name(name) => name
    :attribute(owner, name) => "{try owner.dotted_name()}.{name}"
    else => none
  }
}

// Returns the a of `a(b)`, or else the whole, for what may be written with brackets or without.
pub fn Expr.without_call(self) -> read Expr {
  if @form is :call(callee, _) { callee } else { self }
}

// Python itself refuses deeper nesting, and the limit keeps the checker within its stack.
const max_nesting = 200

// From the loosest to the tightest.
const operator_levels: List<List<Text>> = [
  ["|"],
  ["^"],
  ["&"],
  ["<<", ">>"],
  ["+", "-"],
  ["*", "/", "//", "%"],
]

pub type Cursor { tokens: List<Token>, at: Int, nesting: Int }

pub fn Cursor.new(take tokens: List<Token>) -> Cursor {
  require not tokens.is_empty()

  Cursor { tokens, at: 0, nesting: 0 }
}

pub fn Cursor.is_at_end(self) -> Bool { @at == @tokens.size }

pub fn Cursor.sees(self, text: Str, ahead: Int = 0) -> Bool {
  @tokens.get(@at + ahead) is some(token) and token.text == text
}

// Consumes a token, or two such as "not in", and returns whether they came next.
pub fn Cursor.eat(edit self, text: Str) -> Bool {
  (first, second) = text.cut(' ')
  if not @sees(first) or (second is some(word) and not @sees(word, 1)) { return false }
  @at += if second is none { 1 } else { 2 }
  true
}

pub fn Cursor.need(edit self, text: Str) {
  if not @eat(text) { fail @unexpected() }
}

pub fn Cursor.unexpected(self) -> Problem {
  token = @tokens.get(@at) else return Problem { span: @here(), message: "the line ends too soon" }
  Problem { span: token.span, message: "`{token.text.first_bytes(40)}` is outside the syntax here" }
}

// The span of the next token, or at the end of the line, of the last one.
pub fn Cursor.here(self) -> Span { @tokens[min(@at, @tokens.size - 1)].span }

pub fn Cursor.since(self, start: Span) -> Span { start.through(@tokens[@at - 1].span) }

pub fn Cursor.name(edit self) -> Text {
  token = @tokens.get(@at) else fail @unexpected()
  if token.kind != :word or lexer.keywords.has(token.text) { fail @unexpected() }
  @at += 1
  token.text
}

fn Cursor.descend(edit self) {
  @nesting += 1
  if @nesting > max_nesting {
    fail Problem { span: @here(), message: "it's nested too deeply" }
  }
}

// Reads `a` or `a, b`.
pub fn Cursor.expressions(edit self) -> Expr {
  first = @expression()
  if not @sees(",") { return first }
  start = first.span
  var items: List<Expr> = [first]
  while @eat(",") and not (@is_at_end() or @sees(")") or @sees("]") or @sees("=")) {
    items.push(@expression())
  }

  Expr { span: @since(start), form: :tuple(items) }
}

pub fn Cursor.expression(edit self) -> Expr {
  start = @here()
  @descend()
  var value = @junction(:disjunction)
  if @eat("if") {
    condition = @junction(:disjunction)
    @need("else")
    otherwise = @expression()
    value = Expr { span: @since(start), form: :choice(condition, value, otherwise) }
  }

  @nesting -= 1
  value
}

fn Cursor.junction(edit self, joiner: Joiner) -> Expr {
  start = @here()
  var parts = List<Expr>()
  loop {
    parts.push(if joiner == :disjunction { @junction(:conjunction) } else { @negation() })
    if not @eat(joiner.word) { break }
  }

  if parts.size == 1 { return parts.remove(0) }
  Expr { span: @since(start), form: :junction(joiner, parts) }
}

fn Cursor.negation(edit self) -> Expr {
  start = @here()
  if not @eat("not") { return @comparison() }
  @descend()
  operand = @negation()
  @nesting -= 1
  Expr { span: @since(start), form: :negation(operand) }
}

fn Cursor.comparison(edit self) -> Expr {
  start = @here()
  first = @arithmetic(0)
  var rest = List<(Relation, Expr)>()
  while @relation() is some(relation) { rest.push((relation, @arithmetic(0))) }
  if rest.is_empty() { first } else { Expr { span: @since(start), form: :comparison(first, rest) } }
}

fn Cursor.relation(edit self) -> Relation? {
  for relation in Relation.all {
    if @eat(relation.words) { return relation }
  }

  none
}

fn Cursor.arithmetic(edit self, level: Int) -> Expr {
  operators = operator_levels.get(level) else return @signed()
  start = @here()
  first = @arithmetic(level + 1)
  var rest = List<(Text, Expr)>()
  while @eat_one_of(operators) is some(operator) { rest.push((operator, @arithmetic(level + 1))) }
  if rest.is_empty() { first } else { Expr { span: @since(start), form: :arithmetic(first, rest) } }
}

pub fn Cursor.eat_one_of(edit self, choices: [Text]) -> Text? {
  chosen: Text = try choices.first_where(choice => @sees(choice))
  @at += 1
  chosen
}

fn Cursor.signed(edit self) -> Expr {
  start = @here()
  if @eat_one_of(["-", "+", "~"]) is some(sign) {
    operand = @nested_signed()
    return Expr { span: @since(start), form: :signed(sign, operand) }
  }

  base = @postfix()
  if not @eat("**") { return base }
  exponent = @nested_signed()
  Expr { span: @since(start), form: :arithmetic(base, [("**", exponent)]) }
}

fn Cursor.nested_signed(edit self) -> Expr {
  @descend()
  operand = @signed()
  @nesting -= 1
  operand
}

// Reads a value and the attributes, calls and indexes that follow it.
pub fn Cursor.postfix(edit self) -> Expr {
  start = @here()
  nesting = @nesting
  form = @atom()
  var value = Expr { span: @since(start), form }
  while @eat_one_of([".", "(", "["]) is some(opener) {
    @descend()
    longer: Form = match opener {
      "." => :attribute(value, @name())
      "(" => :call(value, @arguments())
      else => :index(value, @subscript())
    }

    value = Expr { span: @since(start), form: longer }
  }

  @nesting = nesting
  value
}

// Consumes the comma or the closing bracket after an item.
pub fn Cursor.end_item(edit self, closer: Str) {
  if not @sees(closer) { @need(",") }
}

// Reads what follows the opening bracket of a call.
pub fn Cursor.arguments(edit self) -> List<Argument> {
  var arguments = List<Argument>()
  while not @eat(")") {
    var label: Text? = none
    if @sees("=", 1) {
      label = @name()
      @need("=")
    }

    arguments.push(Argument { label, value: @expression() })
    @end_item(")")
  }

  arguments
}

fn Cursor.subscript(edit self) -> Expr {
  start = @here()
  var bounds = List<Expr>()
  loop {
    is_left_out = @sees(":") or (@sees("]") and not bounds.is_empty())
    bounds.push(
      if is_left_out { Expr { span: start, form: :constant(:nothing) } } else { @expressions() }
    )
    if not @eat(":") { break }
  }

  @need("]")
  if bounds.size == 1 {
    bounds.remove(0)
  } else {
    Expr { span: @since(start), form: :slice(bounds) }
  }
}

fn Cursor.atom(edit self) -> Form {
  token = @tokens.get(@at) else fail @unexpected()
  if token.kind == :string { return @strings() }
  if token.kind == :number {
    number = token.text.replace("_", "").to_int()
    constant: Constant = if number is some(whole) { :number(whole) } else { :spelled(token.text) }
    @at += 1
    return :constant(constant)
  }

  if @eat("None") { return :constant(:nothing) }
  if @eat("True") { return :constant(:flag(true)) }
  if @eat("False") { return :constant(:flag(false)) }
  if @eat("...") { return :constant(:spelled("...")) }
  if @eat("[") { return :list(@items("]")) }
  if @eat("\{") { return @braces() }
  if not @eat("(") { return :name(@name()) }
  if @eat(")") { return :tuple([]) }
  inner = @expressions()
  @need(")")
  inner.form
}

fn Cursor.items(edit self, closer: Str) -> List<Expr> {
  var items = List<Expr>()
  while not @eat(closer) {
    items.push(@expression())
    @end_item(closer)
  }

  items
}

fn Cursor.braces(edit self) -> Form {
  var entries = List<(Expr, Expr)>()
  while not @eat("}") {
    key = @expression()
    if entries.is_empty() and not @sees(":") {
      @end_item("}")
      return :set([key] + @items("}"))
    }

    @need(":")
    entries.push((key, @expression()))
    @end_item("}")
  }

  :dict(entries)
}

// Reads a string and any that follow it, which are joined.
fn Cursor.strings(edit self) -> Form {
  var spelling = "", frame = "", is_plain = true, holes = List<Expr>()
  while @tokens.get(@at) is some(token) and token.kind == :string {
    quote = token.text.find_in(ascii_set(`"'`)) else panic("a string token has a quote")
    prefix = token.text[..quote].lower_ascii()
    body = between_quotes(token.text[quote..])
    spelling.add(token.text)
    if prefix.has('b') or body.has('\\') { is_plain = false }
    frame.add(
      if prefix.has('f') {
        cut_holes(body, token.span, edit holes)
      } else {
        body.replace("\{", "\{\{").replace("}", "}}")
      }
    )

    @at += 1
  }

  if not holes.is_empty() { return :template(frame, holes) }
  if not is_plain { return :constant(:spelled(spelling)) }
  :constant(:text(frame.replace("\{\{", "\{").replace("}}", "}")))
}

// Moves an f-string's expressions to `holes`, each with the string's span, and returns the rest.
fn cut_holes(body: Str, span: Span, edit holes: List<Expr>) -> Text {
  var frame = "", rest = body
  while rest.cut('{') is (before, some(after)) {
    frame.add("{before}\{")
    if after.starts_with("\{") {
      frame.add("\{")
      rest = after[1..]
      continue
    }

    code = after.cut('}').0
    [line] = lexer.lex(code, span.file).lines
      else fail Problem { span, message: "this f-string is outside the syntax" }
    var cursor = Cursor(line.tokens.map(token => Token { ..token, span }))
    holes.push(cursor.expression())
    if not (cursor.is_at_end() or cursor.sees("!") or cursor.sees(":") or cursor.sees("=")) {
      fail cursor.unexpected()
    }

    rest = after[line.tokens[cursor.at - 1].span.end..]
  }

  frame + rest
}

fn between_quotes(string: Str) -> Str {
  quote = string[..if string.starts_with(`"""`) or string.starts_with("'''") { 3 } else { 1 }]
  string[quote.size..].trim_suffix(quote)
}
