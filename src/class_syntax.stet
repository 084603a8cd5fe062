// A file's classes. Like its functions, they're found from their first lines alone.
part of scripts

pub data Class {
  name: Text,
  span: Span,  // Of the name.
  last_line: Int,
  is_nested: Bool,            // In a function or in another class.
  bases: List<Expr>? = none,  // There are none if its first line can't be read.
  base_mentions: Set<Text>,
  decorators: List<Expr> = [],
  decorator_mentions: Set<Text>,
  problem: Problem? = none,   // What keeps the class as a whole from being followed.
  reads_any_attribute: Bool,  // It has a `getattr(self, name)`, and so may call any of its methods.
  body: List<Member>,
}

// A statement that's directly in a class. If it can't be followed, only what it names is in doubt.
pub data Member { statement: Statement, binds: Set<Text>, mentions: Set<Text> }

pub const switch_name = "__test__"

// Returns all that a class's body assigns to its `__test__`, whether or not that's reached.
pub fn Class.switch_values(self) -> List<Expr> {
  @body
    .filter(member => member.binds.has(switch_name))
    .flat_map(member => switches_in([member.statement]))
    .filter_map(((owner, value)) => if owner is none { value } else { none })
}

// Returns the b of each `__test__ = b` in a block, and both parts of each `a.__test__ = b`.
pub fn switches_in(block: [Statement]) -> List<(Expr?, Expr)> {
  block.flat_map(statement => match statement.action {
    :assign(targets, value) => targets.filter_map(target => match target.form {
      :name(name) if name == switch_name => (none, value)
      :attribute(owner, name) if name == switch_name => (owner, value)
      else => none
    })
    else => switches_in(statement.children())
  })
}

// Returns the position of the class that's defined on a line.
pub fn Script.class_on(self, line: Int) -> Int {
  @classes.partition_point(class => class.span.line < line)
}

fn find_classes(lines: [Line]) -> List<Class> {
  var classes = List<Class>(), indents = List<Int>()
  for at, line in lines {
    while indents.last() is some(indent) and indent >= line.indent { _ = indents.pop() }
    opens_class = statements.class_name(line) is not none
    if opens_class {
      classes.push(parse_class(lines, at, is_nested: not indents.is_empty()))
    }

    if opens_class or statements.defined_name(line) is not none { indents.push(line.indent) }
  }

  classes
}

pub fn nested_class(span: Span) -> Problem {
  Problem { span, message: "nested classes are outside the syntax" }
}

fn parse_class(lines: [Line], at: Int, is_nested: Bool) -> Class {
  line = lines[at]
  colon = outermost(line.tokens, token => token.text == ":").first() else line.tokens.size
  end = statements.end_of_block(lines, at)
  head = line.tokens[..colon]
  decorator_lines = lines[first_decorator(lines, at)..at]
  var class = Class {
    name: line.tokens[1].text,
    span: Span { ..line.tokens[1].span, line: line.tokens[0].span.line },
    last_line: lines[end - 1].tokens[0].span.line,
    is_nested,
    base_mentions: lexer.mentions_in([
      Line { indent: 0, tokens: head.last_items(max(colon - 2, 0)) },
    ]),
    decorator_mentions: lexer.mentions_in(decorator_lines),
    reads_any_attribute: lines[at..end].any(inner => has_open_getattr(inner.tokens)),
    body: members_in(body_of(lines[at..end])),
  }

  class.read_head(line, decorator_lines) catch problem { class.problem = problem }
  if is_nested { class.problem = nested_class(class.span) }
  class
}

fn Class.read_head(edit self, line: Line, decorator_lines: [Line]) {
  var cursor = Cursor.new(line.tokens)
  cursor.need("class")
  _ = cursor.name()
  arguments = if cursor.eat("(") { cursor.arguments() } else { [] }
  cursor.need(":")

  // Only the start of a line can define something.
  if cursor.sees("def") or cursor.sees("async") or cursor.sees("class") { fail cursor.unexpected() }
  @bases = arguments.filter(argument => argument.label is none).map(argument => argument.value)
  if arguments.first_where(argument => argument.label is not none) is some(option) {
    fail Problem { span: option.value.span, message: "metaclasses are outside the syntax" }
  }

  for decorator in decorator_lines { @decorators.push(parse_decorator(decorator)) }
}

fn has_open_getattr(tokens: [Token]) -> Bool {
  for at, token in tokens {
    if token.text != "getattr" { continue }
    [_, _, owner, _, name, next, ..] = tokens[at..] else break
    is_fixed = name.kind == :string and not name.text.has('{') and next.text is "," | ")"
    if owner.text is "self" | "cls" and not is_fixed { return true }
  }

  false
}

// Returns the positions of the wanted tokens that aren't in brackets.
fn outermost(tokens: [Token], is_wanted: fn(Token) -> Bool) -> List<Int> {
  var found = List<Int>(), depth = 0
  for at, token in tokens {
    if depth == 0 and is_wanted(token) { found.push(at) }
    depth += statements.depth_change(token)
  }

  found
}

fn members_in(lines: [Line]) -> List<Member> {
  statements_in(lines).map(((statement, own)) => member_of(statement, own))
}

// Returns each statement with its lines, apart from the bodies of its functions and classes.
fn statements_in(lines: [Line]) -> List<(Statement, List<Line>)> {
  block = statements.parse_block(lines, lines.map(line => line.indent).min() else return [])
  var found = List<(Statement, List<Line>)>(), start = 0
  for at, statement in block {
    end = match block.get(at + 1) {
      some(next) => lines.partition_point(line => line.tokens[0].span.start < next.span.start)
      none => lines.size
    }

    found.push((statement, without_bodies(lines[start..end])))
    start = end
  }

  found
}

fn member_of(statement: Statement, lines: [Line]) -> Member {
  Member {
    statement,
    binds: Set.of(lines.flat_map(line => names_bound_on(line))),
    mentions: if statement.action is :define(_) { Set() } else { lexer.mentions_in(lines) },
  }
}

fn without_bodies(lines: [Line]) -> List<Line> {
  var kept = List<Line>(), at = 0
  while lines.get(at) is some(line) {
    kept.push(line)
    has_body = (statements.defined_name(line) else statements.class_name(line)) is not none
    at = if has_body { statements.end_of_block(lines, at) } else { at + 1 }
  }

  kept
}

// Returns the names that a line may give a value, even if it's outside the syntax.
fn names_bound_on(line: Line) -> List<Text> {
  if (statements.defined_name(line) else statements.class_name(line)) is some(name) {
    return [name]
  }

  tokens = line.tokens
  end = end_of_targets(tokens)
  var names = List<Text>()
  for at, token in tokens {
    (before, after) = (tokens.get(at - 1)?.text else "", tokens.get(at + 1)?.text else "")
    if token.kind != :word or before == "." or after is "." | "(" | "[" { continue }
    if (at < end or before == "as" or after == ":=") and not lexer.keywords.has(token.text) {
      names.push(token.text)
    }
  }

  names
}

// This goes by tokens, so that it can be said of a function that's outside the syntax.
fn attributes_set_in(lines: [Line]) -> Set<Text> {
  var names = Set<Text>()
  for line in lines {
    tokens = line.tokens
    if not tokens.any(token => token.text == ".") { continue }
    end = end_of_targets(tokens)
    for at in 2..tokens.size {
      if tokens[at - 1].text != "." or tokens.get(at + 1)?.text is some("." | "(" | "[") {
        continue
      }

      if at < end or tokens.get(at - 3)?.text == "as" { names.add(tokens[at].text) }
    }
  }

  names
}

// Returns the position before which a line has all that it assigns to.
fn end_of_targets(tokens: [Token]) -> Int {
  last_sign = outermost(tokens, token => statements.is_assignment_sign(token.text)).last() else 0
  match tokens[0].text {
    "del" | "import" | "from" => tokens.size
    "for" => max(tokens.find_where(token => token.text == "in") else 0, last_sign)
    else => last_sign
  }
}
