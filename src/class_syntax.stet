// A file's classes. Like its functions, they're found from their first lines alone.
part of scripts

pub data Class {
  name: Text,
  span: Span,  // Of the name.
  last_line: Int,
  is_nested: Bool,            // In a function or in another class.
  bases: List<Expr>? = none,  // There are none if its first line can't be read.
  base_mentions: Set<Text>,
  decorators: List<Expr> = [],
  decorator_mentions: Set<Text>,
  problem: Problem? = none,   // What keeps the class as a whole from being followed.
  reads_any_attribute: Bool,  // It has a `getattr(self, name)`, and so may call any of its methods.
  body: List<Member>,
}

// Returns all that a class's body assigns to its `__test__`, whether or not that's reached.
pub fn Class.switch_values(self) -> List<Expr> {
  @body
    .filter(member => member.binds.has(switch_name))
    .flat_map(member => switches_in([member.statement]))
    .filter_map(((owner, value)) => if owner is none { value } else { none })
}

// Returns the position of the class that's defined on a line.
pub fn Script.class_on(self, line: Int) -> Int {
  @classes.partition_point(class => class.span.line < line)
}

fn find_classes(lines: [Line]) -> List<Class> {
  var classes = List<Class>(), indents = List<Int>()
  for at, line in lines {
    while indents.last() is some(indent) and indent >= line.indent { _ = indents.pop() }
    opens_class = names.class_name(line) is not none
    if opens_class {
      classes.push(parse_class(lines, at, is_nested: not indents.is_empty()))
    }

    if opens_class or names.defined_name(line) is not none { indents.push(line.indent) }
  }

  classes
}

pub fn nested_class(span: Span) -> Problem {
  Problem { span, message: "nested classes are outside the syntax" }
}

fn parse_class(lines: [Line], at: Int, is_nested: Bool) -> Class {
  line = lines[at]
  colon = layout.colon_on(line)
  end = layout.end_of_block(lines, at)
  head = line.tokens[..colon]
  decorator_lines = lines[layout.first_decorator(lines, at)..at]
  var class = Class {
    name: line.tokens[1].text,
    span: Span { ..line.tokens[1].span, line: line.tokens[0].span.line },
    last_line: lines[end - 1].tokens[0].span.line,
    is_nested,
    base_mentions: names.mentions_in([
      Line { indent: 0, tokens: head.last_items(max(colon - 2, 0)) },
    ]),
    decorator_mentions: names.mentions_in(decorator_lines),
    reads_any_attribute: lines[at..end].any(inner => has_open_getattr(inner.tokens)),
    body: members_in(layout.body_of(lines[at..end])),
  }

  class.read_head(line, decorator_lines) catch problem { class.problem = problem }
  if is_nested { class.problem = nested_class(class.span) }
  class
}

fn Class.read_head(edit self, line: Line, decorator_lines: [Line]) {
  var cursor = Cursor.new(line.tokens)
  cursor.need("class")
  _ = cursor.name()
  arguments = if cursor.eat("(") { cursor.arguments() } else { [] }
  cursor.need(":")
  if layout.has_definition_after_colon(line) { fail cursor.unexpected() }
  @bases = arguments.filter(argument => argument.label is none).map(argument => argument.value)
  if arguments.first_where(argument => argument.label is not none) is some(option) {
    fail Problem { span: option.value.span, message: "metaclasses are outside the syntax" }
  }

  for decorator in decorator_lines { @decorators.push(parse_decorator(decorator)) }
}

fn has_open_getattr(tokens: [Token]) -> Bool {
  for at, token in tokens {
    if token.text != "getattr" { continue }
    [_, _, owner, _, name, next, ..] = tokens[at..] else break
    is_fixed = name.kind == :string and not name.text.has('{') and next.text is "," | ")"
    if owner.text is "self" | "cls" and not is_fixed { return true }
  }

  false
}
