import ./lexer

fn parse(source: Str) -> Expr {
  lines = lexer.lex(source, 0).lines
  var cursor = Cursor.new(lines[0].tokens)
  parsed = cursor.expressions()
  if not cursor.is_at_end() { fail cursor.unexpected() }
  parsed
}

// Shows how an expression was grouped.
fn Expr.shown(self) -> Text {
  match @form {
    :constant(:text(text)) => "'{text}'"
    :constant(:number(number)) => "{number}"
    :constant(constant) => "{constant}"
    :template(frame, holes) => group(frame, holes)
    :name(name) => name
    :list(items) => group("list", items)
    :tuple(items) => group("tuple", items)
    :set(items) => group("set", items)
    :slice(items) => group("slice", items)
    :dict(entries) => group("dict", entries.flat_map(((key, value)) => [key, value]))
    :attribute(owner, name) => "{owner.shown()}.{name}"
    :index(owner, key) => group("index", [owner, key])
    :call(callee, arguments) => group(callee.shown(), arguments.map(argument => argument.value))
    :signed(sign, operand) => group(sign, [operand])
    :arithmetic(first, rest) => {
      "({first.shown()}{rest.map(((sign, next)) => " {sign} {next.shown()}").join("")})"
    }
    :comparison(first, rest) => {
      "({first.shown()}{rest.map(((by, next)) => " {by.words} {next.shown()}").join("")})"
    }
    :negation(operand) => group("not", [operand])
    :junction(joiner, parts) => group(joiner.word, parts)
    :choice(condition, if_true, if_false) => group("if", [condition, if_true, if_false])
  }
}

fn group(name: Str, items: [Expr]) -> Text {
  "{name}({items.map(item => item.shown()).join(", ")})"
}

test "operators bind as in Python" {
  expect parse("a or not b == 1 + 2 * -c ** 2 and d").shown()
    == "or(a, and(not((b == (1 + (2 * -((c ** 2)))))), d))"
  expect parse("a is not b not in c < d").shown() == "(a is not b not in c < d)"
  expect parse("a if b else c if d else e").shown() == "if(b, a, if(d, c, e))"
}

test "calls, indexes and collections" {
  expect parse("a.b(1, c=2,)[3].d").shown() == "index(a.b(1, 2), 3).d"
  expect parse("a[1:]").shown() == "index(a, slice(1, nothing))"
  expect parse("(a), (a,), (), [a], \{a}, \{a: b}, \{}").shown()
    == "tuple(a, tuple(a), tuple(), list(a), set(a), dict(a, b), dict())"
  expect parse("a.b.c").dotted_name() == "a.b.c" and parse("a().c").dotted_name() is none
}

test "only plain literals are worked out" {
  expect parse(`'a' """b""" f"c"`).form == :constant(:text("abc"))
  expect parse(`f"{{a}} {b.c(1)!r} {d:>{e}}"`).shown() == `{{a}} {!r} {:>{}}(b.c(1), d, e)`
  expect parse(each(`f"{}"`, `f"{a b}"`)) fails Problem { .. }
  expect parse("1_000").form == :constant(:number(1000))
  spelled = each("2.5", "0x10", "99999999999999999999", `"a\n"`, "b'a'")
  expect parse(spelled).form == :constant(:spelled(spelled))
}

test "what's outside the syntax is named" {
  expect parse("[x for x in y]") fails Problem { message: "`for` is outside the syntax here", .. }
  expect parse("f(*a)") fails Problem { message: "`*` is outside the syntax here", .. }
  expect parse("lambda: 1") fails Problem { message: "`lambda` is outside the syntax here", .. }
  expect parse("a +") fails Problem { message: "the line ends too soon", .. }
}

test "deep nesting is refused" {
  source = "{each("(", "not ", "-", "a.", "a ** ", "a if b else ").repeat(5000)}a"
  expect parse(source) fails Problem { message: "it's nested too deeply", .. }
}
