test "a function's parts are read" {
  script = parse("a.py", "@a\n@b(1)\ndef f(x: int, y=2) -> None:\n  z.w()\n  pass", 0)
  expect script.functions is [function] and function.span.line == 3
  expect script.functions[0].code is :readable(Code {
    decorator_mentions: _,
    decorators: [_, _],
    parameters: [Parameter { name: "x", fallback: none }, Parameter { fallback: some(_), .. }],
    body: [_, _],
  })

  expect script.mentions.has("z.w") and not script.mentions.has("f")
}

test "a function is found wherever it is" {
  source = """
    def a():
      def b(): pass
    class C:
      def d(self): pass
    if e:
      async def f(): pass
    def g(:
    def h(): pass
    """
  functions = parse("a.py", source, 0).functions
  expect functions.map(
    function => "{function.name} {function.home} {function.code is :readable(_)}"
  )
    == [
      "a top_level true",
      "b in_function(\"a\") true",
      "d in_class(\"C\", 0) true",
      "f top_level false",
      "g top_level false",
      "h top_level true",
    ]
}

test "one statement outside the syntax makes its function unreadable" {
  script = parse("a.py", "def a():\n  assert b\n  if c:\n    yield", 0)
  expect script.functions[0].code is :unreadable(problem) and problem.span.line == 4
}

table Piece  | text: Str {
  definition | "\ndef test_a():"
  class      | "\nclass A"
  colon      | ":"
  nested     | "\n  def test_a():"
  indent     | "\n  "
  open       | "("
  close      | ")"
  quote      | " ' "
  decorator  | "\n@"
  condition  | "\nif a:"
  name       | " a "
  comma      | ","
  assign     | "="
}

test "no damage hides a definition" (pieces: List<Piece>) {
  script = parse("a.py", pieces.map(piece => piece.text).join(""), 0)
  expect script.functions.size == pieces.count(piece => piece is :definition | :nested)
}

fn class_in(source: Str) -> Class { parse("a.py", source, 0).classes[0] }

test "a class's parts are read" {
  class = class_in("@a\nclass B(C, d.E):\n  f = 1\n  @g\n  def h(self): i = 1")
  expect class.name == "B" and class.span.line == 2 and class.problem is none
  expect class.bases is some([_, _]) and class.decorators.size == 1
  expect class.body.map(member => member.binds.keys().join(" ")) == ["f", "", "h"]
  expect class_in("class A(B): c = \{1: 2}").body
    is [Member { statement: Statement { action: :assign(_, _), .. }, .. }]
}

test "a statement in a class is known by the names that it may bind" {
  (code, names) = each(
    ("a, b = [c for c in d]", "a b"),
    ("a = b = lambda: c", "a b"),
    ("a += [c for c in d]", "a"),
    ("a.b[0] = f(c=lambda: 1)", ""),
    ("del a", "a"),
    ("for a in b:\n    c = d", "a c"),
    ("with f() as a:\n    def b(self): c = 1", "a b"),
    ("a = 1\n    b = 2", "a b"),
  )
  expect class_in("class A:\n  {code}").body.map(member => member.binds.keys().join(" ")) == [names]
}

test "what keeps a class from being followed is named" {
  (source, message) = each(
    ("class A(B, metaclass=C): pass", "metaclasses are outside the syntax"),
    ("class A(*bases): pass", "`*` is outside the syntax here"),
    ("@a(lambda: 1)\nclass A: pass", "`lambda` is outside the syntax here"),
    ("def a():\n  class B: pass", "nested classes are outside the syntax"),
    ("class A: def b(self): pass", "`def` is outside the syntax here"),
    ("class :", "`:` is outside the syntax here"),
  )
  expect class_in(source).problem?.message == message
}
