test "a function's parts are read" {
  script = parse("a.py", "@a\n@b(1)\ndef f(x: int, y=2) -> None:\n  z.w()\n  pass", 0)
  expect script.functions is [function] and function.span.line == 3
  expect script.functions[0].code is :readable(Code {
    decorator_mentions: _,
    decorators: [_, _],
    parameters: [Parameter { name: "x", fallback: none }, Parameter { fallback: some(_), .. }],
    body: [_, _],
  })

  expect script.mentions.has("z.w") and not script.mentions.has("f")
}

test "a function is found wherever it is" {
  source = """
    def a():
      def b(): pass
    class C:
      def d(self): pass
    if e:
      async def f(): pass
    def g(:
    def h(): pass
    """
  functions = parse("a.py", source, 0).functions
  expect functions.map(
    function => "{function.name} {function.home} {function.code is :readable(_)}"
  )
    == [
      "a top_level true",
      "b in_function(\"a\") true",
      "d in_class(\"C\") true",
      "f top_level false",
      "g top_level false",
      "h top_level true",
    ]
}

test "one statement outside the syntax makes its function unreadable" {
  script = parse("a.py", "def a():\n  assert b\n  if c:\n    yield", 0)
  expect script.functions[0].code is :unreadable(problem) and problem.span.line == 4
}

table Piece  | text: Str {
  definition | "\ndef test_a():"
  nested     | "\n  def test_a():"
  indent     | "\n  "
  open       | "("
  close      | ")"
  quote      | " ' "
  decorator  | "\n@"
  condition  | "\nif a:"
  name       | " a "
  comma      | ","
  assign     | "="
}

test "no damage hides a definition" (pieces: List<Piece>) {
  script = parse("a.py", pieces.map(piece => piece.text).join(""), 0)
  expect script.functions.size == pieces.count(piece => piece is :definition | :nested)
}
