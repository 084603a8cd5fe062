import ./lexer

fn parse(source: Str) -> List<Statement> { parse_block(lexer.lex(source, 0).lines, 0) }

fn action_of(source: Str) -> Action {
  statements = parse(source)
  expect statements.size == 1
  statements[0].action
}

test "simple statements" {
  expect action_of("a = b, c.d = 1, 2") is :assign([_, _], Expr { form: :tuple(_), .. })
  expect action_of("a: int = 1") is :assign([_], _)
  expect action_of("a[0] //= 2") is :update(_, "//", _)
  expect action_of("assert a, 'why'") is :assert(Expr { form: :name("a"), .. })
  expect action_of("raise A() from b") is :raise(some(_))
  expect action_of("import a.b as c, d")
    == :import_modules([Import { name: "a.b", alias: "c" }, Import { name: "d", alias: none }])
  expect action_of("from ..a import (b, c as d,)")
    == :import_names("..a", [Import { name: "b", alias: none }, Import { name: "c", alias: "d" }])
}

test "compound statements" {
  expect action_of("if a:\n  b\n  c\nelif d: e\nelse:\n f")
    is :branch([Arm { body: [_, _], .. }, Arm { body: [_], .. }], [_])
  expect action_of("for a, b in c:\n  break\nelse:\n  pass")
    is :for_loop(Expr { form: :tuple(_), .. }, _, Loop { body: [_], otherwise: [_] })
  expect action_of("try: a\nexcept B as c: d\nexcept: e\nfinally: f")
    is :attempt(Attempt { handlers: [Handler { name: some("c"), .. }, _], cleanup: [_], .. })
  expect action_of("with a as b, c:\n  d")
    is :manage(_, some(_), [Statement { action: :manage(_, none, [_]), .. }])
}

test "an else belongs to the statement with its indent" {
  expect action_of("if a:\n  if b:\n    c\nelse:\n  d") is :branch([_], [_])
}

test "the top level goes on after a statement that's outside the syntax" {
  actions = parse("class A:\n  b = 1\nc = lambda: 1\ndel d\nasync def e():\n  yield\nf")
    .map(statement => statement.action)
  expect actions
    is [:define_class(1), :unreadable(_, some("c")), :unreadable(_, none), :define(5), :evaluate(_)]
}

test "mistakes are named" {
  (source, message) = each(
    ("a\n  b", "the indentation is uneven"),
    ("if a:\n    b\n  c", "the indentation is uneven"),
    ("if a:\nb", "the block is empty"),
    ("f() = 1", "this can't be assigned to"),
    ("a; b", "`;` is outside the syntax here"),
  )
  expect parse(source)[0].action is :unreadable(problem, _) and problem.message == message
}
