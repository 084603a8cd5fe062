// How tokens and lines nest, in brackets and in blocks. This holds even outside the syntax.
import ./lexer { Line, Token }

pub fn depth_change(token: Token) -> Int {
  match token.text {
    "(" | "[" | "\{" => 1
    ")" | "]" | "}" => -1
    else => 0
  }
}

// Returns the positions of the wanted tokens that aren't in brackets.
pub fn outermost(tokens: [Token], is_wanted: fn(Token) -> Bool) -> List<Int> {
  var found = List<Int>(), depth = 0
  for at, token in tokens {
    if depth == 0 and is_wanted(token) { found.push(at) }
    depth += depth_change(token)
  }

  found
}

// Returns the position after the line at `header` and the lines that are indented under it.
pub fn end_of_block(lines: [Line], header: Int) -> Int {
  var end = header + 1
  while end < lines.size and lines[end].indent > lines[header].indent { end += 1 }
  end
}

// Returns the position of the colon that ends a `def` or a `class`, or else the end of its line.
pub fn colon_on(head: Line) -> Int {
  outermost(head.tokens, token => token.text == ":").first() else head.tokens.size
}

// Returns the body of the `def` or the `class` on `lines[0]`, which may be on that very line.
pub fn body_of(lines: [Line]) -> List<Line> {
  head = lines[0]
  colon = colon_on(head)
  if colon + 1 >= head.tokens.size { return lines[1..] }
  [Line { indent: head.indent, tokens: head.tokens[colon + 1..] }]
}

// Functions and classes are only found at the start of a line, so such a body mustn't be followed.
pub fn has_definition_after_colon(head: Line) -> Bool {
  head.tokens.get(colon_on(head) + 1)?.text is some("def" | "async" | "class")
}

pub fn first_decorator(lines: [Line], definition: Int) -> Int {
  var first = definition
  while first > 0 and lines[first - 1].tokens[0].text == "@" { first -= 1 }
  first
}
