// Reads names straight from tokens, so that this can be done for code that's outside the syntax.
import ./layout
import ./lexer { Line, Token }

// Returns the b of a.b, or else the whole name.
pub fn last_part(name: Str) -> Str { name.cut_last('.').1 else name }

// Returns the name of the function that a line defines.
pub fn defined_name(line: Line) -> Text? {
  tokens = if line.tokens[0].text == "async" { line.tokens[1..] } else { line.tokens[..] }
  [keyword, name, ..] = tokens else return none
  if keyword.text == "def" and name.kind == :word { name.text } else { none }
}

pub fn class_name(line: Line) -> Text? {
  [keyword, name, ..] = line.tokens else return none
  if keyword.text == "class" { name.text } else { none }
}

// Visits every name, with the position of its last word, apart from one that a `def` defines. For
// a.b, those are a, .b and a.b.
fn for_each_name(tokens: [Token], visit: fn(Int, Str)) {
  var dotted = ""
  for at, token in tokens {
    before = if at == 0 { "" } else { tokens[at - 1].text[..] }
    if token.kind != :word or before == "def" { continue }
    dotted = if before == "." { "{dotted.last_bytes(200)}.{token.text}" } else { token.text }
    if before == "." { visit(at, ".{token.text}") }
    visit(at, dotted)
  }
}

pub fn mentions_in(lines: [Line]) -> Set<Text> {
  var mentions = Set<Text>()
  for line in lines {
    for_each_name(line.tokens, (_, name) => _ = mentions.add(name))
  }

  mentions
}

// Returns the names that are assigned to at the start of a line, and those that are only labels.
pub fn variables_and_labels_in(lines: [Line]) -> Set<Text> {
  var variables = Set<Text>(), labels = Set<Text>()
  for line in lines {
    for at, token in line.tokens {
      if token.kind != :word or line.tokens.get(at + 1)?.text != "=" { continue }
      if at == 0 { variables.add(token.text) } else { labels.add(token.text) }
    }
  }

  if labels.is_empty() { return variables }
  for line in lines {
    for at, token in line.tokens {
      if line.tokens.get(at + 1)?.text != "=" { _ = labels.swap_remove(token.text) }
    }
  }

  variables.union(labels)
}

// Returns what a line calls or raises as it runs. For a.b(), those are a.b and .b. A decorator
// isn't followed, and a lambda's body doesn't run yet.
pub fn callees_on(line: Line) -> List<Text> {
  tokens = line.tokens
  end = tokens.find_where(token => token.text is "@" | "lambda" | "def" | "class") else tokens.size
  raise = tokens.find_where(token => token.text == "raise") else end
  var names = List<Text>()
  for_each_name(tokens[..end], (at, name) => {
    if at > raise or tokens.get(at + 1)?.text == "(" { names.push(name) }
  })

  names
}

// Returns each plain name that a line calls, as in a(b).
pub fn calls_in(line: Line) -> List<Text> {
  var names = List<Text>()
  for at, token in line.tokens {
    before = if at == 0 { "" } else { line.tokens[at - 1].text[..] }
    is_call = token.kind == :word and is_called(line.tokens, at)
    if is_call and before is not ("." | "def" | "class") { names.push(token.text) }
    if token.kind == :string { names.append(calls_in_template(token)) }
  }

  names
}

// Brackets of its own make no difference, so (a)(b) calls a, while f(a)(b) doesn't.
fn is_called(tokens: [Token], at: Int) -> Bool {
  var depth = 0
  while tokens.get(at - depth - 1)?.text == "(" and tokens.get(at + depth + 1)?.text == ")" {
    depth += 1
  }

  if tokens.get(at + depth + 1)?.text != "(" { return false }
  if depth == 0 { return true }
  before = tokens.get(at - depth - 1) else return true
  lexer.keywords.has(before.text)
    or (before.kind == :symbol and before.text is not (")" | "]" | "}"))
}

fn calls_in_template(string: Token) -> List<Text> {
  quote = string.text.find_in(ascii_set(`"'`)) else panic("a string token has a quote")
  if not string.text[..quote].lower_ascii().has('f') { return [] }

  // A hole may have braces of its own, for a dict or for a hole in its format.
  text = string.text
  var names = List<Text>(), depth = 0, start = 0, at = quote
  while text.get(at) is some(byte) {
    at += 1
    if byte == '{' and depth == 0 and text.get(at) == '{' {
      at += 1
    } else if byte == '{' {
      if depth == 0 { start = at }
      depth += 1
    } else if byte == '}' and depth > 0 {
      depth -= 1
      if depth > 0 { continue }
      for line in lexer.lex(text[start..at - 1], string.span.file).lines {
        names.append(calls_in(line))
      }
    }
  }

  names
}

// Returns the name that a line assigns to, if it has just one and does nothing more.
pub fn assigned_name(line: Line) -> Text? {
  does_more = line.tokens.any(token => token.text is ";" | "yield")
  if line.tokens.get(1)?.text != "=" or does_more { return none }
  var depth = 0
  for token in line.tokens[2..] {
    depth += layout.depth_change(token)
    if depth == 0 and token.text == "lambda" { break }
    if depth == 0 and token.text == "=" { return none }
  }

  line.tokens[0].text
}

// Returns the names that a line may give a value.
pub fn names_bound_on(line: Line) -> List<Text> {
  if (defined_name(line) else class_name(line)) is some(name) { return [name] }

  tokens = line.tokens
  end = end_of_targets(tokens)
  var names = List<Text>()
  for at, token in tokens {
    (before, after) = (tokens.get(at - 1)?.text else "", tokens.get(at + 1)?.text else "")
    if token.kind != :word or before == "." or after is "." | "(" | "[" { continue }
    if (at < end or before == "as" or after == ":=") and not lexer.keywords.has(token.text) {
      names.push(token.text)
    }
  }

  names
}

// Returns the b of each `a.b = c`.
pub fn attributes_set_in(lines: [Line]) -> Set<Text> {
  var names = Set<Text>()
  for line in lines {
    tokens = line.tokens
    if not tokens.any(token => token.text == ".") { continue }
    end = end_of_targets(tokens)
    for at in 2..tokens.size {
      if tokens[at - 1].text != "." or tokens.get(at + 1)?.text is some("." | "(" | "[") {
        continue
      }

      if at < end or tokens.get(at - 3)?.text == "as" { names.add(tokens[at].text) }
    }
  }

  names
}

// Returns the position before which a line has all that it assigns to.
fn end_of_targets(tokens: [Token]) -> Int {
  last_sign = layout.outermost(tokens, token => lexer.is_assignment_sign(token.text)).last() else 0
  match tokens[0].text {
    "del" | "import" | "from" => tokens.size
    "for" => max(tokens.find_where(token => token.text == "in") else 0, last_sign)
    else => last_sign
  }
}

// Returns the names that a function lists after `keyword`, and also assigns to.
pub fn names_set_under(keyword: Str, lines: [Line], mentions: Set<Text>) -> Set<Text> {
  if not mentions.has(keyword) { return Set() }
  var listed = Set<Text>(), assigned = Set<Text>()
  for line in layout.body_of(lines) {
    for tokens in line.tokens.split_where(token => token.text == ";") {
      if tokens.find_where(token => token.text == keyword) is some(at) {
        listed.extend(tokens[at + 1..].map(token => token.text))
      } else if not tokens.is_empty() {
        assigned.extend(names_bound_on(Line { indent: line.indent, tokens }))
      }
    }
  }

  listed.intersection(assigned)
}

// Returns each parameter of a `def`, with whether it has a default.
pub fn parameters_on(line: Line) -> List<(Text, Bool)> {
  var parameters = List<(Text, Bool)>(), depth = 0
  for at, token in line.tokens {
    if depth == 1 and token.kind == :word and line.tokens[at - 1].text is "(" | "," {
      parameters.push((token.text, false))
    }

    if depth == 1 and token.text == "=" and edit parameters.last() is some(last) { last.1 = true }
    depth += layout.depth_change(token)
    if depth == 0 and token.text == ")" { break }
  }

  parameters
}

// Returns the b of each `a=b` on a `def` line.
pub fn plain_defaults_on(line: Line) -> List<Text> {
  var names = List<Text>()
  for at in 2..line.tokens.size {
    if line.tokens[at - 2].text == "=" and line.tokens[at].text is "," | ")" {
      names.push(line.tokens[at - 1].text)
    }
  }

  names
}
