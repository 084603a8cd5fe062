// Splits a script into logical lines of tokens. Damage never stops it, because the tests in a
// damaged file still have to be listed.

// A stretch of one file, in bytes, and the line on which it starts.
pub data Span { file: Int, line: Int, start: Int, end: Int }

pub fn Span.through(self, last: Span) -> Span { Span { ..self, end: last.end } }

pub type TokenKind = word | number | string | symbol
pub data Token { kind: TokenKind, text: Text, span: Span }

// A line goes on past a line break inside brackets, or after a backslash.
pub data Line { indent: Int, tokens: List<Token> }

// Something that the checker can't read or follow.
pub data Problem { span: Span, message: Text }

pub data Lexed { lines: List<Line>, damage: Problem? }

const word_bytes = ascii_set_where(c => c is 'a'..='z' | 'A'..='Z' | '0'..='9' | '_')
const form_feed: u8 = 12
const string_prefixes: List<Text> = ["r", "b", "f", "u", "rb", "br", "rf", "fr"]

pub const keywords: List<Text> = [
  "and", "as", "assert", "async", "await", "break", "class", "continue", "def", "del", "elif",
  "else", "except", "finally", "for", "from", "global", "if", "import", "in", "is", "lambda",
  "nonlocal", "not", "or", "pass", "raise", "return", "try", "while", "with", "yield",
]

const long_symbols: List<Text> = [
  "**=", "//=", "<<=", ">>=", "==", "!=", "<=", ">=", "+=", "-=", "*=", "/=", "%=", "&=", "|=",
  "^=", "**", "//", "<<", ">>", "->", ":=", "...",
]

pub const update_operators: List<Text> = [
  "+=", "-=", "*=", "/=", "//=", "%=", "**=", "&=", "|=", "^=", "<<=", ">>=",
]

pub fn is_assignment_sign(text: Str) -> Bool {
  text.ends_with("=") and (text == "=" or update_operators.has(text))
}

type Lexer {
  source: Str,
  file: Int,
  at: Int = 0,
  line_number: Int = 1,
  open_brackets: List<Span> = [],
  damage: Problem? = none,
}

pub fn lex(source: Str, file: Int) -> Lexed {
  var lexer = Lexer { source, file }, lines = List<Line>()
  if source.starts_with("\u{feff}") { lexer.at = 3 }
  while lexer.at < source.size {
    indent = lexer.read_indent()
    tokens = lexer.read_line()
    if not tokens.is_empty() { lines.push(Line { indent, tokens }) }
  }

  Lexed { lines, damage: lexer.damage }
}

fn Lexer.rest(self) -> [u8] { @source.bytes[@at..] }

fn Lexer.report(edit self, span: Span, message: Str) {
  if @damage is none { @damage = Problem { span, message } }
}

fn Lexer.read_indent(edit self) -> Int {
  var indent = 0
  while @source.get(@at) is some(byte) and byte is ' ' | '\t' | lexer.form_feed {
    indent = match byte {
      ' ' => indent + 1
      '\t' => (indent + 1).round_up(8)
      else => 0
    }

    @at += 1
  }

  indent
}

fn Lexer.read_line(edit self) -> List<Token> {
  var tokens = List<Token>()
  while @source.get(@at) is some(byte) {
    if byte == '\n' {
      @at += 1
      @line_number += 1

      // A bracket that's left open mustn't swallow the definitions after it.
      if @open_brackets.is_empty() or starts_definition(@rest()) { break }
    } else if byte.is_space() {
      @at += 1
    } else if byte == '#' {
      @at += @rest().find_or_end('\n')
    } else if @rest().starts_with("\\\n") or @rest().starts_with("\\\r\n") {
      @at += @rest().find_or_end('\n') + 1
      @line_number += 1
    } else {
      tokens.push(@read_token(byte))
    }
  }

  if @open_brackets.first() is some(bracket) { @report(bracket, "a bracket is never closed") }
  @open_brackets.clear()
  tokens
}

fn starts_definition(text: [u8]) -> Bool {
  line = text[text.skip(0, ascii_set(" \t"))..]
  line.starts_with("def ") or line.starts_with("async def ")
}

fn Lexer.read_token(edit self, first: u8) -> Token {
  start = Span { file: @file, line: @line_number, start: @at, end: @at + 1 }
  kind: TokenKind = if first is '"' | '\'' {
    @skip_string(start)
    :string
  } else if first.is_digit() or (first == '.' and @rest().get(1) is some('0'..='9')) {
    @skip_number()
    :number
  } else if is_word_byte(first) {
    @skip_word(start)
  } else {
    @skip_symbol(first, start)
    :symbol
  }

  Token { kind, text: @source[start.start..@at], span: Span { ..start, end: @at } }
}

fn is_word_byte(byte: u8) -> Bool { byte >= 128 or word_bytes.has(byte) }

// A word that's a prefix of a string, like the f in f"…", is a part of that string.
fn Lexer.skip_word(edit self, start: Span) -> TokenKind {
  while @source.get(@at) is some(byte) and is_word_byte(byte) { @at += 1 }
  if @source.get(@at) is not some('"' | '\'') { return :word }
  if not string_prefixes.has(@source[start.start..@at].lower_ascii()) { return :word }

  @skip_string(start)
  :string
}

fn Lexer.skip_number(edit self) {
  while @source.get(@at) is some(byte) {
    is_exponent_sign = byte is '+' | '-' and @source[@at - 1] is 'e' | 'E'
    if not (word_bytes.has(byte) or byte == '.' or is_exponent_sign) { break }
    @at += 1
  }
}

fn Lexer.skip_symbol(edit self, first: u8, start: Span) {
  if first is '(' | '[' | '{' { @open_brackets.push(start) }
  if first is ')' | ']' | '}' and @open_brackets.pop() is none {
    @report(start, "a bracket is closed that was never opened")
  }

  size = long_symbols.first_where(symbol => @rest().starts_with(symbol))?.size else 1
  @at += size
}

// A string that's never closed ends with its first line.
fn Lexer.skip_string(edit self, start: Span) {
  text = @source.bytes[@at..]
  size = string_size(text) else {
    @report(start, "a string is never closed")
    @at += text.find_or_end('\n')
    return
  }

  @line_number += text[..size].count(byte => byte == '\n')
  @at += size
}

fn string_size(text: [u8]) -> Int? {
  is_triple = text.starts_with(`"""`) or text.starts_with("'''")
  quote = text[..if is_triple { 3 } else { 1 }]
  var at: Int = quote.size
  while at < text.size {
    if text[at..].starts_with(quote) { return at + quote.size }
    if text[at] == '\n' and not is_triple { return none }
    at += if text[at..].starts_with("\\\r\n") { 3 } else if text[at] == '\\' { 2 } else { 1 }
  }

  none
}

// Returns the code in a span, on one line, and shortened if it's long.
pub fn Span.excerpt(self, source: Str) -> Text {
  code = source[@start..@end]
  line = code.first_bytes(400).words().list().join(" ")
  if line.size > 100 or code.size > 400 { "{line.first_bytes(97)}..." } else { line }
}
