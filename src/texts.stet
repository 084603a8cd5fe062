// Texts that aren't worked out, but that can't be empty, and so are always true.
part of values

const quotes = ascii_set(`"'`)

// Returns a string's text, with any escapes as they're spelled.
fn Value.wording(self) -> Str? {
  match @shape {
    :constant(:text(text)) => text[..]
    :constant(:spelled(text)) => text[(try text.find_in(quotes))..].trim_chars(quotes)
    else => none
  }
}

// Returns whether a format has any text of its own, outside its holes. Two braces stand for one.
fn has_words_around_holes(format: Str) -> Bool {
  var depth = 0
  for at, byte in format.bytes {
    match byte {
      '{' if depth > 0 or format.get(at + 1) != '{' => depth += 1
      '}' if depth > 0 => depth -= 1
      else => if depth == 0 { return true }
    }
  }

  false
}

// The same for a format whose holes are like %s and %(name)5d.
fn has_words_around_percents(format: Str) -> Bool {
  pieces = format.split('%').list()
  not pieces[0].is_empty() or pieces[1..].any(piece => {
    hole = if piece.starts_with("(") { piece.cut(')').1 else "" } else { piece }
    from_letter = hole[hole.skip(0, ascii_set("#0123456789-+ .*hlL"))..]
    from_letter.size > 1
  })
}

fn Heap.is_always_true(self, value: Value) -> Bool {
  match value.shape {
    :object(id) => @objects[id].is_always_true
    else => value.wording()?.is_empty() == false
  }
}

// Returns `value`, which from now on counts as true.
pub fn Heap.always_true(edit self, take value: Value) -> Value {
  if value.shape is :object(id) {
    @objects[id].edit_value(object => object.is_always_true = true)
  }

  value
}

// Returns an f-string, or the result of `format`.
pub fn Heap.fill_in(edit self, format: Str, filling: [Value], labels: Str = "") -> Value {
  result = @derive("format{labels} {format}", filling)
  if has_words_around_holes(format) { @always_true(result) } else { result }
}

// Returns whether an operator's result is a text that can't be empty.
fn Heap.gives_words(self, operator: Str, left: Value, right: Value) -> Bool {
  match operator {
    "+" => @is_always_true(left) or @is_always_true(right)
    "%" => left.wording() is some(format) and has_words_around_percents(format)
    else => false
  }
}
