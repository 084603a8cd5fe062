// Expressions.
part of runner

fn Runner.evaluate(edit self, scope: Int, expr: Expr) -> Value {
  max_depth max_recursion

  @spend(expr.span)
  match expr.form {
    :constant(known) => values.constant(known)
    :template => @heap.unknown()
    :name(name) => @look_up(scope, name)
    :list(items) => @sequence(scope, :list, items)
    :tuple(items) | :slice(items) => @sequence(scope, :tuple, items)
    :set(items) => @sequence(scope, :set, items)
    :dict(entries) => {
      var pairs = List<(Value, Value)>()
      for (key, value) in entries { pairs.push((@evaluate(scope, key), @evaluate(scope, value))) }
      @heap.make_dict(pairs)
    }
    :attribute(owner, name) => {
      value = @evaluate(scope, owner)
      @heap.attribute(value, name)
    }
    :index(owner, key) => {
      collection = @evaluate(scope, owner)
      position = @evaluate(scope, key)
      @index(collection, position)
    }
    :call(callee, arguments) => @call(scope, expr.span, callee, arguments)
    :signed(sign, operand) => {
      value = @evaluate(scope, operand)
      @heap.calculate(sign, values.constant(:number(0)), value)
    }
    :arithmetic(first, rest) => {
      var result = @evaluate(scope, first)
      for (operator, next) in rest {
        operand = @evaluate(scope, next)
        result = @heap.calculate(operator, result, operand)
      }

      result
    }
    :comparison(first, rest) => @comparison(scope, first, rest)
    :negation(operand) => {
      value = @evaluate(scope, operand)
      @heap.negate(value)
    }
    :junction(joiner, parts) => @junction(scope, joiner, parts)
    :choice(condition, if_true, if_false) => {
      if @holds(scope, condition) { @evaluate(scope, if_true) } else { @evaluate(scope, if_false) }
    }
  }
}

fn Runner.holds(edit self, scope: Int, condition: Expr) -> Bool {
  value = @evaluate(scope, condition)
  @decide(value, condition.span)
}

// A name that the suite doesn't define is outside code, whether or not it was imported.
fn Runner.look_up(edit self, scope: Int, name: Str) -> Value {
  match @find(scope, name) {
    some(:value(value)) => {
      if @plan is none and value.shape is :function(closure) {
        @used.edit_value(used => _ = used.add(closure.function))
      }

      value
    }
    some(:unreadable(problem)) => fail problem
    none if name == "__name__" => values.constant(:text("imported"))
    none => @heap.outside_name(name)
  }
}

fn Runner.sequence(edit self, scope: Int, kind: values.Sequence, items: [Expr]) -> Value {
  var evaluated = List<Value>()
  for item in items { evaluated.push(@evaluate(scope, item)) }
  @heap.make(:sequence(kind, evaluated))
}

fn Runner.index(edit self, collection: Value, position: Value) -> Value {
  @heap.index(collection, position) catch missing {
    fail Raised { name: missing.error, is_deliberate: false }
  }
}

// `a < b < c` is `a < b and b < c`.
fn Runner.comparison(edit self, scope: Int, first: Expr, rest: [(Relation, Expr)]) -> Value {
  var left = @evaluate(scope, first), result = values.constant(:flag(true))
  for (relation, next) in rest {
    is_open = match @heap.truth(result) {
      :known(false, _) => break
      :known(true, _) => false
      :open(_) => true
    }

    right = @evaluate(scope, next)
    link = @heap.compare(relation, left, right)
    result = if is_open { @heap.join(true, result, link) } else { link }
    left = right
  }

  result
}

fn Runner.junction(edit self, scope: Int, joiner: Joiner, parts: [Expr]) -> Value {
  is_and = joiner == :conjunction
  var result = @evaluate(scope, parts[0])
  for part in parts[1..] {
    if @heap.truth(result) is :known(is_true, _) {
      if is_true != is_and { break }
      result = @evaluate(scope, part)
    } else {
      right = @evaluate(scope, part)
      result = @heap.join(is_and, result, right)
    }
  }

  result
}

fn Runner.call(edit self, scope: Int, span: Span, callee: Expr, arguments: [Argument]) -> Value {
  var given: List<Value> = [@evaluate(scope, callee)]
  for argument in arguments { given.push(@evaluate(scope, argument.value)) }
  _ = @heap.share(given)
  @note(span, :called_outside)
  @heap.unknown()
}
