// Expressions.
part of runner

fn Runner.evaluate(edit self, scope: Int, expr: Expr) -> Value {
  max_depth max_recursion

  @spend(expr.span)
  match expr.form {
    :constant(known) => values.constant(known)
    :template(frame, holes) => {
      var filling = List<Value>()
      for hole in holes { filling.push(@evaluate(scope, hole)) }
      @heap.fill_in(frame, filling)
    }
    :name(name) => {
      value = @look_up(scope, name, expr.span)
      @look_at([value])
      value
    }
    :list(items) => @sequence(scope, :list, items)
    :tuple(items) | :slice(items) => @sequence(scope, :tuple, items)
    :set(items) => @sequence(scope, :set, items)
    :dict(entries) => {
      var pairs = List<(Value, Value)>()
      for (key, value) in entries { pairs.push((@evaluate(scope, key), @evaluate(scope, value))) }
      @heap.make_dict(pairs)
    }
    :attribute(owner, name) => {
      value = @evaluate_owner(scope, owner)
      if @look_up_attribute(value, name, expr.span) is some(own) {
        @look_at([own])
        return own
      }

      if @uncalled_assertion(value, name, expr) is some(method) { return method }
      result = @attribute(value, name, is_on_the_way: false)
      if @heap.stand_in(value) is none { @look_at([result]) }
      @risky(result, expr.span)
    }
    :index(owner, key) => {
      collection = @evaluate(scope, owner)
      position = @evaluate(scope, key)
      item = @index(collection, position)
      if @heap.has_known_keys(collection) and position.shape is :constant(_) {
        item
      } else {
        @risky(item, expr.span)
      }
    }
    :call(callee, arguments) => @call(@prepare_call(scope, expr.span, callee, arguments))
    :signed(sign, operand) => {
      value = @evaluate(scope, operand)
      @heap.calculate(sign, values.constant(:number(0)), value)
    }
    :arithmetic(first, rest) => {
      var result = @evaluate(scope, first)
      for (operator, next) in rest {
        operand = @evaluate(scope, next)
        result = @heap.calculate(operator, result, operand)
      }

      @risky(result, expr.span)
    }
    :comparison(first, rest) => @comparison(scope, first, rest, expr.span)
    :negation(operand) => {
      value = @evaluate(scope, operand)
      @heap.negate(value)
    }
    :junction(joiner, parts) => @junction(scope, joiner, parts)
    :choice(condition, if_true, if_false) => {
      value = @evaluate(scope, condition)
      if @chooses(value, condition.span) {
        @evaluate(scope, if_true)
      } else {
        @evaluate(scope, if_false)
      }
    }
  }
}

fn Runner.holds(edit self, scope: Int, condition: Expr) -> Bool {
  value = @evaluate(scope, condition)
  @decide(value, condition.span)
}

// A name that the suite doesn't define is outside code, whether or not it was imported.
fn Runner.look_up(edit self, scope: Int, name: Str, span: Span) -> Value {
  match @variable(scope, name) {
    some(:value(value)) => {
      @need_unspoiled(value, name, span)
      @note_use(value)
      @admitted(value)
    }
    some(:unreadable(problem)) => fail problem
    none if name == "__name__" => values.constant(:text("imported"))
    none => @heap.outside_name(name, is_builtin: @suite.config.matches(:builtins, name))
  }
}

fn Runner.need_unspoiled(self, value: Value, name: Str, span: Span) {
  if not @heap.is_spoiled(value) { return }
  message = "`{name}` is a view or an iterator, and the checker can't tell what's left in it"
  fail Problem { span, message }
}

fn Runner.sequence(edit self, scope: Int, kind: values.Sequence, items: [Expr]) -> Value {
  var evaluated = List<Value>()
  for item in items { evaluated.push(@evaluate(scope, item)) }
  @heap.make(:sequence(kind, evaluated))
}

fn Runner.index(edit self, collection: Value, position: Value) -> Value {
  @heap.index(collection, position) catch missing { fail @crash(missing.error) }
}

// `a < b < c` is `a < b and b < c`.
fn Runner.comparison(
  edit self,
  scope: Int,
  first: Expr,
  rest: [(Relation, Expr)],
  span: Span,
) -> Value {
  var left = @evaluate(scope, first), result = values.constant(:flag(true))
  for (relation, next) in rest {
    is_open = match @heap.truth(result) {
      :known(false, _) => break
      :known(true, _) => false
      :open(_) => true
    }

    right = @evaluate(scope, next)
    link = @compare(relation, left, right, span)
    result = if is_open { @heap.join(true, result, link) } else { link }
    left = right
  }

  result
}

fn Runner.compare(edit self, relation: Relation, left: Value, right: Value, span: Span) -> Value {
  if relation is not (:equal | :not_equal | :identical | :not_identical) {
    @may_raise_by([left, right], span)
  }

  @heap.compare(relation, left, right)
}

// The right side of `a and b` runs only if a is true. To fork at once would split one condition
// into two, neither of which is a check. So a is kept as a guard, and is only decided if b turns
// out to do more than give a value.
type Guard { id: Int, condition: Value, needs: Bool, span: Span, steps_before: Int }

// Abandons the right side of the `and` or `or` whose guard has this id.
type ShortCircuit { id: Int }

fn Runner.decide_guards(edit self) {
  if @guards.is_empty() { return }
  for earlier_guards, guard in replace(edit @guards, []) {
    // The path shows a guard where it really comes, and nothing of a side that's abandoned.
    right_side = @path.steps.split_off(guard.steps_before + earlier_guards)
    if @decide(guard.condition, guard.span) != guard.needs { fail ShortCircuit { id: guard.id } }
    @path.steps.append(right_side)
  }
}

fn Runner.junction(edit self, scope: Int, joiner: Joiner, parts: [Expr]) -> Value {
  is_and = joiner == :conjunction
  var result = @evaluate(scope, parts[0])
  for at in 1..parts.size {
    if @heap.truth(result) is :known(is_true, _) {
      @heap.confirm(result)
      if is_true != is_and { break }
      right = @evaluate(scope, parts[at])
      result = @heap.join_known(is_and, result, right)
      continue
    }

    // The work done so far serves as an id, since it goes up with each expression.
    id = @heap.work
    depth = @frames.size
    @guards.push(Guard {
      id,
      condition: result,
      needs: is_and,
      span: parts[0].span.through(parts[at - 1].span),
      steps_before: @path.steps.size,
    })

    right = @evaluate(scope, parts[at]) catch ShortCircuit(circuit) {
      if circuit.id != id { fail circuit }
      @frames.truncate(depth)
      return result
    }

    is_undecided = @guards.pop() is not none
    result = if is_undecided {
      @heap.join(is_and, result, right)
    } else {
      @heap.join_known(is_and, result, right)
    }
  }

  result
}
