// Statements.
part of runner

// How a statement ended, if it didn't raise an error.
type Flow = onward | leave_loop | next_round | returned(Value)

fn Runner.execute_block(edit self, scope: Int, block: [Statement]) -> Flow {
  max_depth max_recursion

  for statement in block {
    flow = @execute(scope, statement)
    if flow != :onward { return flow }
  }

  :onward
}

fn Runner.execute(edit self, scope: Int, statement: Statement) -> Flow {
  span = statement.span
  @spend(span)
  if edit @shields.last() is some(shield) { shield.has_just_forked = false }
  match statement.action {
    :pass => {}
    :raise(error) => @raise(scope, span, error)
    :attempt(attempt) => return @attempt(scope, span, attempt)
    :manage(source, target, body) => return @manage(scope, source, target, body)
    :leave_loop | :next_round => {
      @note(span, :jumped)
      return if statement.action is :leave_loop { :leave_loop } else { :next_round }
    }
    :for_loop(target, source, bodies) => return @for_loop(scope, target, source, bodies)
    :while_loop(condition, bodies) => return @while_loop(scope, condition, bodies)
    :evaluate(expr) => {
      _ = @evaluate(scope, expr)
      if expr.form is :comparison(_, _) { @note(span, :discarded) }
    }
    :assign(targets, source) => {
      value = @evaluate_passed(scope, source)
      if source.dotted_name() is not none { @note(span, :copied) }
      for target in targets {
        @assign(scope, target, value)
        @note_assignment(scope, target, source, value)
      }
    }
    :update(target, operator, source) => @update(scope, target, operator, source, span)
    :assert(condition) => {
      value = @evaluate(scope, condition)
      @assert_true(value, span)
    }
    :give_back(result) => {
      value = if result is some(expr) { @evaluate(scope, expr) } else { values.nothing() }
      @note(span, :returned)
      return :returned(value)
    }
    :branch(arms, otherwise) => return @branch(scope, arms, otherwise)
    :define(line) => @define(scope, FunctionId {
      file: span.file,
      index: @suite.scripts[span.file].function_on(line),
    })
    :define_class(line) => @define_class(scope, ClassId {
      file: span.file,
      index: @suite.scripts[span.file].class_on(line),
    })
    :decorate(head, mentions) => @note_decorator(scope, head, mentions)
    :unreadable(problem, name) => @bind(scope, name else fail problem, :unreadable(problem), span)
    :import_modules(imports) => for imported in imports { @import_module(scope, imported, span) }
    :import_names(source, names) => @import_names(scope, source, names, span)
  }

  :onward
}

fn Runner.branch(edit self, scope: Int, arms: [Arm], otherwise: [Statement]) -> Flow {
  for at, arm in arms {
    value = @evaluate(scope, arm.condition)
    var is_true = @chooses(value, arm.condition.span)
    taken = if is_true { arm.body[..] } else if at == arms.size - 1 { otherwise } else { [] }
    if @reopens_branch(value, is_true, taken, arm.condition.span) {
      is_true = not is_true
      @heap.settle(value, is_true)
    }

    if @is_in_hook() and @suite.ends_by_failing(if is_true { otherwise } else { arm.body[..] }) {
      @heap.settle_for_branches(value, is_true)
    }

    if is_true { return @execute_block(scope, arm.body) }
  }

  @execute_block(scope, otherwise)
}

fn Runner.define(edit self, scope: Int, id: FunctionId) {
  function = @suite.function(id)
  attachment: Attachment = match function.kind {
    :plain => :plain
    :static => :static
    :for_class => :for_class
  }

  header = if function.code is :readable(code) { @read_header(scope, code) } else { none }
  closure = Closure { function: id, scope: @home_of(scope), header, attachment }
  @bind(scope, function.name, :value(Value { shape: :function(closure) }), function.span)
  if @scopes[scope].class is not none { return }

  // A decorator such as @app.route may register the function, for outside code to call.
  if not function.is_decorated { return }
  is_test = @suite.config.matches(:test_names, function.name)
  if function.code is :readable(_) and not is_test {
    @give_away_functions([:function(closure)], function.span)
  }

  if function.fixture?.is_declared == true or not (is_test or function.is_manager) {
    @register(closure, function.span)
  }
}

fn Runner.assign(edit self, scope: Int, target: Expr, value: Value) {
  if target.form is :attribute(_, _) | :index(_, _) { @decide_guards() }
  match target.form {
    :name(name) => {
      @bind(scope, name, :value(value), target.span)
      @show_to_callbacks(scope, name, value, target.span)
    }
    :tuple(targets) | :list(targets) => {
      items = @unpacked(value, targets.size, target.span)
      if items is none { @look_at([value]) }
      @draw_from([value], target.span)
      @may_raise_by([value], target.span)
      for at, inner in targets {
        item = match items {
          some(known) if known.size == targets.size => known[at]
          some(_) => fail @crash("ValueError")
          none => @index(value, values.constant(:number(at)))
        }

        @assign(scope, inner, item)
      }
    }
    :attribute(owner, name) =>
      @set_attribute(@evaluate_owner(scope, owner), name, value, target.span)
    :index(owner, key) => {
      collection = @evaluate(scope, owner)
      position = @evaluate(scope, key)
      if not @heap.put(collection, position, value) {
        @give_away([collection, position, value], target.span)
        @give_away_within_reach(target.span)
        @heap.note_put(collection, position, value)
        if @heap.is_outside_object(collection) { @may_raise(target.span) }
      }
    }
    else => panic("the parser accepts no other target")
  }
}

// Returns the items that `count` names are given, if their number is known.
fn Runner.unpacked(edit self, value: Value, count: Int, span: Span) -> List<Value>? {
  if @heap.kind(value) != :set { return @heap.items(value) }
  @heap.in_any_order(value, count)
    else fail Problem { span, message: "the checker can't tell which of the set's items is which" }
}

fn Runner.update(edit self, scope: Int, target: Expr, operator: Str, source: Expr, span: Span) {
  @decide_guards()
  current = @evaluate(scope, target)
  operand = @evaluate(scope, source)
  @may_raise_by([current, operand], span)

  // A list, a set or a dict is changed in place, which its other names see too.
  if @call_method(current, "{operator}=", [operand]) is not none { return }
  result = @heap.calculate(operator, current, operand)
  @heap.note_method(current, "{operator}=", [operand])
  @assign(scope, target, result)
}
