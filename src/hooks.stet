// The methods that the runner calls before a test in a class.
part of runner

fn Runner.run_hooks(edit self, class: Int, test: Closure, span: Span) {
  @heap.stage = :in_hook
  for hook in known_hooks.followed {
    if hook.comes_after_fixtures() { @give_away_preparers(test, span) }
    @run_hook(if hook.owner == :class { :class(class) } else { :instance }, hook.spelling)
  }
}

fn Runner.run_hook(edit self, subject: Subject, name: Str) {
  class = @class_of(subject)
  :function(hook) = (@inherited(class, name) else return).needed().shape else return
  if @suite.function(hook.function).fixture?.is_automatic == true { return }
  code = readable_code(@suite, hook.function)
  @need_harmless_marks(hook, code)
  method = if hook.attachment == :plain {
    Closure { ..hook, attachment: :bound(subject) }
  } else {
    attached(hook, subject, class)
  }

  scope = @scope_of_run(method, [], Map(), @suite.function(hook.function).span)

  // A failure in a hook is no more a check than a crash is.
  _ = @execute_block(scope, code.body) catch Raised(raised) {
    if raised.name == skip_error { fail raised }
    fail Halt { ending: :crashed }
  }
}

// A path goes on as if a hook's assertion had held. The test's own, of the same thing, still
// counts.
fn Runner.assert_in_hook(edit self, condition: Value, span: Span) {
  holds = @shields.is_empty() or @fork(:outside, span)
  @heap.settle_for_branches(condition, holds)
  if not holds { @break_assertion(span) }
  @note(span, :held)
}

// Returns whether unittest's own class has a method, and so hides that of any later base.
fn Runner.is_case_method(self, name: Str) -> Bool {
  known_hooks.is_empty_in_test_case(name) or call_roles.any(role => {
    role != :assertions and @suite.config.matches(role, "self.{name}")
  })
}
