// A method that a class doesn't have as a test may still be called by one that it has, as its
// override does. This goes by what's written, since the call may come after the first check.
part of runner

// Returns the methods with a test's name that these tests lead to, other than the class's own
// tests.
pub fn Runner.tests_called_by(self, running: [Closure]) -> List<Closure> {
  own = Set.of(@tests_of(@class_of(:instance)))
  var waiting = copy running, seen = Set.of(running), found = List<Closure>()
  while waiting.pop() is some(caller) {
    for mention in @suite.function(caller.function).mentions {
      callee = @callee_named(caller, mention)?.function() else continue
      if not seen.add(callee) { continue }
      waiting.push(callee)
      function = @suite.function(callee.function)
      is_test =
        function.home is :in_class(_, _) and @suite.config.matches(:test_names, function.name)
      if is_test and not own.has(callee) { found.push(callee) }
    }
  }

  found
}

// A mention leaves out brackets, so `super().a` is super.a, and `super(A, self).a` is self.a.
fn Runner.callee_named(self, caller: Closure, mention: Str) -> Binding? {
  (owner, some(name)) = mention.cut_last('.') else return @find(caller.scope, mention)
  if owner.is_empty() { return none }
  if @binding_named(caller.scope, mention, :callee) is some(binding) { return binding }
  class = @class_of(:instance)
  function = @suite.function(caller.function)
  if owner == "super" or (name == function.name and function.mentions.has("super")) {
    lineage = @classes[class].lineage()
    named = lineage.first_where(at => {
      owner != "super" and function.mentions.has(@suite.class(@classes[at].id).name)
    })

    home = lineage.first_where(at => @suite.class_of(caller.function) == @classes[at].id)
    return @inherited(class, name, after: try (named else home))
  }

  if owner is "self" | "cls" { @inherited(class, name) } else { none }
}
