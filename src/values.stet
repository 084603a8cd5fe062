// What's known about the values on one path through a test: which are the same, which depend on
// code outside the suite, and which conditions the path has already settled.
part operations, collections, builtins, methods, slices, emptiness, sameness, texts, stand_ins
part epochs

import ./expressions { Constant, Relation }
import ./stages { Stage }
import ./suites { FunctionId }

// `causes` are the positions of the forks by which a helper chose this as its answer.
pub data Value { shape: Shape, basis: Basis = :plain, causes: Frozen<Set<Int>>? = none }

pub type Shape =
  | constant(Constant)
  | object(Int)
  | function(Closure)
  | module(stem: Text)
  | subject(Subject)
  | parent(after: Int, Subject)  // What `super()` gives in a method of the class `after`.

// What a method can be called on. The only instance is the test's own `self`.
pub type Subject = class(Int) | instance

// What a function is given as its first argument. One that's `for_class` is bound as it's read.
pub type Attachment = plain | static | for_class | bound(Subject)

// `header` is the position of what its defaults and decorators were, if it has any.
pub data Closure { function: FunctionId, scope: Int, header: Int?, attachment: Attachment }

// Why a value is what it is, to explain a check that can't fail. A later case says more.
pub type Basis = plain | settled | itself | preset

pub fn Basis.with_also(self, other: Basis) -> Basis {
  if Int(other) > Int(self) { other } else { self }
}

pub fn constant(take known: Constant, basis: Basis = :plain) -> Value {
  Value { shape: :constant(known), basis }
}

pub fn nothing() -> Value { constant(:nothing) }

fn Value.based_on(self, basis: Basis) -> Value { Value { ..self, basis: @basis.with_also(basis) } }

fn Value.caused_by(take self, more: Set<Int>) -> Value {
  if not more.is_empty() { @causes = Frozen.of(causes_of([self]).union(more)) }
  self
}

fn causes_of(operands: [Value]) -> Set<Int> {
  var causes = Set<Int>()
  for operand in operands {
    if operand.causes is some(own) { causes.add_all(own.value) }
  }

  causes
}

// A set's items may have repeats. An iterator, such as `zip` gives, is used up by a loop. A dict
// gives `keys`, which its items count as too, and `values`.
pub type Sequence = list | tuple | set | iterator | range | keys | values

pub type Content =
  | sequence(Sequence, List<Value>)
  | loose_sequence(Sequence, Items)  // The order or the number of its items isn't known.
  | dict(Map<Constant, Value>)
  | loose_dict(List<(Value, Value)>)  // Not all of its keys are known, so two may be equal.
  | unlisted(parts: List<Value>, is_filled: Bool)  // A collection whose items aren't worked out.
  | joined(parts: List<Value>)  // The items of each of these in turn, not all of which are known.
  | stand_in(StandIn)
  | outside(name: Text)
  | count(of: Value)             // The result of `len`, which is never negative.
  | cancelled(Value)             // What's left when this is taken from itself.
  | around(parts: List<Value>)   // The result of `approx`, for a value and its tolerances.
  | derived(parts: List<Value>)  // It was made from these, in a way that isn't worked out.

// Objects with the same stamp have the same value, so one gets a new stamp whenever it may have
// changed. `truth` is the question that says whether it's true.
type Object {
  content: Content,
  stamp: Int,
  truth: Question,
  is_outside: Bool,
  is_shared: Bool = false,
  // That's only due to a fixture or a callback, so not yet for a mark.
  is_shared_later: Bool = false,

  // Outside code can get this collection as a stand-in's answer. Getting it the same way in the
  // test still only repeats that answer.
  is_lent: Bool = false,

  // What this would be, if outside code had left the test's own collections alone.
  recalled: Value? = none,
  is_always_true: Bool = false,
  is_from_stand_in: Bool = false,
  maker: Int? = none,  // The outside code that was called to give this, which may be its class.
  is_iterator: Bool = false,
  is_spoiled: Bool = false,  // It's a view or an iterator, and its source has changed or shares it.
}

// A positive number stands for a condition, and its negative for the opposite one.
type Question = Int
const certainly: Question = 1

pub type Truth = known(Bool, Basis) | open(is_outside: Bool)

// `cause` is the position of the fork at which outside code gave the answer, unless that was an
// assertion that held.
type Answer { is_true: Bool, epoch: Int, cause: Int? }

type Recipe { operation: Text, operands: List<Shape>, epoch: Int? }

pub type Heap {
  // The runner keeps this here, since a mark sees less of the heap as shared than a test does.
  pub stage: Stage,
  objects: List<Frozen<Object>> = [],
  last_stamp: Int = certainly,
  stamps: Map<Recipe, Int> = Map(),
  names: Map<Text, Value> = Map(),
  answers: Map<Question, Answer> = Map(),
  conjunctions: Map<Question, (Question, Question)> = Map(),
  denials: Map<Question, List<Question>> = Map(),  // The false conjunctions that each is a part of.

  // Conditions that may hold whatever outside code does, since a part of them is the test's own and
  // isn't worked out.
  doubtful: Set<Question> = Set(),

  // Goes up whenever anything may have changed.
  epoch: Int = 0,
  outside_epoch: Int = 0,  // The last that began with a change that outside code can see.
  changed_in: Map<Int, Int> = Map(),  // The same for each object that's the test's alone.
  earlier_recipes: Int = 0,  // The number of stamps as the outside epoch began.
  unrest: Unrest = :calm,

  // Outside code can get at what these hold, although that hasn't been given away.
  pub within_reach: List<Value> = [],  // Stand-ins that were planted since it was last called.
  exposed: Set<Shape> = Set(),         // Collections that its operators had, or changed once lent.

  pub work: Int = 0,
  pub readonly outside_runs: Int = 0,  // How often outside code has run.

  // The attributes that were set on shared stand-ins since outside code last ran.
  standing: Map<(Shape, Text), Value> = Map(),
  standing_records: Map<(Shape, Text), Value> = Map(),

  is_recalling: Bool = false,          // For now, nothing is hidden by outside code's having it.
  views: Map<Int, List<Int>> = Map(),  // The objects that look into each collection.
}

pub fn Heap.new(stage: Stage = :loading) -> Heap { Heap { stage } }

pub fn Heap.size(self) -> Int { @objects.size + @stamps.size }

// Returns false for an object that was made later, in a copy of this heap.
pub fn Heap.holds(self, value: Value) -> Bool {
  value.shape is not :object(id) or id < @objects.size
}

fn Heap.fresh_stamp(edit self) -> Int {
  @last_stamp += 1
  @last_stamp
}

// Changes whenever the value may have.
pub fn Heap.version(self, value: Value) -> Int? {
  if value.shape is :object(id) { @objects[id].stamp } else { none }
}

fn Heap.identity(self, value: Value) -> Shape {
  if value.shape is :object(id) { :object(@objects[id].stamp) } else { value.shape }
}

// Gives the same stamp each time that an operation has the same operands in the same epoch.
fn Heap.stamp_for(edit self, operation: Str, operands: [Value], epoch: Int?) -> Int {
  recipe = @recipe(operation, operands, epoch)
  @stamp_of(recipe)
}

// Only `is` can tell two collections of the same things apart.
fn Heap.recipe(edit self, operation: Str, operands: [Value], epoch: Int?) -> Recipe {
  var shapes = List<Shape>()
  for value in operands {
    shapes.push(if operation == "is" { @identity(value) } else { @likeness(value) })
  }

  Recipe { operation, operands: shapes, epoch }
}

fn Heap.stamp_of(edit self, take recipe: Recipe) -> Int {
  if @stamps.get(recipe) is some(stamp) { return stamp }
  stamp = @fresh_stamp()
  @stamps[recipe] = stamp
  stamp
}

fn Heap.store(edit self, take object: Object, basis: Basis = :plain) -> Value {
  @work += 1
  @objects.push(Frozen.of(object))
  Value { shape: :object(@objects.size - 1), basis }
}

pub fn Heap.make(edit self, take content: Content) -> Value {
  stamp = @fresh_stamp()
  is_outside = content is :outside(_)
  @store(Object { content, stamp, truth: stamp, is_outside })
}

// Returns a value from outside the suite that may differ from every other.
pub fn Heap.unknown(edit self) -> Value { @make(:outside("?{@last_stamp}")) }

// Returns the value of a name that the suite doesn't define.
pub fn Heap.outside_name(edit self, name: Str, is_builtin: Bool = false) -> Value {
  if @names.get(name) is some(value) { return value }
  stamp = @fresh_stamp()
  value =
    @store(Object { content: :outside(name), stamp, truth: stamp, is_outside: not is_builtin })
  @names[name] = value
  value
}

// Returns a dotted name, which begins with ? if the value came from a call or a parameter.
pub fn Heap.name_of(self, value: Value) -> Text? {
  :object(id) = value.shape else return none
  if @objects[id].content is :outside(name) { name } else { none }
}

// Returns `result`, which now remembers what was called to give it.
pub fn Heap.made_by(edit self, take result: Value, callee: Value) -> Value {
  if result.shape is :object(id) and callee.shape is :object(maker) {
    @objects[id].edit_value(object => object.maker = maker)
  }

  result
}

pub fn Heap.name_of_maker(self, value: Value) -> Text? {
  :object(id) = value.shape else return none
  @name_of(Value { shape: :object(try @objects[id].maker) })
}

// Returns the result of an operation that changes nothing, without working it out.
pub fn Heap.derive(edit self, operation: Str, operands: [Value]) -> Value {
  stamp = @stamp_for(operation, operands, @epoch_of(operands))
  is_outside = @any_outside(operands)
  @store(
    Object { content: :derived(operands), stamp, truth: stamp, is_outside },
    basis_of(operands),
  )
}

pub fn basis_of(operands: [Value]) -> Basis {
  var basis = Basis.plain
  for operand in operands { basis = basis.with_also(operand.basis) }
  basis
}

// Returns what's in an object, unless outside code may have changed that.
fn Heap.visible(self, value: Value) -> read Content? {
  :object(id) = value.shape else return none
  if @is_hidden(id, value) and not @is_recalling { none } else { @objects[id].content }
}

fn Heap.is_hidden(self, id: Int, reference: Value) -> Bool {
  object = @objects[id]
  if object.is_shared_later and @stage is :loaded | :marking { return false }
  object.is_shared or (object.is_lent and reference.basis != :preset)
}

fn Content.parts(self) -> List<Value> {
  match self {
    :sequence(_, parts) | :derived(parts) | :unlisted(parts, _) | :joined(parts) => parts
    :around(parts) => parts
    :loose_sequence(_, items) => items.values
    :dict(entries) => entries.values()
    :loose_dict(entries) => entries.flat_map(((key, value)) => [key, value])
    :count(part) | :cancelled(part) => [part]
    :stand_in(stand_in) => stand_in.attributes.values()
    :outside(_) => []
  }
}

// Returns whether outside code has had a say in any of these, or in anything that they hold.
pub fn Heap.any_outside(edit self, values: [Value]) -> Bool {
  var waiting = copy values, seen = Set<Int>()
  while waiting.pop() is some(value) {
    @work += 1
    :object(id) = value.shape else continue
    if @objects[id].is_outside or @is_hidden(id, value) { return true }
    if seen.add(id) {
      parts = @objects[id].content.parts()
      @work += parts.size
      for part in parts { waiting.push(part.based_on(value.basis)) }
    }
  }

  false
}

// Gives values to outside code, which may then change them at any time. Returns the functions
// and the classes among them, since what those can reach is given away too.
pub fn Heap.share(edit self, values: [Value]) -> List<Shape> {
  @hand_over(values.map(value => (value, false)))
}

// Each value comes with whether it's only handed over as a stand-in's answer. With `is_late`, they
// are preset on one that outside code has, and that code isn't running.
fn Heap.hand_over(
  edit self,
  take waiting: List<(Value, Bool)>,
  is_late: Bool = false,
) -> List<Shape> {
  var code = List<Shape>()
  while waiting.pop() is some((value, is_answer)) {
    @work += 1
    if value.shape is :function(_) | :subject(_) | :parent(_, _) { code.push(value.shape) }
    :object(id) = value.shape else continue
    only_lends = is_answer and @stand_in(value) is none
    if not (@objects[id].is_shared or (only_lends and @objects[id].is_lent)) {
      for part in @objects[id].content.parts() { waiting.push((part, only_lends or is_late)) }
      if is_late {
        for name in @stand_in(value)?.attributes.keys() else [] { @let_stand(value, name) }
      }

      if @stand_in(value)?.answer is some(answer) { waiting.push((answer, true)) }
    }

    is_later =
      @stage == :registering and (@objects[id].is_shared_later or not @is_hidden(id, value))
    @change(id, object => {
      object.is_shared_later = is_later
      if only_lends { object.is_lent = true } else { object.is_shared = true }
    })
  }

  code
}

fn Heap.change(edit self, id: Int, apply: fn(edit Object)) {
  stamp = @fresh_stamp()
  @objects[id].edit_value(object => {
    apply(edit object)
    object.stamp = stamp
    object.truth = stamp
  })

  @note_change_to(id)
}

// Says whether a value counts as true. With `is_strict`, an earlier answer is only trusted if
// nothing can have changed since.
pub fn Heap.truth(edit self, value: Value, is_strict: Bool = false) -> Truth {
  question = @question(value)
  if question.abs() == certainly { return :known(question == certainly, value.basis) }
  if @answer(question, is_strict, conjunction_depth) is some(is_true) {
    return :known(is_true, value.basis.with_also(:settled))
  }

  :open(@any_outside([value]))
}

fn Heap.question(edit self, value: Value) -> Question {
  is_true = match value.shape {
    :constant(:nothing) => false
    :constant(:flag(flag)) => flag
    :constant(:number(number)) => number != 0
    :constant(:text(text)) => not text.is_empty()
    _ if @is_always_true(value) => true
    :constant(:spelled(text)) =>
      (text.to_float() else return @stamp_for("truth", [value], none)) != 0.0
    :function(_) | :module(_) | :subject(_) | :parent(_, _) => true
    :object(_) if @stand_in(value)?.is_invented == false => true
    :object(id) => match @visible(value) {
      some(:sequence(kind, items)) => kind == :iterator or not items.is_empty()
      some(:loose_sequence(_, _) | :unlisted(_, true)) => true
      some(:joined([])) => false
      some(:joined(parts)) if parts.any(part => @is_filled(part)) => true
      some(:dict(entries)) => not entries.is_empty()
      some(:loose_dict(entries)) => not entries.is_empty()
      else => return @objects[id].truth
    }
  }

  if is_true { certainly } else { -certainly }
}

// How far to look into conditions that are joined by `and` and `or`. A loop can nest them deeply.
const conjunction_depth = 8

fn Heap.answer(self, question: Question, is_strict: Bool, depth: Int) -> Bool? {
  if question < 0 { return not (try @answer(-question, is_strict, depth)) }
  if @answers.get(question) is some(answer) and (not is_strict or answer.epoch == @epoch) {
    return answer.is_true
  }

  if depth == 0 { return none }
  (left, right) = try @conjunctions.get(question)
  first = @answer(left, is_strict, depth - 1)
  second = @answer(right, is_strict, depth - 1)
  if first == false or second == false { false } else if first == true { second } else { none }
}

// Records which way a condition went.
pub fn Heap.settle(edit self, value: Value, is_true: Bool, cause: Int? = none) {
  question = @question(value)
  @affirm(if is_true { question } else { -question }, @epoch, cause, conjunction_depth)
}

// The same, where an assertion isn't to rely on that.
pub fn Heap.settle_for_branches(edit self, value: Value, is_true: Bool) {
  question = @question(value)
  @affirm(if is_true { question } else { -question }, @epoch - 1, none, conjunction_depth)
}

fn Heap.affirm(edit self, question: Question, epoch: Int, cause: Int?, depth: Int) {
  @answers[question.abs()] = Answer { is_true: question > 0, epoch, cause }
  if depth == 0 { return }
  if @conjunctions.get(question) is some((left, right)) {
    @affirm(left, epoch, cause, depth - 1)
    @affirm(right, epoch, cause, depth - 1)
  }

  if @conjunctions.get(-question) is some((left, right)) {
    @denials.get_or_insert(left, []).push(-question)
    @denials.get_or_insert(right, []).push(-question)
    @blame_a_part(-question, depth - 1)
  }

  for whole in @denials.swap_remove(question) else [] { @blame_a_part(whole, depth - 1) }
}

// If `a and b` is false and one of them is true, the other is false. Its cause is that of the
// whole, so that asking about the first part doesn't pass for a check.
fn Heap.blame_a_part(edit self, whole: Question, depth: Int) {
  denial = @answers[whole]
  if denial.is_true { return }
  (left, right) = @conjunctions[whole]
  for (innocent, guilty) in [(left, right), (right, left)] {
    known = @answers.get(innocent.abs()) else continue
    if known.is_true != (innocent > 0) or @answers.has(guilty.abs()) { continue }
    @affirm(-guilty, min(denial.epoch, known.epoch), denial.cause, depth)
  }
}

// Records that the earlier answers which decide a condition still stand, since a branch has just
// gone by them.
pub fn Heap.confirm(edit self, value: Value) {
  question = @question(value)
  @renew(question.abs(), conjunction_depth)
}

fn Heap.renew(edit self, question: Question, depth: Int) {
  if edit @answers.get(question) is some(answer) { answer.epoch = @epoch }
  (left, right) = @conjunctions.get(question) else return
  if depth == 0 { return }
  @renew(left.abs(), depth - 1)
  @renew(right.abs(), depth - 1)
}

// Returns the positions of the forks that have decided whether a value is true.
pub fn Heap.causes(edit self, value: Value) -> Set<Int> {
  question = @question(value)
  var causes = causes_of([value])
  causes.extend(@causes_of_answer(question, conjunction_depth))
  @work += causes.size
  causes
}

// Records that these forks chose a value, if it's one that can stand for true or false.
pub fn Heap.decided_by(edit self, value: Value, causes: Set<Int>) -> Value {
  @work += causes.size
  is_answer = value.shape is :constant(:flag(_)) or @family(value) is none
  if is_answer { value.caused_by(causes) } else { value }
}

// Returns the forks that chose the constants among these operands, or among their items.
fn Heap.causes_in(edit self, operands: [Value]) -> Set<Int> {
  var chosen = operands.filter(operand => operand.is_chosen_constant())
  for operand in operands {
    some(:sequence(_, items)) = @visible(operand) else continue
    chosen.append(items.filter(item => item.is_chosen_constant()))
    @work += items.size / 16
  }

  causes_of(chosen)
}

fn Value.is_chosen_constant(self) -> Bool { @causes is not none and @shape is :constant(_) }

fn Heap.causes_of_answer(self, question: Question, depth: Int) -> List<Int> {
  if @answers.get(question.abs()) is some(answer) { return [answer.cause else return []] }
  (left, right) = @conjunctions.get(question.abs()) else return []
  if depth == 0 { return [] }
  @causes_of_answer(left, depth - 1) + @causes_of_answer(right, depth - 1)
}

// Returns a Bool that's the answer to a question about these operands.
fn Heap.condition(edit self, question: Question, operands: [Value]) -> Value {
  basis = basis_of(operands)
  if question.abs() == certainly { return constant(:flag(question == certainly), basis) }
  is_outside = @any_outside(operands)
  @store(Object { content: :derived([]), stamp: question, truth: question, is_outside }, basis)
}

pub fn Heap.negate(edit self, value: Value) -> Value {
  question = @question(value)
  @condition(-question, [value]).caused_by(causes_of([value]))
}

// Returns `left and right`, or else `left or right`, where the truth of `left` is open.
pub fn Heap.join(edit self, is_and: Bool, left: Value, right: Value) -> Value {
  // `a or b` is `not (not a and not b)`.
  sign = if is_and { 1 } else { -1 }
  first = sign * @question(left)
  second = sign * @question(right)
  stamp = @stamp_for(if is_and { "and" } else { "or" }, [left, right], none)
  both = if second == -certainly or second == -first {
    -certainly
  } else if second == certainly {
    first
  } else {
    @conjunctions[stamp] = (first, second)
    if @may_be_given(left, is_and) and @may_be_given(right, is_and) { @doubtful.add(stamp) }
    if @may_be_given(left, not is_and) or @may_be_given(right, not is_and) { @doubtful.add(-stamp) }
    stamp
  }

  is_outside = @any_outside([left, right])
  object = Object { content: :derived([left, right]), stamp, truth: sign * both, is_outside }
  @store(object, basis_of([left, right])).caused_by(causes_of([left, right]))
}

// The same, where `left` is known to leave the result to `right`. If they agree, it took both.
pub fn Heap.join_known(edit self, is_and: Bool, left: Value, right: Value) -> Value {
  causes = @causes(left)
  took_both = not causes.is_empty() and @truth(right) is :known(is_true, _) and is_true == is_and
  if took_both { @decided_by(right, causes) } else { right }
}

// Returns whether a condition that's open may go one way whatever outside code does.
pub fn Heap.may_be_given(edit self, condition: Value, way: Bool) -> Bool {
  question = @question(condition)
  wanted = if way { question } else { -question }
  if question.abs() == certainly { return wanted == certainly }
  @doubtful.has(wanted) or not @any_outside([condition])
}
