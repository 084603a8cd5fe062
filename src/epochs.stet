// When a value may have changed. An epoch ends with each change, and reading a value twice gives
// one result unless a change in between could have reached it.
part of values

// What has happened since something was read, in this outside epoch.
type Unrest = calm | own_change | stir

// Anything may have changed.
pub fn Heap.note_change(edit self) {
  @epoch += 1
  @outside_epoch = @epoch
  @earlier_recipes = @stamps.size
  @unrest = :calm
}

fn Heap.note_change_to(edit self, id: Int) {
  if @objects[id].is_shared or @objects[id].is_lent { return @note_change() }
  @epoch += 1
  @changed_in[id] = @epoch
  @note_unrest(:own_change)
}

// Outside code runs without a call, as in a `with` or a loop.
pub fn Heap.stir(edit self) { @note_unrest(:stir) }

// Neither kind is taken to change outside values, but the two together are.
fn Heap.note_unrest(edit self, kind: Unrest) {
  if @stamps.size == @earlier_recipes { return }
  if @unrest == :calm { @unrest = kind } else if @unrest != kind { @note_change() }
}

// What reaches more values than this is taken to reach every change, which is cheap to tell.
const max_reach = 200

// Returns the epoch that began with the last change that these operands can show.
fn Heap.epoch_of(self, operands: [Value]) -> Int {
  if @outside_epoch == @epoch { return @epoch }
  var reach = operands.size + @within_reach.size + @exposed.size
  if reach > max_reach { return @epoch }
  var waiting = (operands + @within_reach).map(value => value.shape) + @exposed.keys()
  var seen = Set<Int>(), latest = @outside_epoch
  while waiting.pop() is some(shape) {
    if shape is :function(_) | :module(_) | :subject(_) | :parent(_, _) { return @epoch }
    :object(id) = shape else continue
    if @objects[id].is_shared or not seen.add(id) { continue }
    if @changed_in.get(id) is some(epoch) { latest = max(latest, epoch) }
    content = @objects[id].content
    reach += content.size()
    if reach > max_reach { return @epoch }
    waiting.append(content.parts().map(part => part.shape))
    if content is :stand_in(StandIn { answer: some(answer), .. }) { waiting.push(answer.shape) }
  }

  latest
}

fn Content.size(self) -> Int {
  match self {
    :sequence(_, parts) | :derived(parts) | :unlisted(parts, _) | :joined(parts) => parts.size
    :loose_sequence(_, items) => items.values.size
    :dict(entries) => entries.size
    :loose_dict(entries) => entries.size
    :stand_in(stand_in) => stand_in.attributes.size + 1
    :around(_) | :count(_) | :cancelled(_) | :outside(_) => 1
  }
}
