// Conditions and assertions that don't fork, because earlier forks have decided them. The search
// finds out whether one is a check with a pin that's aimed at it.
part of runner

// Records that a question could only go one way here, thanks to the forks in `causes`.
fn Runner.repeat(edit self, kind: ForkKind, way: Bool, causes: Set<Int>, span: Span) {
  if @aim_at(kind, span) is some(wanted) {
    if way == wanted {
      @path.has_turned = true
    } else if not causes.is_empty() and not @are_before_pin(causes) {
      fail Halt { ending: :unmoved }
    }
  }

  if not causes.is_empty() and @plan.pin is none {
    fork = Fork { site: @site(span), kind, way }
    @path.repeats.add(Repeat { fork, causes: causes.keys(), forks_before: @path.forks.size })
  }
}

// Returns the way that the pin wants a question to go, if it's aimed at this one.
fn Runner.aim_at(self, kind: ForkKind, span: Span) -> Bool? {
  aim = (try @plan.pin).target()
  if @pinned_forks > 0 and aim.kind == kind and aim.site == @site(span) { aim.way } else { none }
}

fn Runner.is_seeking_aim(self) -> Bool { @plan.pin?.aim is not none and not @path.has_turned }

// Returns whether to take an assertion for open, although forks before the pin have doomed it. If
// it passes elsewhere, and the pinned fork only leads around it, its failure isn't that fork's.
fn Runner.reopens(
  edit self,
  kind: ForkKind,
  passing_way: Bool,
  causes: Set<Int>,
  span: Span,
) -> Bool {
  if not @are_before_pin(causes) or @plan.pin?.asserted.has(span) == true { return false }
  fork = Fork { site: @site(span), kind, way: passing_way }
  @path.bypassed.add(Repeat { fork, causes: causes.keys(), forks_before: @path.forks.size })
  @plan.reopened.has(fork)
}

// The same for `if not ok: fail()`, which is an assertion in all but name. `taken` is the block
// that the condition leads to.
fn Runner.reopens_branch(
  edit self,
  condition: Value,
  is_true: Bool,
  taken: [Statement],
  span: Span,
) -> Bool {
  if not @suite.ends_by_failing(taken) {
    @path.asserted.add(span)
    return false
  }

  @pinned_forks > 0
    and @reopens(:outside, is_true != @shields.is_empty(), @heap.causes(condition), span)
}

fn Runner.are_before_pin(self, causes: Set<Int>) -> Bool {
  pin = @plan.pin else return false
  @pinned_forks > 0 and not causes.is_empty() and causes.all(cause => cause < pin.start)
}

// Returns the way that a pin has a fork go, if it has a say in that.
fn Runner.pinned_way(edit self, kind: ForkKind, site: Site) -> Bool? {
  edit pin = @plan.pin else return none
  if @path.forks.size < pin.start { return none }
  if pin.fork.is_at(kind, site) { return pin.fork.way }
  if pin.aim is some(aim) and aim.is_at(kind, site) {
    @path.has_turned = true
    return aim.way
  }

  pin.kept.remove(try pin.kept.find_where(fork => fork.is_at(kind, site))).way
}
