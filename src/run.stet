// A world that's left to itself from some starting state, and the verdict on where it's heading.
import ./fingerprint { Fingerprint }
import ./world { Delivery, World }

// A run that has neither settled nor repeated after this many steps is undecided.
pub const patience = 5000

pub type Verdict =
  | running
  | settled
  // The world is exactly as it was after this earlier step.
  | repeating(Size)
  | undecided

pub type Run {
  start: Frozen<World>,
  pub readonly world: World,
  pub readonly verdict: Verdict,
  pub readonly last_delivery: Delivery? = none,
  // One for the world before each step so far. Keeping those worlds would take too much memory
  // when the queue keeps growing, so one that's needed is worked out again from the start.
  fingerprints: List<u64> = [],
  // The same values, so that a new one needn't be compared with each.
  seen: Set<u64> = Set(),
  current: Fingerprint,
}
  claim (@verdict == :settled) == (@world.queue.size == 0)
  claim if @verdict == :settled { @world.is_stable() }
  claim if @verdict is :repeating(step) {
    step < @fingerprints.size and replay(@start.value, step) == @world
  }

  // The number is written out, so that a slip in `patience` can't change the claims too.
  claim if @verdict is :undecided { @fingerprints.size >= 5000 }
  claim if @verdict is :running { @fingerprints.size < 5000 }
  claim @world.has_same_networks(@start.value)

  // The world is where that many steps lead, even after going back. So a replay is of this very
  // run.
  claim leads_to(@start.value, @fingerprints.size, @world)
  claim every method {
    identical(@start, old @start) and @world.has_same_networks(old @world)
  }

pub fn Run.new(take world: World) -> Run {
  verdict: Verdict = if world.queue.is_empty() { :settled } else { :running }
  Run { start: Frozen.of(world), current: Fingerprint.of(world), world, verdict }
}

pub fn Run.steps(self) -> Size { @fingerprints.size }

// How many steps a repeating run takes to come around.
pub fn Run.cycle(self) -> Size? {
  :repeating(step) = @verdict else return none
  @steps() - step
}

// Whether this is the same run as `earlier`, one step on.
pub spec fn Run.follows(self, earlier: Run) -> Bool {
  identical(@start, earlier.start) and @steps() == earlier.steps() + 1
}

// A run that's repeating or undecided can go on, but one that's settled has nothing to deliver.
pub fn Run.step(edit self) {
  require @verdict != :settled

  claim @follows(old self)

  @fingerprints.push(@current.value())
  @seen.add(@current.value())
  delivery = @world.deliver()
  @current.follow(delivery, @world)
  @last_delivery = delivery
  @verdict = judge(@start.value, @world, @current.value(), @fingerprints, @seen)
}

pub fn Run.step_back(edit self) {
  require @steps() > 0

  claim (old self).follows(self)

  if @steps() == 1 {
    self = Run.new(copy @start.value)
    return
  }

  // Going back two steps and taking one again also brings back that step's delivery.
  @fingerprints.truncate(@fingerprints.size - 2)
  @seen = Set.of(@fingerprints)
  @world = replay(@start.value, @fingerprints.size)
  @current = Fingerprint.of(@world)
  @verdict = judge(@start.value, @world, @current.value(), @fingerprints, @seen)
  @step()
}

// This is for claims, which can't call a function that edits its argument.
fn delivered(world: World) -> World? {
  if world.queue.is_empty() { return none }
  var next = copy world
  _ = next.deliver()
  next
}

spec fn world_after(start: World, steps: Int) -> World? {
  if steps <= 0 { return start }
  delivered(try world_after(start, steps - 1))
}

spec fn leads_to(start: World, steps: Int, world: World) -> Bool {
  world_after(start, steps) is some(reached) and identical(reached, world)
}

fn replay(start: World, steps: Size) -> World {
  claim leads_to(start, steps, result)
  claim result.has_same_networks(start)

  var world = copy start
  for step in 0..steps {
    invariant leads_to(start, step, world)

    _ = world.deliver()
  }

  world
}

spec fn is_busy_after(start: World, steps: Int) -> Bool {
  world_after(start, steps) is some(world) and world.queue.size > 0
}

// Returns the world that this one settles as if it's left alone, unless that takes too long.
pub fn left_to_settle(start: World) -> World? {
  claim match result {
    some(end) => end.queue.size == 0 and any steps in 0..=5000 { leads_to(start, steps, end) }
    none => every steps in 0..=5000 { is_busy_after(start, steps) }
  }

  var world = copy start
  for step in 0..patience {
    invariant leads_to(start, step, world)
    invariant every earlier in 0..step { is_busy_after(start, earlier) }

    if world.queue.is_empty() { return world }
    _ = world.deliver()
  }

  if world.queue.is_empty() { world } else { none }
}

// A fingerprint only suggests which earlier step to look at. The whole worlds are then compared.
fn judge(start: World, world: World, current: u64, fingerprints: [u64], seen: Set<u64>) -> Verdict {
  claim (result == :settled) == (world.queue.size == 0)
  claim if result == :settled { world.is_stable() }
  claim if result is :repeating(step) { step < fingerprints.size and replay(start, step) == world }
  claim if result is :undecided { fingerprints.size >= patience }
  claim if result is :running { fingerprints.size < patience }

  if world.queue.is_empty() { return :settled }
  if seen.has(current) {
    for step, earlier in reverse fingerprints {
      if earlier == current and replay(start, step) == world { return :repeating(step) }
    }
  }

  if fingerprints.size >= patience { :undecided } else { :running }
}
