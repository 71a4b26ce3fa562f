// A world that's left to itself from some starting state, and the verdict on where it's heading.
import splitmix
import ./network { Id }
import ./world { Delivery, World }

// A run that has neither settled nor repeated after this many steps is undecided.
pub const patience = 5000

pub type Verdict =
  | running
  | settled
  // The world is exactly as it was after this earlier step.
  | repeating(Size)
  | undecided

pub type Run {
  start: Frozen<World>,
  pub readonly world: World,
  pub readonly verdict: Verdict,
  pub readonly last_delivery: Delivery? = none,
  // One for the world before each step so far. Keeping those worlds would take too much memory
  // when the queue keeps growing, so one that's needed is worked out again from the start.
  fingerprints: List<u64> = [],
}
  claim (@verdict == :settled) == (@world.queue.size == 0)
  claim if @verdict == :settled { @world.is_stable() }
  claim if @verdict is :repeating(step) {
    step < @fingerprints.size and replay(@start.value, step) == @world
  }

  claim if @verdict is :undecided { @fingerprints.size >= patience }
  claim if @verdict is :running { @fingerprints.size < patience }
  claim @world.has_same_networks(@start.value)

  // The world is where that many steps lead, even after going back. So a replay is of this very
  // run.
  claim leads_to(@start.value, @fingerprints.size, @world)
  claim every method {
    identical(@start, old @start) and @world.has_same_networks(old @world)
  }

pub fn Run.new(take world: World) -> Run {
  verdict: Verdict = if world.queue.is_empty() { :settled } else { :running }
  Run { start: Frozen.of(world), world, verdict }
}

pub fn Run.steps(self) -> Size { @fingerprints.size }

// How many steps a repeating run takes to come around.
pub fn Run.cycle(self) -> Size? {
  :repeating(step) = @verdict else return none
  @steps() - step
}

// Whether this is the same run as `earlier`, one step on.
pub spec fn Run.follows(self, earlier: Run) -> Bool {
  identical(@start, earlier.start) and @steps() == earlier.steps() + 1
}

// A run that's repeating or undecided can go on, but one that's settled has nothing to deliver.
pub fn Run.step(edit self) {
  require @verdict != :settled

  claim @follows(old self)

  @fingerprints.push(fingerprint(@world))
  @last_delivery = @world.deliver()
  @verdict = judge(@start.value, @world, @fingerprints)
}

pub fn Run.step_back(edit self) {
  require @steps() > 0

  claim (old self).follows(self)

  if @steps() == 1 {
    self = Run.new(copy @start.value)
    return
  }

  // Going back two steps and taking one again also brings back that step's delivery.
  @fingerprints.truncate(@fingerprints.size - 2)
  @world = replay(@start.value, @fingerprints.size)
  @verdict = judge(@start.value, @world, @fingerprints)
  @step()
}

// This is for claims, which can't call a function that edits its argument.
fn delivered(world: World) -> World? {
  var next = copy world
  _ = next.deliver()
  next
}

spec fn world_after(start: World, steps: Int) -> World? {
  if steps <= 0 { return start }
  delivered(try world_after(start, steps - 1))
}

spec fn leads_to(start: World, steps: Int, world: World) -> Bool {
  world_after(start, steps) is some(reached) and identical(reached, world)
}

fn replay(start: World, steps: Size) -> World {
  claim leads_to(start, steps, result)
  claim result.has_same_networks(start)

  var world = copy start
  for step in 0..steps {
    invariant leads_to(start, step, world)

    _ = world.deliver()
  }

  world
}

// A fingerprint only suggests which earlier step to look at. The whole worlds are then compared.
fn judge(start: World, world: World, fingerprints: [u64]) -> Verdict {
  claim (result == :settled) == (world.queue.size == 0)
  claim if result == :settled { world.is_stable() }
  claim if result is :repeating(step) { step < fingerprints.size and replay(start, step) == world }
  claim if result is :undecided { fingerprints.size >= patience }
  claim if result is :running { fingerprints.size < patience }

  if world.queue.is_empty() { return :settled }
  current = fingerprint(world)
  for step, earlier in reverse fingerprints {
    if earlier == current and replay(start, step) == world { return :repeating(step) }
  }

  if fingerprints.size >= patience { :undecided } else { :running }
}

// Covers all that a step can change.
fn fingerprint(world: World) -> u64 {
  var hash = u64(0)
  for router in world.routers {
    for session in router.sessions { hash = mix_path(mix_path(hash, session.offer), session.sent) }
  }

  for message in world.queue {
    hash = mix_path(mix(mix(hash, message.from), message.to), message.path)
  }

  hash
}

fn mix_path(earlier: u64, path: List<Id>?) -> u64 {
  hops = path else return mix(earlier, 0)
  var hash = mix(earlier, hops.size)
  for hop in hops { hash = mix(hash, hop) }
  hash
}

fn mix(hash: u64, number: Size) -> u64 { splitmix.mix(hash +% u64(number) +% splitmix.increment) }
