import random
import ./cases { carousel, standoff, storm }
import ./generate
import ./model { Model, Snapshot }
import ./network { Id, Network }
import ./scenario
import ./world { Change }

fn start(text: Str) -> World {
  parsed = scenario.parse(text)
  World.new(parsed.networks, parsed.origin)
}

fn finished(world: World) -> Run {
  var run = Run.new(world)
  while run.verdict is :running { run.step() }
  run
}

test "a run settles when its last message is delivered" {
  run = finished(start("networks A B C\norigin C\nA provides B\nB provides C"))
  expect run.verdict == :settled and run.steps() == 2
  expect Run.new(start("networks Alone\norigin Alone")).verdict == :settled
}

test "a standoff repeats while its messages keep crossing" {
  // After step 3, Birch has switched to Ash, and Ash is about to switch to Birch.
  var run = finished(start(standoff))
  expect run.verdict == :repeating(3) and run.steps() == 11

  for step in 12..30 {
    run.step()
    expect run.verdict == :repeating(step - 8)
  }
}

test "a standoff settles if one message is hurried" {
  var world = replay(start(standoff), 1)
  world.apply(:hurry(0, 1))
  expect finished(world).verdict == :settled
}

test "a carousel repeats, and settles once a link fails" {
  var world = finished(start(carousel)).world
  expect finished(world).verdict is :repeating(0)
  world.apply(:fail_link(1, 2))
  expect finished(world).verdict == :settled
}

test "a queue that keeps growing is undecided, though the routers' own states come back" {
  set_time_limit(120s)
  run = finished(start(storm))
  expect run.verdict == :undecided and run.steps() == 5000 and run.world.queue.size > 100

  var earlier = start(storm), returns = 0
  for _ in 0..5000 {
    if earlier.routers == run.world.routers { returns += 1 }
    _ = earlier.deliver()
  }

  expect returns > 0
}

// The eight peers have just lost their only way home.
fn cut_off_peers() -> World {
  var world = finished(start(cases.eight_peers())).world
  world.apply(:fail_link(1, 0))
  world
}

test "a world that's left to settle has 5,000 steps, and no more" {
  set_time_limit(120s)
  var end = cut_off_peers(), steps = 0
  while not end.queue.is_empty() {
    _ = end.deliver()
    steps += 1
  }

  var world = replay(cut_off_peers(), steps - 5001)
  expect left_to_settle(world) is none
  _ = world.deliver()
  expect left_to_settle(world) == end
}

test "equal routers and equal fingerprints aren't a repeat if the queues differ" {
  earlier = replay(start(standoff), 2)
  var reordered = copy earlier
  reordered.apply(:hurry(1, 0))
  expect reordered.routers == earlier.routers

  colliding = List.filled(3, u64(7))
  expect judge(start(standoff), reordered, 7, colliding, Set.of(colliding)) == :running
}

test "stepping back undoes each step exactly" {
  var run = Run.new(start(carousel)), earlier = List<Run>()
  for _ in 0..60 {
    earlier.push(run)
    run.step()
  }

  while earlier.pop() is some(expected) {
    run.step_back()
    expect run == expected
  }
}

fn snapshot(world: World) -> Snapshot {
  var offers = Map<(Id, Id), List<Id>>()
  for router in world.routers {
    for session in router.sessions {
      if session.offer is some(path) { offers[(session.neighbor, router.id)] = path }
    }
  }

  Snapshot { offers, mail: world.queue.map(message => (message.from, message.to, message.path)) }
}

fn random_change(edit rng: random.Rng, networks: [Network], world: World) -> Change {
  (id, other) = generate.link(edit rng, networks)
  match rng.below(6) {
    0 => :fail_link(id, other)
    1 => :restore_link(id, other)
    2 => :favor(id, other)
    3 => :favor(id, none)
    _ if world.queue.get(rng.below(4)) is some(message) => :hurry(message.from, message.to)
    else => :hurry(id, other)
  }
}

// Takes the same steps in a run and in the model, up to a verdict or the limit.
fn run_beside(edit model: Model, world: World, max_steps: Size) -> Run {
  var run = Run.new(world), history = List<Snapshot>()
  for _ in 0..max_steps {
    now = model.snapshot()
    expect snapshot(run.world) == now
    expect run.world.routes() == model.routes()
    expect run.verdict == match history.find(now) {
      _ if now.mail.is_empty() => Verdict.settled
      some(step) => Verdict.repeating(step)
      none => Verdict.running
    }

    if run.verdict != :running { break }
    history.push(now)
    run.step()
    model.deliver()
  }

  run
}

fn apply_to_both(edit world: World, edit model: Model, change: Change) {
  world.apply(change)
  match change {
    :fail_link(id, other) => model.set_link(id, other, false)
    :restore_link(id, other) => model.set_link(id, other, true)
    :favor(id, neighbor) => model.favor(id, neighbor)
    :hurry(from, to) => model.hurry(from, to)
  }
}

// Makes the same changes and steps in a run and in the model, and returns the verdicts reached.
fn compare_with_model(seed: Int) -> List<Verdict> {
  var rng = random.new(seed), verdicts = List<Verdict>()
  networks = generate.tangle(edit rng, rng.between(2, 6))
  var world = World.new(networks, 0), model = Model.new(networks, 0)
  for _ in 0..6 {
    run = run_beside(edit model, world, if rng.chance(0.5) { 80 } else { 4 })
    verdicts.push(run.verdict)
    world = run.world
    apply_to_both(edit world, edit model, random_change(edit rng, networks, world))
  }

  verdicts
}

test "a run agrees with the plain model at every step" (seed: Int) { _ = compare_with_model(seed) }

test "the runs that are compared with the model both settle and repeat" {
  set_time_limit(120s)
  verdicts = List.filled_by(200, seed => compare_with_model(seed)).flat_map(each => each)
  expect verdicts.count(verdict => verdict is :settled) >= 100
  expect verdicts.count(verdict => verdict is :repeating(_)) >= 10
}

// Goes back and forth between two sets of rules, among other changes, in a run and in the model.
// Returns how many offers each switch gained, which is negative if it lost them.
fn switch_beside_model(seed: Int) -> List<Int> {
  var rng = random.new(seed), gains = List<Int>()
  played = generate.with_proposal(edit rng, rng.between(2, 6))
  var world = World.new(played.networks, 0), model = Model.new(played.networks, 0)
  for _ in 0..8 {
    world = run_beside(edit model, world, 80).world
    if world.queue.is_empty() and rng.chance(0.7) {
      networks = played.under(if gains.size % 2 == 0 { :proposed } else { :today })
      held = snapshot(world).offers.size
      world = world.under(networks)
      model.adopt(networks)
      gains.push(snapshot(world).offers.size - held)
    } else {
      apply_to_both(edit world, edit model, random_change(edit rng, played.networks, world))
    }
  }

  gains
}

test "a run whose rules change agrees with the plain model" (seed: Int) {
  _ = switch_beside_model(seed)
}

test "the switches that are compared with the model both drop offers and bring them back" {
  set_time_limit(120s)
  gains = List.filled_by(200, seed => switch_beside_model(seed)).flat_map(each => each)
  expect gains.count(gain => gain < 0) >= 10 and gains.count(gain => gain > 0) >= 10
}

// This is Gao and Rexford's theorem, so it checks the rules themselves against an outside result.
test "with the usual policies, routing always settles, and no path has a valley" (seed: Int) {
  var rng = random.new(seed)
  networks = generate.hierarchy(edit rng, 12)
  var world = World.new(networks, 0)
  for _ in 0..3 {
    run = finished(world)
    expect run.verdict == :settled
    for id, route in run.world.routes() {
      hops = [id] + (route else [])
      if hops.size > 1 {
        expect run.world.routers[hops[1]].route() == some(copy hops[2..])
      }

      turns = List.filled_by(hops.size - 1, at => networks[hops[at]].relation_to(hops[at + 1]))

      // Up through providers, across at most one peering, and down through customers.
      for at in 1..turns.size { expect turns[at - 1] == :provider or turns[at] == :customer }
    }

    world = run.world
    (id, other) = generate.link(edit rng, networks)
    world.apply(:fail_link(id, other))
  }
}
