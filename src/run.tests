import ./scenario

const standoff: [u8] = embed "../examples/3-standoff.routes"
const carousel: [u8] = embed "../examples/4-carousel.routes"

fn start(text: [u8]) -> World {
  parsed = scenario.parse(text.utf8_lossy())
  World.new(parsed.networks, parsed.origin)
}

fn finished(world: World) -> Run {
  var run = Run.new(world)
  while run.verdict is :running { run.step() }
  run
}

test "a run settles when its last message is delivered" {
  run = finished(start("networks A B C\norigin C\nA provides B\nB provides C"))
  expect run.verdict == :settled and run.steps() == 2
  expect Run.new(start("networks Alone\norigin Alone")).verdict == :settled
}

test "a standoff repeats while its messages keep crossing" {
  // After step 3, Birch has switched to Ash, and Ash is about to switch to Birch.
  var run = finished(start(standoff))
  expect run.verdict == :repeating(3) and run.steps() == 11

  for step in 12..30 {
    run.step()
    expect run.verdict == :repeating(step - 8)
  }
}

test "and settles if one message is hurried" {
  var world = replay(start(standoff), 1)
  world.apply(:hurry(0, 1))
  expect finished(world).verdict == :settled
}

test "a carousel repeats, and settles once a link fails" {
  var world = finished(start(carousel)).world
  expect finished(world).verdict is :repeating(0)
  world.apply(:fail_link(1, 2))
  expect finished(world).verdict == :settled
}

test "equal routers and equal fingerprints aren't a repeat if the queues differ" {
  earlier = replay(start(standoff), 2)
  var reordered = copy earlier
  reordered.apply(:hurry(1, 0))
  expect reordered.routers == earlier.routers

  colliding = List.filled(3, fingerprint(reordered))
  expect judge(start(standoff), reordered, colliding) == :running
}

test "stepping back undoes each step exactly" {
  var run = Run.new(start(carousel)), earlier = List<Run>()
  for _ in 0..60 {
    earlier.push(run)
    run.step()
  }

  while earlier.pop() is some(expected) {
    run.step_back()
    expect run == expected
  }
}
