import random
import ./generate

test "following a step gives the new world's own fingerprint" (seed: Int) {
  var rng = random.new(seed)
  var world = World.new(generate.tangle(edit rng, rng.between(2, 12)), 0)
  var followed = Fingerprint.of(world)
  for _ in 0..100 {
    if world.queue.is_empty() { break }
    before = followed.value()
    delivery = world.deliver()
    followed.follow(delivery, world)
    expect followed == Fingerprint.of(world) and followed.value() != before
  }
}

test "the order of the queue counts" {
  var rng = random.new(1), world = World.new(generate.hierarchy(edit rng, 12), 0)
  before = Fingerprint.of(world)
  world.apply(:hurry(0, world.queue[1].to))
  expect Fingerprint.of(world).value() != before.value()
}
