import ./scenario
import ./world { World }

test "traffic follows next hops, and not the path that its source was told" {
  routes: List<List<Id>?> = [[1, 3], [2, 3], [3], []]
  expect follow(routes, 0) == Trace { hops: [0, 1, 2, 3], ending: :arrives }
  expect follow(routes, 3) == Trace { hops: [3], ending: :arrives }
}

test "traffic is dropped by the first network with no route" {
  routes: List<List<Id>?> = [[1, 2], none, []]
  expect follow(routes, 0) == Trace { hops: [0, 1], ending: :dropped }
  expect follow(routes, 1) == Trace { hops: [1], ending: :dropped }
}

test "traffic can be caught in a loop that its source isn't part of" {
  routes: List<List<Id>?> = [[1, 3], [2, 3], [1, 3], []]
  expect follow(routes, 0) == Trace { hops: [0, 1, 2, 1], ending: :loops }
}

test "two peers that lose the same customer route loop until they hear from each other" {
  text = """
    networks Ash Birch Cove Home
    origin Home
    Ash peers Birch
    Ash provides Cove
    Birch provides Cove
    Cove provides Home
    """
  var world = World.new(scenario.parse(text).networks, 3), traces = List<Trace>()
  while not world.queue.is_empty() { _ = world.deliver() }
  world.apply(:fail_link(2, 3))
  while not world.queue.is_empty() {
    _ = world.deliver()
    traces.push(follow(world.routes(), 0))
  }

  expect traces.first_items(3) == [
    Trace { hops: [0, 1, 2], ending: :dropped },
    Trace { hops: [0, 1, 0], ending: :loops },
    Trace { hops: [0, 1], ending: :dropped },
  ]
  expect traces.last() == Trace { hops: [0], ending: :dropped }
}
