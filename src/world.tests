import ./scenario

const ash = 0
const birch = 1
const cove = 2
const home = 3

// Home buys from Ash and Birch, which are peers. Cove buys from Birch.
const diamond = """
  networks Ash Birch Cove Home
  origin Home
  Ash provides Home
  Birch provides Home Cove
  Ash peers Birch
  """

fn start(rules: Str) -> World {
  World.new(scenario.parse("{diamond}\n{rules}").networks, home)
}

fn World.settle(edit self) {
  while not @queue.is_empty() { _ = @deliver() }
}

fn World.routes(self) -> List<List<Id>?> { @routers.map(each => each.route()) }

test "a run begins with the origin's announcements" {
  world = start("")
  expect world.routes() == [none, none, none, []]
  expect world.queue.into_list() == [
    Message { from: home, to: ash, path: [home] },
    Message { from: home, to: birch, path: [home] },
  ]
}

test "a step delivers the oldest message, and queues the receiver's own behind the rest" {
  var world = start("")
  passed_on = Message { from: ash, to: birch, path: [ash, home] }
  expect world.deliver() == Delivery {
    message: Message { from: home, to: ash, path: [home] },
    reception: :accepted,
    old_route: none,
    sent: [passed_on],
  }

  expect world.queue.into_list() == [Message { from: home, to: birch, path: [home] }, passed_on]
}

test "routes spread until no message is left" {
  var world = start("")
  world.settle()
  expect world.routes() == [[home], [home], [birch, home], []]
}

test "policies change where they settle" {
  var world = start("Birch rejects from Home")
  world.settle()
  expect world.routes() == [[home], [ash, home], [birch, ash, home], []]

  world = start("Birch hides all from customers")
  world.settle()
  expect world.routes() == [[home], [home], none, []]
}
