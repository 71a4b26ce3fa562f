import ./scenario

const ash = 0
const birch = 1
const cove = 2
const home = 3

// Home buys from Ash and Birch, which are peers. Cove buys from Birch.
const diamond = """
  networks Ash Birch Cove Home
  origin Home
  Ash provides Home
  Birch provides Home Cove
  Ash peers Birch
  """

fn networks_with(rules: Str) -> List<Network> { scenario.parse("{diamond}\n{rules}").networks }

fn start(rules: Str) -> World { World.new(networks_with(rules), home) }

fn World.settle(edit self) {
  while not @queue.is_empty() { _ = @deliver() }
}

test "a run begins with the origin's announcements" {
  world = start("")
  expect world.routes() == [none, none, none, []]
  expect world.queue.into_list() == [
    Message { from: home, to: ash, path: [home] },
    Message { from: home, to: birch, path: [home] },
  ]
}

test "a network tells its neighbors in the order that the file links them" {
  (links, told): (Str, List<Id>) = each(
    ("Ash provides Home\nBirch provides Home\nCove peers Home", [ash, birch, cove]),
    ("Cove peers Home\nAsh provides Home\nBirch provides Home", [cove, ash, birch]),
    ("Home provides Birch Cove Ash", [birch, cove, ash]),
  )
  networks = scenario.parse("networks Ash Birch Cove Home\norigin Home\n{links}").networks
  expect World.new(networks, home).queue.map(message => message.to) == told
}

test "a step delivers the oldest message, and queues the receiver's own behind the rest" {
  var world = start("")
  passed_on = Message { from: ash, to: birch, path: [ash, home] }
  expect world.deliver() == Delivery {
    message: Message { from: home, to: ash, path: [home] },
    reception: :accepted,
    old_route: none,
    sent: [passed_on],
  }

  expect world.queue.into_list() == [Message { from: home, to: birch, path: [home] }, passed_on]
}

test "routes spread until no message is left" {
  var world = start("")
  world.settle()
  expect world.routes() == [[home], [home], [birch, home], []]
}

test "policies change where they settle" {
  var world = start("Birch rejects from Home")
  world.settle()
  expect world.routes() == [[home], [ash, home], [birch, ash, home], []]

  world = start("Birch hides all from customers")
  world.settle()
  expect world.routes() == [[home], [home], none, []]
}

fn settled() -> World {
  var world = start("")
  world.settle()
  world
}

test "both ends of a failed link choose again at once, and the rest hear later" {
  var world = settled()
  world.apply(:fail_link(home, birch))
  expect world.routes() == [[home], [ash, home], [birch, home], []]
  world.settle()
  expect world.routes() == [[home], [ash, home], [birch, ash, home], []]
}

test "a failed link loses its messages in both directions, and carries no more" {
  var world = start("")
  _ = world.deliver()
  _ = world.deliver()
  expect world.queue.count(message => is_between(message, ash, birch)) == 2
  world.apply(:fail_link(ash, birch))
  world.apply(:fail_link(ash, home))
  expect world.queue.into_list() == [Message { from: birch, to: cove, path: [birch, home] }]
}

test "a restored link starts afresh, and one that never failed is left alone" {
  var world = settled()
  world.apply(:restore_link(home, birch))
  expect world == settled()

  world.apply(:fail_link(home, birch))
  world.apply(:restore_link(birch, home))
  world.settle()
  expect world == settled()
}

test "the end of a link that's named first speaks first" {
  (first, second) = each((ash, birch), (birch, ash))
  var world = settled()
  world.apply(:fail_link(ash, birch))
  world.apply(:restore_link(first, second))
  expect world.queue.map(message => message.from) == [first, second]
}

test "a favorite beats every preference, until it's dropped" {
  var world = settled()
  world.apply(:favor(birch, ash))
  world.settle()
  expect world.routes() == [[home], [ash, home], [birch, ash, home], []]
  world.apply(:favor(birch, none))
  world.settle()
  expect world == settled()
}

test "a hurried link delivers its oldest message first" {
  var world = settled()
  world.apply(:fail_link(home, birch))
  world.apply(:fail_link(ash, birch))
  world.apply(:hurry(cove, birch))
  expect world.queue.size == 2

  world.apply(:fail_link(home, ash))
  world.apply(:restore_link(home, ash))
  world.apply(:hurry(home, ash))
  expect world.deliver().message == Message { from: home, to: ash, path: [home] }
  world.apply(:hurry(birch, cove))
  expect world.deliver().message.path == [birch, ash, home]
  expect world.deliver().message.path is none
}

test "under new rules, a network drops an offer that it now rejects, and says what has changed" {
  world = settled().under(networks_with("Birch rejects from Home"))
  expect world.routes() == [[home], [ash, home], [birch, home], []]
  expect world.queue.into_list() == [
    Message { from: birch, to: home, path: [birch, ash, home] },
    Message { from: birch, to: cove, path: [birch, ash, home] },
    Message { from: birch, to: ash, path: none },
  ]
}

test "under new rules, a network takes an offer that it had rejected, with no new message" {
  var world = start("Birch rejects all")
  world.settle()
  world = world.under(networks_with(""))
  expect world.routes() == [[home], [home], none, []]
  expect world.queue.all(message => message.from == birch)
  world.settle()
  expect world == settled()
}

test "new rules don't bring back an offer that was lost with its link" {
  var world = start("Birch rejects from Home")
  world.settle()
  world.apply(:fail_link(birch, home))
  world = world.under(networks_with(""))
  expect world.routes()[birch] == [ash, home] and world.queue.is_empty()
}

test "under new rules, all networks choose, and then speak in the order of `networks`" {
  world = settled().under(networks_with("Birch rejects from Home\nAsh hides all from Birch"))
  expect world.routes()[birch] == [ash, home]
  expect world.queue.map(message => message.from) == [ash, birch, birch, birch]
}

test "the same rules again alter nothing, even with a favorite and a failed link" {
  var world = settled()
  world.apply(:favor(birch, ash))
  world.apply(:fail_link(birch, cove))
  world.settle()
  expect world.under(networks_with("")) == world
}
