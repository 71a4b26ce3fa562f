import ./scenario

const ash = 0
const birch = 1
const cove = 2
const dune = 3
const elm = 4
const home = 5

// Ash has the customers Birch and Cove, the peer Dune and the provider Elm.
fn ash_with(rules: Str) -> Router {
  text = """
    networks Ash Birch Cove Dune Elm Home
    origin Home
    Ash provides Cove Birch
    Ash peers Dune
    Elm provides Ash
    {rules}
    """
  Router.new(ash, scenario.parse(text).networks[ash], false)
}

fn Router.hear(edit self, path: [Id]) -> Reception {
  @receive(Message { from: path[0], to: @id, path: copy path })
}

fn route_after(rules: Str, paths: [List<Id>]) -> List<Id>? {
  var router = ash_with(rules)
  for path in paths { _ = router.hear(path) }
  router.route()
}

test "preference comes first, then length, then the neighbor that was named first" {
  expect route_after("", []) is none
  expect route_after("", [[elm, home], [dune, cove, home]]) == [dune, cove, home]
  expect route_after("", [[birch, dune, home], [cove, home]]) == [cove, home]
  expect route_after("", [[cove, home], [birch, home]]) == [birch, home]
  expect route_after("", [[birch, home], [cove, home]]) == [birch, home]
  expect route_after("Ash ranks from Elm at 301", [[birch, home], [elm, home]]) == [elm, home]
}

test "a path that contains the receiver is refused, and the sender's last offer goes too" {
  var router = ash_with("")
  expect router.hear([birch, home]) == :accepted
  expect router.hear([birch, cove, ash, home]) == :contains_itself
  expect router.route() is none
}

test "a path that the policy rejects is refused, and the sender's last offer goes too" {
  var router = ash_with("Ash rejects via Dune")
  expect router.hear([birch, home]) == :accepted
  expect router.hear([birch, dune, home]) == :rejected_by_policy
  expect router.route() is none
}

test "after a withdrawal, the next best offer is used" {
  var router = ash_with("")
  _ = router.hear([elm, home])
  _ = router.hear([birch, home])
  expect router.receive(Message { from: birch, to: ash, path: none }) == :withdrawn
  expect router.route() == [elm, home]
}

test "neighbors are told what has changed for them, and only once" {
  var router = ash_with("Ash hides via Birch from Elm")
  _ = router.hear([elm, home])
  expect router.send_updates() == [
    Message { from: ash, to: cove, path: [ash, elm, home] },
    Message { from: ash, to: birch, path: [ash, elm, home] },
  ]

  _ = router.hear([birch, home])
  expect router.send_updates() == [
    Message { from: ash, to: cove, path: [ash, birch, home] },
    Message { from: ash, to: birch, path: none },
    Message { from: ash, to: dune, path: [ash, birch, home] },
  ]

  _ = router.hear([dune, home])
  expect router.send_updates().is_empty()
}

test "the origin announces itself" {
  var router = Router.new(1, scenario.parse("networks A B\norigin B\nA peers B").networks[1], true)
  expect router.route() == []
  expect router.send_updates() == [Message { from: 1, to: 0, path: [1] }]
}
