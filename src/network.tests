const customer = 1
const peer = 2
const provider = 3
const other_peer = 4
const origin = 9

fn plain() -> Network {
  var networks = List.filled(5, Network { name: "Ash" })
  connect(edit networks, 0, customer, :customer)
  connect(edit networks, 0, peer, :peer)
  connect(edit networks, 0, provider, :provider)
  connect(edit networks, 0, other_peer, :peer)
  networks[0]
}

fn audience(network: Network, route: [Id]) -> List<Id> {
  network.neighbors.keys().filter(to => network.may_announce(route, to))
}

test "a link has a relation at each end" {
  var networks = List.filled(3, Network { name: "Ash" })
  connect(edit networks, 0, 1, :customer)
  connect(edit networks, 0, 2, :peer)
  expect networks[0].relation_to(1) == :customer and networks[1].relation_to(0) == :provider
  expect networks[0].relation_to(2) == :peer and networks[2].relation_to(0) == :peer
}

test "networks are wired only if each link has two ends" {
  var networks = List.filled(3, Network { name: "Ash" })
  connect(edit networks, 0, 1, :customer)
  expect are_wired(networks) and are_wired([])

  // This is itself, one that doesn't know of the link, or one that doesn't exist.
  networks[0].neighbors[each(0, 2, 3)] = :peer
  expect not are_wired(networks)
}

test "customers come before peers, and peers before providers" {
  expect plain().preference([customer, origin]) == 300
  expect plain().preference([peer, origin]) == 200
  expect plain().preference([provider, origin]) == 100
}

test "the first ranking that matches sets the preference" {
  network = Network {
    ..plain(),
    rankings: [
      Ranking { routes: :exactly([peer, origin]), preference: 500 },
      Ranking { routes: :via(7), preference: 10 },
      Ranking { routes: :from(:role(:peer)), preference: 400 },
    ],
  }

  expect network.preference([peer, origin]) == 500
  expect network.preference([peer, 7, origin]) == 10
  expect network.preference([peer, 8, origin]) == 400
  expect network.preference([provider, peer, origin]) == 100
}

test "a route is rejected if any rule matches it" {
  network = Network { ..plain(), rejects: [:from(:one(peer)), :via(7)] }
  expect network.is_rejected([peer, origin]) and network.is_rejected([customer, 7, origin])
  expect not network.is_rejected([customer, peer, origin])
}

test "a rule about a path matches only the whole of it, in order" {
  network = Network { ..plain(), rejects: [:exactly([peer, 7, 8, origin])] }
  expect network.is_rejected([peer, 7, 8, origin])
  expect not network.is_rejected([peer, 7, origin])
  expect not network.is_rejected([peer, 8, 7, origin])
  expect not network.is_rejected([peer, 7, 8, 6, origin])
  expect not network.is_rejected([customer, peer, 7, 8, origin])
}

test "its own and its customers' routes go to everyone, and the rest only to customers" {
  expect audience(plain(), []) == [customer, peer, provider, other_peer]
  expect audience(plain(), [customer, origin]) == [customer, peer, provider, other_peer]
  expect audience(plain(), [peer, origin]) == [customer]
  expect audience(plain(), [provider, origin]) == [customer]
}

test "sharing widens the audience, and hiding overrules it" {
  network = Network {
    ..plain(),
    shares: [Export { routes: :from(:role(:provider)), audience: :role(:peer) }],
    hides: [Export { routes: :via(7), audience: :one(peer) }],
  }

  expect audience(network, [provider, origin]) == [customer, peer, other_peer]
  expect audience(network, [provider, 7, origin]) == [customer, other_peer]
  expect audience(network, [peer, origin]) == [customer]
}

test "the origin's own route isn't from anyone" {
  network = Network {
    ..plain(),
    hides: [
      Export { routes: :from(:everyone), audience: :everyone },
      Export { routes: :every_route, audience: :role(:peer) },
    ],
  }

  expect audience(network, []) == [customer, provider]
}
