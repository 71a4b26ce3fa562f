// Invented networks for tests. Network 0 is the origin.
import random { Rng }
import ./network { Export, Group, Id, Link, Network, Pattern, Ranking, Relation, connect }
import ./scenario { Scenario }

// Networks with no rules of their own, in which a provider always comes after its customers.
pub fn hierarchy(edit rng: Rng, count: Size) -> List<Network> {
  var networks = List.filled_by(count, id => Network { name: "N{id}" })
  for id in 1..count {
    for other in 0..id {
      if other == id - 1 or rng.chance(0.5) {
        connect(
          edit networks,
          id,
          other,
          if other > 0 and rng.chance(0.4) { :peer } else { :customer },
        )
      }
    }
  }

  networks
}

// The same with rules of every kind, many of which prefer a detour.
pub fn tangle(edit rng: Rng, count: Size) -> List<Network> {
  var networks = hierarchy(edit rng, count)
  for edit each in networks {
    for neighbor in each.neighbors.keys() {
      each.rankings.push(Ranking { routes: :exactly([neighbor, 0]), preference: 400 })
    }

    rng.shuffle(edit each.rankings)
    each.rankings.truncate(rng.below(4))
    for _ in 0..rng.below(3) {
      preference = u32(100 * rng.below(6))
      each.rankings.push(Ranking { routes: pattern(edit rng, count), preference })
    }

    if rng.chance(0.1) { each.rejects.push(pattern(edit rng, count)) }
    if rng.chance(0.2) { each.hides.push(export(edit rng, count)) }
    if rng.chance(0.3) { each.shares.push(export(edit rng, count)) }
    if rng.chance(0.6) {
      each.shares.push(Export { routes: :every_route, audience: :everyone })
    }
  }

  networks
}

// A tangle whose proposal drops or reorders some rules. Its links are named from either end, and a
// few are down.
pub fn with_proposal(edit rng: Rng, count: Size) -> Scenario {
  var networks = tangle(edit rng, count), proposal = copy networks, links = List<Link>()
  for id, network in networks {
    for other in network.neighbors.keys().filter(neighbor => neighbor < id) {
      links.push(if rng.chance(0.5) { (id, other) } else { (other, id) })
    }
  }

  for edit each in proposal {
    if rng.chance(0.3) { each.rankings.reverse() }
    if rng.chance(0.3) { each.rankings.clear() }
    if rng.chance(0.3) { (each.rejects, each.shares, each.hides) = ([], [], []) }
  }

  if rng.chance(0.5) { swap(edit networks, edit proposal) }
  down = List.filled_by(rng.below(2), _ => link(edit rng, networks))
  Scenario { title: "", note: "", networks, proposal, origin: 0, probe: 1, links, down, plan: [] }
}

// Returns a network and one of its neighbors.
pub fn link(edit rng: Rng, networks: [Network]) -> Link {
  id = rng.below(networks.size)
  (id, rng.choice(networks[id].neighbors.keys()) else panic("every network has a link"))
}

fn group(edit rng: Rng, count: Size) -> Group {
  match rng.below(3) {
    0 => :everyone
    1 => :role(Relation.all[rng.below(3)])
    else => :one(rng.below(count))
  }
}

fn pattern(edit rng: Rng, count: Size) -> Pattern {
  match rng.below(6) {
    0 => :every_route
    1 => :via(rng.below(count))
    2 => :exactly([rng.below(count), 0])
    else => :from(group(edit rng, count))
  }
}

fn export(edit rng: Rng, count: Size) -> Export {
  Export { routes: pattern(edit rng, count), audience: group(edit rng, count) }
}

// Different names that are much alike, as an engineer's are. They vary at the start, in the middle,
// at the end or in two places.
pub fn names(edit rng: Rng, count: Size) -> List<Text> {
  places: List<Str> = ["north", "south", "Lisbon", "London", "Frankfurt", "東京"]
  var found = List<Text>()
  (family, other_family) = (rng.below(7), rng.below(7))
  while found.size < count {
    (place, number) = (places[rng.below(places.size)], rng.below(14))
    found.push_unique(match if rng.chance(0.8) { family } else { other_family } {
      0 => "N{number}"
      1 => "AS{64495 + number}"
      2 => "AS{64000 + 100 * number}"
      3 => "{place}{number % 3}"
      4 => "{Char(u8(65 + number))}-backbone-network"
      5 => "transit-{Char(u8(65 + number))}-backbone"
      else => "company-{place}-edge-{number % 3}"
    })
  }

  found
}

// Different names, some of which look the same when they're drawn.
pub fn lookalikes(edit rng: Rng, count: Size) -> List<Text> {
  pieces: List<Str> = ["a", "aaaa", "b", "…", "?", "\x07", "\u{200b}", "\u{301}", "東"]
  var found = List<Text>()
  while found.size < count {
    found.push_unique(
      List.filled_by(1 + rng.below(4), _ => pieces[rng.below(pieces.size)]).join("")
    )
  }

  found
}

// Networks in tiers of any shape, from a single row to a single column, with few links or many.
pub fn tiered(edit rng: Rng, count: Size) -> List<Network> {
  var networks = names(edit rng, count).map(name => Network { name })
  var above = List<Id>(), tier: List<Id> = [0]
  (steepness, density) = (rng.float() * 1.2, rng.float().powi(3))
  for id in 1..count {
    if rng.chance(steepness.powi(2).clamp(0.0, 1.0)) { above = replace(edit tier, []) }
    if rng.choice(above) is some(provider) { connect(edit networks, provider, id, :customer) }
    for other in 0..id {
      if not networks[id].neighbors.has(other) and rng.chance(density) {
        connect(edit networks, other, id, if tier.has(other) { :peer } else { :customer })
      }
    }

    tier.push(id)
  }

  networks
}
