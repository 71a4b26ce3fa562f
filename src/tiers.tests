import random
import ./generate
import ./network { Relation, connect }
import ./scenario

fn rows_of(links: Str) -> List<List<Id>> {
  arrange(scenario.parse("networks A B C D\norigin D\n{links}").networks)
}

test "a customer goes below its lowest provider" {
  expect rows_of("A provides B D\nB provides D\nA peers C") == [[0, 2], [1], [3]]
}

test "links that would cross are untangled" {
  expect rows_of("A provides D\nB provides C") == [[1, 0], [2, 3]]
}

test "a circle of providers is still laid out" {
  expect rows_of("A provides B\nB provides C\nC provides A D") == [[0], [1], [2], [3]]
}

test "a customer of such a circle goes below it, even if it's named first" {
  expect rows_of("B provides C\nC provides D\nD provides B A") == [[1], [2], [3], [0]]
}

test "every network has one place" (seed: Int) {
  var rng = random.new(seed)
  placed = arrange(generate.hierarchy(edit rng, 12)).flat_map(row => row).sorted()
  expect placed == List.filled_by(12, id => Id(id))
}

// Whether one network is the other's provider, or its provider's provider, and so on.
fn is_upstream(networks: [Network], upper: Id, lower: Id) -> Bool {
  var found: List<Id> = [lower], at = 0
  while at < found.size {
    for other, relation in networks[found[at]].neighbors {
      if relation is :provider { found.push_unique(other) }
    }

    at += 1
  }

  found.has(upper)
}

test "a provider is above its customer, unless their link is part of a circle" (seed: Int) {
  var rng = random.new(seed), networks = List.filled_by(12, id => Network { name: "N{id}" })
  for _ in 0..rng.below(30) {
    (id, other) = (rng.below(12), rng.below(12))
    if id != other {
      connect(edit networks, id, other, Relation.all[rng.below(3)])
    }
  }

  rows = arrange(networks)
  tiers = List.filled_by(12, id => rows.find_where(row => row.has(id)) else panic("it has a place"))
  for id, network in networks {
    for other, relation in network.neighbors {
      if relation is :customer {
        expect tiers[id] < tiers[other] or is_upstream(networks, other, id)
      }
    }
  }
}
