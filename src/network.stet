// One network as its engineers describe it: its neighbors, and its policy for the routes that it
// accepts, prefers and passes on.
//
// A *route* lists the networks that traffic is meant to cross, from the next hop to the origin. So
// the origin's own route is empty.

// A network's position in its scenario.
pub type Id = Size

// The two ends of a link. When it fails or comes up, the first speaks first.
pub type Link = (Id, Id)

// What a neighbor is to a network.
pub table Relation | usual_preference: u32 {
  customer         | 300
  peer             | 200
  provider         | 100
}

pub table Relation.opposite(self) -> Relation {
  :customer => :provider
  :peer     => :peer
  :provider => :customer
}

// The neighbors that a rule is about.
pub type Group = everyone | role(Relation) | one(Id)

// The routes that a rule is about.
pub type Pattern = every_route | from(Group) | via(Id) | exactly(List<Id>)

pub data Ranking { routes: Pattern, preference: u32 }
pub data Export { routes: Pattern, audience: Group }

pub data Network {
  name: Text,
  // In the order that they were linked, which is the order that they're told any news in.
  neighbors: Map<Id, Relation> = Map(),
  rankings: List<Ranking> = [],
  rejects: List<Pattern> = [],
  shares: List<Export> = [],
  hides: List<Export> = [],
}

// Links two networks. `relation` is what `other` is to `id`.
pub fn connect(edit networks: [Network], id: Id, other: Id, relation: Relation) {
  require id != other

  networks[id].neighbors[other] = relation
  networks[other].neighbors[id] = relation.opposite()
}

// Whether every link joins two different networks, and both of them know of it.
pub fn are_wired(networks: [Network]) -> Bool {
  every id, network in networks {
    network.neighbors.all((other, _) => {
      other != id and other < networks.size and networks[other].neighbors.has(id)
    })
  }
}

pub fn Network.relation_to(self, neighbor: Id) -> Relation {
  @neighbors.get(neighbor) else panic("only neighbors exchange routes")
}

fn Network.is_in(self, group: Group, neighbor: Id) -> Bool {
  match group {
    :everyone => true
    :role(relation) => @neighbors.get(neighbor) == some(relation)
    :one(id) => id == neighbor
  }
}

fn Network.matches(self, pattern: Pattern, route: [Id]) -> Bool {
  match pattern {
    :every_route => true
    :from(group) => route.size > 0 and @is_in(group, route[0])
    :via(id) => route.has(id)
    :exactly(path) => path == route
  }
}

fn Network.covers(self, rule: Export, route: [Id], to: Id) -> Bool {
  @matches(rule.routes, route) and @is_in(rule.audience, to)
}

pub fn Network.is_rejected(self, route: [Id]) -> Bool {
  claim result == any pattern in @rejects { @matches(pattern, route) }

  @rejects.any(pattern => @matches(pattern, route))
}

// The first ranking that matches decides. With none, it's the relation to the next hop.
pub fn Network.preference(self, route: [Id]) -> u32 {
  require route.size > 0

  claim every at, rule in @rankings {
    if @matches(rule.routes, route)
        and every earlier in @rankings[..at] { not @matches(earlier.routes, route) } {
      result == rule.preference
    }
  }

  claim if every rule in @rankings { not @matches(rule.routes, route) } {
    @neighbors.get(route[0]) is some(relation)
      and result == match relation {
        :customer => 300
        :peer => 200
        :provider => 100
      }
  }

  if @rankings.first_where(rule => @matches(rule.routes, route)) is some(rule) {
    return rule.preference
  }

  @relation_to(route[0]).usual_preference
}

// A network usually carries only the traffic that a customer pays for, at one end or the other.
// `shares` adds to that, and `hides` overrules both.
pub fn Network.may_announce(self, route: [Id], to: Id) -> Bool {
  // A route is never shown to a neighbor that it's hidden from, whatever else is shared.
  claim every rule in @hides {
    if @covers(rule, route, to) { not result }
  }

  // Otherwise it's passed on, but never from one peer or provider to another unless it's shared.
  claim if every rule in @hides { not @covers(rule, route, to) } {
    result
      == (route.size == 0
        or @neighbors.get(route[0]) == some(Relation.customer)
        or @neighbors.get(to) == some(Relation.customer)
        or any rule in @shares { @covers(rule, route, to) })
  }

  if @hides.any(rule => @covers(rule, route, to)) { return false }
  is_usual = route.is_empty() or @is_in(:role(:customer), route[0]) or @is_in(:role(:customer), to)
  is_usual or @shares.any(rule => @covers(rule, route, to))
}
