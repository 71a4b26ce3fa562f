// A slow, plain version of a run, written from the rules in README.md. It shares only the
// descriptions of the networks with the real one, and calls none of its code.
import ./network { Group, Id, Network, Pattern }

// `turn` orders the messages of all links.
data Letter { turn: Int, path: List<Id>? }

// All that can change. Offers are keyed by (from, to).
pub data Snapshot { offers: Map<(Id, Id), List<Id>>, mail: List<(Id, Id, List<Id>?)> }

pub type Model {
  networks: List<Network>,
  origin: Id,
  offers: Map<(Id, Id), List<Id>> = Map(),
  // The last path that arrived on each link, even if it was refused.
  heard: Map<(Id, Id), List<Id>?> = Map(),
  links: Map<(Id, Id), List<Letter>> = Map(),
  down: Set<(Id, Id)> = Set(),
  favorites: Map<Id, Id?> = Map(),
  clock: Int = 0,
}

pub fn Model.new(networks: [Network], origin: Id) -> Model {
  var model = Model { networks, origin }
  model.tell(origin, Map())
  model
}

fn Model.includes(self, id: Id, group: Group, other: Id) -> Bool {
  relation = @networks[id].neighbors.get(other) else panic("they're neighbors")
  group == :everyone or group == :one(other) or group == :role(relation)
}

fn Model.fits(self, id: Id, pattern: Pattern, route: [Id]) -> Bool {
  pattern == :every_route
    or pattern == :exactly(copy route)
    or route.any(hop => pattern == :via(hop))
    or (pattern is :from(group) and route.first() is some(next) and @includes(id, group, next))
}

fn Model.score(self, id: Id, route: [Id]) -> Int {
  if @favorites.get(id) == some(some(route[0])) { return 1 << 40 }
  for rule in @networks[id].rankings {
    if @fits(id, rule.routes, route) { return rule.preference }
  }

  if @includes(id, :role(:customer), route[0]) { return 300 }
  if @includes(id, :role(:peer), route[0]) { 200 } else { 100 }
}

pub fn Model.route(self, id: Id) -> List<Id>? {
  if id == @origin { return [] }
  routes = @networks[id].neighbors.keys().filter_map(from => copy @offers.get((from, id)))
  copy routes.sorted_by(route => (-@score(id, route), route.size, route[0])).first()
}

// What each neighbor should be hearing from this network now.
fn Model.views(self, id: Id) -> Map<Id, List<Id>> {
  var views = Map<Id, List<Id>>()
  route = @route(id) else return views
  for to, relation in @networks[id].neighbors {
    if @down.has((id, to)) or route.first() == some(to) { continue }
    var is_sent =
      id == @origin or relation == :customer or @includes(id, :role(:customer), route[0])
    for rule in @networks[id].shares {
      if @fits(id, rule.routes, route) and @includes(id, rule.audience, to) { is_sent = true }
    }

    for rule in @networks[id].hides {
      if @fits(id, rule.routes, route) and @includes(id, rule.audience, to) { is_sent = false }
    }

    if is_sent { views[to] = [id] + route }
  }

  views
}

fn Model.tell(edit self, id: Id, before: Map<Id, List<Id>>) {
  now = @views(id)
  for to in @networks[id].neighbors.keys() {
    if now.get(to) == before.get(to) or @down.has((id, to)) { continue }
    @clock += 1
    @links.get_or_insert((id, to), []).push(Letter { turn: @clock, path: copy now.get(to) })
  }
}

pub fn Model.snapshot(self) -> Snapshot {
  var mail = List<(Int, (Id, Id, List<Id>?))>()
  for (from, to), letters in @links {
    for letter in letters { mail.push((letter.turn, (from, to, letter.path))) }
  }

  Snapshot { offers: @offers, mail: mail.sorted_by(entry => entry.0).map(entry => entry.1) }
}

// The turns only choose the link. What arrives is always the first letter on it.
pub fn Model.deliver(edit self) {
  (from, to, _) = copy @snapshot().mail[0]
  before = @views(to)
  @heard[(from, to)] = @links.get_or_insert((from, to), []).remove(0).path
  @consider(from, to)
  @tell(to, before)
}

fn Model.consider(edit self, from: Id, to: Id) {
  _ = @offers.swap_remove((from, to))
  if @heard.get((from, to)) is some(some(path))
      and not path.has(to)
      and not @networks[to].rejects.any(pattern => @fits(to, pattern, path)) {
    @offers[(from, to)] = path
  }
}

pub fn Model.adopt(edit self, networks: [Network]) {
  before = List.filled_by(@networks.size, id => @views(id))
  @networks = networks
  for (from, to) in @heard.keys() { @consider(from, to) }
  for id, views in before { @tell(id, views) }
}

pub fn Model.set_link(edit self, a: Id, b: Id, is_up: Bool) {
  (before_a, before_b) = (@views(a), @views(b))
  for link in [(a, b), (b, a)] {
    if is_up {
      _ = @down.swap_remove(link)
    } else {
      @down.add(link)
      _ = @links.swap_remove(link)
      _ = @offers.swap_remove(link)
      _ = @heard.swap_remove(link)
    }
  }

  @tell(a, before_a)
  @tell(b, before_b)
}

pub fn Model.favor(edit self, id: Id, neighbor: Id?) {
  before = @views(id)
  @favorites[id] = neighbor
  @tell(id, before)
}

pub fn Model.hurry(edit self, from: Id, to: Id) {
  @clock += 1
  if edit @links.get_or_insert((from, to), []).first() is some(letter) { letter.turn = -@clock }
}

pub fn Model.routes(self) -> List<List<Id>?> { List.filled_by(@networks.size, id => @route(id)) }

fn Model.arrives(self, source: Id) -> Bool {
  var at = source
  for _ in 0..@networks.size {
    route = @route(at) else return false
    at = route.first() else return true
  }

  false
}

// A run that settles comes with the count of networks that were losing traffic before each step.
pub type Ending = settles(lost: Size) | repeats | goes_on

pub fn Model.run(edit self, max_steps: Size) -> Ending {
  var history = List<Snapshot>(), lost = 0
  for _ in 0..max_steps {
    now = @snapshot()
    if now.mail.is_empty() { return :settles(lost) }
    if history.has(now) { return :repeats }
    history.push(now)
    for id in 0..@networks.size {
      if not @arrives(id) { lost += 1 }
    }

    @deliver()
  }

  :goes_on
}
