// What one network knows during a run: the offers that it holds, which of them it uses, and what
// it has told each neighbor.
import ./network { Id, Network }

// An announcement of a path, which begins with the sender, or a withdrawal if there's no path.
pub data Message { from: Id, to: Id, path: List<Id>? }

// One end of a link.
pub data Session {
  neighbor: Id,
  is_up: Bool = true,
  offer: List<Id>? = none,
  sent: List<Id>? = none,
}

pub type Router {
  pub readonly id: Id,
  pub readonly network: Frozen<Network>,
  pub readonly is_origin: Bool,
  pub readonly sessions: List<Session>,
  // A neighbor whose offer beats all others, for trying out a preference during a run.
  pub readonly favorite: Id? = none,
}
  // A network never holds a path that contains itself, or one that its policy rejects.
  claim every session in @sessions {
    if session.offer is some(path) { not path.has(@id) and not @network.is_rejected(path) }
  }

  // An offer begins with the neighbor that made it, which is where the probe goes next.
  claim every session in @sessions {
    if session.offer is some(path) { path.first() == some(session.neighbor) }
  }

  // Nothing that was said on a link outlasts its failure.
  claim every session in @sessions {
    session.is_up or (session.offer is none and session.sent is none)
  }

  // There's one session for each neighbor, in the same order.
  claim @sessions.size == @network.neighbors.size
  claim every at, session in @sessions { session.neighbor == @network.neighbors.keys()[at] }

pub fn Router.new(id: Id, network: Network, is_origin: Bool) -> Router {
  claim result.id == id
    and result.is_origin == is_origin
    and identical(result.network.value, network)
  claim every neighbor: Id {
    result.session(neighbor)
      == if network.neighbors.has(neighbor) { some(Session { neighbor }) } else { none }
  }

  sessions = network.neighbors.map((neighbor, _) => Session { neighbor })
  Router { id, network: Frozen.of(network), is_origin, sessions }
}

// This network's end of its link to a neighbor, or none if they have no link.
pub spec fn Router.session(self, neighbor: Id) -> Session? {
  opaque

  claim if result is some(session) { session.neighbor == neighbor and @sessions.has(session) }
  claim every session in @sessions {
    if session.neighbor == neighbor { result == some(session) }
  }

  @sessions.first_where(session => session.neighbor == neighbor)
}

pub spec fn Router.is_linked_to(self, neighbor: Id) -> Bool {
  @session(neighbor) is some(session) and session.is_up
}

pub fn Router.session_index(self, neighbor: Id) -> Size {
  @sessions.find_where(session => session.neighbor == neighbor)
    else panic("only neighbors have a link")
}

pub fn Router.is_link_up(self, neighbor: Id) -> Bool { @sessions[@session_index(neighbor)].is_up }

// A link that goes down or comes up has forgotten all that was said on it.
pub fn Router.set_link(edit self, neighbor: Id, is_up: Bool) {
  claim (old self).session(neighbor) is some(before)
    and @session(neighbor)
      == some(if before.is_up == is_up { before } else { Session { neighbor, is_up } })
  claim every other: Id {
    other == neighbor or @session(other) == (old self).session(other)
  }

  at = @session_index(neighbor)
  if @sessions[at].is_up != is_up { @sessions[at] = Session { neighbor, is_up } }
}

pub fn Router.favor(edit self, neighbor: Id?) {
  claim @favorite == neighbor
  claim every other: Id { @session(other) == (old self).session(other) }

  @favorite = neighbor
}

// What a network made of a message.
pub type Reception = accepted | withdrawn | contains_itself | rejected_by_policy

fn screen(id: Id, network: Network, heard: List<Id>?) -> Reception {
  match heard {
    none => :withdrawn
    some(path) if path.has(id) => :contains_itself
    some(path) if network.is_rejected(path) => :rejected_by_policy
    else => :accepted
  }
}

// What a network holds from a neighbor once it has heard this from it.
pub spec fn Router.kept(self, heard: List<Id>?) -> List<Id>? {
  if heard is some(path) and not path.has(@id) and not @network.is_rejected(path) {
    heard
  } else {
    none
  }
}

pub spec fn Router.offer_from(self, neighbor: Id) -> List<Id>? { (try @session(neighbor)).offer }

// Each message replaces the sender's last offer, so one that's refused leaves no offer at all.
pub fn Router.receive(edit self, message: Message) -> Reception {
  proved require if message.path is some(path) { path.first() == some(message.from) }
  proved require @is_linked_to(message.from)

  claim (result == :accepted)
    == (message.path is some(path) and not path.has(@id) and not @network.is_rejected(path))
  claim (old self).session(message.from) is some(before)
    and @session(message.from)
      == some(Session { ..before, offer: if result == :accepted { message.path } else { none } })
  claim every other: Id {
    other == message.from or @session(other) == (old self).session(other)
  }

  reception = screen(@id, @network.value, message.path)
  at = @session_index(message.from)
  @sessions[at].offer = if reception is :accepted { message.path } else { none }
  reception
}

// The same router with another policy, before it has told anyone. `heard` has the last thing that
// it heard in each session, so that it can take an offer that the old policy refused.
pub fn Router.under(self, network: Network, heard: [List<Id>?]) -> Router {
  require network.neighbors.keys() == @network.neighbors.keys()
  proved require heard.size == @sessions.size and every at, session in @sessions {
    if heard[at] is some(path) { session.is_up and path.first() == some(session.neighbor) }
  }

  claim identical(result.network.value, network)
    and (result.id, result.is_origin, result.favorite) == (@id, @is_origin, @favorite)
  claim every at, session in @sessions {
    result.session(session.neighbor) == some(Session { ..session, offer: result.kept(heard[at]) })
  }

  claim every other: Id { (result.session(other) is none) == (@session(other) is none) }

  sessions = List.filled_by(@sessions.size, at => Session {
    ..@sessions[at],
    offer: if screen(@id, network, heard[at]) is :accepted { heard[at] } else { none },
  })

  Router { ..self, network: Frozen.of(network), sessions }
}

// How good an offer is. No two neighbors' offers are equally good.
pub data Rank { is_favorite: Bool, preference: u32, length: Size, neighbor: Id }

pub fn Rank.beats(self, other: Rank) -> Bool {
  if @is_favorite != other.is_favorite { return @is_favorite }
  if @preference != other.preference { return @preference > other.preference }
  if @length != other.length { return @length < other.length }
  @neighbor < other.neighbor
}

pub fn Router.rank(self, neighbor: Id, path: [Id]) -> Rank {
  Rank {
    is_favorite: @favorite == some(neighbor),
    preference: @network.preference(path),
    length: path.size,
    neighbor,
  }
}

spec fn Router.is_unbeaten(self, rank: Rank, rivals: [Session]) -> Bool {
  every rival in rivals {
    if rival.offer is some(path) { not @rank(rival.neighbor, path).beats(rank) }
  }
}

// Returns the position of the session that has the best offer, if any has one.
pub fn Router.choice(self) -> Size? {
  // Every offer can be ranked, so the claims that compare offers leave none out.
  claim never panics

  claim (result is none) == @sessions.all(session => session.offer is none)
  claim if result is some(at) {
    at < @sessions.size
      and @sessions[at].offer is some(path)
      and @is_unbeaten(@rank(@sessions[at].neighbor, path), @sessions)
  }

  var best: (Size, Rank)? = none
  for at, session in @sessions {
    invariant (best is none) == @sessions[..at].all(each => each.offer is none)
    invariant if best is some((best_at, leader)) {
      best_at < at
        and @sessions[best_at].offer is some(offer)
        and leader == @rank(@sessions[best_at].neighbor, offer)
        and @is_unbeaten(leader, @sessions[..at])
    }

    path = session.offer else continue
    rank = @rank(session.neighbor, path)
    if best is some((_, leader)) and not rank.beats(leader) { continue }
    best = (at, rank)
  }

  (try best).0
}

spec fn Router.is_best(self, session: Session) -> Bool {
  session.offer is some(path) and @is_unbeaten(@rank(session.neighbor, path), @sessions)
}

// The route that a network ought to be using.
pub spec fn Router.best_route(self) -> List<Id>? {
  opaque
  if @is_origin { return [] }
  (try @sessions.first_where(session => @is_best(session))).offer
}

// Whether it's using this neighbor's offer, and their link is up.
pub spec fn Router.forwards_to(self, neighbor: Id) -> Bool {
  not @is_origin
    and @best_route() is not none
    and @best_route() == @offer_from(neighbor)
    and @is_linked_to(neighbor)
}

spec fn Router.has_same_choices(self, other: Router) -> Bool {
  identical(@network, other.network)
    and (@is_origin, @favorite, @sessions.size)
      == (other.is_origin, other.favorite, other.sessions.size)
    and every at, session in @sessions {
      session.neighbor == other.sessions[at].neighbor and session.offer == other.sessions[at].offer
    }
}

proof fn same_choices_give_same_route(one: Router, other: Router) {
  require one.has_same_choices(other)
  claim one.best_route() == other.best_route()
}

pub fn Router.route(self) -> List<Id>? {
  claim result == @best_route()
  claim @is_origin == (result is some(path) and path.is_empty())
  claim if result is some(path) and path.first() is some(next) { @forwards_to(next) }

  // The route that a network uses is one of its offers, and no other offer beats it.
  claim if not @is_origin {
    match result {
      none => @sessions.all(session => session.offer is none)
      some(path) => any session in @sessions {
        session.offer == some(path) and @is_unbeaten(@rank(session.neighbor, path), @sessions)
      }
    }
  }

  // The same, without trusting `beats`. It never passes over its favorite's offer, and with none,
  // it goes by preference, then length, then the neighbor that was named first.
  claim if not @is_origin {
    every rival in @sessions {
      if rival.offer is some(other) {
        result is some(path)
          and path.first() is some(next)
          and if @favorite == some(rival.neighbor) {
            path == other
          } else {
            @favorite == some(next)
              or (@network.preference(other), path.size, next)
                <= (@network.preference(path), other.size, rival.neighbor)
          }
      }
    }
  }

  if @is_origin { return [] }
  @sessions[try @choice()].offer
}

// What puts the best offer ahead of the next best.
pub type Reason = only_offer | favorite | preference | length | tie

pub fn Router.reason(self) -> Reason? {
  var ranks = @sessions.filter_map(session => @rank(session.neighbor, try session.offer))
  ranks.sort_with((a, b) => a.beats(b))
  match ranks {
    [] => none
    [_] => :only_offer
    [best, ..] if best.is_favorite => :favorite
    [best, next, ..] if best.preference != next.preference => :preference
    [best, next, ..] if best.length != next.length => :length
    else => :tie
  }
}

// Whether a network's policy lets it send this message. It may always withdraw.
pub spec fn is_allowed(sender: Network, message: Message) -> Bool {
  if message.path is some(path) {
    path.size > 0 and path[0] == message.from and sender.may_announce(path[1..], message.to)
  }
}

// What a network has to say to a neighbor now: the route that it's using, with itself in front, if
// its policy allows, and otherwise nothing.
pub spec fn Router.due_to(self, to: Id) -> [Id]? { due(@id, @network.value, @best_route(), to) }

spec fn due(id: Id, network: Network, route: List<Id>?, to: Id) -> [Id]? {
  hops = try route
  if hops.first() != some(to) and network.may_announce(hops, to) { [id] + hops } else { none }
}

pub spec fn Router.sent_to(self, neighbor: Id) -> List<Id>? { (try @session(neighbor)).sent }

// Whether the last thing that it said on each link that's up is still what it has to say.
pub spec fn Router.is_up_to_date(self) -> Bool {
  every to: Id {
    if @is_linked_to(to) { @sent_to(to) == @due_to(to) }
  }
}

// Whether two routers differ only in what they've sent.
pub spec fn Router.knows_the_same_as(self, other: Router) -> Bool {
  identical(@network, other.network)
    and (@id, @is_origin, @favorite) == (other.id, other.is_origin, other.favorite)
    and @best_route() == other.best_route()
    and every neighbor: Id {
      (@session(neighbor) is none) == (other.session(neighbor) is none)
        and @is_linked_to(neighbor) == other.is_linked_to(neighbor)
        and @offer_from(neighbor) == other.offer_from(neighbor)
    }
}

// Returns a message for each neighbor that has been told something other than what's now true.
pub fn Router.send_updates(edit self) -> List<Message> {
  claim every message in result { message.from == @id and is_allowed(@network.value, message) }
  claim every message in result { message.path == @due_to(message.to) }
  claim every message in result { @is_linked_to(message.to) }
  claim result.map(message => message.to)
    == (old @sessions)
      .filter(session => session.is_up and session.sent != (old self).due_to(session.neighbor))
      .map(session => session.neighbor)
  claim @is_up_to_date()
  claim every to: Id {
    (@sent_to(to) != (old self).sent_to(to)) == any message in result { message.to == to }
  }

  claim @knows_the_same_as(old self)

  route = @route()
  var messages = List<Message>()
  for edit session in @sessions {
    invariant every message in messages {
      message.path == due(@id, @network.value, route, message.to)
    }

    path = announcement(@id, @network.value, route, session.neighbor)
    if session.is_up and path != session.sent {
      session.sent = path
      messages.push(Message { from: @id, to: session.neighbor, path })
    }
  }

  proof same_choices_give_same_route(self, old self)
  prove route == @best_route()
  messages
}

// A route isn't offered back to its own next hop, which could only refuse it.
fn announcement(id: Id, network: Network, route: List<Id>?, to: Id) -> List<Id>? {
  claim result == due(id, network, route, to)

  hops = try route
  if hops.first() == some(to) or not network.may_announce(hops, to) { return none }
  [id] + hops
}
