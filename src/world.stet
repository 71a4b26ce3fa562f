// The entire state of a run at one instant: every router, and the messages between them. The next
// step depends on nothing else, so two equal worlds have the same future.
part proofs/world

import ./network { Id, Network, are_wired }
import ./router { Message, Reception, Router, is_allowed }

pub type World {
  pub readonly routers: List<Router>,
  // The messages of all links, in the order that they'll be delivered.
  pub readonly queue: Deque<Message>,
}
  claim is_consistent(@routers, @queue.items())

  // No network holds back an update that's due.
  claim every router in @routers { router.is_up_to_date() }

  // No step or change alters a policy or moves the origin. Other rules make a new world.
  claim every method { @has_same_networks(old self) }

pub spec fn World.has_same_networks(self, other: World) -> Bool {
  @routers.size == other.routers.size and every id, router in @routers {
    identical(router.network, other.routers[id].network)
      and router.is_origin == other.routers[id].is_origin
  }
}

pub spec fn World.is_made_of(self, networks: [Network], origin: Id) -> Bool {
  @routers.size == networks.size and every id, router in @routers {
    identical(router.network.value, networks[id]) and router.is_origin == (id == origin)
  }
}

// What holds even partway through a step or a change, before the updates are sent.
spec fn is_consistent(routers: [Router], queue: [Message]) -> Bool {
  are_linked_both_ways(routers) and are_allowed(routers, queue) and is_nothing_lost(routers, queue)
}

// A link has two ends, and they agree on whether it's up.
spec fn are_linked_both_ways(routers: [Router]) -> Bool {
  every from, router in routers {
    router.id == from and every to: Id {
      if router.session(to) is some(near) {
        to != from
          and to < routers.size
          and routers[to].session(from) is some(far)
          and far.is_up == near.is_up
      }
    }
  }
}

// No message is on its way that its sender's policy forbids, or on a link that's down.
spec fn are_allowed(routers: [Router], queue: [Message]) -> Bool {
  every message in queue {
    message.from < routers.size
      and is_allowed(routers[message.from].network.value, message)
      and routers[message.from].is_linked_to(message.to)
  }
}

spec fn is_nothing_lost(routers: [Router], queue: [Message]) -> Bool {
  opaque
  every from in 0..routers.size {
    every to in 0..routers.size {
      will_hear(routers[to], routers[from], on_link(queue, from, to))
    }
  }
}

// The last thing that one network said to another is the last message on their link, or else the
// receiver has heard it.
spec fn will_hear(receiver: Router, sender: Router, link: [Message]) -> Bool {
  said = sender.sent_to(receiver.id)
  match link.last() {
    some(message) => message.path == said
    none => receiver.offer_from(sender.id) == receiver.kept(said)
  }
}

// Nobody has a route yet, and the origin has just announced itself.
pub fn World.new(networks: [Network], origin: Id) -> World {
  require are_wired(networks)

  claim result.is_made_of(networks, origin)
  claim every message in result.queue.items() {
    message.from == origin and result.is_current(message)
  }

  claim every router in result.routers {
    router.favorite is none and every other: Id {
      router.offer_from(other) is none
        and router.is_linked_to(other) == router.network.neighbors.has(other)
    }
  }

  var routers = List.filled_by(networks.size, id => Router.new(id, networks[id], id == origin))
  var queue = Deque<Message>()
  prove is_nothing_lost(routers, queue.items()) by {
    unfold is_nothing_lost(routers, queue.items())
  }

  _ = send_updates(edit routers, edit queue, origin)
  World { routers, queue }
}

// Returns this settled world just after the networks have all taken these policies. Each has chosen
// again, and they've told their neighbors in turn.
pub fn World.under(self, networks: [Network]) -> World {
  require @queue.size == 0, networks.size == @routers.size

  claim @are_with_policies(result.routers, networks)

  // Each says only what has changed, in the order of `networks`.
  claim every message in result.queue.items() { result.is_current(message) and @is_news(message) }
  claim is_in_turn(result.queue.items())

  var routers = List.filled_by(@routers.size, id => @routers[id].under(networks[id], @told_to(id)))
  var queue = Deque<Message>()
  for id in 0..routers.size {
    invariant is_consistent(routers, queue.items()) and @are_with_policies(routers, networks)
    invariant every at, router in routers {
      if at < id {
        router.is_up_to_date()
      } else {
        every to: Id { router.sent_to(to) == @routers[at].sent_to(to) }
      }
    }

    invariant is_in_turn(queue.items()) and every message in queue.items() {
      message.from < id
        and message.path == routers[message.from].due_to(message.to)
        and @is_news(message)
    }

    _ = send_updates(edit routers, edit queue, id)
  }

  World { routers, queue }
}

// Whether these are this world's routers with other policies. They keep their links and favorites,
// and hold what they'd been told, less what they now refuse.
spec fn World.are_with_policies(self, routers: [Router], networks: [Network]) -> Bool {
  routers.size == @routers.size == networks.size and every id, router in routers {
    identical(router.network.value, networks[id])
      and (router.is_origin, router.favorite) == (@routers[id].is_origin, @routers[id].favorite)
      and every other, sender in @routers {
        router.is_linked_to(other) == @routers[id].is_linked_to(other)
          and router.offer_from(other) == router.kept(sender.sent_to(id))
      }
  }
}

spec fn World.is_news(self, message: Message) -> Bool {
  message.from < @routers.size and message.path != @routers[message.from].sent_to(message.to)
}

spec fn is_in_turn(queue: [Message]) -> Bool {
  every at in 1..queue.size { queue[at - 1].from <= queue[at].from }
}

// The last thing that each of a network's neighbors said to it. A receiver keeps no path that it
// refuses, since that would be state which could put off a repeat. So the senders are asked.
fn World.told_to(self, id: Id) -> List<List<Id>?> {
  claim result.size == @routers[id].sessions.size and every at, session in @routers[id].sessions {
    session.neighbor < @routers.size and result[at] == @routers[session.neighbor].sent_to(id)
  }

  @routers[id].sessions.map(session => {
    sender = @routers[session.neighbor]
    sender.sessions[sender.session_index(id)].sent
  })
}

pub fn World.routes(self) -> List<List<Id>?> { @routers.map(each => each.route()) }

// Whether every network holds just what its neighbors would tell it now, less what it refuses.
pub spec fn World.is_stable(self) -> Bool {
  opaque
  every receiver in @routers {
    every sender in @routers {
      receiver.offer_from(sender.id)
        == if sender.is_linked_to(receiver.id)
            and sender.due_to(receiver.id) is some(path)
            and not path.has(receiver.id)
            and not receiver.network.is_rejected(path) {
              some(path)
            } else {
              none
            }
    }
  }
}

// Whether a message says what its sender has to say now.
spec fn World.is_current(self, message: Message) -> Bool {
  message.from < @routers.size and message.path == @routers[message.from].due_to(message.to)
}

// This takes a World's parts, since the whole doesn't meet its claims until the news is queued.
fn send_updates(edit routers: [Router], edit queue: Deque<Message>, id: Id) -> List<Message> {
  proved require is_consistent(routers, queue.items())

  claim is_consistent(routers, queue.items())
  claim queue.items() == (old queue).items() + result
  claim routers.size == (old routers).size and id < routers.size
  claim routers[id].is_up_to_date() and routers[id].knows_the_same_as((old routers)[id])
  claim every at, router in routers { at == id or identical(router, (old routers)[at]) }
  claim every message in result {
    message.from == id and message.path == routers[id].due_to(message.to)
  }

  claim every message in result { message.path != (old routers)[id].sent_to(message.to) }

  messages = routers[id].send_updates()
  for message in messages { queue.push_back(message) }
  prove queue.items() == (old queue).items() + messages
  proof sending_loses_nothing(old routers, routers, (old queue).items(), messages, id)
  messages
}

// What happened in one step.
pub data Delivery {
  message: Message,
  reception: Reception,
  // The receiver's route before the message arrived.
  old_route: List<Id>?,
  sent: List<Message>,
}

// Delivers the message at the front of the queue.
pub fn World.deliver(edit self) -> Delivery {
  require @queue.size > 0

  // Exactly that message leaves the queue, and new ones wait behind all the rest.
  claim [result.message] + @queue.items() == (old @queue).items() + result.sent

  // Its receiver takes it, in place of the sender's last offer, and keeps its other offers.
  spec receiver = result.message.to
  claim @routers.size == (old @routers).size and receiver < @routers.size
  claim every neighbor: Id {
    @routers[receiver].offer_from(neighbor)
      == if neighbor == result.message.from {
        @routers[receiver].kept(result.message.path)
      } else {
        (old @routers)[receiver].offer_from(neighbor)
      }
  }

  // No other network changes, and nor does any link or favorite.
  claim every id, router in @routers { id == receiver or identical(router, (old @routers)[id]) }
  claim @routers[receiver].favorite == (old @routers)[receiver].favorite
  claim every neighbor: Id {
    @routers[receiver].is_linked_to(neighbor) == (old @routers)[receiver].is_linked_to(neighbor)
  }

  // What the user is told of the step is what happened.
  claim result.old_route == (old @routers)[receiver].best_route()
  claim (result.reception == :accepted)
    == (@routers[receiver].offer_from(result.message.from) is not none)

  // The receiver announces only the route that it's now using.
  claim every message in result.sent { message.from == result.message.to and @is_current(message) }

  message = @queue.remove(0)
  old_route = @routers[message.to].route()
  reception = @routers[message.to].receive(message)
  proof receiving_loses_nothing(old @routers, @routers, message, @queue.items())
  sent = send_updates(edit @routers, edit @queue, message.to)
  Delivery { message, reception, old_route, sent }
}

// What can be done to a run from outside. Each names a network and one of its neighbors.
pub type Change =
  | fail_link(Id, Id)
  | restore_link(Id, Id)
  // The network puts this neighbor first, or goes back to its own preferences.
  | favor(Id, Id?)
  // The next message on this link goes ahead of those on other links.
  | hurry(from: Id, to: Id)

// Whether a link or a favorite is already as a change would leave it.
pub fn World.is_in_effect(self, change: Change) -> Bool {
  match change {
    :fail_link(id, other) => not @routers[id].is_link_up(other)
    :restore_link(id, other) => @routers[id].is_link_up(other)
    :favor(id, neighbor) => @routers[id].favorite == neighbor
    :hurry(_, _) => false
  }
}

spec fn on_link(queue: [Message], from: Id, to: Id) -> [Message] {
  queue.filter(message => message.from == from and message.to == to)
}

spec fn is_same_link(from: Id, to: Id, id: Id, other: Id) -> Bool {
  (from, to) == (id, other) or (from, to) == (other, id)
}

spec fn World.keeps_offers_of(self, before: World) -> Bool {
  @routers.size == before.routers.size and every id, router in @routers {
    every other: Id {
      if router.is_linked_to(other) {
        router.offer_from(other) == before.routers[id].offer_from(other)
      }
    }
  }
}

pub fn World.apply(edit self, change: Change) {
  // No change reorders or loses the messages on a link, unless that link is the one that fails.
  claim every from: Id {
    every to: Id {
      change == :fail_link(from, to)
        or change == :fail_link(to, from)
        or on_link((old @queue).items(), from, to).is_prefix_of(on_link(@queue.items(), from, to))
    }
  }

  // A hurry puts the link's oldest message at the front.
  claim if change is :hurry(from, to)
      and on_link((old @queue).items(), from, to).first() is some(oldest) {
    @queue.items().first() == some(oldest)
  }

  // A favorite stays until it's replaced or dropped.
  claim every id, router in @routers {
    id < (old @routers).size
      and router.favorite == match change {
        :favor(chooser, neighbor) if chooser == id => neighbor
        else => (old @routers)[id].favorite
      }
  }

  // A link is down from when it fails until it's restored.
  claim @routers.size == (old @routers).size
  claim every from, router in @routers {
    every to: Id {
      router.is_linked_to(to) == match change {
        :fail_link(id, other) if is_same_link(from, to, id, other) => false
        :restore_link(id, other) if is_same_link(from, to, id, other) => true
        else => (old @routers)[from].is_linked_to(to)
      }
    }
  }

  // Only a message brings an offer, and a change takes away none but a failed link's.
  claim @keeps_offers_of(old self)

  // Whatever a change makes a network announce is the route that it's now using.
  claim every message in @queue.items() {
    (old @queue).items().has(message) or @is_current(message)
  }

  match change {
    :fail_link(id, other) => @set_link(id, other, false)
    :restore_link(id, other) => @set_link(id, other, true)
    :favor(id, neighbor) => @favor(id, neighbor)
    :hurry(from, to) => hurry(edit @queue, from, to)
  }
}

// Both ends notice at once.
fn World.set_link(edit self, id: Id, other: Id, is_up: Bool) {
  claim every from: Id {
    every to: Id {
      (not is_up and is_same_link(from, to, id, other))
        or on_link((old @queue).items(), from, to).is_prefix_of(on_link(@queue.items(), from, to))
    }
  }

  claim @routers.size == (old @routers).size
  claim every from, router in @routers {
    every to: Id {
      router.is_linked_to(to)
        == if is_same_link(from, to, id, other) {
          is_up
        } else {
          (old @routers)[from].is_linked_to(to)
        }
    }
  }

  claim every message in @queue.items() {
    (old @queue).items().has(message) or @is_current(message)
  }

  claim @keeps_offers_of(old self)

  if not is_up { drop_messages(edit @queue, id, other) }
  spec waiting = @queue.items()
  @routers[id].set_link(other, is_up)
  @routers[other].set_link(id, is_up)
  prove are_linked_both_ways(@routers)
  prove are_allowed(@routers, @queue.items())
  prove is_nothing_lost(@routers, @queue.items())
  first = send_updates(edit @routers, edit @queue, id)
  second = send_updates(edit @routers, edit @queue, other)
  proof appending_keeps_order(waiting, first + second)
}

fn World.favor(edit self, id: Id, neighbor: Id?) {
  claim keeps_order((old @queue).items(), @queue.items())

  @routers[id].favor(neighbor)
  sent = send_updates(edit @routers, edit @queue, id)
  proof appending_keeps_order((old @queue).items(), sent)
}

spec fn keeps_order(before: [Message], after: [Message]) -> Bool {
  every from: Id {
    every to: Id {
      on_link(before, from, to).is_prefix_of(on_link(after, from, to))
    }
  }
}

proof fn appending_keeps_order(queue: [Message], sent: [Message]) {
  claim keeps_order(queue, queue + sent)
}

pub fn is_between(message: Message, id: Id, other: Id) -> Bool {
  (message.from, message.to) == (id, other) or (message.from, message.to) == (other, id)
}

fn drop_messages(edit queue: Deque<Message>, id: Id, other: Id) {
  claim every message in queue.items() {
    (old queue).items().has(message) and not is_between(message, id, other)
  }

  claim every from: Id {
    every to: Id {
      (from, to) == (id, other)
        or (from, to) == (other, id)
        or on_link(queue.items(), from, to) == on_link((old queue).items(), from, to)
    }
  }

  queue.retain(message => not is_between(message, id, other))
  prove queue.items() == off_link((old queue).items(), id, other)
}

spec fn off_link(queue: [Message], id: Id, other: Id) -> [Message] {
  queue.filter(message => not is_between(message, id, other))
}

proof fn other_links_are_kept(queue: [Message], id: Id, other: Id, from: Id, to: Id) {
  about on_link(off_link(queue, id, other), from, to)
  claim (from, to) == (id, other)
    or (from, to) == (other, id)
    or on_link(off_link(queue, id, other), from, to) == on_link(queue, from, to)
}

fn hurry(edit queue: Deque<Message>, sender: Id, receiver: Id) {
  claim if on_link((old queue).items(), sender, receiver).first() is some(oldest) {
    queue.items().first() == some(oldest)
  }

  claim every message in queue.items() { (old queue).items().has(message) }
  claim every from: Id {
    every to: Id {
      on_link(queue.items(), from, to) == on_link((old queue).items(), from, to)
    }
  }

  for at in 0..queue.size {
    invariant on_link(queue.items()[..at], sender, receiver).is_empty()

    if queue[at].from == sender and queue[at].to == receiver {
      prove queue.items() == queue.items()[..at] + [queue[at]] + queue.items()[at + 1..]
      first = queue.remove(at)
      return queue.push_front(first)
    }
  }
}
