// The entire state of a run at one instant: every router, and the messages between them. The next
// step depends on nothing else, so two equal worlds have the same future.
import ./network { Id, Network, are_wired }
import ./router { Message, Reception, Router, is_allowed }

pub type World {
  pub readonly routers: List<Router>,
  // The messages of all links, in the order that they'll be delivered.
  pub readonly queue: Deque<Message>,
}
  claim every id, router in @routers { router.id == id }

  // No message is ever on its way that its sender's policy forbids.
  claim every message in @queue.items() {
    message.from < @routers.size and is_allowed(@routers[message.from].network.value, message)
  }

  // A link has two ends, and they agree on whether it's up.
  claim every from in 0..@routers.size {
    every to: Id {
      if @routers[from].session(to) is some(near) {
        to != from
          and to < @routers.size
          and @routers[to].session(from) is some(far)
          and far.is_up == near.is_up
      }
    }
  }

  // A link that's down carries no message.
  claim every message in @queue.items() { @routers[message.from].is_linked_to(message.to) }

// Nobody has a route yet, and the origin has just announced itself.
pub fn World.new(networks: [Network], origin: Id) -> World {
  require are_wired(networks)

  routers = List.filled_by(networks.size, id => Router.new(id, networks[id], id == origin))
  var world = World { routers, queue: Deque() }
  _ = world.send_updates(origin)
  world
}

pub fn World.routes(self) -> List<List<Id>?> { @routers.map(each => each.route()) }

// Whether a message says what its sender has to say now.
spec fn World.is_current(self, message: Message) -> Bool {
  message.from < @routers.size and message.path == @routers[message.from].due_to(message.to)
}

fn World.send_updates(edit self, id: Id) -> List<Message> {
  claim @queue.items() == (old @queue).items() + result

  messages = @routers[id].send_updates()
  for message in messages { @queue.push_back(message) }
  messages
}

// What happened in one step.
pub data Delivery {
  message: Message,
  reception: Reception,
  // The receiver's route before the message arrived.
  old_route: List<Id>?,
  sent: List<Message>,
}

// Delivers the message at the front of the queue.
pub fn World.deliver(edit self) -> Delivery {
  require @queue.size > 0

  // Exactly that message leaves the queue, and new ones wait behind all the rest.
  claim [result.message] + @queue.items() == (old @queue).items() + result.sent

  // Its receiver takes it, in place of the sender's last offer, and keeps its other offers.
  spec receiver = result.message.to
  claim @routers.size == (old @routers).size and receiver < @routers.size
  claim every neighbor: Id {
    @routers[receiver].offer_from(neighbor)
      == if neighbor == result.message.from {
        @routers[receiver].kept(result.message.path)
      } else {
        (old @routers)[receiver].offer_from(neighbor)
      }
  }

  // No other network changes, and nor does any link or favorite.
  claim every id, router in @routers { id == receiver or identical(router, (old @routers)[id]) }
  claim @routers[receiver].favorite == (old @routers)[receiver].favorite
  claim every neighbor: Id {
    @routers[receiver].is_linked_to(neighbor) == (old @routers)[receiver].is_linked_to(neighbor)
  }

  // What the user is told of the step is what happened.
  claim result.old_route == (old @routers)[receiver].best_route()
  claim (result.reception == :accepted)
    == (@routers[receiver].offer_from(result.message.from) is not none)

  // The receiver announces only the route that it's now using.
  claim every message in result.sent { message.from == result.message.to and @is_current(message) }

  message = @queue.remove(0)
  old_route = @routers[message.to].route()
  reception = @routers[message.to].receive(message)
  sent = @send_updates(message.to)
  Delivery { message, reception, old_route, sent }
}

// What can be done to a run from outside. Each names a network and one of its neighbors.
pub type Change =
  | fail_link(Id, Id)
  | restore_link(Id, Id)
  // The network puts this neighbor first, or goes back to its own preferences.
  | favor(Id, Id?)
  // The next message on this link goes ahead of those on other links.
  | hurry(from: Id, to: Id)

spec fn on_link(queue: [Message], from: Id, to: Id) -> [Message] {
  queue.filter(message => message.from == from and message.to == to)
}

spec fn is_same_link(from: Id, to: Id, id: Id, other: Id) -> Bool {
  (from, to) == (id, other) or (from, to) == (other, id)
}

pub fn World.apply(edit self, change: Change) {
  // No change reorders or loses the messages on a link, unless that link is the one that fails.
  claim every from: Id {
    every to: Id {
      change == :fail_link(from, to)
        or change == :fail_link(to, from)
        or on_link((old @queue).items(), from, to).is_prefix_of(on_link(@queue.items(), from, to))
    }
  }

  // A link is down from when it fails until it's restored.
  claim @routers.size == (old @routers).size
  claim every from, router in @routers {
    every to: Id {
      router.is_linked_to(to) == match change {
        :fail_link(id, other) if is_same_link(from, to, id, other) => false
        :restore_link(id, other) if is_same_link(from, to, id, other) => true
        else => (old @routers)[from].is_linked_to(to)
      }
    }
  }

  // Whatever a change makes a network announce is the route that it's now using.
  claim every message in @queue.items() {
    (old @queue).items().has(message) or @is_current(message)
  }

  match change {
    :fail_link(id, other) => {
      drop_messages(edit @queue, id, other)
      @set_link(id, other, false)
    }
    :restore_link(id, other) => @set_link(id, other, true)
    :favor(id, neighbor) => @favor(id, neighbor)
    :hurry(from, to) => hurry(edit @queue, from, to)
  }
}

// Both ends notice at once.
fn World.set_link(edit self, id: Id, other: Id, is_up: Bool) {
  proved require is_up or every message in @queue.items() { not is_between(message, id, other) }

  claim keeps_order((old @queue).items(), @queue.items())

  @routers[id].set_link(other, is_up)
  @routers[other].set_link(id, is_up)
  first = @send_updates(id)
  second = @send_updates(other)
  proof appending_keeps_order((old @queue).items(), first + second)
}

fn World.favor(edit self, id: Id, neighbor: Id?) {
  claim keeps_order((old @queue).items(), @queue.items())

  @routers[id].favor(neighbor)
  sent = @send_updates(id)
  proof appending_keeps_order((old @queue).items(), sent)
}

spec fn keeps_order(before: [Message], after: [Message]) -> Bool {
  every from: Id {
    every to: Id {
      on_link(before, from, to).is_prefix_of(on_link(after, from, to))
    }
  }
}

proof fn appending_keeps_order(queue: [Message], sent: [Message]) {
  claim keeps_order(queue, queue + sent)
}

pub fn is_between(message: Message, id: Id, other: Id) -> Bool {
  (message.from, message.to) == (id, other) or (message.from, message.to) == (other, id)
}

fn drop_messages(edit queue: Deque<Message>, id: Id, other: Id) {
  claim every message in queue.items() {
    (old queue).items().has(message) and not is_between(message, id, other)
  }

  claim every from: Id {
    every to: Id {
      (from, to) == (id, other)
        or (from, to) == (other, id)
        or on_link(queue.items(), from, to) == on_link((old queue).items(), from, to)
    }
  }

  queue.retain(message => not is_between(message, id, other))
  prove queue.items() == off_link((old queue).items(), id, other)
}

spec fn off_link(queue: [Message], id: Id, other: Id) -> [Message] {
  queue.filter(message => not is_between(message, id, other))
}

proof fn other_links_are_kept(queue: [Message], id: Id, other: Id, from: Id, to: Id) {
  about on_link(off_link(queue, id, other), from, to)
  claim (from, to) == (id, other)
    or (from, to) == (other, id)
    or on_link(off_link(queue, id, other), from, to) == on_link(queue, from, to)
}

fn hurry(edit queue: Deque<Message>, sender: Id, receiver: Id) {
  claim every message in queue.items() { (old queue).items().has(message) }
  claim every from: Id {
    every to: Id {
      on_link(queue.items(), from, to) == on_link((old queue).items(), from, to)
    }
  }

  for at in 0..queue.size {
    invariant on_link(queue.items()[..at], sender, receiver).is_empty()

    if queue[at].from == sender and queue[at].to == receiver {
      first = queue.remove(at)
      return queue.push_front(first)
    }
  }
}
