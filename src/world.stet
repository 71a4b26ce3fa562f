// The entire state of a run at one instant: every router, and the messages between them. The next
// step depends on nothing else, so two equal worlds have the same future.
import ./network { Id, Network }
import ./router { Message, Reception, Router, is_allowed }

pub type World {
  pub readonly routers: List<Router>,
  // The messages of all links, in the order that they'll be delivered.
  pub readonly queue: Deque<Message>,
}
  claim every id, router in @routers { router.id == id }

  // No message is ever on its way that its sender's policy forbids.
  claim every message in @queue.items() {
    message.from < @routers.size and is_allowed(@routers[message.from].network.value, message)
  }

// Nobody has a route yet, and the origin has just announced itself.
pub fn World.new(networks: [Network], origin: Id) -> World {
  routers = List.filled_by(networks.size, id => Router.new(id, networks[id], id == origin))
  var world = World { routers, queue: Deque() }
  _ = world.send_updates(origin)
  world
}

fn World.send_updates(edit self, id: Id) -> List<Message> {
  claim @queue.items() == (old @queue).items() + result

  messages = @routers[id].send_updates()
  for message in messages { @queue.push_back(message) }
  messages
}

// What happened in one step.
pub data Delivery {
  message: Message,
  reception: Reception,
  // The receiver's route before the message arrived.
  old_route: List<Id>?,
  sent: List<Message>,
}

// Delivers the message at the front of the queue.
pub fn World.deliver(edit self) -> Delivery {
  require @queue.size > 0

  // Exactly that message leaves the queue, and new ones wait behind all the rest.
  claim [result.message] + @queue.items() == (old @queue).items() + result.sent

  message = @queue.remove(0)
  old_route = @routers[message.to].route()
  reception = @routers[message.to].receive(message)
  sent = @send_updates(message.to)
  Delivery { message, reception, old_route, sent }
}
