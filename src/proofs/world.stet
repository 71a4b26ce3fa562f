// Lemmas for the claims in world.stet.
part of world

// Where a network has something new to say, that becomes the link's last message. Every other link
// is as it was.
proof fn sending_loses_nothing(
  before: [Router],
  after: [Router],
  queue: [Message],
  sent: [Message],
  id: Id,
) {
  require is_nothing_lost(before, queue), after.size == before.size, id < after.size
  require every at, router in before {
    router.id == at and (at == id or identical(router, after[at]))
  }

  require after[id].knows_the_same_as(before[id])
  require every message in sent {
    message.from == id and message.path == after[id].sent_to(message.to)
  }

  require every to: Id {
    after[id].sent_to(to) == before[id].sent_to(to) or any message in sent { message.to == to }
  }

  claim is_nothing_lost(after, queue + sent)

  prove every from in 0..after.size {
    every to in 0..after.size {
      will_hear(after[to], after[from], on_link(queue + sent, from, to))
    }
  }
}

// If the message was the last on its link, the receiver has now heard it. Otherwise the last one is
// still to come.
proof fn receiving_loses_nothing(
  before: [Router],
  after: [Router],
  message: Message,
  queue: [Message],
) {
  require is_nothing_lost(before, [message] + queue),
    after.size == before.size,
    message.to < after.size
  require every at, router in before {
    router.id == at and (at == message.to or identical(router, after[at]))
  }

  require after[message.to].id == message.to,
    identical(after[message.to].network, before[message.to].network)
  require every other: Id {
    after[message.to].sent_to(other) == before[message.to].sent_to(other)
      and after[message.to].offer_from(other)
        == if other == message.from {
          after[message.to].kept(message.path)
        } else {
          before[message.to].offer_from(other)
        }
  }

  claim is_nothing_lost(after, queue)

  prove every from in 0..after.size {
    every to in 0..after.size { will_hear(after[to], after[from], on_link(queue, from, to)) }
  } by {
    prove will_hear(before[to], before[from], on_link([message] + queue, from, to))
  }
}
