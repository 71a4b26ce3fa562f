// A hash of all that a step can change in a world. It follows the queue a message at a time, so a
// step costs the same however many are waiting.
import splitmix
import ./network { Id }
import ./router { Message }
import ./world { Delivery, World }

pub type Fingerprint {
  routers: u64,
  // The messages' hashes, as the digits of a number in `base`. The front one is the highest.
  queue: u64,
}

const base = splitmix.increment

pub fn Fingerprint.of(world: World) -> Fingerprint {
  var queue = u64(0)
  for message in world.queue { queue = queue *% base +% hash_message(message) }
  Fingerprint { routers: hash_routers(world), queue }
}

// Follows a step, which has left the world like this.
pub fn Fingerprint.follow(edit self, delivery: Delivery, world: World) {
  @routers = hash_routers(world)
  for message in delivery.sent { @queue = @queue *% base +% hash_message(message) }
  @queue = @queue -% hash_message(delivery.message) *% base_to_the(world.queue.size)
}

pub fn Fingerprint.value(self) -> u64 { @routers +% @queue }

fn base_to_the(exponent: Size) -> u64 {
  if exponent == 0 { return 1 }
  root = base_to_the(exponent / 2)
  if exponent % 2 == 0 { root *% root } else { root *% root *% base }
}

fn hash_routers(world: World) -> u64 {
  var hash = u64(0)
  for router in world.routers {
    for session in router.sessions { hash = mix_path(mix_path(hash, session.offer), session.sent) }
  }

  hash
}

fn hash_message(message: Message) -> u64 {
  mix_path(mix(mix(0, message.from), message.to), message.path)
}

fn mix_path(earlier: u64, path: List<Id>?) -> u64 {
  hops = path else return mix(earlier, 0)
  var hash = mix(earlier, hops.size)
  for hop in hops { hash = mix(hash, hop) }
  hash
}

fn mix(hash: u64, number: Size) -> u64 { splitmix.mix(hash +% u64(number) +% splitmix.increment) }
