// Arranges networks in rows for the map, with providers above their customers.
import ./network { Id, Network }

const sweeps = 4

// Returns the rows from the top down, each from left to right.
pub fn arrange(networks: [Network]) -> List<List<Id>> {
  var rows = stack(networks), across = List.filled(networks.size, 0.0)
  for row in rows { spread(edit across, row) }

  // Moving each network toward its neighbors in other rows untangles most links.
  for _ in 0..sweeps {
    for edit row in rows {
      row.sort_by(id => pull(networks[id], across) else across[id])
      spread(edit across, row)
    }
  }

  rows
}

fn stack(networks: [Network]) -> List<List<Id>> {
  var rows = List<List<Id>>(), waiting = List.filled_by(networks.size, id => Id(id))
  var is_placed = List.filled(networks.size, false)
  while not waiting.is_empty() {
    var row = waiting.filter(
      id => networks[id].neighbors.all(
        (other, relation) => relation != :provider or is_placed[other]
      )
    )

    // Networks that provide for each other in a circle have to start somewhere.
    if row.is_empty() { row.push(topmost(networks, waiting)) }
    for id in row { is_placed[id] = true }
    waiting.retain(id => not is_placed[id])
    rows.push(row)
  }

  rows
}

// Returns one of these networks that has nothing above it but its own circle. Going through them,
// that's the last one that isn't below any earlier one.
fn topmost(networks: [Network], ids: [Id]) -> Id {
  var top = ids[0], below = Set<Id>()
  for id in ids {
    if below.has(id) { continue }
    top = id
    var pending: List<Id> = [id]
    while pending.pop() is some(provider) {
      for other, relation in networks[provider].neighbors {
        if relation is :customer and below.add(other) { pending.push(other) }
      }
    }
  }

  top
}

// Records how far across the map each network of a row is, from 0 to 1.
fn spread(edit across: [F64], row: [Id]) {
  for at, id in row { across[id] = (F64(at) + 0.5) / F64(row.size) }
}

// Returns the average position of a network's providers and customers, if it has any.
fn pull(network: Network, across: [F64]) -> F64? {
  var total = 0.0, count = 0
  for other, relation in network.neighbors {
    if relation is :peer { continue }
    total += across[other]
    count += 1
  }

  if count == 0 { none } else { total / F64(count) }
}
