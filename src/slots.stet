// Finds each network a place on the map that touches no other.
import extra/tui
import ./network { Id, Network }
import ./tiers

// A dozen networks of any shape fit in this many rows.
pub const min_rows = 12

// The narrowest room that a label and the gap beside it can do with.
const min_slot = 4

// A tier is folded until it has room for names as long as AS64502.
const usual_name_width = 7

// The columns that are kept for links between two rows that have no blank row between them.
const link_columns = 6

// With the usual gap, these hold an arrow each way and a message.
const sign_columns = 2

// Where the middle of a label goes, and how wide the label may be.
pub data Slot { middle: Int = 0, row: Int = 0, width: Int = 0 }

// The networks in one row, which are spread evenly over `width` columns.
data Shelf { ids: List<Id>, left: Int, width: Int }

// Returns none if there's no room.
pub fn place(networks: [Network], columns: Int, height: Int) -> List<Slot>? {
  // Folding and squeezing rely on there being a row for every network.
  is_tall = height >= max(networks.size, min_rows)
  var shelves = tiers.arrange(networks).flat_map(tier => {
    fold(tier, if is_tall { rows_needed(networks, tier, columns) } else { 1 }, columns)
  })

  is_crowded = 2 * shelves.size - 1 > height
  if is_crowded and not is_tall { return none }
  rows = if is_crowded { squeeze(shelves, height) } else { spread(shelves.size, height) }
  move_apart(edit shelves, rows, columns)

  var slots = List.filled(networks.size, Slot {})
  for level, shelf in shelves {
    count = shelf.ids.size
    if shelf.width < count * min_slot { return none }
    for at, id in shelf.ids {
      middle = shelf.left + (2 * at + 1) * shelf.width / (2 * count)
      slots[id] = Slot { middle, row: rows[level], width: label_width(networks, shelf, at) }
    }
  }

  slots
}

// A name that has to be shortened anyway leaves room for the signs on a link to the one beside it.
fn label_width(networks: [Network], shelf: Shelf, at: Size) -> Int {
  network = networks[shelf.ids[at]]
  room = shelf.width / shelf.ids.size - 1
  has_link_beside = [at - 1, at + 1].any(other => {
    shelf.ids.get(other) is some(id) and network.neighbors.has(id)
  })

  if tui.display_width(network.name) <= room or not has_link_beside { return room }
  max(room - sign_columns, min(room, usual_name_width))
}

// The columns that each network has when a tier of `count` is folded into so many rows.
fn slot_width(count: Size, rows: Int, columns: Int) -> Int { rows * columns / (count + rows - 1) }

fn rows_needed(networks: [Network], tier: [Id], columns: Int) -> Int {
  longest =
    tier.map(id => tui.display_width(networks[id].name)).max() else panic("it has a network")
  wanted = max(min(longest, usual_name_width) + 1, min_slot)
  var rows = 1
  while rows < tier.size and slot_width(tier.size, rows, columns) < wanted { rows += 1 }
  rows
}

// Deals a tier into rows like bricks, so that it keeps its order from left to right, and links to a
// lower row can pass between the labels above.
fn fold(tier: [Id], rows: Int, columns: Int) -> List<Shelf> {
  places = tier.size + rows - 1
  List.filled_by(rows, row => {
    var ids = List<Id>()
    for at, id in tier {
      if at % rows == row { ids.push(id) }
    }

    Shelf { left: row * columns / places, width: ids.size * rows * columns / places, ids }
  })
}

// Returns evenly spaced rows, with at least one blank row between each two.
fn spread(count: Size, height: Int) -> List<Int> {
  if count == 1 { return [height / 2] }

  // A spare row at the top lets a link arch over the peers between its ends.
  top = if height > 3 * count { 1 } else { 0 }
  List.filled_by(count, level => top + level * (height - 1 - top) / (count - 1))
}

// There are too few blank rows to go around, so they go between the fullest shelves. Each network
// that shares a shelf leaves one spare, so two shelves with none between them hold three at most.
fn squeeze(shelves: [Shelf], height: Int) -> List<Int> {
  gaps = List
    .filled_by(shelves.size - 1, at => at)
    .sorted_by(at => -(shelves[at].ids.size + shelves[at + 1].ids.size))
  blanks = gaps.first_items(height - shelves.size)
  List.filled_by(shelves.size, level => level + blanks.count(gap => gap < level))
}

// Shelves with no blank row between them go to opposite sides, and their links run across.
fn move_apart(edit shelves: [Shelf], rows: [Int], columns: Int) {
  counts = shelves.map(shelf => shelf.ids.size)
  for level, edit shelf in shelves {
    adjacent = [level - 1, level + 1].filter(other => {
      rows.get(other) is some(row) and (row - rows[level]).abs() == 1
    })

    opposite = adjacent.map(other => counts[other]).max() else continue
    shelf.width = (columns - link_columns) * counts[level] / (counts[level] + opposite)
    shelf.left = if level % 2 == 0 { 0 } else { columns - shelf.width }
  }
}
