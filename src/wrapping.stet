// Shares a few rows among texts that wrap.
import extra/tui { Run }

pub fn rows_for(runs: [Run], columns: Size) -> Size { tui.wrap(runs, columns).size }

// Takes rows from the tallest until they all fit, but leaves each at least one.
pub fn share(needs: [Size], room: Int) -> List<Size> {
  var rows = needs.map(need => Size(min(need, max(room, 1))))
  while rows.sum() > room {
    tallest = rows.find_max_by(count => count) else break
    if rows[tallest] <= 1 { break }
    rows[tallest] -= 1
  }

  rows
}
