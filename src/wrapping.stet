// Shares a few rows among texts that wrap.
import extra/term_ui as ui
import extra/tui { Run }

pub fn rows_for(runs: [Run], columns: Size) -> Size { tui.wrap(runs, columns).size }

pub fn rows_for_each(lines: [Run], columns: Size) -> List<Size> {
  lines.map(line => rows_for([line], columns))
}

// Takes rows from the tallest until they all fit, but leaves each at least one.
pub fn share(needs: [Size], room: Int) -> List<Size> {
  var rows = needs.map(need => Size(min(need, max(room, 1))))
  while rows.sum() > room {
    tallest = rows.find_max_by(count => count) else break
    if rows[tallest] <= 1 { break }
    rows[tallest] -= 1
  }

  rows
}

// Lines that go one below another, and the rows that each may wrap onto.
pub type Passage { lines: List<Run>, heights: List<Size> }

// A line that gets fewer rows than it needs will end in a ….
pub fn Passage.new(take lines: List<Run>, columns: Size, room: Int) -> Passage {
  Passage { heights: share(rows_for_each(lines, columns), room), lines }
}

pub fn Passage.rows(self) -> Size { @heights.sum() }

pub fn Passage.show(self) {
  for at, line in @lines {
    ui.column(height: :at_most(@heights[at]), () => ui.styled_text([line]))
  }
}
