// Draws the networks and their links. Lines are made of braille dots, two by four to a cell.
import extra/tui { Frame, Style }
import ./app { App }
import ./look
import ./network { Id }
import ./slots

// A column and a row of the frame.
type Cell = (Int, Int)

// A position in dots.
type Point = (F64, F64)

data Label { text: Text, column: Int, row: Int }

fn Label.width(self) -> Int { tui.display_width(@text) }

fn Label.center(self) -> Point { (F64(2 * @column + @width()), F64(4 * @row) + 1.5) }

// Where two lines share a cell, the later kind is the one that's drawn.
type Ink = idle | down | used | probed

// A sign is the arrow to a next hop, the cross on a failed link or the dot of a waiting message.
type SignKind = arrow | cross | message

data Sign {
  kind: SignKind,
  text: Text,
  style: Style,
  // The visible cells of its link, and the open ones to their left and right, each with the best
  // first.
  on_link: List<Cell>,
  beside_link: List<Cell>,
}

fn Sign.cell_count(self) -> Size { @on_link.size + @beside_link.size }

type Sheet {
  columns: Int,
  rows: Int,
  // The network whose label covers each cell.
  owners: Map<Cell, Id> = Map(),
  dots: Map<Cell, (Ink, u8)> = Map(),
  signs: List<Sign> = [],
}

pub fn draw(edit frame: Frame, app: App) {
  labels = place_labels(app, frame.columns, frame.rows)
    else return frame.put(0, 0, "There's no room for the map.", look.faint)
  var sheet = Sheet { columns: frame.columns, rows: frame.rows }
  for id, label in labels {
    for offset in 0..label.width() { sheet.owners[(label.column + offset, label.row)] = id }
  }

  for id, network in app.scenario().networks {
    for other, _ in network.neighbors {
      if id < other {
        sheet.add_link(app, id, other, sheet.best_line(labels, id, other))
      }
    }
  }

  for (column, row), (ink, bits) in sheet.dots {
    glyph = Char.of(0x2800 + u32(bits)) else panic("braille has all 256 patterns")
    frame.put(column, row, "{glyph}", ink_style(app, ink))
  }

  sheet.put_signs(edit frame)
  for id, label in labels {
    frame.put(label.column, label.row, label.text, label_style(app, id))
  }
}

// A sign moves along its link if its cell is taken, so those with the fewest cells go first.
// Messages come last, since the queue shows them too.
fn Sheet.put_signs(self, edit frame: Frame) {
  var taken = Set<Cell>()
  for sign in @signs.sorted_by(each => (each.kind is :message, each.cell_count())) {
    (column, row) = @free_cell(sign, taken) else continue
    taken.add((column, row))
    frame.put(column, row, sign.text, sign.style)
  }
}

// A sign goes on its link, or beside it if other signs have taken all that's visible. If those
// cells are full too, a message is left out, but an arrow or a cross goes as near as it can.
fn Sheet.free_cell(self, sign: Sign, taken: Set<Cell>) -> Cell? {
  if sign.on_link.first_where(cell => not taken.has(cell)) is some(cell) { return cell }
  if sign.beside_link.first_where(cell => not taken.has(cell)) is some(cell) { return cell }
  if sign.kind is :message { return none }

  best = sign.on_link[0]
  List
    .filled_by(@columns * @rows, at => (at % @columns, at / @columns))
    .filter(cell => @is_open(cell) and not taken.has(cell))
    .min_by(((column, row)) => (column - best.0).pow(2) + (row - best.1).pow(2))
}

fn place_labels(app: App, columns: Int, height: Int) -> List<Label>? {
  var labels = List<Label>()
  for id, slot in try slots.place(app.scenario().networks, columns, height) {
    text = try app.names.label(id, slot.width)
    labels.push(Label { column: slot.middle - tui.display_width(text) / 2, row: slot.row, text })
  }

  labels
}

fn label_style(app: App, id: Id) -> Style {
  Style {
    ..look.fate_style(app.rehearsal.fate(id)),
    bold: true,
    underline: id == app.scenario().origin,
    reverse: id == app.selected,
  }
}

fn ink_style(app: App, ink: Ink) -> Style {
  match ink {
    :idle => look.faint
    :down => Style { color: :red, dim: true }
    :used => Style { color: :blue }
    :probed => Style { ..look.fate_style(app.rehearsal.fate(app.probe)), bold: true }
  }
}

fn whole(coordinate: F64) -> Int { coordinate.floor().to_int() else panic("a point is finite") }

fn cell_of(point: Point) -> Cell { (whole(point.0 / 2.0), whole(point.1 / 4.0)) }

// Returns points about a dot apart, on a curve whose middle is `bend` dots to one side.
fn curve(from: Point, to: Point, bend: F64) -> List<Point> {
  (dx, dy) = (to.0 - from.0, to.1 - from.1)
  length = (dx * dx + dy * dy).sqrt()
  count = whole(max(dx.abs(), dy.abs()) + bend.abs())
  List.filled_by(count + 1, at => {
    along = F64(at) / F64(count)
    aside = 4.0 * along * (1.0 - along) * bend / length
    (from.0 + dx * along + dy * aside, from.1 + dy * along - dx * aside)
  })
}

// Each is tried to both sides.
const bends = [4.0, 7.0, 11.0, 16.0, 24.0, 34.0]

// A wider one is hard to follow. It's only for an upright link, which would otherwise be lost among
// the links of the networks that it passes behind.
const widest_usual_bend = 16.0

// Returns the visible points of the straightest line that keeps clear of the other labels.
fn Sheet.best_line(self, labels: [Label], id: Id, other: Id) -> List<Point> {
  (from, to) = (labels[id].center(), labels[other].center())
  var best = curve(from, to, 0.0), fewest = @count_hidden(best, id, other)
  is_upright = (to.0 - from.0).abs() < (to.1 - from.1).abs() / 2.0
  for bend in bends[..].flat_map(size => [size, -size]) {
    if fewest == 0 or (bend.abs() > widest_usual_bend and not is_upright) { break }
    line = curve(from, to, bend)
    hidden = @count_hidden(line, id, other)
    if hidden < fewest { (best, fewest) = (line, hidden) }
  }

  best.filter(point => @is_open(cell_of(point)))
}

fn Sheet.contains(self, cell: Cell) -> Bool { 0 <= cell.0 < @columns and 0 <= cell.1 < @rows }

fn Sheet.is_open(self, cell: Cell) -> Bool { @contains(cell) and not @owners.has(cell) }

fn Sheet.count_hidden(self, line: [Point], id: Id, other: Id) -> Size {
  line.count(point => {
    cell = cell_of(point)
    not @contains(cell) or (@owners.get(cell) is some(owner) and owner != id and owner != other)
  })
}

const dot_bits: [[u8; 2]; 4] = [[0x01, 0x08], [0x02, 0x10], [0x04, 0x20], [0x40, 0x80]]

fn Sheet.plot(edit self, point: Point, ink: Ink) {
  bit = dot_bits[whole(point.1).floor_mod(4)][whole(point.0).floor_mod(2)]
  edit spot = @dots.get_or_insert(cell_of(point), (ink, 0))
  if Int(ink) > Int(spot.0) { spot = (ink, 0) }
  if ink == spot.0 { spot.1 |= bit }
}

// `best` is the point of the line where the sign would go if it had the link to itself.
fn Sheet.add_sign(edit self, kind: SignKind, text: Str, style: Style, line: [Point], best: Size) {
  nearest = List.filled_by(line.size, at => at).sorted_by(at => (at - best).abs())
  on_link = Set.of(nearest.map(at => cell_of(line[at]))).keys()
  beside_link = on_link
    .flat_map(((column, row)) => [(column - 1, row), (column + 1, row)])
    .filter(cell => @is_open(cell))
  @signs.push(Sign { kind, text, style, on_link, beside_link })
}

fn traffic_ink(app: App, from: Id, to: Id) -> Ink {
  if app.rehearsal.traces[from].hops.get(1) != some(to) { return :idle }
  if app.rehearsal.traces[app.probe].hops.has(from) { :probed } else { :used }
}

fn Sheet.add_link(edit self, app: App, id: Id, other: Id, line: [Point]) {
  if line.is_empty() { return }
  if not app.rehearsal.act.run.world.routers[id].is_link_up(other) {
    for at in 0..line.size by 3 { @plot(line[at], :down) }
    return @add_sign(:cross, "×", look.alarm, line, line.size / 2)
  }

  @add_direction(app, id, other, line)
  @add_direction(app, other, id, line.reversed())
  for at in 0..line.size by 3 { @plot(line[at], :idle) }
}

// Draws the traffic and the messages that go one way along a link.
fn Sheet.add_direction(edit self, app: App, from: Id, to: Id, line: [Point]) {
  if app.rehearsal.act.run.world.queue.any(message => message.from == from and message.to == to) {
    @add_sign(:message, "•", look.accent, line, line.size * 3 / 5)
  }

  ink = traffic_ink(app, from, to)
  if ink is :idle { return }
  for point in line { @plot(point, ink) }
  sign = arrow(line[0], line[line.size / 2])
  @add_sign(:arrow, sign, Style { ..ink_style(app, ink), bold: true }, line, line.size / 4)
}

fn arrow(from: Point, to: Point) -> Str {
  (dx, dy) = (to.0 - from.0, to.1 - from.1)
  if dx.abs() > 2.5 * dy.abs() {
    return if dx > 0.0 { "→" } else { "←" }
  }

  if dy.abs() > 2.5 * dx.abs() {
    return if dy > 0.0 { "↓" } else { "↑" }
  }

  match (dx > 0.0, dy > 0.0) {
    (true, true) => "↘"
    (true, false) => "↗"
    (false, true) => "↙"
    (false, false) => "↖"
  }
}
