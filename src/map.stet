// Draws the networks and their links. Lines are made of braille dots, two by four to a cell.
import extra/tui { Frame, Style }
import ./app { App }
import ./look
import ./network { Id }
import ./short_names
import ./slots

// A column and a row of the frame.
type Cell = (Int, Int)

// A position in dots.
type Point = (F64, F64)

data Label { text: Text, column: Int, row: Int }

fn Label.width(self) -> Int { tui.display_width(@text) }

fn Label.center(self) -> Point { (F64(2 * @column + @width()), F64(4 * @row) + 1.5) }

// Where two lines share a cell, the later kind is the one that's drawn.
type Ink = idle | down | used | probed

type Sheet {
  columns: Int,
  rows: Int,
  // The network whose label covers each cell.
  owners: Map<Cell, Id> = Map(),
  dots: Map<Cell, (Ink, u8)> = Map(),
  signs: List<(Cell, Text, Style)> = [],
}

pub fn draw(edit frame: Frame, app: App) {
  labels = place_labels(app, frame.columns, frame.rows)
    else return frame.put(0, 0, "There's no room for the map.", look.faint)
  var sheet = Sheet { columns: frame.columns, rows: frame.rows }
  for id, label in labels {
    for offset in 0..label.width() { sheet.owners[(label.column + offset, label.row)] = id }
  }

  for id, network in app.scenario().networks {
    for other, _ in network.neighbors {
      if id < other {
        sheet.add_link(app, id, other, sheet.best_line(labels, id, other))
      }
    }
  }

  for (column, row), (ink, bits) in sheet.dots {
    glyph = Char.of(0x2800 + u32(bits)) else panic("braille has all 256 patterns")
    frame.put(column, row, "{glyph}", ink_style(app, ink))
  }

  for ((column, row), text, style) in sheet.signs { frame.put(column, row, text, style) }
  for id, label in labels {
    frame.put(label.column, label.row, label.text, label_style(app, id))
  }
}

fn place_labels(app: App, columns: Int, height: Int) -> List<Label>? {
  networks = app.scenario().networks
  places = try slots.place(networks, columns, height)
  texts = try short_names.fit(networks.map(each => each.name[..]), places.map(each => each.width))
  List.filled_by(places.size, id => Label {
    text: texts[id],
    column: places[id].middle - tui.display_width(texts[id]) / 2,
    row: places[id].row,
  })
}

fn label_style(app: App, id: Id) -> Style {
  Style {
    ..look.fate_style(app.rehearsal.fate(id)),
    bold: true,
    underline: id == app.scenario().origin,
    reverse: id == app.selected,
  }
}

fn ink_style(app: App, ink: Ink) -> Style {
  match ink {
    :idle => look.faint
    :down => Style { color: :red, dim: true }
    :used => Style { color: :blue }
    :probed => Style { ..look.fate_style(app.rehearsal.fate(app.probe)), bold: true }
  }
}

fn whole(coordinate: F64) -> Int { coordinate.floor().to_int() else panic("a point is finite") }

fn cell_of(point: Point) -> Cell { (whole(point.0 / 2.0), whole(point.1 / 4.0)) }

// Returns points about a dot apart, on a curve whose middle is `bend` dots to one side.
fn curve(from: Point, to: Point, bend: F64) -> List<Point> {
  (dx, dy) = (to.0 - from.0, to.1 - from.1)
  length = (dx * dx + dy * dy).sqrt()
  count = whole(max(dx.abs(), dy.abs()) + bend.abs())
  List.filled_by(count + 1, at => {
    along = F64(at) / F64(count)
    aside = 4.0 * along * (1.0 - along) * bend / length
    (from.0 + dx * along + dy * aside, from.1 + dy * along - dx * aside)
  })
}

const bends = [0.0, 4.0, -4.0, 7.0, -7.0, 11.0, -11.0, 16.0, -16.0]

// Returns the visible points of the straightest line that keeps clear of the other labels.
fn Sheet.best_line(self, labels: [Label], id: Id, other: Id) -> List<Point> {
  lines = bends[..].map(bend => curve(labels[id].center(), labels[other].center(), bend))
  best = lines.min_by(line => line.count(point => @is_in_the_way(cell_of(point), id, other)))
    else panic("there are bends to try")
  best.filter(point => not @owners.has(cell_of(point)))
}

fn Sheet.is_in_the_way(self, cell: Cell, id: Id, other: Id) -> Bool {
  not (0 <= cell.0 < @columns and 0 <= cell.1 < @rows)
    or (@owners.get(cell) is some(owner) and owner != id and owner != other)
}

const dot_bits: [[u8; 2]; 4] = [[0x01, 0x08], [0x02, 0x10], [0x04, 0x20], [0x40, 0x80]]

fn Sheet.plot(edit self, point: Point, ink: Ink) {
  bit = dot_bits[whole(point.1).floor_mod(4)][whole(point.0).floor_mod(2)]
  edit spot = @dots.get_or_insert(cell_of(point), (ink, 0))
  if Int(ink) > Int(spot.0) { spot = (ink, 0) }
  if ink == spot.0 { spot.1 |= bit }
}

fn traffic_ink(app: App, from: Id, to: Id) -> Ink {
  if app.rehearsal.traces[from].hops.get(1) != some(to) { return :idle }
  if app.rehearsal.traces[app.probe].hops.has(from) { :probed } else { :used }
}

fn Sheet.add_link(edit self, app: App, id: Id, other: Id, line: [Point]) {
  if line.is_empty() { return }
  if not app.rehearsal.act.run.world.routers[id].is_link_up(other) {
    for at in 0..line.size by 3 { @plot(line[at], :down) }
    return @signs.push((cell_of(line[line.size / 2]), "×", look.alarm))
  }

  @add_direction(app, id, other, line)
  @add_direction(app, other, id, line.reversed())
  for at in 0..line.size by 3 { @plot(line[at], :idle) }
}

// Draws the traffic and the messages that go one way along a link.
fn Sheet.add_direction(edit self, app: App, from: Id, to: Id, line: [Point]) {
  if app.rehearsal.act.run.world.queue.any(message => message.from == from and message.to == to) {
    @signs.insert(0, (cell_of(line[line.size * 3 / 5]), "•", look.accent))
  }

  ink = traffic_ink(app, from, to)
  if ink is :idle { return }
  for point in line { @plot(point, ink) }
  sign = arrow(line[0], line[line.size / 2])
  @signs.push((cell_of(line[line.size / 4]), sign, Style { ..ink_style(app, ink), bold: true }))
}

fn arrow(from: Point, to: Point) -> Str {
  (dx, dy) = (to.0 - from.0, to.1 - from.1)
  if dx.abs() > 2.5 * dy.abs() {
    return if dx > 0.0 { "→" } else { "←" }
  }

  if dy.abs() > 2.5 * dx.abs() {
    return if dy > 0.0 { "↓" } else { "↑" }
  }

  match (dx > 0.0, dy > 0.0) {
    (true, true) => "↘"
    (true, false) => "↗"
    (false, true) => "↙"
    (false, false) => "↖"
  }
}
