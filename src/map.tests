import random
import ./cases { chain, fan, named }
import ./generate
import ./network { Export, Link }
import ./reader { panel, reads_as }
import ./scenario
import ./typist { screen_after }

fn drawn(app: App, size: (Int, Int)) -> Text {
  var frame = Frame.new(size)
  draw(edit frame, app)
  frame.text()
}

fn app_of(text: Str) -> App { App.new(scenario.parse(text)) }

fn app_with_links(links: Str) -> App { app_of("networks Ash Birch Home\norigin Home\n{links}") }

test "a link shows a waiting message, then the traffic's direction, or that it's down" {
  var app = app_with_links("Ash provides Home\nBirch provides Ash\ndown Ash Birch")
  before = drawn(app, (11, 9))
  expect before.count("•") == 1 and before.count("×") == 1 and not before.contains("↓")

  app.step()
  after = drawn(app, (11, 9))
  expect after.count("↓") == 1 and not after.contains("•")
}

test "a loop between peers has an arrow each way" {
  var app = app_with_links("Ash provides Home\nBirch provides Home\nAsh peers Birch")
  app.run_to_verdict()
  app.rehearsal.apply(:favor(0, 1))
  app.rehearsal.apply(:favor(1, 0))
  peers = drawn(app, (40, 5)).lines()[0]
  expect peers.contains("Ash") and peers.contains("→") and peers.contains("←")
}

test "a loop between peers with long names has an arrow each way" {
  text = """
    networks transit-provider-east transit-provider-west Home
    origin Home
    transit-provider-east provides Home
    transit-provider-west provides Home
    transit-provider-east peers transit-provider-west
    transit-provider-east ranks from peers at 400
    transit-provider-west ranks from peers at 400
    """
  screen = screen_after(text, "    ")
  map = panel(screen, "Map").join("\n")
  expect screen.contains("LOOPS") and map.count("→") == 1 and map.count("←") == 1
  expect map.contains("…t-provider-east→•←…t-provider-west")
}

test "only the links that the probe crosses are drawn as its path" {
  var app = app_with_links("Ash provides Home\nBirch provides Home\nAsh peers Birch")
  app.run_to_verdict()
  expect traffic_ink(app, 0, 2) == :probed and traffic_ink(app, 1, 2) == :used
  expect traffic_ink(app, 0, 1) == :idle and traffic_ink(app, 2, 0) == :idle
}

test "a link bends around a network that's between its ends" {
  app = app_with_links("Ash provides Birch Home\nBirch provides Home")
  middle = drawn(app, (21, 9)).lines()[4].trim()
  expect middle.contains("Birch") and middle != "Birch"
}

test "a map that doesn't fit says so" {
  expect drawn(app_with_links("Ash provides Birch\nBirch provides Home"), (40, 4))
    .contains("no room")
}

// The inside of the map's panel on a screen of 80 by 24.
const usual_size = (38, 15)

// Returns the labels that can be read on a map, in whatever rows and columns they are.
fn read_labels(picture: Str) -> List<Label> {
  var labels = List<Label>()
  for row, line in picture.lines() {
    var column = 0, is_in_label = false
    for c in line.chars {
      if c is ' ' | '⠁'..='⣿' | '←'..='↙' | '•' | '×' {
        is_in_label = false
      } else {
        if not is_in_label { labels.push(Label { text: "", column, row }) }
        labels[labels.size - 1].text.push_char(c)
        is_in_label = true
      }

      column += tui.display_width("{c}")
    }
  }

  labels
}

test "networks with numbers for names each show their last digit" {
  app = app_of(fan(List.filled_by(8, at => "AS{64501 + at}"), "AS64508"))
  labels = read_labels(drawn(app, usual_size))
  expect labels.size == 8 and labels[0].text == "AS64501" and labels[0].row < labels[1].row
  for digit in 1..=8 {
    expect labels.count(label => label.text.ends_with("{digit}")) == 1
  }
}

// Returns each network's label, as someone who knows the names would find it.
fn find_labels(app: App, picture: Str) -> List<Label> {
  labels = read_labels(picture)
  expect labels.size == app.scenario().networks.size
  names = app.scenario().networks.map(network => copy network.name)
  for label in labels { expect names.count(name => reads_as(label.text, name)) == 1 }
  names.map(name => {
    copy labels.first_where(label => reads_as(label.text, name)) else panic("{name} isn't shown")
  })
}

test "every label can be read as just one network's name" (seed: Int) {
  var rng = random.new(seed)
  names = generate.names(edit rng, rng.between(2, 8))
  app = app_of(fan(names, names[0]))
  _ = find_labels(app, drawn(app, (70, 15)))
}

test "no two labels are the same, even if the names can't be told apart" (seed: Int) {
  var rng = random.new(seed)
  names = generate.lookalikes(edit rng, 9)
  labels = read_labels(drawn(app_of(fan(names, names[0])), (32 + rng.below(40), 15)))
  expect labels.size == 9 and Set.of(labels.map(label => copy label.text)).size == 9
}

test "a dozen networks fit, with eleven side by side" {
  app = app_of(cases.hub())
  labels = find_labels(app, drawn(app, usual_size))
  expect labels.map(label => copy label.text).join(" ") == "Hub Home A B C D E F G H I J"
  expect labels[1..].all(label => label.row > labels[0].row)
}

test "a dozen networks fit, with each above the next" {
  app = app_of(chain(named("A B C D E F G H I J K Home")))
  labels = find_labels(app, drawn(app, usual_size))
  for at in 1..12 { expect labels[at - 1].row < labels[at].row }
}

fn Label.touches(self, other: Label) -> Bool {
  (@row - other.row).abs() <= 1
    and @column <= other.column + other.width()
    and other.column <= @column + @width()
}

// Up to a dozen networks, with up to three links down, once their routing has settled.
fn random_app(edit rng: random.Rng) -> App {
  count = if rng.chance(0.7) { 12 } else { rng.between(1, 12) }
  networks = generate.tiered(edit rng, count)
  var down = List<Link>()
  for _ in 0..rng.below(4) {
    id = rng.below(count)
    other = rng.choice(networks[id].neighbors.keys()) else continue
    down.push_unique((min(id, other), max(id, other)))
  }

  origin = rng.below(count)
  var app = App.new(scenario.Scenario {
    title: "",
    note: "",
    networks,
    origin,
    probe: 0,
    links: [],
    down,
    plan: [],
  })

  app.run_to_verdict()
  app
}

fn random_size(edit rng: random.Rng) -> (Int, Int) {
  if rng.chance(0.7) { (38, 12 + rng.below(4)) } else { (38 + rng.below(70), 12 + rng.below(30)) }
}

fn check_random_map(seed: Int) {
  var rng = random.new(seed)
  app = random_app(edit rng)
  picture = drawn(app, random_size(edit rng))
  labels = find_labels(app, picture)
  for id, network in app.scenario().networks {
    expect labels.count(label => label.touches(labels[id])) == 1
    for other, relation in network.neighbors {
      if relation is :customer { expect labels[id].row < labels[other].row }
    }
  }

  // Every failure has its cross, and every network that passes traffic on has its arrow.
  expect picture.count("×") == app.scenario().down.size
  expect picture.char_list().count(c => c is '←'..='↙')
    == app.rehearsal.traces.count(each => each.hops.size > 1)
}

test "any dozen networks have a map that can be read, in 38 by 12 or more" (seed: Int) {
  set_time_limit(120s)
  check_random_map(seed)
}

test "a map can be read even where a link is nearly all behind wide labels" {
  check_random_map(each(-19, -2863))
}

// An arrow on a map, with the columns and rows by which it points.
data Arrow { cell: Cell, heading: (Int, Int) }

table heading(c: Char) -> (Int, Int)? {
  '→'  => (1, 0)
  '↘'  => (1, 1)
  '↓'  => (0, 1)
  '↙'  => (-1, 1)
  '←'  => (-1, 0)
  '↖'  => (-1, -1)
  '↑'  => (0, -1)
  '↗'  => (1, -1)
  else => none
}

fn read_arrows(picture: Str) -> List<Arrow> {
  var arrows = List<Arrow>()
  for row, line in picture.lines() {
    var column = 0
    for c in line.chars {
      if heading(c) is some(way) { arrows.push(Arrow { cell: (column, row), heading: way }) }
      column += tui.display_width("{c}")
    }
  }

  arrows
}

// Whether it's on or beside the link between two networks, and points along it toward the second.
fn Arrow.could_show(self, sheet: Sheet, labels: [Label], from: Id, to: Id) -> Bool {
  var line = sheet.best_line(labels, min(from, to), max(from, to))
  if from > to { line.reverse() }
  line.push(labels[to].center())
  for at in 1..line.size {
    (here, next) = (line[at - 1], line[at])
    (column, row) = cell_of(here)
    is_near = (column - @cell.0).abs() <= 1 and (row - @cell.1).abs() <= 1
    if is_near and F64(@heading.0) * (next.0 - here.0) + F64(@heading.1) * (next.1 - here.1) > 0.0 {
      return true
    }
  }

  false
}

// Whether each list can be given one of its items, with none given twice.
fn can_pair(choices: [List<Arrow>], used: [Arrow]) -> Bool {
  first = choices.first() else return true
  first.any(each => not used.has(each) and can_pair(choices[1..], used + [each]))
}

// Every next hop has an arrow of its own, and every failed link has its cross.
fn check_signs(app: App, size: (Int, Int)) {
  picture = drawn(app, size)
  labels = find_labels(app, picture)
  arrows = read_arrows(picture)
  var sheet = Sheet { columns: size.0, rows: size.1 }, choices = List<List<Arrow>>()
  for id, label in labels {
    for offset in 0..label.width() { sheet.owners[(label.column + offset, label.row)] = id }
  }

  routers = app.rehearsal.act.run.world.routers
  for id, router in routers {
    some([next, ..]) = router.route() else continue
    choices.push(arrows.filter(each => each.could_show(sheet, labels, id, next)))
  }

  expect arrows.size == choices.size and can_pair(choices, [])
  expect 2 * picture.count("×") == routers.sum(each => each.sessions.count(link => not link.is_up))
}

// Checks the map along a run in which neighbors keep favoring each other, and links fail. Returns
// how many of those maps had a loop.
fn check_stormy_run(seed: Int) -> Size {
  var rng = random.new(seed), loops = 0
  var played = copy random_app(edit rng).scenario()
  for edit each in played.networks {
    each.shares.push(Export { routes: :every_route, audience: :everyone })
  }

  var app = App.new(played)
  size = random_size(edit rng)
  for _ in 0..12 {
    for _ in 0..rng.below(20) { app.step() }
    for _ in 0..rng.below(6) {
      id = rng.below(played.networks.size)
      other = rng.choice(played.networks[id].neighbors.keys()) else continue
      if rng.chance(0.3) {
        app.rehearsal.apply(:fail_link(id, other))
      } else if id != played.origin and other != played.origin {
        app.rehearsal.apply(:favor(id, other))
        app.rehearsal.apply(:favor(other, id))
      }
    }

    check_signs(app, size)
    if app.rehearsal.traces.any(each => each.ending is :loops) { loops += 1 }
  }

  loops
}

test "every next hop has its own arrow at every step, and not only at a verdict" (seed: Int) {
  set_time_limit(120s)
  _ = check_stormy_run(seed)
}

test "every next hop has its own arrow in runs where a loop is common" {
  set_time_limit(120s)
  expect List.filled_by(200, seed => check_stormy_run(seed)).sum() >= 400
}
