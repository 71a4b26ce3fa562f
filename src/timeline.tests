import random
import ./cases { carousel, chain, dozen, fan, outage, two_ways_home }
import ./generate
import ./reader { reads_as, row_of, timeline_rows }
import ./typist { Screen, left, open, page_down, page_up, right, screen_after, up }

test "the timeline shows what a failure did to each network's traffic" {
  var screen = open(outage, (160, 24))
  rows = timeline_rows(screen.press("\rn\rv"))
  (juno, inlet) = (row_of(rows, "Juno"), row_of(rows, "Inlet"))
  expect juno.strip.contains("━·") and juno.strip.contains("o") and juno.strip.contains("┃≈")
  expect juno.path.join(" ") == "Delta Apex Crest Grove Inlet Home"
  expect inlet.counts() == (0, 0) and inlet.path == ["Home"]
  expect screen.press("rv\rn\rv").contains("×")
}

test "each row has its own network's Loop and Drop" {
  var screen = open(outage, (160, 24))
  rows = timeline_rows(screen.press("\rn\rv"))
  for id, network in screen.app.scenario().networks {
    losses = screen.app.rehearsal.losses(id)
    expect row_of(rows, network.name).counts() == (losses.looped, losses.dropped)
  }
}

test "a count of 10,000 or more is given in thousands" {
  set_time_limit(120s)
  var screen = open("{cases.storm}\nnetworks Lone")
  expect screen.press("\r   ").contains("UNDECIDED  Step 5,003.")
  expect screen.press("\r").contains("UNDECIDED  Step 10,000.")
  rows = screen.read_timeline()
  expect row_of(rows, "Ash").counts() == (2792, 1)
  expect row_of(rows, "Lone").looped == "0" and row_of(rows, "Lone").dropped == "10k"
}

test "in the timeline the arrows choose a network, and no unseen link can be changed" {
  var screen = open(outage)
  expect screen.press("\rnv{up}").contains("Usually Juno → Delta → Haven → Home")
  expect screen.press("f").contains("Press v to choose a link")
  expect screen.app.rehearsal.act.cause == :change(:fail_link(8, 11))
}

test "the way around a link is the detour, even if it fails before routing has settled" {
  var screen = open("{two_ways_home}\nthen fail Ash Home\nthen restore Ash Home")
  around = screen.press("n\r")
  expect around.contains("SETTLED  Step 3.")
  expect around.contains("DETOUR  Cove → Ash → Birch → Home")
  restored = screen.press("n\r")
  expect restored.contains("SETTLED  Step 8.") and restored.contains("ARRIVES  Cove → Ash → Home")
  screen.app.select(0)
  expect screen.press("v").contains("Usually Ash → Home")
}

test "nothing is a detour if routing wouldn't have settled, and the timeline says so" {
  var screen = open(carousel)
  probed = screen.press("\rn\rn      ")
  expect probed.contains("Step 83.") and probed.contains("ARRIVES  Dale → Ash → Home")
  shown = screen.press("v")
  expect shown.contains("No usual paths: routing wouldn't have settled.")
  for network in screen.app.scenario().networks {
    row = row_of(timeline_rows(shown), network.name)
    expect row.strip.contains("━") and not row.strip.contains("≈")
  }

  expect not screen_after(carousel, "\rnbv").contains("No usual paths")
}

const three_providers = """
  networks transit-provider-east transit-provider-west transit-provider-core Home
  origin Home
  transit-provider-core provides transit-provider-east transit-provider-west
  transit-provider-east provides Home
  transit-provider-west provides Home
  then fail transit-provider-east Home
  """

test "names that begin alike are told apart" {
  var screen = open(three_providers)
  shown = screen.press("\rn\rv")
  expect shown.contains("SETTLED  Step 8.")
  expect timeline_rows(shown).map(row => "{row.label} {row.dropped}")
    == ["…t-provider-east 2", "…t-provider-west 0", "…t-provider-core 1", "Home 0"]
}

test "the timeline's names are whole where there's room" {
  var screen = open(three_providers, (200, 24))
  expect timeline_rows(screen.press("\rn\rv")).map(row => copy row.label)
    == screen.app.scenario().networks.map(network => copy network.name)
}

fn random_size(edit rng: random.Rng) -> (Int, Int) {
  if rng.chance(0.6) { (80, 24) } else { (80 + rng.below(130), 24 + rng.below(25)) }
}

// Each row can be read as just one network's, and has its counts and its next hop. The selected
// one's is among them.
fn check_rows(app: App, screen: Str) {
  names = app.scenario().networks.map(network => copy network.name)
  ids = timeline_rows(screen).map(row => {
    [name] = names.filter(name => reads_as(row.label, name)) else panic("whose is {row.label}?")
    id = names.find(name) else panic("it's in the scenario")
    losses = app.rehearsal.losses(id)
    expect row.counts() == (losses.looped, losses.dropped)
    if app.rehearsal.traces[id].hops.get(1) is some(next) {
      shown = row.path.first() else panic("{row.label} has no path")
      expect names.filter(each => reads_as(shown, each)) == [names[next]]
    }

    id
  })

  expect ids.has(app.selected) and Set.of(ids).size == ids.size
}

test "every row's label can be read as just its own network's name" (seed: Int) {
  set_time_limit(120s)
  var rng = random.new(seed)
  names = generate.names(edit rng, rng.between(2, 12))
  var screen = open(fan(names, names[0]), random_size(edit rng))
  shown = screen.press("\rv")
  check_rows(screen.app, shown)
}

test "no two labels are the same, even if the names can't be told apart" (seed: Int) {
  var rng = random.new(seed)
  names = generate.lookalikes(edit rng, rng.between(2, 9))
  var screen = open(fan(names, names[0]), random_size(edit rng))
  expect Set.of(timeline_rows(screen.press("v")).map(row => copy row.label)).size == names.size
}

test "long paths in the lines below the timeline don't crowd it out" {
  var screen = open(chain(dozen("transit-provider-frankfurt-")))
  shown = screen.press("\rv")
  rows = timeline_rows(shown).map(row => "{row.label} {row.dropped}")
  expect shown.contains("SETTLED  Step 11.") and rows.size >= 9
  expect rows[..2] == ["…er-frankfurt-00 11", "…er-frankfurt-01 10"]
  expect timeline_rows(shown)[0].path[0] == "…rovider-frankfurt-01"

  probe = shown.cut_text("Probe ").1 else panic("it has a probe")
  for at in 0..12 {
    expect probe.contains(at.zero_pad(2))
    moved = screen.press(right)
    check_rows(screen.app, moved)
  }
}

test "the timeline has twelve rows and the selected network, after any keys" (seed: Int) {
  set_time_limit(120s)
  var rng = random.new(seed)
  (before, after) = ("x".repeat(rng.below(3) * 25), "y".repeat(rng.below(3) * 25))
  names = generate.names(edit rng, 12).map(name => before + name + after)
  plan = "then fail {names[10]} {names[11]}\nthen restore {names[10]} {names[11]}"
  var screen = open("{chain(names)}\n{plan}\nnote {names.join(" ")}", random_size(edit rng))
  keys: List<Str> = [
    "   ",
    "\r",
    "\r",
    "b",
    "n",
    "r",
    "t",
    "f",
    "vhv",
    left,
    right,
    page_down,
    page_up,
  ]
  _ = screen.press("v")
  for _ in 0..10 {
    shown = screen.press(keys[rng.below(keys.size)])
    expect shown.lines().count(line => line.starts_with("│")) >= 12 and shown.contains("Probe ")
    check_rows(screen.app, shown)
  }
}

test "the timeline can be drawn at any size, however long the names" (columns: u8, rows: u8) {
  var screen = open(three_providers, (Int(columns), Int(rows)))
  _ = screen.press("\rn\rv")
}
