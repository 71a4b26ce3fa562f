import random
import ./cases { chain, dozen, outage, standoff }
import ./reader { panel, panel_words }
import ./scenario
import ./typist { Screen, down, left, open, page_down, page_up, right, screen_after, up }

test "a step shows the receiver choosing among its offers" {
  screen = screen_after(standoff, "   ")
  expect screen.contains("Step 3.") and screen.contains("Offers to Birch")
  expect screen.contains("  cust 300 Home") and screen.contains("▶ peer 400 Ash Home")
  expect screen.contains("Birch switches to [Ash Home]: highest preference.")
  expect screen_after(standoff, "    ").contains("LOOPS  Ash → Birch → Ash")
  expect screen_after(standoff, "     ").contains("Birch (refused)")
}

const many_offers = """
  networks Hub Home Amsterdam Frankfurt Stockholm Marseille Barcelona Bucharest Lisbon Vienna Zurich Warsaw
  origin Home
  Hub provides Home Lisbon Vienna Zurich Warsaw Marseille Barcelona Bucharest
  Amsterdam provides Home
  Frankfurt provides Amsterdam
  Stockholm provides Frankfurt
  Lisbon provides Stockholm
  Vienna provides Stockholm
  Zurich provides Stockholm
  Warsaw provides Stockholm
  Marseille provides Stockholm
  Barcelona provides Stockholm
  Bucharest provides Stockholm
  """

test "the offer in use stays in sight beside the one that has just come" {
  screen = screen_after(many_offers, " ".repeat(39))
  expect screen.contains("Barcelona announces")
  offers = panel_words(screen, "Offers to Hub")
  expect offers.contains("▶ cust 300 Home")
  expect offers.contains("cust 300 Barcelona Stockholm Frankfurt Amsterdam Home")
  expect offers.contains("2 more")
    and not offers.contains("Lisbon")
    and not offers.contains("Vienna")
}

// A hub some way into its run, with many customers whose paths are of up to nine hops.
fn random_screen(edit rng: random.Rng) -> Screen {
  padding = "x".repeat(rng.below(5))
  var text = "networks Hub T{padding}0\norigin T{padding}0"
  for at in 1..8 {
    text.add("\nnetworks T{padding}{at}\nT{padding}{at} provides T{padding}{at - 1}")
  }

  for at in 10..rng.between(12, 30) {
    name = "S{padding}{at}"
    text.add("\nnetworks {name}\nHub provides {name}\n{name} provides T{padding}{rng.below(8)}")
  }

  var app = App.new(scenario.parse(text))
  for _ in 0..rng.below(100) { app.step() }
  app.select(0)
  size = if rng.chance(0.7) { (80, 24) } else { (80 + rng.below(40), 24 + rng.below(25)) }
  Screen { app, session: ui.Session.new(size) }
}

test "the offers show the one in use and the selected one, and count the hidden" (seed: Int) {
  set_time_limit(120s)
  keys: List<Text> = [" ", "p", "f", up, up.repeat(4), down, down.repeat(5), "\x1b[F"]
  var rng = random.new(seed), screen = random_screen(edit rng)
  for _ in 0..8 {
    shown = screen.press(keys[rng.below(keys.size)])
    (app, router) = (screen.app, screen.app.router())
    title: Text = if router.is_origin { app.scenario().name(app.selected) } else { "Offers" }
    offers = panel_words(shown, title)
    for at, session in router.sessions {
      if at != app.session and router.choice() != some(at) { continue }
      path = story.names(app.scenario(), session.offer else [session.neighbor], " ")
      expect ["00", " 0", "fav", "–"].any(preference => offers.contains("{preference} {path}"))
    }

    hidden =
      router.sessions.size - offers.words().list().count(word => word is "cust" | "peer" | "prov")
    expect if hidden > 0 { offers.contains(" {hidden} more") } else { not offers.contains("more") }
  }
}

test "an offer that would just fill the panel's width wraps, and isn't cut off" {
  text = chain(cases.named("Top Second Middle Bottom Origin"))
  expect panel_words(screen_after(text, "\r"), "Offers").contains("Second Middle Bottom Origin")
}

test "the arrows reach every offer, in sight or not" {
  var screen = open(many_offers)
  _ = screen.press(" ".repeat(39))
  for at in reverse 0..6 {
    _ = screen.press(up)
    expect screen.app.session == at
  }

  expect panel_words(screen.press("\x1b[F"), "Offers").contains("Bucharest (no offer)")
  expect screen.app.session == 7
}

test "two offers that are too long for the panel share it" {
  name = "Frankfurt-am-Main-edge-"
  text = "{chain(dozen(name, 10))}\n{name}10 provides {name}12 {name}13"
  offers = panel_words(screen_after(text, "\r{left}{right}{up}{up}"), "Offers")
  expect offers.contains("▶ cust 300 {name}13") and offers.contains("cust 300 {name}11")
  expect offers.contains("…") and offers.contains("1 more")
}

test "the queue is listed in the order that it will be delivered" {
  lines = screen_after(outage, "").lines()
  next = lines.find_where(line => line.contains("Queue: 2 messages")) else panic("it has a queue")
  expect lines[next + 1].contains("Home→Haven") and lines[next + 2].contains("Home→Inlet")
}

fn queue_top(screen: Str) -> Text { panel(screen, "Queue")[0] }

test "Page Down and Page Up scroll the queue, and a step shows its front again" {
  var screen = open(cases.hub()), seen = screen.press(" ")
  for _ in 0..10 { seen.add(screen.press(page_down)) }
  for name in "A B C D E F G H I J".words() { expect seen.contains("Hub→{name} ") }
  expect screen.press("").contains("Step 1.") and screen.app.session == 0
  expect queue_top(screen.press(page_up)).starts_with("Hub→I ")

  after = screen.press(" ")
  expect after.contains("Hub announces [Hub Home] to A.") and queue_top(after).starts_with("Hub→B ")
  expect screen.press("?").contains("Page Up, Page Down")
}

test "a restart shows the queue's front again, even before the first step" {
  var screen = open("{cases.hub(origin: "Hub")}\nprobe Hub")
  first = screen.press("")
  expect screen.press(page_down) != first
  expect screen.press("r") == first
}

test "paging shows every message in full and in order, until the next move" (seed: Int) {
  set_time_limit(120s)
  var rng = random.new(seed), screen = random_screen(edit rng)

  // This leaves b something to go back over each time.
  _ = screen.press("ff")
  for _ in 0..3 {
    before = copy screen.app
    messages = before.rehearsal.act.run.world.queue.map(message => {
      link = story.names(before.scenario(), [message.from, message.to], "→")
      path = message.path else return "{link} withdrawal"
      "{link} {story.names(before.scenario(), path, " ")}"
    })

    expect screen.read_queue() == messages.join(" ")
    expect screen.app == before
    moves: List<Str> = [" ", "b", "f", " b", "c"]
    _ = screen.press(moves[rng.below(moves.size)])
  }
}
