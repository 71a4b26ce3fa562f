// The keys that change the set of rules in use: w, which restarts, and x, which doesn't.
import ./app { App }
import ./cases { filter, outage, two_ways_home }
import ./reader { panel_words, row_of, total_lost }
import ./typist { Screen, down, open, right }

fn Screen.offers_to(edit self, name: Str) -> Text {
  id = @app.scenario().networks.find_where(network => network.name == name)
  @app.select(id else panic("it's in the scenario"))
  panel_words(@press(""), "Offers")
}

test "w restarts under the other rules, and r keeps them" {
  var screen = open(cases.outage_with_proposal())
  today = screen.press("\r")
  expect today.contains("SETTLED  Step 23.") and today.contains("Today's rules")
  expect screen.offers_to("Fjord").contains("▶ prov 100 Bolt Ember Haven Home")

  switched = screen.press("w")
  expect switched.contains("Step 0.") and switched.contains("Proposed rules")
  expect screen.press("\r").contains("SETTLED  Step 22.")
  expect screen.offers_to("Fjord").contains("▶ peer 250 Grove Inlet Home")
  expect screen.press("r") == switched
  expect screen.press("w\r") == today
}

test "with no proposal, w only says so" {
  var screen = open(two_ways_home)
  expect not screen.press("  ").contains(" rules")
  before = copy screen.app
  expect screen.press("w").contains("This scenario has no proposal.")
  expect screen.app == App { ..before, notice: "This scenario has no proposal." }
}

fn Screen.detours(self) -> List<Text> {
  networks = @app.scenario().networks
  List
    .filled_by(networks.size, id => id)
    .filter(id => @app.rehearsal.fate(id) is :detour)
    .map(id => copy networks[id].name)
}

// Presses x, which should do nothing but show this notice.
fn Screen.expect_refusal(edit self, notice: Str) {
  before = copy @app
  expect @press("x").contains(notice) and @app == App { ..before, notice }
}

test "x puts the proposal into effect, and the rehearsal goes on from there" {
  var screen = open(cases.outage_with_proposal())
  switched = screen.press("\rx")
  expect switched.contains("RUNNING  Step 23.") and switched.contains("Proposed rules")
  expect switched.contains("Change: the proposed rules take effect.")
  expect screen.read_queue() == "Fjord→Kite Fjord Grove Inlet Home"

  expect screen.press("\r").contains("SETTLED  Step 24.")
  expect screen.detours() == ["Fjord", "Kite"] and total_lost(screen.read_timeline()) == 0
  expect screen.press("n\r").contains("SETTLED  Step 66.")
  expect total_lost(screen.read_timeline()) == 134
}

test "b after x gives back the rules, the routes and the counts" {
  var screen = open(cases.outage_with_proposal())
  undone = screen.press("\rxb")
  expect undone.contains("SETTLED  Step 23.") and undone.contains("Today's rules")
  expect screen.offers_to("Fjord").contains("▶ prov 100 Bolt Ember Haven Home")
  expect screen.detours().is_empty() and row_of(screen.read_timeline(), "Kite").counts() == (0, 22)
}

test "neither x nor going back over it moves the selection or the probe" {
  var screen = open(cases.outage_with_proposal())
  shown = screen.press("\r{right}t{right}{down}{each("", "v")}")
  before = copy screen.app
  _ = screen.press("x")
  expect screen.app == App { ..before, rehearsal: screen.app.rehearsal }
  expect screen.press("b") == shown and screen.app == before
}

test "a filter that takes effect during a failure cuts off the detour" {
  var screen = open(filter)
  detour = screen.press("\rn\r")
  expect detour.contains("SETTLED  Step 12.") and detour.contains("DETOUR  Juno")
  expect screen.press("x").contains("DROPPED  Juno → Apex, which has no route")
  expect screen.read_queue() == "Apex→Main withdrawal Apex→Juno withdrawal"

  ended = screen.press("\r")
  expect ended.contains("SETTLED  Step 14.") and ended.contains("next: link Main–Home comes up")
  rows = screen.read_timeline()
  for name in ["Apex", "Main", "Juno"] { expect row_of(rows, name).counts() == (0, 2) }
  expect screen.offers_to("Main").contains("Home (link down)")
}

test "rolling a filter back during a failure brings the detour back" {
  var screen = open(filter)
  expect screen.press("\rn\rx\rx").contains("Change: today's rules take effect.")
  expect screen.read_queue() == "Apex→Main Apex Bolt Spare Home Apex→Juno Apex Bolt Spare Home"
  ended = screen.press("\r")
  expect ended.contains("SETTLED  Step 16.")
  expect ended.contains("DETOUR  Juno → Apex → Bolt → Spare → Home")
}

test "a second x rolls back to today's rules" {
  var screen = open("{two_ways_home}\nproposed Ash hides all from Cove")
  hidden = screen.press("\rx\r")
  expect hidden.contains("SETTLED  Step 6.") and hidden.contains("Cove, which has no route")
  expect screen.press("x").contains("Change: today's rules take effect.")
  expect screen.read_queue() == "Ash→Cove Ash Home"

  ended = screen.press("\r")
  expect ended.contains("SETTLED  Step 7.") and ended.contains("Today's rules")
  expect ended.contains("ARRIVES  Cove → Ash → Home")
}

test "two networks that switch at once can loop, and never settle" {
  lines = "proposed Birch ranks from Ash at 400\nproposed Ash ranks from Birch at 400"
  var screen = open("{two_ways_home}\n{lines}")
  expect screen.press("\rx").contains("LOOPS  Cove → Ash → Birch → Ash")
  expect screen.read_queue()
    == [
      "Ash→Home Ash Birch Home",
      "Ash→Cove Ash Birch Home",
      "Ash→Birch withdrawal",
      "Birch→Home Birch Ash Home",
      "Birch→Ash withdrawal",
    ].join(" ")

  expect screen.press("\r")
    .contains("REPEATING  Step 15. The entire state is as it was 10 steps ago.")
  screen.expect_refusal("Let the routes settle first.")
}

test "a switch that moves no route is still a change" {
  var screen = open("{cases.wedging}\nprobe Upper")
  expect screen.press("\r").contains("SETTLED  Step 5.")
  expect row_of(screen.read_timeline(), "Upper").counts() == (0, 3)
  switched = screen.press("x")
  expect switched.contains("SETTLED  Step 5.") and switched.contains("Proposed rules")
  expect switched.contains("ARRIVES  Upper → Spare → Home")
  expect screen.offers_to("Spare").contains("cust 50 Home")
  expect total_lost(screen.read_timeline()) == 0

  timeline = screen.press("v")
  expect timeline.lines()[3].contains(" R ") and timeline.contains("Usually Spare → Home")
  restarted = screen.press("w")
  expect restarted.contains("Step 0.") and restarted.contains("Today's rules")
}

test "x only says so if the run isn't settled, or if there's no proposal" {
  var unsettled = open(filter), plain = open(outage)
  unsettled.expect_refusal("Let the routes settle first.")
  plain.expect_refusal("This scenario has no proposal.")
  expect plain.press("\r").contains("SETTLED")
  plain.expect_refusal("This scenario has no proposal.")
}
