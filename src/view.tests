import random
import ./cases { carousel, chain, dozen, filter, outage, standoff, storm, two_ways_home }
import ./reader { panel, panel_words, row_of, timeline_rows, total_lost, words_of }
import ./typist { Screen, down, left, open, page_down, page_up, right, screen_after, up }

test "the first screen has the note, and the origin's messages in the queue" {
  screen = screen_after(outage, "")
  expect screen.contains("Home loses its main link") and screen.contains("Let the routes settle")
  expect screen.contains("Queue: 2 messages") and screen.contains("Home→Haven  Home")
  expect screen.contains("DROPPED  Juno, which has no route")
}

test "Enter runs to each kind of verdict" {
  expect screen_after(outage, "\r").contains("SETTLED")
  expect screen_after(outage, "\r \r") == screen_after(outage, "\r")
  expect screen_after(standoff, "\r")
    .contains("REPEATING  Step 11. The entire state is as it was 8 steps ago.")
}

test "an undecided run can be given more steps" {
  set_time_limit(120s)
  var screen = open(storm)
  expect screen.press(" \r").contains("UNDECIDED  Step 5,000.")
  expect screen.press("b").contains("RUNNING  Step 4,999.")
  expect screen.press(" \r").contains("UNDECIDED  Step 10,000.")
}

test "b goes back, and r goes back to the start" {
  expect screen_after(outage, "     bb") == screen_after(outage, "   ")
  expect screen_after(outage, "b") == screen_after(outage, "")
  expect screen_after(outage, "\rr") == screen_after(outage, "")
}

test "Backspace goes back as b does" {
  expect screen_after(outage, "   \x7f") == screen_after(outage, "  ")
}

test "r leaves the probe where it was" {
  expect screen_after(standoff, "{right}t  r").contains("DROPPED  Birch, which has no route")
}

test "c stops at the first step that changes the probe" {
  expect screen_after(outage, "c").contains("ARRIVES  Juno → Delta → Haven → Home")
  expect screen_after(outage, "cb").contains("DROPPED")
}

test "c does so in a run that's repeating too" {
  var screen = open(carousel)
  looping = screen.press("\r  ")
  expect looping.contains("REPEATING  Step 70.") and looping.contains("LOOPS")
  next = screen.press("c")
  expect next.contains("Step 73.") and next.contains("ARRIVES  Dale → Ash → Birch → Home")
}

test "c says so if a repeating run never changes the probe's path" {
  screen = screen_after(standoff, "{left}t\rc")
  expect screen.contains("Step 11.") and screen.contains("without ever changing the probe's path")
}

test "a plays until it's pressed again, or the run settles" {
  var screen = open(outage)
  expect screen.press("a").contains("PLAYING  Step 0.")
  screen.session.advance(play_interval)
  expect screen.press("").contains("PLAYING  Step 1.")
  _ = screen.press("a")
  screen.session.advance(10s)
  expect screen.press("").contains("RUNNING  Step 1.")

  _ = screen.press("\rba")
  screen.session.advance(play_interval)
  expect screen.press("").contains("SETTLED") and not screen.app.is_playing
}

test "the arrows choose a network, and t probes from it" {
  expect screen_after(standoff, left).contains("Home, the origin")
  expect screen_after(standoff, "  {left}{right}t").contains("ARRIVES  Birch → Home")
}

test "n makes each planned change in turn" {
  var screen = open(outage)
  expect screen.press("\r").contains("n next: link Haven–Home fails")
  failed = screen.press("n")
  expect failed.contains("Offers to Haven") and failed.contains("Home (link down)")
  expect failed.contains("n next: Fjord favors Grove")
  expect screen.press("\r").contains("DETOUR  Juno → Delta → Apex → Crest → Grove → Inlet → Home")
  expect screen.press("n\rn\rn").contains("The scenario plans no more changes.")
  expect not screen.press("t").contains("no more changes")
}

test "f fails the selected link, and then restores it" {
  var screen = open(standoff)
  expect screen.press("{down}f").contains("link Ash–Birch fails")
  expect screen.press("f").contains("link Ash–Birch comes up")
  expect screen.press("f\r").contains("SETTLED")
}

test "p favors the selected neighbor, which can end a standoff" {
  var screen = open(standoff)
  expect screen.press(" p").contains("▶ cust fav Home")
  expect screen.press("p").contains("Ash goes back to its own preferences")
  expect screen.press("b\r").contains("SETTLED")
  expect screen_after(standoff, "{left}p").contains("The origin has no routes to choose among.")
}

test "h hurries the selected neighbor's next message, which can too" {
  var screen = open(standoff)
  expect screen.press("{down}h").contains("No message is on its way from Birch to Ash.")
  expect screen.press(" {right}{down}h ").contains("Ash announces [Ash Home] to Birch.")
  expect screen.press("\r").contains("SETTLED")
}

test "a network with no links has none to change" {
  screen = screen_after("networks Lone Home\norigin Home", "{down}{up}{each("f", "p", "h")}")
  expect screen.contains("Lone has no links.")
}

test "failing a link that's down keeps the counts, and b moves only the plan back" {
  line = "then fail Haven Home\n"
  var screen = open(outage.replace(line, line.repeat(2)))
  before = screen.press("\rn\rv")
  expect before.contains("SETTLED  Step 68.") and before.contains("next: link Haven–Home fails")
  expect row_of(timeline_rows(before), "Juno").counts() == (10, 10)
  expect row_of(timeline_rows(before), "Haven").counts() == (0, 41)

  after = screen.press("n")
  expect after.contains("Nothing changes: link Haven–Home is already down.")
  expect after.contains("next: Fjord favors Grove")

  // These are the lines from the verdict to the foot of the timeline.
  expect after.lines()[1..19] == before.lines()[1..19]
  expect screen.press("b") == before
}

test "restoring a link that's up leaves a run that's under way as it was" {
  var screen = open("{two_ways_home}\nthen restore Birch Home")
  after = screen.press("  n")
  expect after.contains("Nothing changes: link Birch–Home is already up.")
  expect after.contains("RUNNING  Step 2.") and after.contains("Queue: 3 messages")
  expect screen.press(" b") == after
  expect screen.press("rn").contains("Nothing changes: link Birch–Home is already up.")
}

test "favoring the favorite keeps the verdict" {
  var screen = open(carousel.replace("then fail Birch Cove", "then Dale favors Ash"))
  expect screen.press("p\r").contains("REPEATING")
  after = screen.press("n")
  expect after.contains("Nothing changes: Dale already favors Ash.") and after.contains("REPEATING")
}

test "a tall screen shows the timeline below the map" {
  var screen = open(outage, (100, 45))
  both = screen.press("\rn{up}")
  expect both.contains("Offers to Haven") and both.contains("Traffic to Home")
}

test "the timeline goes below the map once it can have all its rows, and leave the map 17" {
  var short = open(outage, (80, 40)), tall = open(outage, (80, 41))
  alone = short.press("")
  expect alone.contains("╭ Map") and not alone.contains("Traffic to")

  // A border takes two rows.
  both = tall.press("")
  expect panel(both, "Map").size + 2 == 17 and panel(both, "Traffic to").size + 2 == 17
  expect both.cut_text("╭ Map").1?.contains("╭ Traffic to") == true
    and timeline_rows(both).size == 12
}

test "a note shows three rows at most, and then comes the probe's line" {
  words = List.filled_by(50, at => "word{at.zero_pad(2)}")
  lines = screen_after("{cases.ranking_origin}\nnote {words.join(" ")}", "").lines()
  top = lines.find_where(line => line.starts_with("word00")) else panic("it shows the note")
  expect words_of(lines[top..top + 3].join(" ").replace("…", " …")) == "{words[..33].join(" ")} …"
  expect lines[top + 3].starts_with("Probe ")
}

test "a rule that can never apply is accepted, and does nothing" {
  var screen = open(cases.ranking_origin)
  settled = screen.press("\r")
  expect settled.contains("SETTLED  Step 5.") and settled == screen_after(two_ways_home, "\r")
  expect words_of(screen.press("s").lines()[1]) == "4 links."
}

test "no keys or clicks select something that isn't there" (choices: List<u8>) {
  var screen = open(outage, (100, 45))
  _ = screen.press("")
  for choice in choices.first_items(40) {
    events = screen.session.active_events()
    screen.session.send_event(events[choice % events.size])
    _ = screen.press("")
    expect screen.app.session < screen.app.router().sessions.size
    expect screen.app.probe < screen.app.scenario().networks.size
  }
}

// What the probe's line should say, found by asking one network after another for its next hop.
fn expected_probe_line(app: App) -> Text {
  var at = app.probe, names = List<Text>()
  loop {
    is_revisited = names.has(app.scenario().name(at))
    names.push(app.scenario().name(at))
    hops = names.join(" → ")
    if is_revisited { return "Probe LOOPS {hops} → …" }
    if at == app.scenario().origin { return "Probe ARRIVES {hops}" }
    route = app.rehearsal.act.run.world.routers[at].route()
      else return "Probe DROPPED {hops}, which has no route"
    at = route[0]
  }
}

test "the probe's line is of the current routes, after any keys" (seed: Int) {
  set_time_limit(120s)
  keys: List<Str> = [" ", "c", "c", "b", "b", "n", "f", "p", "h", "t", "r", right, down]
  var rng = random.new(seed), screen = open(outage, (120, 24))
  _ = screen.press("\rnc")
  for _ in 0..12 {
    lines = screen.press(keys[rng.below(keys.size)]).lines().map(line => words_of(line))
    shown = lines.first_where(line => line.starts_with("Probe ")) else panic("it has a probe")
    expect shown.replace("DETOUR", "ARRIVES") == expected_probe_line(screen.app)
  }
}

test "a screen of any size can be drawn" (columns: u8, rows: u8) {
  var screen = open(outage, (Int(columns), Int(rows)))
  for keys in ["\rn  ", "v", "?", "?e"] { _ = screen.press(keys) }
}

test "going back to a change selects what it was about" {
  expect screen_after(standoff, " {right}{down}h{left}  bb").contains("Offers to Birch")
  expect screen_after(standoff, " pp b").contains("Offers to Ash")
}

test "long, wide and unprintable names are drawn" {
  long = "Long".repeat(30)
  text =
    "networks 東京 {long} \x07 Home\norigin Home\n東京 provides {long} \x07\n\x07 provides Home"
  var screen = open(text)
  expect screen.press("\r").contains("ARRIVES  東京 → ? → Home")
  expect screen.press("v").contains("LongLong")
}

test "long paths in the lines below the map don't crowd it out" {
  prefix = each("Frankfurt-edge-", "Frankfurt-am-Main-backbone-edge-")
  screen = screen_after(chain(dozen(prefix, 10)), "\r")
  probe = screen.cut_text("Probe ").1 else panic("it has a probe")
  for number in 10..22 {
    expect panel(screen, "Map").any(line => line.contains("-{number}"))
    expect probe.contains("{number}")
  }
}

test "the map keeps a row for each of a dozen networks, however long their names" (seed: Int) {
  set_time_limit(120s)
  var rng = random.new(seed)
  names = dozen("x".repeat(rng.below(60)), 10)
  var screen = open(chain(names), (80 + rng.below(3), 24 + rng.below(3)))
  for keys in [" ".repeat(rng.below(11)), "\r", "h", "f"] {
    shown = screen.press(keys)
    expect panel(shown, "Map").size >= 12 and not shown.contains("no room")
    expect shown.contains("Probe ")
  }
}

test "the rules are named on every screen, however long its title and its plan" {
  name = "Frankfurt-am-Main-backbone-edge-"
  lines = "title {name.repeat(3)}\nthen fail {name}10 {name}11\nproposed {name}10 rejects all"
  keys = each("", "v", "?", "e", "\rn")
  expect screen_after("{chain(dozen(name, 10))}\n{lines}", keys).contains("Today's rules")
  expect screen_after("{chain(dozen(name, 10))}\n{lines}", "w{keys}").contains("Proposed rules")
}
