// The keys that step, go back, select and make changes. proposal.tests has w and x.
import ./cases { carousel, outage, standoff, storm, two_ways_home }
import ./reader { row_of, timeline_rows }
import ./typist { down, left, open, right, screen_after, up }

test "Enter runs to each kind of verdict" {
  expect screen_after(outage, "\r").contains("SETTLED")
  expect screen_after(outage, "\r \r") == screen_after(outage, "\r")
  expect screen_after(standoff, "\r")
    .contains("REPEATING  Step 11. The entire state is as it was 8 steps ago.")
}

test "an undecided run can be given more steps" {
  set_time_limit(120s)
  var screen = open(storm)
  expect screen.press(" \r").contains("UNDECIDED  Step 5,000.")
  expect screen.press("b").contains("RUNNING  Step 4,999.")
  expect screen.press(" \r").contains("UNDECIDED  Step 10,000.")
}

test "b goes back, and r goes back to the start" {
  expect screen_after(outage, "     bb") == screen_after(outage, "   ")
  expect screen_after(outage, "b") == screen_after(outage, "")
  expect screen_after(outage, "\rr") == screen_after(outage, "")
}

test "Backspace goes back as b does" {
  expect screen_after(outage, "   \x7f") == screen_after(outage, "  ")
}

test "going back to a change selects what it was about" {
  expect screen_after(standoff, " {right}{down}h{left}  bb").contains("Offers to Birch")
  expect screen_after(standoff, " pp b").contains("Offers to Ash")
}

test "r leaves the probe where it was" {
  expect screen_after(standoff, "{right}t  r").contains("DROPPED  Birch, which has no route")
}

test "c stops at the first step that changes the probe" {
  expect screen_after(outage, "c").contains("ARRIVES  Juno → Delta → Haven → Home")
  expect screen_after(outage, "cb").contains("DROPPED")
}

test "c goes on to the probe's next change in a run that's repeating" {
  var screen = open(carousel)
  looping = screen.press("\r  ")
  expect looping.contains("REPEATING  Step 70.") and looping.contains("LOOPS")
  next = screen.press("c")
  expect next.contains("Step 73.") and next.contains("ARRIVES  Dale → Ash → Birch → Home")
}

test "c says so if a repeating run never changes the probe's path" {
  screen = screen_after(standoff, "{left}t\rc")
  expect screen.contains("Step 11.") and screen.contains("without ever changing the probe's path")
}

test "a plays until it's pressed again, or the run settles" {
  var screen = open(outage)
  expect screen.press("a").contains("PLAYING  Step 0.")
  screen.session.advance(play_interval)
  expect screen.press("").contains("PLAYING  Step 1.")
  _ = screen.press("a")
  screen.session.advance(10s)
  expect screen.press("").contains("RUNNING  Step 1.")

  _ = screen.press("\rba")
  screen.session.advance(play_interval)
  expect screen.press("").contains("SETTLED") and not screen.app.is_playing
}

test "the arrows choose a network, and t probes from it" {
  expect screen_after(standoff, left).contains("Home, the origin")
  expect screen_after(standoff, "  {left}{right}t").contains("ARRIVES  Birch → Home")
}

test "n makes each planned change in turn" {
  var screen = open(outage)
  expect screen.press("\r").contains("n next: link Haven–Home fails")
  failed = screen.press("n")
  expect failed.contains("Offers to Haven") and failed.contains("Home (link down)")
  expect failed.contains("n next: Fjord favors Grove")
  expect screen.press("\r").contains("DETOUR  Juno → Delta → Apex → Crest → Grove → Inlet → Home")
  expect screen.press("n\rn\rn").contains("The scenario plans no more changes.")
  expect not screen.press("t").contains("no more changes")
}

test "n on a link that's already down keeps the counts, and b moves only the plan back" {
  line = "then fail Haven Home\n"
  var screen = open(outage.replace(line, line.repeat(2)))
  before = screen.press("\rn\rv")
  expect before.contains("SETTLED  Step 68.") and before.contains("next: link Haven–Home fails")
  expect row_of(timeline_rows(before), "Juno").counts() == (10, 10)
  expect row_of(timeline_rows(before), "Haven").counts() == (0, 41)

  after = screen.press("n")
  expect after.contains("Nothing changes: link Haven–Home is already down.")
  expect after.contains("next: Fjord favors Grove")

  // These are the lines from the verdict to the foot of the timeline.
  expect after.lines()[1..19] == before.lines()[1..19]
  expect screen.press("b") == before
}

test "n on a link that's already up leaves a run that's under way as it was" {
  var screen = open("{two_ways_home}\nthen restore Birch Home")
  after = screen.press("  n")
  expect after.contains("Nothing changes: link Birch–Home is already up.")
  expect after.contains("RUNNING  Step 2.") and after.contains("Queue: 3 messages")
  expect screen.press(" b") == after
  expect screen.press("rn").contains("Nothing changes: link Birch–Home is already up.")
}

test "n on a neighbor that's already the favorite keeps the verdict" {
  var screen = open(carousel.replace("then fail Birch Cove", "then Dale favors Ash"))
  expect screen.press("p\r").contains("REPEATING")
  after = screen.press("n")
  expect after.contains("Nothing changes: Dale already favors Ash.") and after.contains("REPEATING")
}

test "f fails the selected link, and then restores it" {
  var screen = open(standoff)
  expect screen.press("{down}f").contains("link Ash–Birch fails")
  expect screen.press("f").contains("link Ash–Birch comes up")
  expect screen.press("f\r").contains("SETTLED")
}

test "p favors the selected neighbor, which can end a standoff" {
  var screen = open(standoff)
  expect screen.press(" p").contains("▶ cust fav Home")
  expect screen.press("p").contains("Ash goes back to its own preferences")
  expect screen.press("b\r").contains("SETTLED")
  expect screen_after(standoff, "{left}p").contains("The origin has no routes to choose among.")
}

test "h hurries the selected neighbor's next message, which can end a standoff" {
  var screen = open(standoff)
  expect screen.press("{down}h").contains("No message is on its way from Birch to Ash.")
  expect screen.press(" {right}{down}h ").contains("Ash announces [Ash Home] to Birch.")
  expect screen.press("\r").contains("SETTLED")
}

test "a network with no links has none to change" {
  screen = screen_after("networks Lone Home\norigin Home", "{down}{up}{each("f", "p", "h")}")
  expect screen.contains("Lone has no links.")
}

test "no keys or clicks select something that isn't there" (choices: List<u8>) {
  var screen = open(outage, (100, 45))
  _ = screen.press("")
  for choice in choices.first_items(40) {
    events = screen.session.active_events()
    screen.session.send_event(events[choice % events.size])
    _ = screen.press("")
    expect screen.app.session < screen.app.router().sessions.size
    expect screen.app.probe < screen.app.scenario().networks.size
  }
}
