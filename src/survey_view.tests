import clock { FakeClock }
import random
import ./cases { filter, outage, storm, wedged }
import ./generate
import ./app { App }
import ./reader { timeline_rows, total_lost, words_of }
import ./typist { Screen, down, left, open, page_down, right, screen_after, up }

const escape = "\x1b"

with Clock = FakeClock.new()

fn selected_row(screen: Str) -> Text {
  words_of(screen.lines().first_where(line => line.contains("▶")) else panic("a row is selected"))
}

// Goes down the table from the top, and returns each row's words.
fn Screen.read_table(edit self) -> List<Text> {
  var rows: List<Text> = [selected_row(@press(""))]
  loop {
    next = selected_row(@press(down))
    if rows.last() == some(next) { return rows.map(row => row.replace("▶ ", "")) }
    rows.push(next)
  }
}

fn table_of(text: Str, keys: Str = "") -> List<Text> {
  var screen = open(text)
  _ = screen.press("{keys}s")
  screen.read_table()
}

test "today's figures are on the left, and the proposal's on the right" {
  expect table_of(cases.swapped_filter()) == [
    "No failure 0 0 0 0 0 0 0 0",
    "Ash–Home 0 2 0 0 2 0 4 0 worse",
    "Birch–Home 1 0 1 0 0 1 0 0 better",
    "Ash–Cove 1 0 0 0 1 0 0 0",
    "Ash–Birch 0 0 0 0 0 0 0 0",
  ]
  expect table_of(cases.swapped_filter(), "w") == table_of(cases.swapped_filter())
  expect screen_after(cases.swapped_filter(), "s").contains("1 worse and 1 better")
}

test "with no proposal, there's one side and no marks" {
  expect table_of(cases.two_ways_home) == [
    "No failure 0 0 0 0",
    "Ash–Cove 1 0 0 0",
    "Ash–Home 0 2 0 0",
    "Birch–Home 0 1 0 0",
    "Ash–Birch 0 0 0 0",
  ]
  shown = screen_after(cases.two_ways_home, "s")
  expect not shown.contains("Proposed") and not shown.contains("worse")
  expect screen_after(cases.two_ways_home, "s{right}") == shown
}

test "stuck networks are worse, and so is a restoring that doesn't settle" {
  expect table_of(cases.wedging) == [
    "No failure 0 0 0 0 0 0 0 0",
    "Spare–Home 0 2 4 0 0 2 4 2 worse",
    "Upper–Spare 0 1 0 0 0 1 0 ? worse",
    "Main–Home 0 1 0 0 0 1 0 0",
    "Upper–Main 0 0 0 0 0 0 0 0",
  ]
}

test "a failure that doesn't settle shows its verdict" {
  rows = table_of(cases.hidden_carousel)
  expect rows[..3] == [
    "No failure 0 0 0 0 0 0 0 0",
    "Edge–Home 0 2 4 0 REPEATING worse",
    "Ash–Edge 0 1 0 0 REPEATING worse",
  ]
  expect rows.size == 9
    and rows[3..].all(row => not row.ends_with("worse") and not row.ends_with("better"))
}

test "a start that doesn't settle shows its verdict, and that side's other rows are blank" {
  text = "{cases.hidden_carousel}\ndown Edge Home"
  rows = table_of(text)
  expect rows[0] == "No failure 0 0 0 0 REPEATING worse" and rows.size == 8
  expect rows[1..].all(row => row.ends_with(" –") and not row.starts_with("Edge–Home"))
  expect screen_after(text, "s").contains("1 worse and 0 better")
}

test "the storm's rows keep the order of its links" {
  set_time_limit(120s)
  expect table_of(storm) == [
    "No failure UNDECIDED",
    "Ash–Home –",
    "Birch–Home –",
    "Cove–Home –",
    "Ash–Birch –",
    "Ash–Cove –",
    "Birch–Cove –",
  ]
}

test "a link that's down at the start has no row" {
  expect table_of(wedged)[1..] == ["Main–Home 3 0 6 0", "Upper–Main 2 0 2 0", "Upper–Spare 1 0 0 0"]
}

test "the down arrow reaches every row of a long table" {
  rows = table_of(cases.outage_with_proposal())
  expect rows[1..6] == [
    "Delta–Juno 1 0 0 0 1 0 0 0",
    "Fjord–Kite 1 0 0 0 1 0 0 0",
    "Haven–Home 0 8 168 0 0 6 134 0",
    "Inlet–Home 0 3 15 0 0 5 22 0",
    "Grove–Inlet 0 2 6 0 0 4 10 0",
  ]
  expect rows.size == 18 and rows[17].starts_with("Ember–Haven ")
  expect rows.all(row => not row.ends_with("worse") and not row.ends_with("better"))
}

test "the side that's selected is at first the rules in use" {
  (today, proposed) = ("No failure ▶ 0 0 0 0 0 0 0 0", "No failure 0 0 0 0 ▶ 0 0 0 0")
  expect selected_row(screen_after(cases.wedging, each("s", "ws{left}", "s{left}{up}"))) == today
  expect selected_row(screen_after(cases.wedging, each("ws", "s{right}{right}"))) == proposed
}

test "after x, the survey has the same table and begins on the side in use, and ignores x" {
  var screen = open(cases.outage_with_proposal())
  opened = screen.press("\rxbxs")
  expect selected_row(opened) == "No failure 0 0 0 0 ▶ 0 0 0 0"
  expect screen.read_table() == table_of(cases.outage_with_proposal())
  _ = screen.press("x{escape}")
  restarted = screen.press("r")
  expect restarted.contains("Step 0.") and restarted.contains("Proposed rules")

  // This run is settled, so x would work outside the survey.
  expect screen_after(cases.wedging, "\rsx{escape}") == screen_after(cases.wedging, "\r")
}

test "the survey begins afresh, and leaves the screen as it was" {
  var screen = open(cases.outage_with_proposal())
  before = screen.press("\rn    ")
  expect before.contains("Step 27.") and before.contains("×")
  _ = screen.press("s")
  expect screen.read_table() == table_of(cases.outage_with_proposal())
  expect screen.press("{down}{right} nbw{each(escape, "s")}") == before
  expect screen.press("b").contains("Step 26.")
}

test "the survey leaves the queue scrolled, and a run that's playing waits for it" {
  var screen = open(cases.hub())
  front = screen.press(" a")
  scrolled = screen.press(page_down)
  expect scrolled != front
  _ = screen.press("s{page_down}")
  screen.session.advance(10s)
  _ = screen.press("")
  expect screen.press("s") == scrolled and scrolled.contains("PLAYING  Step 1.")
  screen.session.advance(1s)
  expect screen.press("").contains("PLAYING  Step 2.")
}

// Returns the words between the table and the line of keys.
fn details_of(screen: Str) -> Text {
  lines = screen.lines()
  rule = lines[..lines.size - 1].find_last_where(line => line.contains("────"))
    else panic("it has a separator")
  words_of(lines[rule + 1..lines.size - 2].join(" "))
}

test "the selected trial's cut, stuck and moved networks are named" {
  var screen = open(cases.swapped_filter())
  expect details_of(screen.press("s{down}"))
    == "Ash–Home, today Cut: none Stuck: none Moved: Ash, Cove Newly cut: Ash, Cove"
  expect details_of(screen.press(right))
    == "Ash–Home, under the proposal Cut: Ash, Cove Stuck: none Moved: Ash, Cove Newly cut: Ash, Cove"
  expect details_of(screen_after(cases.wedging, "s{down}{right}"))
    .contains("Stuck: Upper, Spare Moved")
  expect details_of(screen_after(cases.outage_with_proposal(), "s")).ends_with("Moved: Fjord, Kite")
}

test "no network is named as moved unless both sides have figures" {
  expect details_of(screen_after(cases.two_ways_home, "s{down}"))
    == "Ash–Cove, today Cut: Cove Stuck: none"
  expect details_of(screen_after(cases.hidden_carousel, "s{down}"))
    == "Edge–Home, today Cut: none Stuck: none"
  expect details_of(screen_after(cases.hidden_carousel, "ws{down}")).ends_with("never settles.")
  expect details_of(screen_after(cases.wedging, "ws{down}{down}"))
    .ends_with("is restored Moved: none")
}

test "a proposal that cuts off one network is worse, even if it reconnects two" {
  text = """
    networks Ash Birch Cove Dune Home
    origin Home
    Ash provides Home Birch Cove
    Birch provides Dune
    today Ash hides all from Birch
    proposed Ash hides all from Cove
    """
  expect table_of(text) == [
    "No failure 2 0 0 0 1 0 0 0 worse",
    "Ash–Birch 2 0 0 0 3 0 3 0 worse",
    "Birch–Dune 2 0 0 0 2 0 0 0 worse",
    "Ash–Home 4 0 4 0 4 0 8 0",
    "Ash–Cove 3 0 0 0 1 0 0 0 better",
  ]
  expect newly_cut_lines(text) == [some("Cove"), some("Cove"), some("Cove"), none, none]

  var screen = open(text)
  shown = screen.press("s")
  expect shown.contains("3 worse and 1 better")
  expect details_of(shown).contains("Cut: Birch, Dune Stuck")
  expect details_of(screen.press(right)).contains("Cut: Cove Stuck")
}

// Goes down the table, and returns what follows "Newly cut:" for each row, on either side.
fn newly_cut_lines(text: Str) -> List<Text?> {
  var screen = open(text), lines = List<Text?>()
  _ = screen.press("s")
  for _ in table_of(text) {
    today = details_of(screen.press(left))
    proposed = details_of(screen.press(right))
    expect today.cut_text("Newly cut: ").1 == proposed.cut_text("Newly cut: ").1
    lines.push(copy today.cut_text("Newly cut: ").1)
    _ = screen.press(down)
  }

  lines
}

test "a proposal that cuts off a network is worse even beside a `?`" {
  harmless = """
    networks Ash Birch Mid Cove Home
    origin Home
    Ash provides Home Cove
    Mid provides Home
    Birch provides Mid
    Ash peers Birch
    today Ash ranks from Birch at 400
    today Birch ranks from Ash at 400
    """
  text = "{harmless}\nproposed Ash hides all from Cove"
  expect screen_after(text, "s").contains("5 worse and 0 better")
  expect table_of(text)[1] == "Ash–Birch 0 1 0 ? 1 0 0 0 worse"
  expect newly_cut_lines(text)[1] == "Cove"

  expect screen_after(harmless, "s").contains("0 worse and 2 better")
  expect table_of(harmless).has("Ash–Birch 0 1 0 ? 0 0 0 0 better")
}

test "a proposal that settles is better than a repeat, even if it cuts off a network" {
  text = """
    networks Ash Birch Cove Home
    origin Home
    Ash provides Home
    Birch provides Home
    Home provides Cove
    Ash peers Birch
    today Ash ranks from Birch at 400
    today Birch ranks from Ash at 400
    proposed Home hides all from Cove
    """
  shown = screen_after(text, "s{right}")
  expect shown.contains("0 worse and 1 better")
  expect details_of(shown) == "No failure, under the proposal Cut: Cove Stuck: none"

  rows = table_of(text)
  expect rows[0] == "No failure REPEATING 1 0 0 0 better" and rows.size == 5
  for row in rows[1..] { expect row.words().list() is [_, "–", _, _, _, _] }
}

test "a network isn't newly cut if it's cut today too, or if there's no proposal" {
  expect table_of(filter)[..4] == [
    "No failure 0 0 0 0 0 0 0 0",
    "Main–Home 0 3 5 0 3 0 9 0 worse",
    "Apex–Main 0 2 0 0 2 0 4 0 worse",
    "Apex–Juno 1 0 0 0 1 0 0 0",
  ]
  expect newly_cut_lines(filter)[..4] == [none, some("Apex, Main, Juno"), some("Apex, Juno"), none]
  expect newly_cut_lines(outage).all(line => line is none)
}

// A chain of twelve, whose last is the origin. Under the proposal, nobody has a route. Today, the
// last link but one cuts off ten, which all lose their traffic while nine withdrawals are
// delivered.
fn blocked_chain(names: [Text]) -> Text { "{cases.chain(names)}\nproposed {names[10]} rejects all" }

test "names like AS64502 are shown whole" {
  names = cases.dozen("AS645")
  expect table_of(blocked_chain(names))[1] == "AS64509–AS64510 10 0 90 0 11 0 0 0 worse"
  all = names[..11].join(", ")
  expect details_of(screen_after(blocked_chain(names), "ws"))
    .ends_with("Cut: {all} Stuck: none Moved: {all} Newly cut: {all}")
}

test "the lists' names are whole if they fit, and are shortest when there are four lists" {
  names = cases.dozen("transit-provider-frankfurt-")
  today = screen_after("{cases.chain(names)}\ntoday {names[10]} rejects all", "s")
  expect details_of(today).contains("Cut: …r-frankfurt-00, ")

  var screen = open(blocked_chain(names))
  lists = details_of(screen.press("ws"))
  for heading in ["Cut:", "Moved:", "Newly cut:"] {
    expect lists.contains("{heading} …ankfurt-00, ")
  }

  whole = details_of(screen.press("{down}{left}"))
  expect not whole.contains("…") and whole.contains("Cut: {names[0]}, ")
  expect whole.ends_with("Newly cut: transit-provider-frankfurt-10")
}

test "any dozen names leave the figures whole, the rows distinct and no network out" (seed: Int) {
  set_time_limit(120s)
  var rng = random.new(seed)
  padding = "x".repeat(rng.below(3) * 20)
  var screen = open(blocked_chain(generate.names(edit rng, 12).map(name => padding + name)))
  shown = screen.press("ws")
  expect shown.contains("esc close") and shown.contains("Proposed rules")
  (_, some(lists)) = details_of(shown).cut_text("Cut: ") else panic("it names the cut networks")
  expect lists.count(",") == 30

  rows = screen.read_table().map(row => row.cut(' '))
  expect Set.of(rows.map(row => copy row.0)).size == 12
  expect rows[1].1 == "10 0 90 0 11 0 0 0 worse"
}

test "no network is left out when all four lists are as long as they can be" (seed: Int) {
  var rng = random.new(seed), session = ui.Session.new((76, 22))
  padding = "x".repeat(rng.below(3) * 40)
  names = generate.names(edit rng, 12).map(name => padding + name)
  played = scenario.parse(blocked_chain(names))
  all = List.filled_by(11, id => Id(id))
  harmless = Figures { cut: [], detours: 0, lost: 0, stuck: [] }
  worst = Figures { ..harmless, cut: all, stuck: all }
  row = Row.of_outcomes((10, 11), :settled(harmless), Outcome.settled(worst), all)

  // That's the inside of the survey on a screen of 80 by 24.
  frame = session.render((edit provider) => with ui.View = edit provider {
    details(played, Names.new(names), row, :proposed, 76, 22 - min_other_rows)
  })

  lists = frame.text().cut_text("Cut: ").1 else panic("it names the cut networks")
  expect lists.count(",") == 40
}

test "the survey can be drawn at any size" (columns: u8, rows: u8) {
  var screen = open(cases.wedging, (Int(columns), Int(rows)))
  for key in ["s", down, right] { _ = screen.press(key) }
}

test "Enter rehearses the selected failure, under the selected side's rules" {
  shown = screen_after(cases.swapped_filter(), "s{down}{right}\r\r")
  expect shown.contains("Proposed rules") and shown.contains("SETTLED")
  expect shown.contains("DROPPED  Cove, which has no route")
}

test "after Enter, the run is ready to step, and ends with the table's figures" {
  var screen = open(cases.outage_with_proposal())
  ready = screen.press("s{down.repeat(3)}{right}\r")
  expect ready.contains("RUNNING  Step 22.") and ready.contains("Queue: 2 messages")
  expect ready.contains("Haven, which has no route") and ready.contains("Home (link down)")
  ended = screen.press("\rv")
  expect ended.contains("SETTLED  Step 64.") and total_lost(timeline_rows(ended)) == 134
}

test "for the top row or an untried link, Enter only restarts" {
  text = "{cases.hidden_carousel}\ndown Edge Home"
  expect screen_after(text, "   s\r") == screen_after(text, "")
  expect screen_after(text, "   s{right}{each("", down)}\r") == screen_after(text, "w")
}

test "no click in the survey, and no key but Enter, alters anything" (choices: List<u8>) {
  set_time_limit(120s)
  var screen = open(cases.outage_with_proposal(), (100, 45))
  shown = screen.press("\rn   a")
  before = copy screen.app
  _ = screen.press("s bcarntvfphewx?\t\x7f")
  for choice in choices.first_items(20) {
    events = screen.session.active_events()
      .filter(event => event is not :key(:enter | :escape | :char('s' | 'q'), _))
    screen.session.send_event(events[choice % events.size])
    _ = screen.press("")
  }

  expect screen.press(escape) == shown and screen.app == before
}

// Runs to a verdict as a user would, and says whether the screen then shows that it's settled.
fn Screen.settles(edit self) -> Bool { @press("\r").contains("SETTLED") }

// Selects a link at its first end, and presses f.
fn Screen.toggle(edit self, id: Id, other: Id) {
  @app.select(id)
  _ = @press("\x1b[H{down.repeat(@app.router().session_index(other))}f")
}

fn verdict_word(screen: Str) -> Text { screen.lines()[1].words().first() else "" }

// Rehearses a failure with the keys alone, and reads the survey's figures off the timeline.
fn by_hand(played: Scenario, rules: Rules, id: Id, other: Id) -> Text {
  var screen = Screen { app: App.new(played, rules), session: ui.Session.new((120, 24)) }
  if not screen.settles() { return "–" }
  usual = screen.read_timeline().map(row => copy row.path)

  screen.toggle(id, other)
  if not screen.settles() { return verdict_word(screen.press("")) }
  failed = screen.read_timeline()
  cut = failed.count(row => row.strip.ends_with("·"))
  lost = total_lost(failed)
  detours = List.filled_by(usual.size, at => at).count(at => {
    not usual[at].is_empty() and not failed[at].path.is_empty() and failed[at].path != usual[at]
  })

  screen.toggle(id, other)
  if not screen.settles() { return "{cut} {detours} {lost} ?" }
  restored = screen.read_timeline()
  stuck = List
    .filled_by(usual.size, at => at)
    .count(at => not usual[at].is_empty() and restored[at].path != usual[at])
  "{cut} {detours} {lost} {stuck}"
}

test "a row's figures are what the timeline shows when it's rehearsed by hand" (seed: Int) {
  set_time_limit(120s)
  var rng = random.new(seed)
  played = generate.with_proposal(edit rng, rng.between(3, 5))
  (id, other) = copy played.links[rng.below(played.links.size)]
  if played.down.has((id, other)) or played.down.has((other, id)) { return }

  var screen = Screen { app: App.new(played), session: ui.Session.new((80, 24)) }
  _ = screen.press("  f s")
  rows = screen.read_table().map(row => row.trim_suffix(" worse").trim_suffix(" better") + "")
  expect rows.has(
    "N{id}–N{other} {by_hand(played, :today, id, other)} {by_hand(played, :proposed, id, other)}"
  )
}

// Opens a survey on a machine where each step takes 10 ms.
fn slow_survey() -> Screen {
  Clock.step = 10
  var screen = open(cases.outage_with_proposal())
  expect screen.press("\rns").contains("Surveying: 0 of 18 rows")
  screen
}

fn Screen.wait(edit self) -> Text {
  @session.advance(1ms)
  @press("")
}

test "a slow survey shows its progress, and ends with the same table" {
  set_time_limit(120s)
  expected = table_of(cases.outage_with_proposal())
  var screen = slow_survey(), shown = screen.press("{down}{right}\r"), seen = ""
  while shown.contains("Surveying") {
    expect shown.contains("Today's rules") and shown.contains("esc stop")
    seen.add(shown)
    shown = screen.wait()
  }

  expect seen.contains("17 of 18 rows") and screen.session.next_timeout() is none
  expect screen.read_table() == expected
}

test "Esc stops a slow survey, and leaves the screen as it was" {
  var screen = slow_survey()
  expect screen.wait().contains("Surveying")
  expect screen.press(each(escape, "s")) == screen_after(cases.outage_with_proposal(), "\rn")
  expect screen.session.next_timeout() is none
}
