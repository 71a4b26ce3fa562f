import random
import ./cases { two_ways_home }
import ./reader { words_of }
import ./typist { open, screen_after }

const triangle = """
  networks Ash Birch Cove Home
  origin Home
  Ash provides Birch Home
  Birch provides Home
  Ash peers Cove
  """

// Returns what's wrong with a line that's added below the triangle.
fn problem(line: Str) -> Text {
  _ = parse("{triangle}\n{line}") catch e { return e.describe() }
  "nothing"
}

test "networks and links" {
  scenario = parse(triangle)
  expect scenario.networks.map(each => each.name) == ["Ash", "Birch", "Cove", "Home"]
  expect scenario.origin == 3 and scenario.name(1) == "Birch"
  expect scenario.networks[0].neighbors.keys() == [1, 3, 2]
  expect scenario.networks[0].neighbors.values() == [:customer, :customer, :peer]
  expect scenario.networks[3].neighbors.values() == [:provider, :provider]
  expect scenario.links == [(0, 1), (0, 3), (1, 3), (0, 2)]
}

test "the title, the note and the probe are optional" {
  plain = parse(triangle)
  expect plain.title == "Routes to Home" and plain.note == "" and plain.probe == 0
  expect parse("networks Home Ash\norigin Home").probe == 1

  full = parse("title Two  peers\nnote One peers\nnote and two.\nprobe Cove\n{triangle}")
  expect full.title == "Two peers" and full.note == "One peers and two." and full.probe == 2
}

test "each kind of rule" {
  rules = """
    Ash ranks path Birch Home at 400
    Ash ranks from customers at 0
    Ash rejects via Cove
    Ash shares from Cove with everyone
    Ash hides all from providers
    Ash hides from peers from Birch
    """
  ash = parse("{triangle}\n{rules}").networks[0]
  expect ash.rankings == [
    Ranking { routes: :exactly([1, 3]), preference: 400 },
    Ranking { routes: :from(:role(:customer)), preference: 0 },
  ]
  expect ash.rejects == [:via(2)]
  expect ash.shares == [Export { routes: :from(:one(2)), audience: :everyone }]
  expect ash.hides == [
    Export { routes: :every_route, audience: :role(:provider) },
    Export { routes: :from(:role(:peer)), audience: :one(1) },
  ]
}

test "a plan keeps its order" {
  plan = "then fail Ash Home\nthen Ash favors Cove\nthen restore Home Ash"
  expect parse("{plan}\n{triangle}").plan == [:fail_link(0, 3), :favor(0, 2), :restore_link(3, 0)]
  expect problem("then fail Cove Home") == "line 6: Cove has no link to Home"
  expect problem("then fail Cove").starts_with("line 6: expected `fail NAME NAME`")
}

test "a plan can't give the origin a favorite, wherever the origin is named" {
  why = "Home is the origin, so it has no routes to choose among"
  expect problem("then Home favors Ash") == "line 6: {why}"
  expect parse("then Home favors Ash\n{triangle}") fails Invalid { line: some(1), .. }
}

test "a plan in which the origin favors a neighbor is refused at that line" {
  expect parse("{two_ways_home}\nthen Home favors Ash") fails Invalid { line: some(7), .. }
}

test "a link can start out down" {
  expect parse("down Home Ash\n{triangle}").down == [(3, 0)]
  expect problem("down Cove Home") == "line 6: Cove has no link to Home"
  expect problem("down Cove") == "line 6: expected `down NAME NAME`"
}

test "lines can come in any order, with comments, CR LF and a byte-order mark" {
  text = "\u{feff}A rejects path B # never\r\n\r\nA peers B\r\n\torigin B\r\nnetworks A B\r\n"
  expect parse(text).networks[0].rejects == [:exactly([1])]
}

test problem {
  "networks Ash"                   => "line 6: Ash is named twice"
  "networks peers"                 => "line 6: `peers` is a keyword, so it can't be a name"
  "networks"                       => "line 6: expected `networks NAME...`"
  "origin Ash"                     => "line 6: there's already a line for `origin`"
  "probe Ash Cove"                 => "line 6: expected `probe NAME`"
  "title"                          => "line 6: expected some text after `title`"
  "Ash peers Elm"                  => "line 6: no `networks` line has the name Elm"
  "Ash peers"                      => "line 6: expected `peers NAME...`"
  "Ash peers Ash"                  => "line 6: Ash can't have a link to itself"
  "Birch provides Ash"             => "line 6: Birch already has a link to Ash"
  "Cove rejects from Home"         => "line 6: Cove has no link to Home"
  "Cove rejects via Cove"          => "line 6: Cove has no routes via itself"
  "Ash rejects path Cove Home"     => "line 6: Cove has no link to Home"
  "Ash rejects path Birch"         => "line 6: a path has to end at the origin, Home"
  "Ash rejects path Cove Ash Home" => "line 6: the path comes back to Ash"
  "Ash ranks all"                  => "line 6: expected `ranks ROUTES at NUMBER`"
  "Ash ranks all at -1"            => "line 6: {bad_preference}"
  "Ash ranks all at 4294967296"    => "line 6: {bad_preference}"
  "Ash ranks all at 4294967295"    => "nothing"
  "Ash shares all"                 => "line 6: expected `shares ROUTES with WHO`"
  "Ash hides all"                  => "line 6: expected `hides ROUTES from WHO`"
}

test "a rule needs a verb and routes" {
  expect problem("Ash likes Cove").starts_with("line 6: expected provides, peers, ranks")
  expect problem("Ash hides from Cove").starts_with("line 6: expected routes")
}

test "a rule that can never apply is accepted, and does nothing" {
  var screen = open(cases.ranking_origin)
  settled = screen.press("\r")
  expect settled.contains("SETTLED  Step 5.") and settled == screen_after(two_ways_home, "\r")
  expect words_of(screen.press("s").lines()[1]) == "4 links."
}

test "a scenario needs an origin" {
  expect parse("") fails Invalid { line: none, .. }
  expect parse("networks Ash") fails Invalid { line: none, .. }
}

const vocabulary = "Ash Birch Home provides peers ranks rejects shares hides all from via path at with 7 origin then fail favors today proposed"

test "any line of known words is either read or refused" (picks: List<u8>) {
  words = vocabulary.words().list()
  answer = problem(picks.first_items(7).map(pick => words[pick % words.size]).join(" "))
  expect answer == "nothing" or answer.starts_with("line 6: ")
}

test "a name that would be taken for a verb is refused where it's declared" {
  name = each("provides", "favors")
  expect problem("networks {name}") == "line 6: `{name}` is a keyword, so it can't be a name"
}

// Ash is in every place that a name can be.
const every_line = """
  networks Ash Birch Home
  then fail Birch Home
  then fail Ash Home
  then Ash favors Birch
  then Birch favors Ash
  then restore Ash Birch
  then restore Birch Ash
  down Birch Home
  down Ash Home
  down Birch Ash
  probe Ash
  Ash ranks path Birch Home at 7
  Birch ranks path Ash Home at 7
  Birch ranks from Ash at 7
  Ash rejects from customers
  Birch rejects via Ash
  Ash shares all with everyone
  Birch shares from Ash with Ash
  Ash hides all from providers
  Birch hides via Ash from Ash
  today Ash ranks all at 7
  proposed Ash rejects all
  Ash provides Home
  Birch peers Ash
  Birch provides Home
  origin Home
  title Mine
  note Mine
  """

test "a word of the format is either refused as a name, or means no more than any other name" {
  words = every_line.words().list().filter(word => word != "Birch" and word != "Home")
  name = words[each(0..words.size)]
  var expected = parse(every_line)
  expected.networks[0].name = name
  if edit expected.proposal is some(networks) { networks[0].name = name }
  renamed = parse(every_line.replace("Ash", name)) catch e {
    expect e.message == "`{name}` is a keyword, so it can't be a name"
    return
  }

  expect renamed == expected
}

test "a proposed rank is tried before the others, and one for today keeps its place" {
  ranks = """
    Ash ranks all at 1
    today Ash ranks all at 2
    proposed Ash ranks all at 3
    Ash ranks all at 4
    proposed Ash ranks all at 5
    """
  scenario = parse("{triangle}\n{ranks}")
  expect scenario.under(:today)[0].rankings.map(each => each.preference) == [1, 2, 4]
  expect scenario.under(:proposed)[0].rankings.map(each => each.preference) == [3, 5, 1, 4]
}

test "a scenario has a proposal if any line is marked" {
  expect parse("{triangle}\nAsh rejects all").proposal is none
  expect parse("{triangle}\ntoday Ash rejects all").proposal == parse(triangle).networks
}

test "each set of rules is what a file with just its own lines would give" (seed: Int) {
  marks: List<Str> = ["", "today", "proposed"]
  var rng = random.new(seed), marked = "", today = "", proposed = "", unmarked = ""
  for number in 0..rng.below(12) {
    routes = "via {if rng.chance(0.5) { "Cove" } else { "Home" }}"
    policies: List<Text> = [
      "ranks {routes} at {number}",
      "rejects {routes}",
      "shares {routes} with peers",
      "hides {routes} from everyone",
    ]
    line = "\n{if rng.chance(0.5) { "Ash" } else { "Birch" }} {policies[rng.below(4)]}"
    mark = marks[rng.below(3)]
    marked.add("\n{mark} {line.trim()}")
    if mark == "proposed" { proposed.add(line) } else { today.add(line) }
    if mark == "" { unmarked.add(line) }
  }

  scenario = parse("{triangle}{marked}")
  expect scenario.under(:today) == parse("{triangle}{today}").networks
  expect scenario.under(:proposed) == parse("{triangle}{proposed}{unmarked}").networks
}

test "only a ranks, rejects, shares or hides line can be marked" {
  mark = each("today", "proposed")
  others: List<Str> = [
    "",
    "Cove peers Birch",
    "Cove provides Home",
    "provides Home",
    "down Ash Home",
    "then fail Ash Home",
    "networks Elm",
    "origin Home",
    "probe Ash",
    "title Mine",
    "note ranks will change",
    "today Ash rejects all",
  ]
  expect problem("{mark} {others[each(0..others.size)]}")
    == "line 6: only a ranks, rejects, shares or hides line can begin with `{mark}`"
}

test "a misplaced mark is blamed, and not the line that needed what it declares" {
  expect problem("Cove rejects from Birch\nproposed Cove peers Birch").starts_with("line 7: only")
  expect problem("Ash peers Elm\nproposed networks Elm").starts_with("line 7: only")
}

test "a marked rule is checked like any other, and a mark isn't a name" {
  mark = each("today", "proposed")
  expect problem("{mark} Cove ranks from Birch at 400") == "line 6: Cove has no link to Birch"
  expect problem("networks {mark}") == "line 6: `{mark}` is a keyword, so it can't be a name"
}

test "a misplaced mark, or a marked rule about a stranger, is refused at that line" {
  line = each(
    "proposed Cove peers Birch",
    "today down Ash Home",
    "proposed Cove ranks from Birch at 400",
  )
  expect parse("{two_ways_home}\n{line}") fails Invalid { line: some(7), .. }
}
