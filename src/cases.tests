// Scenarios that several modules' tests share.
pub const outage: Str = embed "../examples/1-outage.routes"
pub const wedged: Str = embed "../examples/2-wedged.routes"
pub const standoff: Str = embed "../examples/3-standoff.routes"
pub const carousel: Str = embed "../examples/4-carousel.routes"
pub const storm: Str = embed "../examples/5-storm.routes"
pub const filter: Str = embed "../examples/6-filter.routes"

pub const two_ways_home = """
  networks Ash Birch Cove Home
  origin Home
  probe Cove
  Ash provides Home Cove
  Birch provides Home
  Ash peers Birch
  """

// The origin chooses no route, so its rule can never apply.
pub const ranking_origin = "{two_ways_home}\nHome ranks all at 7"

pub fn swapped_filter() -> Text {
  "{two_ways_home}\ntoday Birch rejects from Ash\nproposed Ash rejects from Birch"
}

pub const wedging = """
  networks Upper Main Spare Home
  origin Home
  Spare provides Home
  Main provides Home
  Upper peers Main
  Upper provides Spare
  proposed Spare ranks from Home at 50
  """

pub const hidden_carousel = """
  networks Ash Birch Cove Edge Home
  origin Home
  Ash provides Home Edge
  Birch provides Home
  Cove provides Home
  Edge provides Home
  Ash peers Birch Cove
  Birch peers Cove
  Ash ranks from Edge at 500
  Ash ranks path Birch Home at 400
  Birch ranks path Cove Home at 400
  proposed Cove ranks path Ash Home at 400
  """

pub fn outage_with_proposal() -> Text { "{outage}\nproposed Fjord ranks from Grove at 250" }

// Eight peers pass on everything, and their only way home is the link from 1 to 0. When that fails,
// they take over 5,000 steps to settle.
pub fn eight_peers() -> Text {
  names = List.filled_by(8, number => "N{number}")
  var text = "networks Home {names.join(" ")}\norigin Home\nN0 provides Home"
  for at, name in names {
    text.add("\n{name} shares all with everyone")
    for other in names[..at] { text.add("\n{name} peers {other}") }
  }

  text
}

// Each network provides the next, and the last is the origin.
pub fn chain(names: [Text]) -> Text {
  links = List.filled_by(names.size - 1, at => "{names[at]} provides {names[at + 1]}").join("\n")
  "networks {names.join(" ")}\norigin {names[names.size - 1]}\n{links}"
}

// The first network provides all the others.
pub fn fan(names: [Text], origin: Str) -> Text {
  "networks {names.join(" ")}\norigin {origin}\n{names[0]} provides {names[1..].join(" ")}"
}

// A hub with eleven customers, which has more messages to send than the queue's panel can show.
pub fn hub(origin: Str = "Home") -> Text { fan(named("Hub Home A B C D E F G H I J"), origin) }

pub fn named(words: Str) -> List<Text> { words.words().map(word => copy word) }

// Twelve names that differ only in a number at their end, which has two digits.
pub fn dozen(prefix: Str, first: Int = 0) -> List<Text> {
  List.filled_by(12, at => "{prefix}{(first + at).zero_pad(2)}")
}
