// A scenario, and the text that describes one. README.md has the format.
import ./network {
  Export, Group, Id, Link, Network, Pattern, Ranking, Relation, are_wired, connect,
}
import ./rules { Policy, Rule, Rules }
import ./world { Change }

pub data Scenario {
  title: Text,
  note: Text,
  // The networks under today's rules.
  networks: List<Network>,
  // The same networks under the proposed rules, if any line is marked.
  proposal: List<Network>? = none,
  // The network that every route leads to.
  origin: Id,
  // The network that the probe starts from.
  probe: Id,
  // Every link, as the file's lines give them and in that order.
  links: List<Link>,
  // The links that are down at the start.
  down: List<Link>,
  // The changes to rehearse, in order.
  plan: List<Change>,
}

pub fn Scenario.under(self, rules: Rules) -> [Network] {
  if rules is :proposed and @proposal is some(networks) { networks } else { @networks }
}

pub fn Scenario.rule_sets(self) -> List<Rules> {
  if @proposal is none { [:today] } else { [:today, :proposed] }
}

pub fn Scenario.name(self, id: Id) -> Str { @networks[id].name }

// Why a text isn't a scenario. Something that's missing has no line.
pub data Invalid { line: Int? = none, message: Text }

pub fn Invalid.describe(self) -> Text {
  if @line is some(number) { "line {number}: {@message}" } else { @message }
}

const keywords: List<Text> = [
  "title",
  "note",
  "networks",
  "origin",
  "probe",
  "down",
  "then",
  "today",
  "proposed",
  "provides",
  "favors",
  "everyone",
  "customers",
  "peers",
  "providers",
]

type Line { number: Int, words: List<Str> }

// Names are read first, then the links, and then the rules that are checked against both. So a
// line can use what a later one declares. Within a stage the file's order is kept, and it matters.
// A misplaced mark is found early, before another line can be blamed for lacking what it declares.
fn Line.stage(self) -> Int {
  match @words {
    ["today" | "proposed", ..] => if is_rule(@words[1..]) { 2 } else { 0 }
    ["title" | "note" | "networks", ..] => 0
    ["origin", ..] | [_, "provides" | "peers", ..] => 1
    else => 2
  }
}

fn is_rule(words: [Str]) -> Bool {
  words is [name, "ranks" | "rejects" | "shares" | "hides", ..] and not keywords.has(name)
}

type Draft {
  title: Text? = none,
  notes: List<Text> = [],
  // These have their links, but no policies.
  networks: List<Network> = [],
  links: List<Link> = [],
  rule_lines: List<Rule> = [],
  origin: Id? = none,
  probe: Id? = none,
  down: List<Link> = [],
  plan: List<Change> = [],
}
  claim are_wired(@networks)
  claim if @origin is some(id) { id < @networks.size }

pub fn parse(text: Str) -> Scenario {
  // A file can't describe networks that World.new would refuse.
  claim if succeeds {
    every rules: Rules {
      are_wired(result.under(rules)) and result.origin < result.under(rules).size
    }
  }

  // Nor two sets of rules that differ in their links, which World.under would.
  claim if succeeds and result.proposal is some(proposal) {
    proposal.size == result.networks.size and every id, network in proposal {
      identical(network.neighbors, result.networks[id].neighbors)
    }
  }

  var lines = List<Line>(), draft = Draft {}
  for index, line in text.trim_prefix("\u{feff}").lines() {
    words = line.cut('#').0.words().list()
    if not words.is_empty() { lines.push(Line { number: index + 1, words }) }
  }

  for line in lines.sorted_by(each => each.stage()) {
    draft.read_line(line.words) catch e { fail Invalid { ..e, line: line.number } }
  }

  origin = draft.origin else fail invalid("expected a line such as `origin NAME`")
  Scenario {
    title: draft.title else "Routes to {draft.networks[origin].name}",
    note: draft.notes.join(" "),
    origin,
    probe: draft.probe else if origin == 0 { draft.networks.size - 1 } else { 0 },
    networks: rules.apply(draft.networks, draft.rule_lines, :today),
    proposal: if draft.rule_lines.any(rule => rule.mark is not none) {
      rules.apply(draft.networks, draft.rule_lines, :proposed)
    } else {
      none
    },
    links: draft.links,
    down: draft.down,
    plan: draft.plan,
  }
}

fn invalid(message: Str) -> Invalid { Invalid { message } }

fn Draft.read_line(edit self, words: [Str]) {
  match words {
    ["title", _, ..] => set_once(edit @title, "title", words[1..].join(" "))
    ["note", _, ..] => @notes.push(words[1..].join(" "))
    ["networks", _, ..] => for name in words[1..] { @add_network(name) }
    ["origin", name] => set_once(edit @origin, "origin", @id(name))
    ["probe", name] => set_once(edit @probe, "probe", @id(name))
    ["down", name, other] => @down.push((@id(name), @neighbor(@id(name), other)))
    ["then", ..] => @plan.push(@change(words[1..]))
    ["today" | "proposed", ..] if is_rule(words[1..]) => {
      @add_rule(Rules.from_name(words[0]), words[1..])
    }
    ["today" | "proposed", ..] => {
      fail invalid("only a ranks, rejects, shares or hides line can begin with `{words[0]}`")
    }
    ["title" | "note", ..] => fail invalid("expected some text after `{words[0]}`")
    ["down", ..] => fail invalid("expected `down NAME NAME`")
    ["networks", ..] => fail invalid("expected `networks NAME...`")
    ["origin" | "probe", ..] => fail invalid("expected `{words[0]} NAME`")
    [name, "provides", _, ..] => for other in words[2..] { @add_link(name, other, :customer) }
    [name, "peers", _, ..] => for other in words[2..] { @add_link(name, other, :peer) }
    else => @add_rule(none, words)
  }
}

fn set_once<T: Owned>(edit setting: T?, keyword: Str, take value: T) {
  if setting is not none { fail invalid("there's already a line for `{keyword}`") }
  setting = value
}

fn Draft.id(self, name: Str) -> Id {
  @networks.find_where(each => each.name == name)
    else fail invalid("no `networks` line has the name {name}")
}

fn Draft.neighbor(self, id: Id, name: Str) -> Id {
  other = @id(name)
  if not @networks[id].neighbors.has(other) {
    fail invalid("{@networks[id].name} has no link to {name}")
  }

  other
}

fn Draft.add_network(edit self, name: Str) {
  if keywords.has(name) { fail invalid("`{name}` is a keyword, so it can't be a name") }
  if @networks.any(each => each.name == name) { fail invalid("{name} is named twice") }
  @networks.push(Network { name })
}

fn Draft.add_link(edit self, name: Str, other_name: Str, relation: Relation) {
  (id, other) = (@id(name), @id(other_name))
  if id == other { fail invalid("{name} can't have a link to itself") }
  if @networks[id].neighbors.has(other) {
    fail invalid("{name} already has a link to {other_name}")
  }

  connect(edit @networks, id, other, relation)
  @links.push((id, other))
}

fn Draft.change(self, words: [Str]) -> Change {
  match words {
    [name, "favors", _] if @origin == some(@id(name)) => {
      fail invalid("{name} is the origin, so it has no routes to choose among")
    }
    [name, "favors", other] => :favor(@id(name), @neighbor(@id(name), other))
    ["fail", name, other] => :fail_link(@id(name), @neighbor(@id(name), other))
    ["restore", name, other] => :restore_link(@id(name), @neighbor(@id(name), other))
    else => fail invalid("expected `fail NAME NAME`, `restore NAME NAME` or `NAME favors NAME`")
  }
}

fn Draft.add_rule(edit self, mark: Rules?, words: [Str]) {
  id = @id(words[0])
  @rule_lines.push(Rule { mark, id, policy: @policy(id, words[1..]) })
}

fn Draft.policy(self, id: Id, words: [Str]) -> Policy {
  match words {
    ["ranks", .., "at", number] => {
      routes = @pattern(id, words[1..words.size - 2])
      preference = number.to_u64() else fail invalid(bad_preference)
      :ranks(Ranking { routes, preference: u32.of(preference) else fail invalid(bad_preference) })
    }
    ["rejects", ..] => :rejects(@pattern(id, words[1..]))
    ["shares", .., "with", _] => :shares(@export(id, words))
    ["hides", .., "from", _] => :hides(@export(id, words))
    ["ranks", ..] => fail invalid("expected `ranks ROUTES at NUMBER`")
    ["shares", ..] => fail invalid("expected `shares ROUTES with WHO`")
    ["hides", ..] => fail invalid("expected `hides ROUTES from WHO`")
    ["provides" | "peers"] => fail invalid("expected `{words[0]} NAME...`")
    else => fail invalid("expected provides, peers, ranks, rejects, shares or hides after the name")
  }
}

const bad_preference = "a preference is a whole number from 0 to 4294967295"

// Reads the four parts of `shares ROUTES with WHO` or `hides ROUTES from WHO`.
fn Draft.export(self, id: Id, words: [Str]) -> Export {
  Export {
    routes: @pattern(id, words[1..words.size - 2]),
    audience: @group(id, words[words.size - 1]),
  }
}

fn Draft.group(self, id: Id, word: Str) -> Group {
  match word {
    "everyone" => :everyone
    "customers" => :role(:customer)
    "peers" => :role(:peer)
    "providers" => :role(:provider)
    else => :one(@neighbor(id, word))
  }
}

// A name or a path that could never match is refused, since the rule would silently do nothing.
fn Draft.pattern(self, id: Id, words: [Str]) -> Pattern {
  match words {
    ["all"] => :every_route
    ["from", who] => :from(@group(id, who))
    ["via", name] if @id(name) == id => fail invalid("{name} has no routes via itself")
    ["via", name] => :via(@id(name))
    ["path", _, ..] => :exactly(@path(id, words[1..]))
    else => fail invalid("expected routes: `all`, `from WHO`, `via NAME` or `path NAME...`")
  }
}

fn Draft.path(self, id: Id, names: [Str]) -> List<Id> {
  var path = List<Id>()
  for name in names {
    hop = @id(name)
    if hop == id or path.has(hop) { fail invalid("the path comes back to {name}") }
    path.push(@neighbor(path.last() else id, name))
  }

  if @origin is some(origin) and path.last() != some(origin) {
    fail invalid("a path has to end at the origin, {@networks[origin].name}")
  }

  path
}
