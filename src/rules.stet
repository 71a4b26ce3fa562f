// The two sets of rules that a scenario can be played under, and which of its lines are in each.
import ./network { Export, Id, Network, Pattern, Ranking, are_wired }

pub table Rules | title: Str {
  today         | "Today's rules"
  proposed      | "Proposed rules"
}

pub table Rules.other(self) -> Rules {
  :today    => :proposed
  :proposed => :today
}

pub type Policy = ranks(Ranking) | rejects(Pattern) | shares(Export) | hides(Export)

// A line that sets a network's policy. With no mark, it belongs to both sets.
pub data Rule { mark: Rules?, id: Id, policy: Policy }

// Returns the lines that belong to one set, in the order that they're tried.
fn lines_of(lines: [Rule], rules: Rules) -> List<Rule> {
  claim every line: Rule {
    result.has(line) == (lines.has(line) and (line.mark is none or line.mark == some(rules)))
  }

  // A proposed line comes before any other.
  claim every at, line in result {
    if line.mark == some(Rules.proposed) {
      every earlier in result[..at] { earlier.mark == some(Rules.proposed) }
    }
  }

  match rules {
    :today => lines.filter(line => line.mark != some(Rules.proposed))
    :proposed => {
      lines.filter(line => line.mark == some(Rules.proposed))
        + lines.filter(line => line.mark is none)
    }
  }
}

spec fn policies_of(lines: [Rule], id: Id) -> [Policy] {
  lines.filter(line => line.id == id).map(line => line.policy)
}

// Whether a network is another with these policies added, in this order.
spec fn extends(network: Network, bare: Network, policies: [Policy]) -> Bool {
  network.name == bare.name
    and identical(network.neighbors, bare.neighbors)
    and network.rankings
      == bare.rankings + policies.filter_map(each => if each is :ranks(rule) { rule } else { none })
    and network.rejects
      == bare.rejects
        + policies.filter_map(each => if each is :rejects(rule) { rule } else { none })
    and network.shares
      == bare.shares + policies.filter_map(each => if each is :shares(rule) { rule } else { none })
    and network.hides
      == bare.hides + policies.filter_map(each => if each is :hides(rule) { rule } else { none })
}

fn with_lines(networks: [Network], lines: [Rule]) -> List<Network> {
  claim result.size == networks.size
  claim every id, network in result { extends(network, networks[id], policies_of(lines, id)) }

  var ruled = copy networks
  for at, line in lines {
    invariant every id, network in ruled {
      extends(network, networks[id], policies_of(lines[..at], id))
    }

    edit network = ruled[line.id]
    match line.policy {
      :ranks(ranking) => network.rankings.push(ranking)
      :rejects(pattern) => network.rejects.push(pattern)
      :shares(export) => network.shares.push(export)
      :hides(export) => network.hides.push(export)
    }
  }

  ruled
}

// Gives networks the policies that they have under one set of rules.
pub fn apply(networks: [Network], lines: [Rule], rules: Rules) -> List<Network> {
  claim result.size == networks.size and if are_wired(networks) { are_wired(result) }
  claim every id, network in result {
    extends(network, networks[id], policies_of(lines_of(lines, rules), id))
  }

  with_lines(networks, lines_of(lines, rules))
}

// Take away a line that's marked for one set, from anywhere, and the other set is just as it was.
pub proof fn marked_line_is_harmless(
  networks: [Network],
  above: [Rule],
  line: Rule,
  below: [Rule],
  rules: Rules,
) {
  require line.mark is some(mark) and mark != rules, (above + [line] + below).size <= 1 << 48

  claim identical(
    apply(networks, above + [line] + below, rules),
    apply(networks, above + below, rules),
  )
}
