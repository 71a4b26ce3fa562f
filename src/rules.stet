// The two sets of rules that a scenario can be played under, and which of its lines are in each.
import ./network { Export, Id, Network, Pattern, Ranking }

pub table Rules | title: Str {
  today         | "Today's rules"
  proposed      | "Proposed rules"
}

pub table Rules.other(self) -> Rules {
  :today    => :proposed
  :proposed => :today
}

pub type Policy = ranks(Ranking) | rejects(Pattern) | shares(Export) | hides(Export)

// A line that sets a network's policy. With no mark, it belongs to both sets.
pub data Rule { mark: Rules?, id: Id, policy: Policy }

// Returns the lines that belong to one set, in the order that they're tried.
fn lines_of(lines: [Rule], rules: Rules) -> List<Rule> {
  match rules {
    :today => lines.filter(line => line.mark != some(Rules.proposed))
    :proposed => {
      lines.filter(line => line.mark == some(Rules.proposed))
        + lines.filter(line => line.mark is none)
    }
  }
}

// Gives networks the policies that they have under one set of rules.
pub fn apply(networks: [Network], lines: [Rule], rules: Rules) -> List<Network> {
  var ruled = copy networks
  for line in lines_of(lines, rules) {
    edit network = ruled[line.id]
    match line.policy {
      :ranks(ranking) => network.rankings.push(ranking)
      :rejects(pattern) => network.rejects.push(pattern)
      :shares(export) => network.shares.push(export)
      :hides(export) => network.hides.push(export)
    }
  }

  ruled
}
