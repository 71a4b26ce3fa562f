// A trial of every link that's up at the start, under each set of rules, with the worst first.
import ./network { Id, Link }
import ./rehearsal { Rehearsal }
import ./rules { Rules }
import ./scenario { Scenario }
import ./trial { Outcome, Trial }

const time_slice = 100ms

// How the proposal's trial compares with today's.
pub type Comparison = worse | better

pub type Row {
  // The top row has none.
  pub readonly link: Link?,
  pub readonly today: Outcome,
  pub readonly proposed: Outcome?,
  // The networks whose paths differ between the sides, if both have figures.
  pub readonly moved: List<Id>?,
  // This is kept, since every row's comparison is read for every frame.
  pub readonly newly_cut: List<Id>,
}
  claim every id: Id {
    @newly_cut.has(id)
      == (@today is :settled(before)
        and @proposed is some(:settled(after))
        and after.cut.has(id)
        and not before.cut.has(id))
  }

pub fn Row.of_outcomes(link: Link?, today: Outcome, proposed: Outcome?, moved: List<Id>?) -> Row {
  newly_cut: List<Id> = if today is :settled(before) and proposed is some(:settled(after)) {
    after.cut.filter(id => not before.cut.has(id))
  } else {
    []
  }

  Row { link, today, proposed, moved, newly_cut }
}

// With no proposal, it's today's outcome under either set of rules.
pub fn Row.outcome(self, rules: Rules) -> read Outcome {
  if rules is :proposed and @proposed is some(outcome) { outcome } else { @today }
}

// How badly a trial went. The fields are compared in this order, and more is worse.
data Badness { is_unsettled: Bool = false, cut: Size = 0, stuck: Size = 0, lost: Size = 0 }

Badness is Ordered

// A trial settles fully if both its failure and its restoring do. All the others are equally bad.
fn Badness.of(outcome: Outcome) -> Badness {
  if outcome is :settled(figures) and figures.stuck is some(stuck) {
    Badness { cut: figures.cut.size, stuck: stuck.size, lost: figures.lost }
  } else {
    Badness { is_unsettled: true }
  }
}

// Lost helps to put the rows in order, but doesn't make a proposal worse or better.
fn Badness.without_lost(self) -> Badness { Badness { ..self, lost: 0 } }

spec fn is_worse(outcome: Outcome, other: Outcome) -> Bool {
  :settled(second) = other else return false
  second_stuck = second.stuck else return false
  :settled(first) = outcome else return true
  first_stuck = first.stuck else return true
  first.cut.size > second.cut.size
    or (first.cut.size == second.cut.size and first_stuck.size > second_stuck.size)
}

pub fn Row.comparison(self) -> Comparison? {
  claim if not @newly_cut.is_empty() {
    result == some(Comparison.worse)
  } else if @proposed is some(proposed) and proposed != :untried and @today != :untried {
    (result == some(Comparison.worse)) == is_worse(proposed, @today)
      and (result == some(Comparison.better)) == is_worse(@today, proposed)
  } else {
    result is none
  }

  // The user is never told that a proposal is better when it cuts off more networks than a trial
  // that ends well today, or when it leaves routing unsettled.
  claim if result == some(Comparison.better) {
    @proposed is some(:settled(after))
      and after.stuck is not none
      and if @today is :settled(before) and before.stuck is not none {
        after.cut.size <= before.cut.size
      }
  }

  // Nothing that a proposal gains makes up for cutting off a network that has a route today.
  claim if @today is :settled(before) and @proposed is some(:settled(after)) {
    every id in after.cut { before.cut.has(id) or result == some(Comparison.worse) }
  }

  if not @newly_cut.is_empty() { return :worse }
  proposed = try @proposed
  if @today is :untried or proposed is :untried { return none }
  (before, after) = (Badness.of(@today).without_lost(), Badness.of(proposed).without_lost())
  if after > before { :worse } else if after < before { :better } else { none }
}

// The fields are compared in this order, and a row with a higher urgency comes first.
data Urgency { is_top: Bool, is_worse: Bool, today: Badness }

Urgency is Ordered

fn Row.urgency(self) -> Urgency {
  Urgency {
    is_top: @link is none,
    is_worse: @comparison() == some(Comparison.worse),
    today: Badness.of(@today),
  }
}

fn Row.of_trials(link: Link?, trials: [Trial]) -> Row {
  outcomes = trials.map(trial => trial.outcome() else panic("the trial is over"))
  Row.of_outcomes(link, outcomes[0], outcomes.get(1), moved(trials))
}

fn moved(trials: [Trial]) -> List<Id>? {
  [today, proposed] = trials else return none
  (before, after) = (try today.paths, try proposed.paths)
  List.filled_by(before.size, id => Id(id)).filter(id => before[id] != after[id])
}

// The screen copies this for every event, so the parts that no longer change are shared.
pub type Survey {
  links: List<Link>,
  // Each side's rehearsal at its first verdict, from which every link's trial goes on.
  starts: List<Frozen<Rehearsal>> = [],
  // The next row's trials, with today's first. There are none once the survey is done.
  trials: List<Trial>,
  // They're put in order when the last is added.
  pub readonly rows: List<Frozen<Row>> = [],
}

pub fn Survey.new(scenario: Scenario) -> Survey {
  Survey {
    links: scenario.links.filter(((id, other)) => {
      not scenario.down.has((id, other)) and not scenario.down.has((other, id))
    }),
    trials: scenario.rule_sets().map(rules => Trial.of_start(Rehearsal.new(scenario, rules))),
  }
}

pub fn Survey.is_done(self) -> Bool { @trials.is_empty() }

// How many rows it will have.
pub fn Survey.size(self) -> Size { @links.size + 1 }

// How far the next row's trials have come.
pub fn Survey.steps(self) -> Size { @trials.sum(trial => trial.rehearsal.steps()) }

pub fn Survey.count(self, comparison: Comparison) -> Size {
  @rows.count(row => row.comparison() == some(comparison))
}

// Goes on until it's done, or until the screen is due a turn.
pub fn Survey.work(edit self) {
  began = Clock.monotonic()
  while not @is_done() and Clock.monotonic() - began < time_slice { @advance() }
}

// Takes one step of a trial, or finishes a row and begins the next.
fn Survey.advance(edit self) {
  require not @is_done()

  if edit @trials.first_where(trial => not trial.is_over()) is some(trial) {
    return trial.advance()
  }

  is_top = @rows.is_empty()
  if is_top { @starts = @trials.map(trial => Frozen.of(trial.rehearsal)) }
  @rows.push(Frozen.of(Row.of_trials(if is_top { none } else { @links[@rows.size - 1] }, @trials)))

  if @links.get(@rows.size - 1) is some(link) {
    @trials = @starts.map(start => Trial.of_link(start.value, link))
  } else {
    (@starts, @trials) = ([], [])
    @rows.sort_with((row, other) => row.urgency() > other.urgency())
  }
}
