import random
import ./cases { carousel, outage, standoff, wedged }
import ./generate
import ./model { Model, Snapshot }

fn start(text: Str) -> Rehearsal { Rehearsal.new(scenario.parse(text)) }

fn Rehearsal.finish(edit self) {
  while @act.run.verdict is :running { @step() }
}

fn Rehearsal.probed(self) -> Text {
  @traces[@scenario.probe].hops.map(hop => @scenario.name(hop)).join(" ")
}

test "an outage drops traffic, loops it and then sends it on a detour" {
  var rehearsal = start(outage)
  juno = rehearsal.scenario.probe
  rehearsal.finish()
  expect rehearsal.probed() == "Juno Delta Haven Home" and rehearsal.fate(juno) == :arrives

  rehearsal.apply_planned()
  expect rehearsal.probed() == "Juno Delta Haven"
  var fates = List<Fate>()
  while rehearsal.can_step() {
    fates.push(rehearsal.fate(juno))
    rehearsal.step()
  }

  expect fates[0] == :dropped and fates.has(:loops) and rehearsal.fate(juno) == :detour
  expect rehearsal.probed() == "Juno Delta Apex Crest Grove Inlet Home"
  expect rehearsal.losses(juno) == Losses {
    looped: fates.count(fate => fate is :loops),
    dropped: fates.count(fate => fate is :dropped),
  }
}

// Returns the steps that Juno's traffic loops for, and its path afterward.
fn outage_with_first_line(line: Str) -> (Size, Text) {
  others = outage.lines().filter(each => each != line).join("\n")
  var rehearsal = start("{line}\n{others}")
  rehearsal.finish()
  rehearsal.apply_planned()
  rehearsal.finish()
  (rehearsal.losses(rehearsal.scenario.probe).looped, rehearsal.probed())
}

test "the order of the link lines sets the timing, and so how long traffic loops" {
  detour: Text = "Juno Delta Apex Crest Grove Inlet Home"
  expect outage_with_first_line("Apex peers Bolt Crest") == (10, detour)
  expect outage_with_first_line("Ember provides Haven") == (4, detour)
  expect outage_with_first_line("Apex provides Delta Ember") == (14, detour)
}

test "a wedged backup shows as a detour, with every link up, until it's reset" {
  var rehearsal = start(wedged), outcomes = List<(Text, Fate)>()
  rehearsal.finish()
  while rehearsal.next_planned() is not none {
    rehearsal.apply_planned()
    rehearsal.finish()
    expect rehearsal.act.run.verdict == :settled
    outcomes.push((rehearsal.probed(), rehearsal.fate(rehearsal.scenario.probe)))
  }

  usual: (Text, Fate) = ("Upper Main Home", :arrives)
  backup: (Text, Fate) = ("Upper Spare Home", :detour)
  expect outcomes == [usual, backup, backup, usual, usual]
}

test "a state from before a change doesn't count as a repeat" {
  var rehearsal = start(standoff)
  rehearsal.finish()
  rehearsal.apply(:favor(0, 2))
  rehearsal.apply(:favor(0, none))
  expect rehearsal.act.run.verdict == :running and rehearsal.steps() == 11
}

test "a hurry doesn't restart the count of losses" {
  var rehearsal = start(outage)
  rehearsal.step()
  rehearsal.apply(:hurry(0, 1))
  rehearsal.step()
  expect rehearsal.losses(rehearsal.scenario.probe) == Losses { dropped: 2 }
}

test "a switch keeps the step, failed links, favorites, the plan and the usual paths" {
  var rehearsal = start(cases.outage_with_proposal())
  for _ in 0..2 {
    rehearsal.finish()
    rehearsal.apply_planned()
  }

  rehearsal.finish()
  before = copy rehearsal
  rehearsal.switch_rules()
  expect rehearsal.act.rules == :proposed and rehearsal.steps() == before.steps()
  expect rehearsal.act.usual == before.act.usual
  expect rehearsal.next_planned() == :restore_link(8, 11)
  expect rehearsal.act.run.world.is_in_effect(:fail_link(8, 11))
  expect rehearsal.act.run.world.is_in_effect(:favor(5, 6))
}

type Move = step | finish | planned | favor | hurry | switch

test "undo retraces every step and change exactly" (moves: List<Move>, seed: Int) {
  var rng = random.new(seed), earlier = List<Rehearsal>()
  first = with_longer_plan(edit rng, "{wedged}\nproposed Upper rejects from Main")
  var rehearsal = copy first
  for move in moves.first_items(12) {
    before = copy rehearsal
    match move {
      :step => if rehearsal.can_step() { rehearsal.step() }
      :finish => rehearsal.finish()
      :planned => rehearsal.apply_planned()
      :favor => rehearsal.apply(:favor(0, 1))
      :hurry => rehearsal.apply(:hurry(2, 0))
      :switch => if not rehearsal.can_step() { rehearsal.switch_rules() }
    }

    earlier.push(before)
  }

  while earlier.pop() is some(expected) {
    while rehearsal.timeline.size > expected.timeline.size { rehearsal.undo() }
    if rehearsal.act.planned > expected.act.planned { rehearsal.undo() }
    expect rehearsal == expected
  }

  rehearsal.undo()
  expect rehearsal == first
}

test "traffic that never arrived before isn't on a detour" {
  var rehearsal = start("networks Ash Home\norigin Home\nAsh provides Home\ndown Ash Home")
  rehearsal.apply(:restore_link(0, 1))
  rehearsal.finish()
  expect rehearsal.fate(0) == :arrives and rehearsal.usual_hops(0) is none
}

test "every `down` line's link is down at the start" {
  var rehearsal = start("{outage}\ndown Haven Home\ndown Home Inlet")
  expect not rehearsal.can_step()
  expect rehearsal.traces.count(trace => trace.ending is :arrives) == 1
}

// What an onlooker would write down, going by README.md and NOTES.md. It counts as it goes, where a
// rehearsal looks back along its timeline.
data Ledger {
  // The plain model keeps pace with the run until the first change that isn't a hurry.
  untouched: Model?,
  usual_routes: List<List<Id>?>,
  losses: List<Losses>,
  planned: Size = 0,
  rules: Rules = :today,
}

fn Ledger.new(played: scenario.Scenario) -> Ledger {
  var untouched = Model.new(played.networks, played.origin)
  for (id, other) in played.down { untouched.set_link(id, other, false) }
  Ledger {
    untouched,
    usual_routes: played.networks.map(_ => none),
    losses: played.networks.map(_ => Losses {}),
  }
}

// The runs here settle or repeat long before 5,000 steps.
fn Model.settles(edit self) -> Bool {
  var history = List<Snapshot>()
  loop {
    now = @snapshot()
    if now.mail.is_empty() { return true }
    if history.has(now) { return false }
    history.push(now)
    @deliver()
  }
}

fn Ledger.note_step(edit self, before: Rehearsal) {
  if edit @untouched is some(model) { model.deliver() }
  for id, trace in before.traces {
    if trace.ending is :loops { @losses[id].looped += 1 }
    if trace.ending is :dropped { @losses[id].dropped += 1 }
  }
}

fn Ledger.note_change(edit self, cause: Cause) {
  if cause is :new_rules(rules) { @rules = rules }
  if cause is :change(:hurry(from, to)) {
    if edit @untouched is some(model) { model.hurry(from, to) }
    return
  }

  @losses = List.filled(@losses.size, Losses {})
  var left_alone = @untouched.take() else return
  if left_alone.settles() {
    @usual_routes = List.filled_by(@usual_routes.size, id => left_alone.route(id))
  }
}

fn Ledger.fate(self, id: Id, trace: Trace) -> Fate {
  if trace.ending is :loops { return :loops }
  if trace.ending is :dropped { return :dropped }
  if @usual_routes[id] is some(usual) and usual != trace.hops[1..] { :detour } else { :arrives }
}

fn random_change(edit rng: random.Rng, played: scenario.Scenario) -> Change {
  (id, other) = generate.link(edit rng, played.networks)
  changes: List<Change> = [
    :fail_link(id, other),
    :restore_link(id, other),
    :favor(id, other),
    :hurry(id, other),
  ]
  changes[rng.below(changes.size)]
}

// Adds changes of every kind to a scenario's plan. Many come twice, and so alter nothing.
fn with_longer_plan(edit rng: random.Rng, text: Str) -> Rehearsal {
  var played = scenario.parse(text)
  for _ in 0..6 {
    change = random_change(edit rng, played)
    if change is not :hurry(_, _) {
      at = rng.below(played.plan.size + 1)
      for _ in 0..=rng.below(2) { played.plan.insert(at, change) }
    }
  }

  Rehearsal.new(played)
}

fn alters(world: World, change: Change) -> Bool { changed(world, change) != world }

// Takes a step or makes a change, in both, and returns the change. It may first pass over a planned
// change that alters nothing.
fn random_move(edit rng: random.Rng, edit rehearsal: Rehearsal, edit ledger: Ledger) -> Cause? {
  if rehearsal.can_step() and rng.chance(0.9) {
    ledger.note_step(rehearsal)
    rehearsal.step()
    return none
  }

  if not rehearsal.can_step() and rehearsal.scenario.proposal is not none and rng.chance(0.5) {
    cause: Cause = :new_rules(if ledger.rules is :today { :proposed } else { :today })
    ledger.note_change(cause)
    rehearsal.switch_rules()
    return cause
  }

  if rng.chance(0.3) and rehearsal.scenario.plan.get(ledger.planned) is some(planned) {
    change = copy planned
    ledger.planned += 1
    if alters(rehearsal.act.run.world, change) {
      ledger.note_change(:change(change))
      rehearsal.apply_planned()
      return :change(change)
    }

    before = copy rehearsal
    rehearsal.apply_planned()
    expect rehearsal.act.run == before.act.run and rehearsal.timeline == before.timeline
  }

  change = random_change(edit rng, rehearsal.scenario.value)
  ledger.note_change(:change(change))
  rehearsal.apply(change)
  :change(change)
}

test "the timeline, the losses and the plan agree with an onlooker's ledger" (seed: Int) {
  set_time_limit(120s)
  (filter, ranking) = (cases.swapped_filter(), cases.outage_with_proposal())
  texts: List<Str> = [outage, wedged, standoff, carousel, filter, ranking]
  var rng = random.new(seed)
  text = texts[rng.below(texts.size)]
  var rehearsal = with_longer_plan(edit rng, text)
  var ledger = Ledger.new(rehearsal.scenario.value)
  for _ in 0..60 {
    before = copy rehearsal.traces
    cause = random_move(edit rng, edit rehearsal, edit ledger)
    samples = List.filled_by(before.size, id => Sample {
      fate: ledger.fate(id, rehearsal.traces[id]),
      is_rerouted: rehearsal.traces[id] != before[id],
    })

    expect rehearsal.timeline.last()?.value == Column { cause, samples }
      and rehearsal.act.rules == ledger.rules
    expect List.filled_by(before.size, id => rehearsal.losses(id)) == ledger.losses
    expect rehearsal.next_planned() == rehearsal.scenario.plan.get(ledger.planned)
  }
}
