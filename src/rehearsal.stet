// A scenario being played: its steps and changes so far, and what they did to everyone's traffic.
import ./network { Id }
import ./probe { Trace }
import ./rules { Rules }
import ./run { Run }
import ./scenario { Scenario }
import ./world { Change, World }

// Where traffic would have gone, if the run had been left alone from just before the first change
// to a link, a favorite or the rules.
pub type Usual = before_first_change | unsettled | paths(List<Trace>)

spec fn Usual.is_true_of(self, world: World) -> Bool {
  match run.left_to_settle(world) {
    some(end) => self is :paths(traces) and probe.are_current(traces, end)
    none => self is :unsettled
  }
}

fn Usual.of(world: World) -> Usual {
  claim result.is_true_of(world)

  end = run.left_to_settle(world) else return :unsettled
  :paths(probe.follow_all(end))
}

// What begins an act: a change under the rules in use, or the other set taking effect.
pub type Cause = change(Change) | new_rules(Rules)

// A hurry only alters the timing, so it sets no usual paths and restarts no count.
fn Cause.is_hurry(self) -> Bool { self is :change(:hurry(_, _)) }

// A change, and the run that follows it. A state from before a change says nothing about what
// comes after, so each act looks for a repeat by itself.
pub data Act {
  // The first act has none.
  cause: Cause? = none,
  rules: Rules,
  run: Run,
  earlier_steps: Size = 0,
  // How many of the scenario's planned changes have been made or skipped.
  planned: Size = 0,
  // For each one that was skipped in this act because it altered nothing, the run's steps by then.
  skips: List<Size> = [],
  usual: Usual = :before_first_change,
}

// What becomes of a network's traffic. A detour arrives, but not by its usual path.
pub type Fate = arrives | detour | loops | dropped

// One network's traffic at one instant, and whether its path has just changed.
pub data Sample { fate: Fate, is_rerouted: Bool }

// One instant of the timeline, with a sample for each network.
pub data Column { cause: Cause?, samples: List<Sample> }

pub type Rehearsal {
  pub readonly scenario: Frozen<Scenario>,
  pub readonly act: Act,
  earlier_acts: List<Frozen<Act>> = [],
  // Where each network's traffic goes now.
  pub readonly traces: List<Trace>,
  // A column for the start, and one for each step and change since.
  pub readonly timeline: List<Frozen<Column>> = [],
}
  // The probe is never out of date, after any step, change or going back.
  claim probe.are_current(@traces, @act.run.world)

  // The policies and the origin that it plays are always the scenario's, under one set of rules.
  claim @act.run.world.is_made_of(@scenario.under(@act.rules), @scenario.origin)
  claim every act in @earlier_acts {
    act.run.world.is_made_of(@scenario.under(act.rules), @scenario.origin)
  }

  // Only a switch changes the rules in use, or going back over one.
  claim every method except [switch_rules, begin_act, undo] { @act.rules == old @act.rules }
  claim every at, act in @earlier_acts {
    next = if at + 1 < @earlier_acts.size { @earlier_acts[at + 1].value } else { @act }
    next.cause is some(:new_rules(_)) or next.rules == act.rules
  }

pub fn Rehearsal.new(take scenario: Scenario, rules: Rules = :today) -> Rehearsal {
  claim result.act.rules == rules

  var start = World.new(scenario.under(rules), scenario.origin)
  for (id, other) in scenario.down { start.apply(:fail_link(id, other)) }
  var rehearsal = Rehearsal {
    scenario: Frozen.of(scenario),
    traces: probe.follow_all(start),
    act: Act { rules, run: Run.new(start) },
  }

  rehearsal.record(none, rehearsal.traces)
  rehearsal
}

pub fn Rehearsal.steps(self) -> Size { @act.earlier_steps + @act.run.steps() }

pub fn Rehearsal.can_step(self) -> Bool { @act.run.verdict != :settled }

pub fn Rehearsal.step(edit self) {
  claim @act.run.follows(old @act.run) and @act.usual == old @act.usual

  @act.run.step()
  before = replace(edit @traces, probe.follow_all(@act.run.world))
  @record(none, before)
}

// Looks up to `limit` steps ahead, without taking them, for one that moves a network's traffic.
pub fn Rehearsal.steps_to_reroute(self, id: Id, limit: Size) -> Size? {
  var world = copy @act.run.world
  for steps in 1..=limit {
    if world.queue.is_empty() { break }
    _ = world.deliver()
    if probe.follow(world.routes(), id) != @traces[id] { return steps }
  }

  none
}

fn changed(world: World, change: Change) -> World {
  var next = copy world
  next.apply(change)
  next
}

pub fn Rehearsal.apply(edit self, change: Change) {
  claim identical(@act.run.world, changed(old @act.run.world, change))

  // A state from before the change can't count toward a repeat.
  claim @act.run.steps() == 0

  // The first change to a link or a favorite fixes the usual paths, and nothing later moves them.
  claim if old @act.usual == :before_first_change and change is not :hurry(_, _) {
    @act.usual.is_true_of(old @act.run.world)
  } else {
    @act.usual == old @act.usual
  }

  @begin_act(:change(change), @act.rules, changed(@act.run.world, change))
}

// Puts the other set of rules into effect. The run has to be settled.
pub fn Rehearsal.switch_rules(edit self) {
  claim @act.rules != old @act.rules
  claim identical(@act.run.world, (old @act.run.world).under(@scenario.under(@act.rules)))
  claim @steps() == (old self).steps() and @act.planned == old @act.planned

  // It's a change like any other, for finding a repeat and for the usual paths.
  claim @act.run.steps() == 0
  claim if old @act.usual == :before_first_change {
    @act.usual.is_true_of(old @act.run.world)
  } else {
    @act.usual == old @act.usual
  }

  rules = @act.rules.other()
  @begin_act(:new_rules(rules), rules, @act.run.world.under(@scenario.under(rules)))
}

fn Rehearsal.begin_act(edit self, cause: Cause, rules: Rules, take world: World) {
  proved require world.is_made_of(@scenario.under(rules), @scenario.origin)
  proved require cause is :new_rules(_) or rules == @act.rules

  is_first = @act.usual is :before_first_change and not cause.is_hurry()
  next = Act {
    cause,
    rules,
    run: Run.new(world),
    earlier_steps: @steps(),
    planned: @act.planned,
    usual: if is_first { Usual.of(@act.run.world) } else { @act.usual },
  }

  @earlier_acts.push(Frozen.of(replace(edit @act, next)))
  before = replace(edit @traces, probe.follow_all(@act.run.world))
  @record(cause, before)
}

pub fn Rehearsal.next_planned(self) -> Change? { @scenario.plan.get(@act.planned) }

pub fn Rehearsal.apply_planned(edit self) {
  // A change that would leave the world as it is costs the user nothing but its place in the plan.
  // A file can't plan a hurry.
  claim if (old self).next_planned() is some(change)
      and change is not :hurry(_, _)
      and identical(changed(old @act.run.world, change), old @act.run.world) {
    identical(@act.run, old @act.run)
      and @timeline == old @timeline
      and @traces == old @traces
      and @act.usual == old @act.usual
  }

  // Any other is made.
  claim if (old self).next_planned() is some(change) {
    @act.planned == old @act.planned + 1
      and ((old @act.run.world).is_in_effect(change)
        or identical(@act.run.world, changed(old @act.run.world, change)))
  }

  change = @next_planned() else return
  if @act.run.world.is_in_effect(change) {
    @act.skips.push(@act.run.steps())
  } else {
    @apply(change)
  }

  @act.planned += 1
}

// Whether the last thing that happened was a planned change that altered nothing.
pub fn Rehearsal.has_just_skipped(self) -> Bool { @act.skips.last() == some(@act.run.steps()) }

// Whether no step has been taken since the other set of rules took effect.
pub fn Rehearsal.has_just_switched(self) -> Bool {
  @act.cause is some(:new_rules(_)) and @act.run.steps() == 0
}

// Undoes the last step, change or skip, if there is one.
pub fn Rehearsal.undo(edit self) {
  claim if (old self).has_just_skipped() {
    identical(@act.run, old @act.run) and @timeline == old @timeline
  } else if (old @act.run).steps() > 0 {
    (old @act.run).follows(@act.run)
  }

  claim (old self).has_just_switched() or @act.rules == old @act.rules

  if @has_just_skipped() {
    @act.skips.pop()
    @act.planned -= 1
    return
  }

  if @act.run.steps() > 0 {
    @act.run.step_back()
  } else {
    @act = (@earlier_acts.pop() else return).into_owned()
  }

  @timeline.pop()
  @traces = probe.follow_all(@act.run.world)
}

// This is here for its claim, which is that going back straight after a switch loses nothing. The
// act has the rules, the routes and the verdict, and the counts are read off the timeline.
pub fn switched_and_undone(take rehearsal: Rehearsal) -> Rehearsal {
  claim identical(result.act, old rehearsal.act) and result.timeline == old rehearsal.timeline

  rehearsal.switch_rules()
  rehearsal.undo()
  rehearsal
}

// Adds this instant to the timeline. `before` is where traffic went at the last one.
fn Rehearsal.record(edit self, cause: Cause?, before: [Trace]) {
  samples = List.filled_by(before.size, id => Sample {
    fate: @fate(id),
    is_rerouted: @traces[id] != before[id],
  })

  @timeline.push(Frozen.of(Column { cause, samples }))
}

// A network whose traffic wouldn't have arrived has no usual path.
pub fn Rehearsal.usual_hops(self, id: Id) -> List<Id>? {
  :paths(traces) = @act.usual else return none
  usual = traces[id]
  if usual.ending is :arrives { usual.hops } else { none }
}

pub fn Rehearsal.fate(self, id: Id) -> Fate {
  claim (result == :loops) == (@traces[id].ending == :loops)
  claim (result == :dropped) == (@traces[id].ending == :dropped)
  claim (result == :detour)
    == (@traces[id].ending == :arrives
      and @act.usual is :paths(paths)
      and paths[id].ending == :arrives
      and paths[id].hops != @traces[id].hops)

  match @traces[id].ending {
    :arrives if @usual_hops(id) is some(usual) and usual != @traces[id].hops => :detour
    :arrives => :arrives
    :loops => :loops
    :dropped => :dropped
  }
}

// How many steps began with a network's traffic being lost.
pub data Losses { looped: Size = 0, dropped: Size = 0 }

// Counts from the last change to a link, a favorite or the rules.
pub fn Rehearsal.losses(self, id: Id) -> Losses {
  var losses = Losses {}
  for at in reverse 1..@timeline.size {
    match @timeline[at].cause {
      some(cause) if cause.is_hurry() => continue
      some(_) => break
      none => {}
    }

    fate = @timeline[at - 1].samples[id].fate
    if fate is :loops { losses.looped += 1 }
    if fate is :dropped { losses.dropped += 1 }
  }

  losses
}
