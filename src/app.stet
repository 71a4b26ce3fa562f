// The state of the interface, and what the user can do to it.
import ./network { Id }
import ./rehearsal { Rehearsal }
import ./router { Router, Session }
import ./rules { Rules }
import ./run { patience }
import ./scenario { Scenario }
import ./short_names { Names }
import ./survey { Survey }
import ./world { Change }

// A survey, and which of its trials is selected.
pub data SurveyPage { survey: Survey, row: Size = 0, rules: Rules }

pub type Dialog = help | examples(selected: Size) | survey(SurveyPage)

pub data App {
  rehearsal: Rehearsal,
  // Every part of the screen that shortens the scenario's names asks this.
  names: Frozen<Names>,
  // The network whose offers are shown, and the position of one of its sessions.
  selected: Id,
  session: Size = 0,
  // The network that the probe starts from.
  probe: Id,
  is_playing: Bool = false,
  // Whether the timeline takes the place of the map and the offers.
  shows_timeline: Bool = false,
  dialog: Dialog? = none,
  // Why the last key did nothing, or an empty text. `refuse` sets it.
  notice: Text = "",
  // How many times a scenario has been opened or started again. It's only here for `instant`.
  restarts: Size = 0,
}

// A scenario that has no proposal is always under today's rules.
pub fn App.new(take scenario: Scenario, wanted: Rules = :today) -> App {
  rules: Rules = if scenario.proposal is none { :today } else { wanted }
  App {
    names: Frozen.of(Names.new(scenario.networks.map(network => copy network.name))),
    selected: scenario.probe,
    probe: scenario.probe,
    rehearsal: Rehearsal.new(scenario, rules),
  }
}

// Starts a scenario from its beginning, in the view that's showing.
pub fn App.open(edit self, take scenario: Scenario, rules: Rules) {
  self = App {
    ..App.new(scenario, rules),
    shows_timeline: @shows_timeline,
    restarts: @restarts + 1,
  }
}

// Returns a text that changes with every step, change, going back and restart, for a widget to
// watch. Without the count of restarts, it would miss one that comes before the first step.
pub fn App.instant(self) -> Text {
  "{@restarts} {@rehearsal.timeline.size} {@rehearsal.act.planned}"
}

pub fn App.show_dialog(edit self, dialog: Dialog) {
  @is_playing = false
  @dialog = dialog
}

// Unlike the other dialogs, this doesn't stop a run that's playing. The run only waits.
pub fn App.open_survey(edit self) {
  claim identical(self, App { ..old self, dialog: @dialog })

  var survey = Survey.new(@scenario())
  survey.work()
  @dialog = :survey(SurveyPage { survey, rules: @rehearsal.act.rules })
}

pub fn App.scenario(self) -> read Scenario { @rehearsal.scenario.value }

// The screen names the rules in use only if there's a choice.
pub fn App.rules_title(self) -> Str? {
  if @scenario().proposal is none { none } else { @rehearsal.act.rules.title }
}

pub fn App.router(self) -> read Router { @rehearsal.act.run.world.routers[@selected] }

pub fn App.select(edit self, id: Id) {
  if id == @selected { return }
  @selected = id
  @session = @router().choice() else 0
}

// Moves the selection along the networks, and around at either end.
pub fn App.select_by(edit self, offset: Int) {
  @select((@selected + offset).floor_mod(@scenario().networks.size))
}

fn App.select_link(edit self, id: Id, neighbor: Id) {
  @selected = id
  @session = @router().session_index(neighbor)
}

// Selects the link that the last step or change was about, as its receiver sees it.
fn App.follow_latest(edit self) {
  if @rehearsal.act.run.last_delivery is some(delivery) {
    return @select_link(delivery.message.to, delivery.message.from)
  }

  some(:change(change)) = @rehearsal.act.cause else return
  match change {
    :fail_link(id, other) | :restore_link(id, other) | :favor(id, some(other)) => {
      @select_link(id, other)
    }
    :hurry(from, to) => @select_link(to, from)
    :favor(id, none) => @select(id)
  }
}

pub fn App.step(edit self) {
  if not @rehearsal.can_step() { return }
  @rehearsal.step()
  @follow_latest()
}

// An undecided run goes on to the next multiple of `patience` steps.
fn App.is_at_verdict(self) -> Bool {
  match @rehearsal.act.run.verdict {
    :running => false
    :settled | :repeating(_) => true
    :undecided => @rehearsal.act.run.steps() % patience == 0
  }
}

pub fn App.run_to_verdict(edit self) {
  @is_playing = false
  @step()
  while not @is_at_verdict() { @step() }
}

// It stops at a new verdict too. A repeating run has none to come, so one cycle is searched.
pub fn App.run_until_probe_changes(edit self) {
  @is_playing = false
  if @rehearsal.act.run.cycle() is some(cycle) {
    steps = @rehearsal.steps_to_reroute(@probe, cycle)
      else return @refuse("The run repeats without ever changing the probe's path.")
    for _ in 0..steps { @step() }
    return
  }

  before = copy @rehearsal.traces[@probe]
  @step()
  while not @is_at_verdict() and @rehearsal.traces[@probe] == before { @step() }
}

// Playing goes on through a repeat, since that's worth watching.
pub fn App.play_step(edit self) {
  @step()
  @is_playing = @rehearsal.can_step()
}

pub fn App.undo(edit self) {
  @is_playing = false
  keeps_selection = @rehearsal.has_just_skipped() or @rehearsal.has_just_switched()
  @rehearsal.undo()
  if not keeps_selection { @follow_latest() }
}

pub fn App.restart(edit self, rules: Rules) {
  claim identical(@scenario(), (old self).scenario())
  claim @rehearsal.act.rules == if @scenario().proposal is none { :today } else { rules }

  probe = @probe
  @open(copy @scenario(), rules)
  @probe = probe
}

const no_proposal = "This scenario has no proposal."

pub fn App.restart_under_other_rules(edit self) {
  if @scenario().proposal is none { return @refuse(no_proposal) }
  @restart(@rehearsal.act.rules.other())
}

pub fn App.switch_rules(edit self) {
  // It takes effect just when it may, and otherwise only says why. The selection and the probe
  // stay.
  claim if (old self).scenario().proposal is not none
      and old @rehearsal.act.run.verdict == :settled {
    @rehearsal.act.rules != old @rehearsal.act.rules
      and identical(self, App { ..old self, rehearsal: @rehearsal })
  } else {
    identical(self, App { ..old self, notice: @notice })
  }

  if @scenario().proposal is none { return @refuse(no_proposal) }
  if @rehearsal.can_step() { return @refuse("Let the routes settle first.") }
  @rehearsal.switch_rules()
}

// Sets up the survey's selected trial, ready to step. Restarting closes the survey.
pub fn App.rehearse_selected(edit self) {
  some(:survey(page)) = @dialog else return
  if not page.survey.is_done() { return }
  row = copy page.survey.rows[page.row]
  rules = page.rules
  @restart(rules)
  (id, other) = row.link else return
  if row.outcome(rules) is :untried { return }

  @run_to_verdict()
  @rehearsal.apply(:fail_link(id, other))
  @follow_latest()
}

pub fn App.apply_planned(edit self) {
  if @rehearsal.next_planned() is none { return @refuse("The scenario plans no more changes.") }
  @rehearsal.apply_planned()
  if not @rehearsal.has_just_skipped() { @follow_latest() }
}

// Tells the user why a key did nothing.
pub fn App.refuse(edit self, why: Str) { @notice = why }

pub fn App.dismiss_notice(edit self) { @notice.clear() }

fn App.selected_link(edit self) -> Session? {
  link = copy @router().sessions.get(@session)
  if link is none { @refuse("{@scenario().name(@selected)} has no links.") }
  link
}

pub fn App.toggle_link(edit self) {
  link = @selected_link() else return
  change: Change = if link.is_up {
    :fail_link(@selected, link.neighbor)
  } else {
    :restore_link(@selected, link.neighbor)
  }

  @rehearsal.apply(change)
}

pub fn App.toggle_favorite(edit self) {
  link = @selected_link() else return
  if @router().is_origin { return @refuse("The origin has no routes to choose among.") }
  is_favorite = @router().favorite == some(link.neighbor)
  @rehearsal.apply(:favor(@selected, if is_favorite { none } else { some(link.neighbor) }))
}

pub fn App.hurry(edit self) {
  link = @selected_link() else return
  (from, to) = (link.neighbor, @selected)
  if not @rehearsal.act.run.world.queue.any(each => each.from == from and each.to == to) {
    return @refuse(
      "No message is on its way from {@scenario().name(from)} to {@scenario().name(to)}."
    )
  }

  @rehearsal.apply(:hurry(from, to))
}
