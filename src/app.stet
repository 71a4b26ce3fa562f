// The state of the interface, and what the user can do to it.
import ./network { Id }
import ./rehearsal { Rehearsal }
import ./router { Router }
import ./run { patience }
import ./scenario { Scenario }

pub data App {
  rehearsal: Rehearsal,
  // The network whose offers are shown, and the position of one of its sessions.
  selected: Id,
  session: Size = 0,
  // The network that the probe starts from.
  probe: Id,
  is_playing: Bool = false,
}

pub fn App.new(take scenario: Scenario) -> App {
  App { selected: scenario.probe, probe: scenario.probe, rehearsal: Rehearsal.new(scenario) }
}

pub fn App.scenario(self) -> read Scenario { @rehearsal.scenario.value }

pub fn App.router(self) -> read Router { @rehearsal.act.run.world.routers[@selected] }

pub fn App.select(edit self, id: Id) {
  if id == @selected { return }
  @selected = id
  @session = @router().choice() else 0
}

// Moves the selection along the networks, and around at either end.
pub fn App.select_by(edit self, offset: Int) {
  @select((@selected + offset).floor_mod(@scenario().networks.size))
}

fn App.select_link(edit self, id: Id, neighbor: Id) {
  @selected = id
  @session = @router().session_index(neighbor)
}

// Shows the receiver of the last message, and the link that it came by.
fn App.follow_delivery(edit self) {
  message = copy (@rehearsal.act.run.last_delivery else return).message
  @select_link(message.to, message.from)
}

pub fn App.step(edit self) {
  if not @rehearsal.can_step() { return }
  @rehearsal.step()
  @follow_delivery()
}

// An undecided run gets the same number of steps again.
fn App.is_at_verdict(self) -> Bool {
  match @rehearsal.act.run.verdict {
    :running => false
    :settled | :repeating(_) => true
    :undecided => @rehearsal.act.run.steps() % patience == 0
  }
}

pub fn App.run_to_verdict(edit self) {
  @is_playing = false
  @step()
  while not @is_at_verdict() { @step() }
}

pub fn App.run_until_probe_changes(edit self) {
  @is_playing = false
  before = copy @rehearsal.traces[@probe]
  @step()
  while not @is_at_verdict() and @rehearsal.traces[@probe] == before { @step() }
}

// Playing goes on through a repeat, since that's worth watching.
pub fn App.play_step(edit self) {
  @step()
  @is_playing = @rehearsal.can_step()
}

pub fn App.undo(edit self) {
  @is_playing = false
  @rehearsal.undo()
  @follow_delivery()
}

pub fn App.restart(edit self) { self = App { ..App.new(@scenario()), probe: @probe } }
