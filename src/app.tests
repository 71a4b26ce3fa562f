import random
import ./cases { carousel, standoff }
import ./generate
import ./scenario

// Where someone who kept pressing Space would stop: at the first step that changes the probe's path
// or brings a verdict. It's none if nothing happens in 150 steps, which is more than a cycle here.
fn next_news(rehearsal: Rehearsal, probe: Id) -> Size? {
  var ahead = copy rehearsal
  for _ in 0..150 {
    if not ahead.can_step() { break }
    was_running = ahead.act.run.verdict is :running
    ahead.step()
    if ahead.traces[probe] != rehearsal.traces[probe] { return ahead.steps() }
    if was_running and ahead.act.run.verdict is not :running { return ahead.steps() }
  }

  none
}

test "c goes to the next news of the probe, wherever it starts, or else stays put" (seed: Int) {
  var rng = random.new(seed)
  text = if rng.chance(0.5) { standoff } else { carousel }
  var app = App.new(scenario.parse(text))
  if rng.chance(0.3) {
    (id, other) = generate.link(edit rng, app.scenario().networks)
    app.rehearsal.apply(:fail_link(id, other))
  }

  if rng.chance(0.5) { app.run_to_verdict() }
  for _ in 0..rng.below(70) { app.step() }
  app.probe = rng.below(app.scenario().networks.size)

  expected = next_news(app.rehearsal, app.probe) else app.rehearsal.steps()
  app.run_until_probe_changes()
  expect app.rehearsal.steps() == expected
}
