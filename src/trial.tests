import ./cases { carousel, storm }
import ./rules { Rules }
import ./scenario

fn finished(take trial: Trial) -> Trial {
  var running = trial
  while not running.is_over() { running.advance() }
  running
}

fn outcome_of(text: Str, link: Link?, rules: Rules = :today) -> Outcome? {
  start = finished(Trial.of_start(Rehearsal.new(scenario.parse(text), rules)))
  failing = link else return start.outcome()
  finished(Trial.of_link(start.rehearsal, failing)).outcome()
}

const backup = "{cases.wedging}\nnetworks Lone"

test "with no failure, only the networks that have no route are counted" {
  expect outcome_of(backup, none) == :settled(Figures { cut: [4], detours: 0, lost: 0, stuck: [] })
}

test "a network is stuck if it isn't back on its usual path, and one that had none never is" {
  some(:settled(today)) = outcome_of(backup, (2, 3)) else panic("it settles")
  expect today.cut == [4] and today.detours == 2 and today.stuck == some([])
  expect outcome_of(backup, (2, 3), :proposed) == :settled(Figures { ..today, stuck: [0, 2] })
}

test "if only the restoring doesn't settle, the other figures stand" {
  expect outcome_of(backup, (0, 2), :proposed)
    is some(:settled(Figures { detours: 1, stuck: none, .. }))
}

test "no link is tried if the start doesn't settle" {
  set_time_limit(120s)
  expect outcome_of(carousel, none) == :repeating and outcome_of(carousel, (1, 2)) == :untried
  expect outcome_of(storm, none) == :undecided and outcome_of(storm, (0, 3)) == :untried
}

test "a failure that sets off a quarrel is repeating" {
  way_out = "Ash provides Edge\nEdge provides Home\nAsh ranks from Edge at 900"
  expect outcome_of("{way_out}\n{carousel}\nnetworks Edge", (0, 5)) == :repeating
}

test "a failure that takes over 5,000 steps to settle is undecided" {
  set_time_limit(120s)
  expect outcome_of(cases.eight_peers(), (1, 0)) == :undecided
}
