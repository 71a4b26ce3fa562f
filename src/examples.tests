import ./rehearsal { Rehearsal }
import ./survey { Survey }

// Returns the verdict at the start, and after each planned change.
fn verdicts(example: Scenario) -> Text {
  var played = Rehearsal.new(example), words = List<Str>()
  for _ in 0..=example.plan.size {
    while played.act.run.verdict is :running { played.step() }
    words.push(match played.act.run.verdict {
      :settled => "settled"
      :repeating(_) => "repeating"
      :running | :undecided => "undecided"
    })

    played.apply_planned()
  }

  words.join(" ")
}

test "each example ends as its note says" {
  set_time_limit(120s)
  expect all().map(example => verdicts(example)) == [
    "settled settled settled settled",
    "settled settled settled settled settled settled",
    "repeating",
    "repeating settled repeating",
    "undecided",
    "settled settled settled",
  ]
}

test "the last example's proposal moves nobody, until a link fails" {
  var filter = Survey.new(all()[5])
  while not filter.is_done() { filter.work() }
  expect filter.rows[0].moved == some([]) and filter.rows[0].comparison() is none
  expect filter.count(:worse) == 2 and filter.count(:better) == 0
}
