import ./rehearsal { Rehearsal }

// Returns the verdict at the start, and after each planned change.
fn verdicts(example: Scenario) -> Text {
  var played = Rehearsal.new(example), words = List<Str>()
  for _ in 0..=example.plan.size {
    while played.act.run.verdict is :running { played.step() }
    words.push(match played.act.run.verdict {
      :settled => "settled"
      :repeating(_) => "repeating"
      :running | :undecided => "undecided"
    })

    played.apply_planned()
  }

  words.join(" ")
}

test "each example ends as its note says" {
  set_time_limit(120s)
  expect all().map(example => verdicts(example)) == [
    "settled settled settled settled",
    "settled settled settled settled settled settled",
    "repeating",
    "repeating settled repeating",
    "undecided",
  ]
}
