// Ash and Home both buy from Birch and Cove, and Birch buys from Cove.
fn start(rules: Str) -> Rehearsal {
  text = """
    networks Ash Birch Cove Home
    origin Home
    Birch provides Home Ash
    Cove provides Home Ash Birch
    {rules}
    """
  Rehearsal.new(scenario.parse(text))
}

// Returns all that's said until the rehearsal settles.
fn Rehearsal.told(edit self) -> List<Text> {
  var lines = latest(self)
  while @can_step() {
    @step()
    lines.append(latest(self))
  }

  lines
}

test "a step is told as the message, the choice and what's sent on" {
  var rehearsal = start("")
  expect rehearsal.told().first_items(3) == [
    "Home announces [Home] to Birch.",
    "Birch takes [Home]: the only offer.",
    "It announces this to Ash, Cove.",
  ]
}

test "each reason for a choice" {
  var plain = start(""), ranked = start("Ash ranks from Cove at 101")
  lines = plain.told()
  expect lines.has("Cove keeps [Home]: same preference, shorter path.")
  expect lines.has("Birch keeps [Home]: highest preference.")
  expect lines.has("Ash keeps [Birch Home]: a tie, won by the first named.")
  expect ranked.told().has("Ash switches to [Cove Home]: highest preference.")

  plain.apply(:favor(0, 2))
  expect latest(plain)
    == ["Change: Ash favors Cove.", "Ash uses [Cove Home]: its favorite neighbor."]
}

test "a refusal says why" {
  var rehearsal = start("Ash rejects from Birch")
  lines = rehearsal.told()
  expect lines.has("Birch announces [Birch Home] to Ash, whose policy rejects it.")
  expect lines.has("Ash still has no route.")

  rehearsal.apply(:favor(2, 1))
  expect rehearsal.told()
    .has("Cove announces [Cove Birch Home] to Home, which refuses a path through itself.")
}

test "a failure is told from both ends, and then its withdrawals are" {
  var rehearsal = start("down Cove Home")
  _ = rehearsal.told()
  rehearsal.apply(:fail_link(1, 3))
  lines = rehearsal.told()
  expect lines.first_items(4) == [
    "Change: link Birch–Home fails.",
    "Birch has no route.",
    "Home is the origin, and needs no route.",
    "Birch withdraws its offer to Ash.",
  ]
  expect lines.has("Cove is left with no route.") and lines.has("It withdraws its offer to Ash.")
}

test "a switch is told by the rules that take effect" {
  var rehearsal = start("proposed Ash rejects from Birch")
  _ = rehearsal.told()
  rehearsal.switch_rules()
  expect rehearsal.told()[0] == "Change: the proposed rules take effect."
  rehearsal.switch_rules()
  expect latest(rehearsal) == ["Change: today's rules take effect."]
}
