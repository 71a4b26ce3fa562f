import ./typist { open }

// What can be read from a network's row.
data Reading { label: Text, looped: Int, dropped: Int }

// The rows come after the title and the headings, and each has marks after its label.
fn read_rows(screen: Str) -> List<Reading> {
  lines = screen.lines()
  top = lines.find_where(line => line.contains(" Traffic to ")) else panic("it has a timeline")
  lines[top + 1..].filter_map(line => {
    [label, _, looped, dropped, ..] =
      (try line.strip_prefix("│")).replace("│", " ").words().list() else return none
    Reading { label, looped: try looped.to_int(), dropped: try dropped.to_int() }
  })
}

const three_providers = """
  networks transit-provider-east transit-provider-west transit-provider-core Home
  origin Home
  transit-provider-core provides transit-provider-east transit-provider-west
  transit-provider-east provides Home
  transit-provider-west provides Home
  then fail transit-provider-east Home
  """

test "names that begin alike are told apart" {
  var screen = open(three_providers)
  shown = screen.press("\rn\rv")
  expect shown.contains("SETTLED  Step 8.")
  expect read_rows(shown).map(row => "{row.label} {row.dropped}")
    == ["…t-provider-east 2", "…t-provider-west 0", "…t-provider-core 1", "Home 0"]
}

test "and they're whole where there's room" {
  var screen = open(three_providers, (200, 24))
  expect read_rows(screen.press("\rn\rv")).map(row => copy row.label)
    == screen.app.scenario().networks.map(network => copy network.name)
}
