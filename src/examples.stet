// The scenarios that come with the program.
import ./scenario { Scenario }

const files = embed "../examples/"

pub fn all() -> List<Scenario> {
  files[..].map(((name, text)) => {
    scenario.parse(text.utf8_lossy()) catch e { panic("the example {name}: {e.describe()}") }
  })
}
