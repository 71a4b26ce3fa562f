// Keeps the first rehearsal in README.md true.
import ./typist { open }

const readme: Str = embed "../README.md"

fn trimmed_lines(text: Str) -> List<Text> { text.lines().map(line => copy line.trim_end()) }

test "the first rehearsal in README.md runs as it's shown" {
  [_, file, _, shown, _] = readme.split_text("```\n") else panic("it shows a file and a screen")
  var screen = open(file)
  expect trimmed_lines(screen.press("\rn")) == trimmed_lines(shown)
  expect screen.press("  ").contains("SETTLED  Step 7.")
}
