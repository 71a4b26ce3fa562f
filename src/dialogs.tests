import ./cases { outage, standoff }
import ./typist { down, screen_after }

test "e opens an example, and Esc leaves the rehearsal as it was" {
  expect screen_after(outage, "e{down}").contains("Home adds a backup link")
  expect screen_after(outage, "  e{down}{down}\r") == screen_after(standoff, "")
  expect screen_after(outage, "  e{down} \x1b") == screen_after(outage, "  ")
}

test "? lists the keys, and all of them fit on a small screen" {
  help = screen_after(outage, "?")
  expect help.contains("deliver the next message") and help.contains("a failed link.")
  expect help.contains("x         put the other rules into effect, without a restart")
  expect screen_after(outage, "??") == screen_after(outage, "")
  expect screen_after(outage, "").contains("? keys  q quit")
}
