import random
import ./cases { chain, dozen, outage }
import ./reader { panel, timeline_rows, words_of }
import ./typist { open, screen_after, up }

test "the first screen has the note, and the origin's messages in the queue" {
  screen = screen_after(outage, "")
  expect screen.contains("Home loses its main link") and screen.contains("Let the routes settle")
  expect screen.contains("Queue: 2 messages") and screen.contains("Home→Haven  Home")
  expect screen.contains("DROPPED  Juno, which has no route")
}

test "a tall screen shows the timeline below the map" {
  var screen = open(outage, (100, 45))
  both = screen.press("\rn{up}")
  expect both.contains("Offers to Haven") and both.contains("Traffic to Home")
}

test "the timeline goes below the map once it can have all its rows, and leave the map 17" {
  var short = open(outage, (80, 40)), tall = open(outage, (80, 41))
  alone = short.press("")
  expect alone.contains("╭ Map") and not alone.contains("Traffic to")

  // A border takes two rows.
  both = tall.press("")
  expect panel(both, "Map").size + 2 == 17 and panel(both, "Traffic to").size + 2 == 17
  expect both.cut_text("╭ Map").1?.contains("╭ Traffic to") == true
    and timeline_rows(both).size == 12
}

test "a note shows three rows at most, and then comes the probe's line" {
  words = List.filled_by(50, at => "word{at.zero_pad(2)}")
  lines = screen_after("{cases.ranking_origin}\nnote {words.join(" ")}", "").lines()
  top = lines.find_where(line => line.starts_with("word00")) else panic("it shows the note")
  expect words_of(lines[top..top + 3].join(" ").replace("…", " …")) == "{words[..33].join(" ")} …"
  expect lines[top + 3].starts_with("Probe ")
}

test "a screen of any size can be drawn" (columns: u8, rows: u8) {
  var screen = open(outage, (Int(columns), Int(rows)))
  for keys in ["\rn  ", "v", "?", "?e"] { _ = screen.press(keys) }
}

test "long, wide and unprintable names are drawn" {
  long = "Long".repeat(30)
  text =
    "networks 東京 {long} \x07 Home\norigin Home\n東京 provides {long} \x07\n\x07 provides Home"
  var screen = open(text)
  expect screen.press("\r").contains("ARRIVES  東京 → ? → Home")
  expect screen.press("v").contains("LongLong")
}

test "long paths in the lines below the map don't crowd it out" {
  prefix = each("Frankfurt-edge-", "Frankfurt-am-Main-backbone-edge-")
  screen = screen_after(chain(dozen(prefix, 10)), "\r")
  probe = screen.cut_text("Probe ").1 else panic("it has a probe")
  for number in 10..22 {
    expect panel(screen, "Map").any(line => line.contains("-{number}"))
    expect probe.contains("{number}")
  }
}

test "the map keeps a row for each of a dozen networks, however long their names" (seed: Int) {
  set_time_limit(120s)
  var rng = random.new(seed)
  names = dozen("x".repeat(rng.below(60)), 10)
  var screen = open(chain(names), (80 + rng.below(3), 24 + rng.below(3)))
  for keys in [" ".repeat(rng.below(11)), "\r", "h", "f"] {
    shown = screen.press(keys)
    expect panel(shown, "Map").size >= 12 and not shown.contains("no room")
    expect shown.contains("Probe ")
  }
}
