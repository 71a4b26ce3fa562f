import random
import ./cases { chain, dozen, outage }
import ./reader { words_of }
import ./typist { down, open, right, screen_after }

test "the rules are named on every screen, however long its title and its plan" {
  name = "Frankfurt-am-Main-backbone-edge-"
  lines = "title {name.repeat(3)}\nthen fail {name}10 {name}11\nproposed {name}10 rejects all"
  keys = each("", "v", "?", "e", "\rn")
  expect screen_after("{chain(dozen(name, 10))}\n{lines}", keys).contains("Today's rules")
  expect screen_after("{chain(dozen(name, 10))}\n{lines}", "w{keys}").contains("Proposed rules")
}

// What the probe's line should say, found by asking one network after another for its next hop.
fn expected_probe_line(app: App) -> Text {
  var at = app.probe, names = List<Text>()
  loop {
    is_revisited = names.has(app.scenario().name(at))
    names.push(app.scenario().name(at))
    hops = names.join(" → ")
    if is_revisited { return "Probe LOOPS {hops} → …" }
    if at == app.scenario().origin { return "Probe ARRIVES {hops}" }
    route = app.rehearsal.act.run.world.routers[at].route()
      else return "Probe DROPPED {hops}, which has no route"
    at = route[0]
  }
}

test "the probe's line is of the current routes, after any keys" (seed: Int) {
  set_time_limit(120s)
  keys: List<Str> = [" ", "c", "c", "b", "b", "n", "f", "p", "h", "t", "r", right, down]
  var rng = random.new(seed), screen = open(outage, (120, 24))
  _ = screen.press("\rnc")
  for _ in 0..12 {
    lines = screen.press(keys[rng.below(keys.size)]).lines().map(line => words_of(line))
    shown = lines.first_where(line => line.starts_with("Probe ")) else panic("it has a probe")
    expect shown.replace("DETOUR", "ARRIVES") == expected_probe_line(screen.app)
  }
}
