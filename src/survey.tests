import random
import ./cases
import ./generate
import ./model { Model }
import ./story
import ./trial { Figures }

fn surveyed(played: Scenario) -> Survey {
  var survey = Survey.new(played)
  while not survey.is_done() { survey.advance() }
  survey
}

// Returns the name of each row's link, in order, with its comparison.
fn compared_links(text: Str) -> List<Text> {
  played = scenario.parse(text)
  surveyed(played).rows[1..].map(row => {
    (id, other) = row.link else panic("only the top row has no link")
    name = story.names(played, [id, other], "–")
    if row.comparison() is some(comparison) { "{name} {comparison.name}" } else { name }
  })
}

test "the worse rows come first, and then today's worst" {
  expect compared_links(cases.swapped_filter())
    == ["Ash–Home worse", "Birch–Home better", "Ash–Cove", "Ash–Birch"]
  expect compared_links(cases.two_ways_home) == ["Ash–Cove", "Ash–Home", "Birch–Home", "Ash–Birch"]
}

test "a link is named as its line has it, and has no row if it's down, by either end" {
  links = "networks A B C\norigin C\nC peers B A\nB provides A\ndown {each("A B", "B A")}"
  expect compared_links(links) == ["C–B", "C–A"]
  expect compared_links("networks Alone\norigin Alone").is_empty()
}

test "a network has moved if its path differs, or it has a route on only one side" {
  rows = surveyed(scenario.parse(cases.swapped_filter())).rows
  expect rows.map(row => row.moved) == [some([]), some([0, 2]), some([1]), some([]), some([])]
  expect surveyed(scenario.parse(cases.hidden_carousel)).rows[1].moved is none
  expect surveyed(scenario.parse(cases.two_ways_home)).rows[1].moved is none
}

fn settled(cut: Size, stuck: Size?, lost: Size = 0) -> Outcome {
  :settled(Figures {
    cut: List.filled_by(cut, id => Id(id)),
    detours: lost,
    lost,
    stuck: stuck.map(count => List.filled(count, Id(0))),
  })
}

// From the best to the worst. Those in one list are equal.
fn ladder() -> List<List<Outcome>> {
  [
    [settled(0, 0), settled(0, 0, lost: 99)],
    [settled(0, 1)],
    [settled(0, 9)],
    [settled(1, 0)],
    [settled(9, 9, lost: 99)],
    [settled(0, none), settled(9, none, lost: 99), :repeating, :undecided],
  ]
}

fn row_of(today: Outcome, proposed: Outcome) -> Row {
  Row.of_outcomes((0, 1), today, proposed, none)
}

test "a row is marked by settling, then Cut and then Stuck, and never beside an untried side" {
  rungs = ladder()
  (before, after) = (each(0..rungs.size), each(0..rungs.size))
  expected: Comparison? = if after > before {
    :worse
  } else if after < before {
    :better
  } else {
    none
  }

  for today in rungs[before] {
    expect row_of(today, :untried).comparison() is none
      and row_of(:untried, today).comparison() is none
    for proposed in rungs[after] {
      cuts_more =
        today is :settled(was) and proposed is :settled(now) and now.cut.size > was.cut.size
      expect row_of(today, proposed).comparison()
        == if cuts_more { some(Comparison.worse) } else { expected }
    }
  }
}

test "Lost breaks a tie only between trials that settle fully" {
  urgencies = ladder().map(rung => rung.map(today => row_of(today, today).urgency()))
  expect urgencies[0][1] > urgencies[0][0] and urgencies[1][0] > urgencies[0][1]
  expect urgencies[5].all(urgency => urgency == urgencies[5][0])
}

// The model is too slow to wait for an undecided verdict, so it has no answer after this many.
const model_steps = 150

// A trial as the plain model has it, with the routes once the failure has settled.
data Answer { outcome: Outcome, routes: List<List<Id>?>? = none }

fn model_trial(played: Scenario, rules: Rules, link: Link?) -> Answer? {
  var model = Model.new(played.under(rules), played.origin)
  for (id, other) in played.down { model.set_link(id, other, false) }
  start = model.run(model_steps)
  if start is :goes_on { return none }
  if start is :repeats {
    return Answer { outcome: if link is none { :repeating } else { :untried } }
  }

  usual = model.routes()
  if link is some((id, other)) { model.set_link(id, other, false) }
  failure = model.run(model_steps)
  if failure is :repeats { return Answer { outcome: :repeating } }
  :settles(lost) = failure else return none

  routes = model.routes()
  if link is some((id, other)) { model.set_link(id, other, true) }
  restoring = model.run(model_steps)
  if restoring is :goes_on { return none }

  ids = List.filled_by(usual.size, id => Id(id))
  strayed = ids.filter(id => usual[id] is not none and model.route(id) != usual[id])
  figures = Figures {
    cut: ids.filter(id => routes[id] is none),
    detours: ids.count(
      id => usual[id] is not none and routes[id] is not none and routes[id] != usual[id]
    ),
    lost,
    stuck: if restoring is :repeats { none } else { strayed },
  }

  Answer { outcome: :settled(figures), routes }
}

// Returns the rows that the model had an answer for.
fn compare_with_model(played: Scenario) -> List<Frozen<Row>> {
  var compared = List<Frozen<Row>>()
  rows = surveyed(played).rows
  expect rows[0].link is none and rows.size == 1 + played.links.size - played.down.size
  expect Set.of(rows.map(row => row.link)).size == rows.size
  for row in rows {
    today = model_trial(played, :today, row.link) else continue
    proposed = model_trial(played, :proposed, row.link) else continue
    expect row.today == today.outcome and row.proposed == proposed.outcome
    expect row.moved == match (today.routes, proposed.routes) {
      (some(before), some(after)) => {
        some(List.filled_by(before.size, id => Id(id)).filter(id => before[id] != after[id]))
      }
      else => none
    }

    if today.routes is some(before) and proposed.routes is some(after) {
      ids = List.filled_by(before.size, id => Id(id))
      cut_off = ids.filter(id => before[id] is not none and after[id] is none)
      expect row.newly_cut == cut_off
        and (cut_off.is_empty() or row.comparison() == some(Comparison.worse))
    } else {
      expect row.newly_cut.is_empty()
    }

    compared.push(row)
  }

  compared
}

fn generated(seed: Int) -> Scenario {
  var rng = random.new(seed)
  generate.with_proposal(edit rng, rng.between(3, 6))
}

test "every row agrees with the plain model" (seed: Int) {
  set_time_limit(120s)
  _ = compare_with_model(generated(seed))
}

test "rows that are seldom generated agree with the model: stuck, repeating or with a `?`" {
  texts: List<Text> = [cases.wedging, cases.hidden_carousel, cases.outage_with_proposal()]
  played = scenario.parse(texts[each(0..texts.size)])
  expect compare_with_model(played).size == played.links.size + 1
}

test "the model has an answer for most generated rows, and they vary" {
  set_time_limit(120s)
  rows = List.filled_by(200, seed => compare_with_model(generated(seed))).flat_map(each => each)
  expect rows.size >= 1000 and rows.count(row => row.today is :untried) >= 10
  expect Comparison.all.all(
    comparison => rows.count(row => row.comparison() == some(comparison)) >= 10
  )
}
