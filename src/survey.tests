import ./cases
import ./story
import ./trial { Figures }

fn surveyed(played: Scenario) -> Survey {
  var survey = Survey.new(played)
  while not survey.is_done() { survey.advance() }
  survey
}

// Returns the name of each row's link, in order, with its mark.
fn marked_links(text: Str) -> List<Text> {
  played = scenario.parse(text)
  surveyed(played).rows[1..].map(row => {
    (id, other) = row.link else panic("only the top row has no link")
    name = story.names(played, [id, other], "–")
    if row.mark() is some(mark) { "{name} {mark.name}" } else { name }
  })
}

test "the worse rows come first, and then today's worst" {
  expect marked_links(cases.swapped_filter())
    == ["Ash–Home worse", "Birch–Home better", "Ash–Cove", "Ash–Birch"]
  expect marked_links(cases.two_ways_home) == ["Ash–Cove", "Ash–Home", "Birch–Home", "Ash–Birch"]
}

test "a link is named as its line has it, and has no row if it's down, by either end" {
  links = "networks A B C\norigin C\nC peers B A\nB provides A\ndown {each("A B", "B A")}"
  expect marked_links(links) == ["C–B", "C–A"]
  expect marked_links("networks Alone\norigin Alone").is_empty()
}

test "a network has moved if its path differs, or it has a route on only one side" {
  rows = surveyed(scenario.parse(cases.swapped_filter())).rows
  expect rows.map(row => row.moved) == [some([]), some([0, 2]), some([1]), some([]), some([])]
  expect surveyed(scenario.parse(cases.hidden_carousel)).rows[1].moved is none
  expect surveyed(scenario.parse(cases.two_ways_home)).rows[1].moved is none
}

fn settled(cut: Size, stuck: Size?, lost: Size = 0) -> Outcome {
  :settled(Figures {
    cut: List.filled(cut, Id(0)),
    detours: lost,
    lost,
    stuck: stuck.map(count => List.filled(count, Id(0))),
  })
}

// From the best to the worst. Those in one list are equal.
fn ladder() -> List<List<Outcome>> {
  [
    [settled(0, 0), settled(0, 0, lost: 99)],
    [settled(0, 1)],
    [settled(0, 9)],
    [settled(1, 0)],
    [settled(9, 9, lost: 99)],
    [settled(0, none), settled(9, none, lost: 99), :repeating, :undecided],
  ]
}

fn row_of(today: Outcome, proposed: Outcome) -> Row {
  Row { link: (0, 1), today, proposed, moved: none }
}

test "a row is marked by settling, then Cut and then Stuck, and never beside an untried side" {
  rungs = ladder()
  (before, after) = (each(0..rungs.size), each(0..rungs.size))
  expected: Mark? = if after > before { :worse } else if after < before { :better } else { none }
  for today in rungs[before] {
    expect row_of(today, :untried).mark() is none and row_of(:untried, today).mark() is none
    for proposed in rungs[after] { expect row_of(today, proposed).mark() == expected }
  }
}

test "Lost breaks a tie only between trials that settle fully" {
  urgencies = ladder().map(rung => rung.map(today => row_of(today, today).urgency()))
  expect urgencies[0][1] > urgencies[0][0] and urgencies[1][0] > urgencies[0][1]
  expect urgencies[5].all(urgency => urgency == urgencies[5][0])
}
