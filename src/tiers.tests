import random
import ./generate
import ./scenario

fn rows_of(links: Str) -> List<List<Id>> {
  arrange(scenario.parse("networks A B C D\norigin D\n{links}").networks)
}

test "a customer goes below its lowest provider" {
  expect rows_of("A provides B D\nB provides D\nA peers C") == [[0, 2], [1], [3]]
}

test "links that would cross are untangled" {
  expect rows_of("A provides D\nB provides C") == [[1, 0], [2, 3]]
}

test "a circle of providers is still laid out" {
  expect rows_of("A provides B\nB provides C\nC provides A D") == [[0], [1], [2], [3]]
}

test "a customer of such a circle goes below it, even if it's named first" {
  expect rows_of("B provides C\nC provides D\nD provides B A") == [[1], [2], [3], [0]]
}

test "every network has one place" (seed: Int) {
  var rng = random.new(seed)
  placed = arrange(generate.hierarchy(edit rng, 12)).flat_map(row => row).sorted()
  expect placed == List.filled_by(12, id => Id(id))
}
