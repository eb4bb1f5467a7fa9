import ./samples { even_slope, placed }
import ./solver { solve }
import ./square { name_of }

fn unmarked(marked: [Square]) -> Text {
  all_squares.filter(place => not marked.has(place)).map(name_of).sorted().join(" ")
}

test "on a last day of snow, a brown hare has no refuge that's within a step of a lynx" {
  solution = solve(even_slope([0]))
  expect unmarked(refuges_on(solution, 0, placed("d6", :brown, "a1", "g6")))
    == "a1 a2 b1 d3 f6 g5 g6"
}

test "a patchy hare can turn white wherever it is" {
  solution = solve(even_slope([0]))
  expect unmarked(refuges_on(solution, 0, placed("d6", :patchy, "a1", "g6"))) == "a1 d3 g6"
}

test "a hare that molts too late has slipped, and so have lynxes that then don't pounce" {
  slope = even_slope([1, 0])
  var record = Game(slope, placed("a1", :patchy, "b2", "g6"))
  for _ in 0..4 { expect record.play(:rest) }
  expect slips(solve(slope), record) == [2, 3]
}
