import ./samples { even_slope, placed }
import ./solver { solve }
import ./square { at }

test "the hare molts ahead of a snowfall that it couldn't outrun" {
  solution = solve(even_slope([1, 0]))
  cornered = placed("a1", :brown, "b2", "a3")
  expect winning_moves(solution, 0, cornered) == [:molt(:patchy)]
  expect choose_move(solution, 0, cornered) == :molt(:patchy)
}

test "a lynx pounces at once, even when it could wait" {
  solution = solve(even_slope([0, 0, 0]))
  expect choose_move(solution, 1, placed("a1", :brown, "c2", "a3")) == :leap(:ash, at("a1"))
}

test "a doomed hare lives as long as it can" {
  solution = solve(even_slope([3, 0]))
  cornered = placed("a1", :patchy, "b1", "a2")
  expect winning_moves(solution, 0, cornered) == []
  expect choose_move(solution, 0, cornered) == :molt(:brown)
}
