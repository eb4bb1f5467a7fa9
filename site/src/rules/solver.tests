import random
import ./moves { legal_moves }
import ./samples { even_slope, placed }

// Looks forward through every line of play, where the solver works backward.
fn searched_shortfall(slope: Hill, turn: Int, position: Position) -> Int {
  if position.is_caught() { return slope.days() - (turn - 1) / 2 }
  if turn == 2 * slope.days() { return 0 }
  outcomes = legal_moves(slope, turn, position)
    .map(move => searched_shortfall(slope, turn + 1, position.after(move)))
  (if turn % 2 == 0 { outcomes.min() } else { outcomes.max() }) else panic("resting is legal")
}

test "a sudden snowfall dooms a brown hare, but not one that has begun to molt" {
  solution = solve(even_slope([0, 0]))
  expect solution.shortfall(0, placed("a1", :brown, "b2", "g6")) == 2
  expect solution.shortfall(0, placed("a1", :patchy, "b2", "g6")) == 0
  expect solution.shortfall(0, placed("a1", :brown, "b3", "g6")) == 0
}

test "the solver agrees with a forward search on when the hare is caught" {
  set_time_limit(120s)
  slope = even_slope([4, 0])
  solution = solve(slope)
  var rng = random.new(1), seen = Set<Int>()
  for _ in 0..300 {
    position = position_at(rng.below(position_count))
    if position.is_caught() { continue }
    turn = rng.below(4)
    expected = searched_shortfall(slope, turn, position)
    expect solution.shortfall(turn, position) == expected
    seen.add(expected)
  }

  expect seen == Set.of([0, 1, 2])
}
