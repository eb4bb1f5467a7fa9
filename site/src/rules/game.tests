import ./samples { even_slope, placed }
import ./square { at }

fn two_day_game() -> Game { Game(even_slope([4, 0]), placed("a1", :brown, "b2", "g6")) }

test "the hare wins by living through the last dusk" {
  var game = two_day_game()
  for side in [Side.hare, :lynxes, :hare, :lynxes] {
    expect game.side_to_move() == side
    expect game.play(:rest)
  }

  expect game.winner() == Side.hare and game.day() == 1
  expect game.options() == [] and not game.play(:rest)
}

test "a pounce is refused while the hare is hidden, and wins even at the last dusk" {
  var game = two_day_game()
  pounce = Move.leap(:rust, at("a1"))
  expect game.play(:rest) and not game.play(pounce)
  expect game.play(:rest) and game.play(:molt(:patchy)) and game.play(pounce)
  expect game.winner() == Side.lynxes and game.day() == 1
}

test "a coat can't go from brown to white at once, or change at dusk" {
  var game = two_day_game()
  expect not game.play(:molt(:white))
  expect game.play(:molt(:patchy)) and not game.play(:molt(:white))
}

test "rewinding takes moves back" {
  var game = two_day_game()
  expect game.play(:hop(at("a2"))) and game.play(:leap(:ash, at("g4")))
  game.rewind_to(1)
  expect game.now() == placed("a2", :brown, "b2", "g6") and game.side_to_move() == Side.lynxes
}
