import ./levels { Level }
import ./own_samples { one_day }
import ./rules/hill { Hill }
import ./rules/solver { solve }
import ./rules/square { at }

test "a solution is kept for a new game on its own hillside, and for no other" {
  set_time_limit(120s)
  solved = solve(Level.first_snow.hill())
  var state = Contest(:level(:first_snow), :against_page(:hare))
  state.learn(solved)
  state.start(:level(:first_snow), :against_page(:lynxes))
  expect state.play_for_page()

  // The worker's answer comes after the person has gone on to another hillside.
  state.start(:level(:gully), :against_page(:lynxes))
  state.learn(solved)
  expect state.solution is none and not state.play_for_page()
}

test "the same ground under another forecast is another hillside" {
  var state = Contest(:level(:first_snow), :against_page(:hare))
  state.learn(solve(Hill { ..state.record.hill, forecast: [7] }))
  state.ask_for_hint()
  expect state.solution is none and state.hint is none
}

test "once it's solved, a game is dropped if the page let a win go, and kept if a person did" {
  set_time_limit(120s)
  solved = solve(Level.first_snow.hill())

  // Rust gets next to a hare that sits brown in the snow, and then never pounces.
  var played = List.filled(12, Move.rest)
  played[1] = :leap(:rust, at("c4"))
  played[3] = :leap(:rust, at("b5"))
  for (players, turns_kept) in [(Players.against_page(:hare), 0), (Players.two(:hare), 12)] {
    var state =
      Contest.from_moves(:level(:first_snow), players, played) else panic("resting is legal")
    state.learn(solved)
    expect state.record.turn() == turns_kept and state.solution is not none
  }
}

test "on an own hillside the person gets the favored side, whichever they came with" {
  (hare, side) = each(("b6", Side.hare), ("d4", Side.lynxes))
  (own, came_with) = (one_day(hare), each(Side.hare, Side.lynxes))
  var state = Contest(:own(own), :against_page(came_with))
  expect state.favored() is none and not state.play(:rest)
  state.learn(solve(own.design.hill))
  expect state.favored() == side and state.players == :against_page(side)
  expect state.hillside == :own(own)
}

test "a game on the wrong side of an own hillside is dropped, unless it's between two people" {
  own = one_day("d4")
  for players in [Players.against_page(:hare), Players.two(:hare)] {
    var state = Contest.from_moves(:own(own), players, [:rest]) else panic("resting is legal")
    state.learn(solve(own.design.hill))
    expect (state.hillside == :own(own)) == (players is :two(_))
    expect state.favored() == if players is :two(_) { Side.lynxes } else { Side.hare }
    expect state.players == players
  }
}
