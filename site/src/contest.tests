import ./rules/hill { Hill }
import ./rules/solver { solve }

test "a solution is kept for a new game on its own hillside, and for no other" {
  set_time_limit(120s)
  solved = solve(Level.first_snow.hill())
  var state = Contest(:first_snow, :hare, :hare)
  state.learn(solved)
  state.start(:first_snow, :lynxes, :lynxes)
  expect state.play_for_page()

  // The worker's answer comes after the person has gone on to another hillside.
  state.start(:gully, :lynxes, :lynxes)
  state.learn(solved)
  expect state.solution is none and not state.play_for_page()
}

test "the same ground under another forecast is another hillside" {
  var state = Contest(:first_snow, :hare, :hare)
  state.learn(solve(Hill { ..state.record.hill, forecast: [7] }))
  state.ask_for_hint()
  expect state.solution is none and state.hint is none
}
