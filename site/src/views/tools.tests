import test_tabs { css, wait }
import ../player {
  first_dusk, follow_hints, heading, make_moves, open_game, read, square_named, squares_with,
}

with test_tabs

test "Undo takes back a move and the answer to it, even one that hasn't come yet" {
  set_time_limit(120s)
  tab = open_game()
  make_moves(tab, ["b5"])
  tab.click(square_named("a5"))
  tab.click("Undo")
  wait(3s)
  expect heading(tab) == "Morning of day 2" and squares_with(tab, "hare") == "b5"
  tab.click("Undo")
  expect squares_with(tab, "hare") == "b6" and squares_with(tab, "lynx") == "d3 f5"
  expect tab.is_disabled("Undo")
}

test "the lynxes can't undo the hare's first move" {
  set_time_limit(120s)
  tab = first_dusk()
  make_moves(tab, ["Lie in wait"])
  tab.click("Undo")
  expect heading(tab) == "Dusk of day 1" and tab.is_disabled("Undo")
}

test "a hare that follows the hints lives" {
  set_time_limit(120s)
  tab = open_game()
  follow_hints(tab, 6)
  expect heading(tab) == "The hare outlives the last dusk"
}

test "lynxes that follow the hints catch the hare" {
  set_time_limit(120s)
  tab = first_dusk()
  follow_hints(tab, 6)
  expect heading(tab) == "Caught on day 6"
  expect read(tab, ".verdict") == "The lynxes never let the hare wake in a refuge."
}

test "a hint doesn't point to a lynx that has no winning leap" {
  set_time_limit(120s)
  tab = first_dusk()
  make_moves(tab, ["Lie in wait", "Lie in wait", "Lie in wait", "Ash", "g3", "Rust", "d1"])
  expect ["hare", "Rust", "Ash"].map(animal => squares_with(tab, animal)) == ["g1", "d1", "g3"]
  tab.click("Hint")
  expect read(tab, ".moves button:has(.hinted) span") == "Ash"
  expect squares_with(tab, "sure to win") == "g1"
}

test "a hint says when the game is already lost, and Start over clears it" {
  set_time_limit(120s)
  tab = open_game()
  make_moves(tab, ["Sit still", "Sit still"])
  tab.click("Hint")
  expect read(tab, ".prompt")
    == "No move is sure to win from here. Undo to look for the turning point."
  tab.click("Start over")
  tab.click("Leave")
  expect heading(tab) == "Morning of day 1" and squares_with(tab, "sure to win") == ""
}

// On the first dusk of First Snow, the lynxes can still win after any of Rust's leaps.
const rusts_leaps = "a2 b1 b2 c1 c3 c4 d1 d2 d3 e2"

test "a hint ends the preview of a day that was pressed, so that its squares are seen" {
  set_time_limit(120s)
  tab = first_dusk()
  tab.click("Day 4: snow line at height 2")
  tab.click("Hint")
  expect read(tab, ".banner") == "" and squares_with(tab, "sure to win") == rusts_leaps
  expect read(tab, ".moves .winning span") == "Lie in wait"
}

test "the key for a hint ends the preview of the day that's under the pointer" {
  set_time_limit(120s)
  tab = first_dusk()
  tab.hover("Day 4: snow line at height 2")
  tab.press("h")
  expect read(tab, ".banner") == "" and squares_with(tab, "sure to win") == rusts_leaps
}

test "a preview that hides a hint's squares says so" {
  set_time_limit(120s)
  tab = first_dusk()
  tab.click("Hint")
  tab.click("Day 4: snow line at height 2")
  expect squares_with(tab, "sure to win") == ""
  expect read(tab, ".banner") == "Forecast for day 4. Press the hill to see today's hint."
  make_moves(tab, ["c3"])
  expect heading(tab) == "Dusk of day 1" and squares_with(tab, "sure to win") == rusts_leaps
}

test "a hint says that the other lynx has winning leaps too, and marks them once it's chosen" {
  set_time_limit(120s)
  tab = first_dusk()
  expect tab.count(css(".hinted")) == 0
  tab.click("Hint")
  expect read(tab, ".moves button:has(.hinted) span") == "Rust | Ash"
  make_moves(tab, ["Ash"])
  expect squares_with(tab, "sure to win") == "e5 f4 f5 f6 g4 g6"
}

test "a hint stays with the chosen lynx if it has a winning leap" {
  set_time_limit(120s)
  tab = first_dusk()
  make_moves(tab, ["Ash"])
  tab.click("Hint")
  expect squares_with(tab, "chosen") == "g5"
  expect squares_with(tab, "sure to win") == "e5 f4 f5 f6 g4 g6"
}

test "a friend's lynxes that never had a forced win aren't told that they did" {
  set_time_limit(120s)
  tab = open_game()
  expect read(tab, "details li:last-child").ends_with("your side starts with a way to win.")
  tab.click("Two players")
  make_moves(tab, ["Sit still"])
  tab.click("Hint")
  expect read(tab, ".prompt") == "No move is sure to win yet. The other side has to slip first."
  expect read(tab, "details li:last-child").ends_with("the lynxes need it to slip.")
}
