import test_tabs { wait }
import ./player {
  heading, make_moves, open_game, read, square_named, squares_with, two_players, wait_for_reply,
}

with test_tabs

test "against a person's lynxes the page moves first, and then the chosen lynx leaps" {
  set_time_limit(120s)
  tab = open_game()
  tab.click("Lynxes")
  expect heading(tab) == "Morning of day 1" and squares_with(tab, "in reach") == ""
  wait_for_reply()
  expect heading(tab) == "Dusk of day 1" and squares_with(tab, "chosen") == "c2"
  expect squares_with(tab, "in reach") == "a2 b1 b2 c1 c3 c4 d1 d2 d3 e2"
  make_moves(tab, ["g6"])
  expect read(tab, ".prompt").starts_with("That's too far.")
  make_moves(tab, ["g5", "g6"])
  expect heading(tab) == "Dusk of day 2"
  expect squares_with(tab, "Ash") == "g6" and squares_with(tab, "Rust") == "c2"
}

test "two people take turns, and a pounce only lands once the ground has changed" {
  set_time_limit(120s)
  tab = two_players(["b5", "c4", "Sit still", "b5"])
  expect read(tab, ".prompt") == "The hare matches its ground, so no lynx can find it today."
  expect squares_with(tab, "pounce") == ""

  // Only Rust is near enough, and pounces even though Ash has been chosen.
  make_moves(tab, ["Lie in wait", "Sit still", "Ash"])
  expect squares_with(tab, "pounce") == "b5"
  tab.click(square_named("b5"))
  expect heading(tab) == "Caught on day 3" and squares_with(tab, "Rust") == "b5"
}

test "when both lynxes could pounce, the chosen one does" {
  set_time_limit(120s)
  tab = two_players(["c6", "c4", "Sit still", "Ash", "e6", "Sit still", "c6"])
  expect squares_with(tab, "Ash") == "c6" and squares_with(tab, "Rust") == "c4"
}

test "changing sides asks before it drops a game" {
  set_time_limit(120s)
  tab = open_game()
  make_moves(tab, ["b5"])
  tab.click("Lynxes")
  tab.click("Keep playing")
  expect heading(tab) == "Morning of day 2"
  tab.click("Two players")
  tab.click("Leave")
  expect heading(tab) == "Morning of day 1"
}

test "a move that the page was about to make doesn't land in the next game" {
  set_time_limit(120s)
  tab = open_game()
  tab.click("Lynxes")
  wait(500ms)
  tab.click("Hare")
  wait(5s)
  expect heading(tab) == "Morning of day 1" and squares_with(tab, "brown hare") == "b6"
}
