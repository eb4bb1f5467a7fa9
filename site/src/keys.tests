import test_tabs { wait }
import ./player { heading, open_game, square_named, squares_with }

with test_tabs

test "both sides can be played by keys alone" {
  set_time_limit(120s)
  tab = open_game()
  tab.click("Two players")
  for key in ["down", "enter", "l", "left", "up", "enter", "p", "s"] { tab.press(key) }
  expect heading(tab) == "Morning of day 3"
  expect squares_with(tab, "patchy hare") == "b5" and squares_with(tab, "lynx") == "d3 e6"
}

test "keys can't skip a shade, leave the hill or move for the page" {
  set_time_limit(120s)
  tab = open_game()
  for key in ["w", "b", "u", "up", "left", "left"] { tab.press(key) }
  expect heading(tab) == "Morning of day 1" and tab.is_focused(square_named("a6"))
  for key in ["s", "s", "s"] { tab.press(key) }
  wait(5s)
  expect heading(tab) == "Morning of day 2"
}
