import test_tabs { css, wait }
import ./levels { Level }
import ./picture/projection { center_of, picture_width }
import ./rules/square { at }
import ./player { heading, label_of, make_moves, open_game, read, square_named, squares_with }

with test_tabs

test "the page opens on the hare's first morning, with its hops marked" {
  set_time_limit(120s)
  tab = open_game()
  expect heading(tab) == "Morning of day 1"
  expect read(tab, ".cover") == "Hidden: brown coat on brown ground"
  expect label_of(tab, "b6") == "b6, height 6, brown, brown hare"
  expect squares_with(tab, "in reach") == "a6 b5 c6"
  expect squares_with(tab, "patchy") == "c6 d6 e6"
  expect read(tab, ".moves button") == "Sit still | Molt patchy"
}

test "a second press while the lynxes think does nothing" {
  set_time_limit(120s)
  tab = open_game()
  tab.click(square_named("c6"))
  tab.click(square_named("d6"))
  expect heading(tab) == "Dusk of day 1"
  expect read(tab, ".cover") == "Exposed: brown coat on patchy ground"
  wait(5s)
  expect heading(tab) == "Morning of day 2" and squares_with(tab, "hare") == "c6"
}

test "a molt takes the whole day, and goes one shade" {
  set_time_limit(120s)
  tab = open_game()
  make_moves(tab, ["Molt patchy"])
  expect heading(tab) == "Morning of day 2" and squares_with(tab, "patchy hare") == "b6"
  expect read(tab, ".moves span") == "Sit still | Molt brown | Molt white"
}

test "a hop that isn't allowed is explained, and costs no turn" {
  set_time_limit(120s)
  tab = open_game()
  for (name, reason) in [
    ("c5", "The hare hops one square, and not diagonally."),
    ("d5", "Nobody can stand on a boulder."),
    ("d3", "There's a lynx on that square."),
    ("b6", "To stay here, molt or sit still."),
  ] {
    make_moves(tab, [name])
    expect read(tab, ".prompt") == reason and heading(tab) == "Morning of day 1"
  }
}

test "a hare that ignores the forecast is warned, and then caught when the snow comes" {
  set_time_limit(120s)
  tab = open_game()
  make_moves(tab, ["Sit still", "Sit still"])
  expect read(tab, ".cover") == "Exposed: brown coat on white ground"
  expect read(tab, ".moves .deadly span") == "Sit still | Molt patchy"
  expect squares_with(tab, "in reach") == "" and squares_with(tab, "caught at dusk") != ""
  make_moves(tab, ["Sit still"])
  expect heading(tab) == "Caught on day 3"
}

test "the page fits a phone, where a finger reaches the square that's painted under it" {
  set_time_limit(120s)
  tab = open_game()
  tab.resize(360, 740)
  expect not tab.overflows_horizontally(css("html"))
  scale = tab.bounding_box(css(".board")).width / picture_width
  center = center_of(Level.first_snow.hill(), at("b5"))
  tab.finger_down(css(".board"), center.x * scale, center.y * scale)
  tab.finger_up()
  expect squares_with(tab, "hare") == "b5"
}

test "random presses never break the page" {
  set_time_limit(5m)
  open_game().run_random_steps(60)
}
