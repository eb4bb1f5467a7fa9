import test_tabs { css, wait }
import ../player {
  color_on, first_dusk, follow_hints, heading, is_mapped, lost_game, make_moves, open_game, read,
  setup, squares_with, visit,
}
import ../rules/square { Square, all_squares, at, name_of }

with test_tabs

fn squares(names: Str) -> List<Square> { names.words().list().map(name => at(name)) }

// The refuges here were worked out by a separate solver, which shares no code with the page.
test "each morning's refuges are counted, and drawn on its map and on the hill" {
  set_time_limit(120s)
  tab = lost_game()
  expect read(tab, ".morning small") == "18 refuges | 17 refuges | 19 refuges"
  expect read(tab, ".morning b") == "Day 1 ✓ | Day 2 ✓ | Day 3 ✗"
  tab.click(css(".morning:nth-child(2)"))
  refuges = "a2 a4 a5 a6 b4 b5 b6 c5 c6 d3 d4 d6 e4 e6 g4 g5 g6"
  expect squares_with(tab, "refuge") == refuges
  expect squares_with(tab, "lynx") == "c4 f5"
  expect is_mapped(tab, 2, ".refuge", squares(refuges))
  expect is_mapped(tab, 2, ".lynx", squares("c4 f5")) and is_mapped(tab, 2, ".hare", squares("b6"))
  expect is_mapped(tab, 3, ".on-patchy", squares("a5 b5 c4 d4 f5 g5"))
  painted_green = all_squares.map(name_of).filter(name => {
    color = color_on(tab, "#land", name, 0.04, 0.6)
    color.g > 180 and color.r < 120
  })

  expect painted_green.sorted().join(" ") == refuges
}

test "the maps can be drawn for another coat" {
  set_time_limit(120s)
  tab = lost_game()
  tab.click("If patchy")
  expect read(tab, ".morning small") == "17 refuges | 17 refuges | 36 refuges"
}

test "a day that the hare didn't live to see has its snow, and no refuges" {
  set_time_limit(120s)
  tab = lost_game()
  tab.hover("Day 3: snow line at height 5")
  expect read(tab, ".banner") == "Morning of day 3: 19 refuges for a brown hare"
  tab.hover("Day 4: snow line at height 2")
  expect read(tab, ".banner") == "Forecast for day 4" and squares_with(tab, "refuge") == ""
  expect squares_with(tab, "patchy") == "a2 b2 c2 d2 e2 g2"
}

test "a replayed game is mapped afresh, for its own lynxes and coat" {
  set_time_limit(120s)
  tab = lost_game()
  tab.click("If white")
  tab.click(css(".morning:nth-child(2)"))
  tab.click("Replay from day 2")
  make_moves(tab, ["Sit still", "c6", "Sit still", "b6"])
  expect is_mapped(tab, 3, ".lynx", squares("c6 f5"))
  tab.click(css(".morning:nth-child(1)"))
  expect read(tab, ".banner") == "Morning of day 1: 18 refuges for a brown hare"
}

test "the page turns to the morning that lost the game, which can then be won" {
  set_time_limit(120s)
  tab = lost_game()
  expect read(tab, ".verdict")
    == "The hare woke in a refuge on day 2, but that morning's move gave it up for good."
  wait(3s)
  expect read(tab, ".banner") == "Morning of day 2: 17 refuges for a brown hare"
  tab.click("Replay from day 2")
  expect heading(tab) == "Morning of day 2"
  expect squares_with(tab, "refuge") == "" and tab.count(css(".morning")) == 0
  tab.click("Hint")
  expect read(tab, ".prompt").starts_with("A green move is sure to win")
}

test "a hare that never slips is in a refuge every morning" {
  set_time_limit(120s)
  tab = open_game()
  follow_hints(tab, 6)
  expect read(tab, ".verdict")
    == "It woke in a refuge every morning. The lynxes never had a chance."
  expect tab.count(css(".morning .safe")) == 6
}

test "lynxes that only wait are told when they let the hare go" {
  set_time_limit(120s)
  tab = first_dusk()
  follow_hints(tab, 5)
  make_moves(tab, ["Lie in wait"])
  expect read(tab, ".verdict")
    == "At dusk on day 6 the lynxes could have forced a catch, and let it go."
}

test "a win on a spring thaw isn't called winter" {
  set_time_limit(120s)
  tab = open_game()
  visit(tab, "/#hillside=6677766556f65544554443c3333322222b21111111-b6d3f5w-0357-54686177-fd700e48")
  expect setup(tab) == "Thaw | Hare"
  follow_hints(tab, 4)
  expect read(tab, ".morning:first-child small") == "35 refuges"
  expect heading(tab) == "The hare outlives the last dusk"
}
