import test_tabs { css, wait }
import ../own_samples { checkerboard }
import ../player {
  address_of, animals, chosen_coat, color_on, copied_address, follow_hints, heading, label_of,
  make_moves, open_editor, open_game, paint, read, set_snow_line, setup, square_named, squares_with,
  verdict, wait_for_reply,
}
import ../rules/square { all_squares, name_of }

with test_tabs

test "each edit is judged, one that would stack two things is refused, and Cancel drops them all" {
  set_time_limit(120s)
  tab = open_game()
  before = tab.screen()
  open_editor(tab)
  expect verdict(tab) == "The start favors the hare | 18 refuges on the first morning"
  set_snow_line(tab, 5, 7)
  expect verdict(tab) == "The start favors the hare | 5 refuges on the first morning"
  expect squares_with(tab, "refuge") == "b6 c5 c6 d6 e6"
  paint(tab, "Move the hare", "a6")
  expect verdict(tab) == "The start favors the lynxes | 5 refuges on the first morning"
  expect squares_with(tab, "refuge") == "b6 c5 c6 d6 e6"
  expect read(tab, ".banner") == "Favors the lynxes, with 5 refuges on day 1"
  for (brush, name, reason) in [
    ("Boulder", "a6", "A boulder can't go on an animal, and the hare is on a6."),
    ("Move Rust", "f5", "Two animals can't share a square, and Ash is on f5."),
    ("Move Ash", "d5", "Nobody can stand on a boulder, and d5 has one."),
  ] {
    paint(tab, brush, name)
    expect read(tab, ".prompt") == reason
    expect animals(tab) == "a6 d3 f5" and squares_with(tab, "boulder") == "b3 d5 f2"
  }

  tab.click("Cancel")
  expect tab.screen() == before and tab.is_visible("Day 5: snow line at height 3")
  expect tab.is_focused(css("#hillside"))
}

test "the verdict, the refuges and the painted hare follow the coat, and Cancel drops it" {
  set_time_limit(120s)
  tab = open_game()
  open_editor(tab)
  expect chosen_coat(tab) == "Brown" and color_on(tab, "#life", "b6", 0.5, 0.5).b < 90
  expect verdict(tab) == "The start favors the hare | 18 refuges on the first morning"
  tab.click("Patchy")
  expect verdict(tab).ends_with("| 17 refuges on the first morning")
  tab.click("White")
  expect squares_with(tab, "refuge") == "a3 a4 a5 a6 b4 b5 b6 c5 c6 d6 e6"
  expect color_on(tab, "#life", "b6", 0.5, 0.5).b > 220
  paint(tab, "Move the hare", "c4")
  expect chosen_coat(tab) == "White" and squares_with(tab, "white hare") == "c4"
  expect verdict(tab) == "The start favors the lynxes | 11 refuges on the first morning"
  expect squares_with(tab, "refuge") == "a3 a4 a5 a6 b4 b5 b6 c5 c6 d6 e6"
  tab.click("Patchy")
  expect verdict(tab).starts_with("The start favors the hare")
  tab.click("Cancel")
  expect squares_with(tab, "brown hare") == "b6" and setup(tab) == "First Snow | Hare"
}

// Solving starts 200 ms after an edit, and a test's worker takes 10, so each edit interrupts one.
test "nothing is marked until the last of several edits is solved" {
  set_time_limit(120s)
  tab = open_game()
  open_editor(tab)
  for (day, line) in [(5, 7), (5, 3), (3, 0)] {
    set_snow_line(tab, day, line)
    wait(204ms)
    expect heading(tab) == "Working it out…" and squares_with(tab, "refuge") == ""
    expect tab.is_disabled("Play")
  }

  always(() => tab.count(css(".board [aria-label*=refuge]")) is 0 | 11, () => wait(100ms))
  expect verdict(tab).ends_with("| 11 refuges on the first morning")
  expect squares_with(tab, "refuge") == "a2 a3 a4 a5 a6 b5 b6 c5 c6 d6 e6"
  expect tab.is_enabled("Play")
}

// Solving starts 200 ms after the forecast is changed, and a test's worker takes 10.
test "a coat that's chosen while the solver works gets its own refuges, and no other's" {
  set_time_limit(120s)
  tab = open_game()
  open_editor(tab)
  set_snow_line(tab, 3, 0)
  wait(204ms)
  for coat in ["Patchy", "White"] {
    tab.click(coat)
    expect chosen_coat(tab) == coat and heading(tab) == "Working it out…"
    expect squares_with(tab, "refuge") == "" and tab.is_disabled("Play")
  }

  always(() => tab.count(css(".board [aria-label*=refuge]")) is 0 | 14, () => wait(100ms))
  expect verdict(tab).ends_with("| 14 refuges on the first morning") and tab.is_enabled("Play")
  expect squares_with(tab, "refuge") == "a1 a2 a3 a4 a5 a6 b2 b4 b5 b6 c5 c6 d6 e6"
}

test "any day's snow can be seen, with no refuges on it, until the next edit" {
  set_time_limit(120s)
  tab = open_game()
  open_editor(tab)
  tab.click("Day 4: snow line at height 2")
  expect read(tab, ".banner") == "Forecast for day 4" and squares_with(tab, "refuge") == ""
  expect squares_with(tab, "patchy") == "a2 b2 c2 d2 e2 f2 g2"
  tab.click("Remove day 4")
  expect verdict(tab) != "" and read(tab, ".banner").starts_with("Favors the")
  expect tab.count(css(".day")) == 5 and tab.is_visible("Day 4: snow line at height 3")
}

test "the keys edit the hillside, and neither they nor the page touch the game meanwhile" {
  set_time_limit(120s)
  tab = open_game()
  make_moves(tab, ["b5"])
  tab.click(square_named("a5"))
  before = tab.screen()
  open_editor(tab)
  expect animals(tab) == "b6 d3 f5" and tab.is_focused("Height 1")
  for key in ["2", "right", "enter", "b", "enter", "r", "down", "space", "u", "s"] {
    tab.press(key)
  }

  expect label_of(tab, "c6") == "c6, height 2, brown, boulder" and animals(tab) == "b6 c5 f5"
  expect tab.count(css(".board .height")) == 42
  tab.type("Name", "b7 has")
  expect tab.value("Name") == "b7 has" and read(tab, ".prompt").contains("move Rust")
  wait(5s)
  tab.press_in("Cancel", "enter")
  expect tab.screen() == before
  wait_for_reply()
  expect heading(tab) == "Morning of day 3"
}

test "Play waits for a name of 1 to 30 characters" {
  set_time_limit(120s)
  tab = open_game()
  open_editor(tab)
  for (name, is_fit) in [
    ("", false),
    ("  ", false),
    ("é".repeat(30), true),
    ("e".repeat(31), false),
  ] {
    tab.type("Name", name)
    expect tab.is_enabled("Play") == is_fit
    expect tab.is_visible("A name has 1 to 30 characters, not all spaces.") != is_fit
  }
}

test "five surprises for the lynxes differ, and the last is won by its hints, on day 3 or later" {
  set_time_limit(10m)
  tab = open_game()
  open_editor(tab)
  var seen = Set<Text>()
  for _ in 0..5 {
    tab.click("Surprise me for the lynxes")
    expect heading(tab) == "Drawing a hillside…" and tab.is_disabled("Play")
    said = verdict(tab)
    marked = tab.count(css(".board [aria-label*=refuge]"))
    expect said == "The start favors the lynxes | {marked} refuges on the first morning"
    expect 10 <= marked <= 25 and 6 <= tab.count(css(".day")) <= 12
    seen.add(read(tab, ".height"))
  }

  expect seen.size == 5
  tab.click("Play")
  wait_for_reply()
  while heading(tab).starts_with("Dusk") { follow_hints(tab, 1) }
  expect heading(tab).starts_with("Caught on day") and tab.count(css(".morning")) >= 3
}

test "a surprise has a brown hare, whichever coat was chosen" {
  set_time_limit(5m)
  tab = open_game()
  open_editor(tab)
  tab.click("White")
  tab.click("Surprise me for the hare")
  tab.click("Replace")
  said = verdict(tab)
  marked = tab.count(css(".board [aria-label*=refuge]"))
  expect said == "The start favors the hare | {marked} refuges on the first morning"
  expect 10 <= marked <= 25 and chosen_coat(tab) == "Brown"
  expect label_of(tab, animals(tab).first_bytes(2)).contains("brown hare")
}

test "an edit or Cancel calls off a surprise" {
  set_time_limit(5m)
  tab = open_game()
  open_editor(tab)
  tab.click("Surprise me for the hare")
  paint(tab, "Move the hare", "a6")
  expect verdict(tab).ends_with("18 refuges on the first morning") and animals(tab) == "a6 d3 f5"
  tab.click("Surprise me for the hare")
  tab.click("Replace")
  tab.click("Cancel")
  wait(300ms)
  expect heading(tab) == "Morning of day 1"
}

test "a coat ends a preview and a refusal, and calls off a surprise, but leaves the brush" {
  set_time_limit(5m)
  tab = open_game()
  open_editor(tab)
  paint(tab, "Move Rust", "f5")
  tab.click("Day 4: snow line at height 2")
  tab.click("Patchy")
  expect read(tab, ".banner") == "Favors the hare, with 17 refuges on day 1"
  expect read(tab, ".prompt") == "Press a square to move Rust there."
  tab.click("Surprise me for the lynxes")
  tab.click("Replace")
  tab.click("White")
  expect verdict(tab) == "The start favors the hare | 11 refuges on the first morning"
  expect chosen_coat(tab) == "White" and animals(tab) == "b6 d3 f5"
}

test "each coat can be chosen by a finger and by the keys, in large and small windows" {
  set_time_limit(5m)
  (width, height) = each((1280, 800), (390, 844), (640, 360))
  tab = open_game(has_touch: true)
  tab.resize(width, height)
  open_editor(tab)

  // The editor opens with the focus on Height 1, which comes after the coats.
  for (coat, key) in [("White", "enter"), ("Patchy", "space"), ("Brown", "enter")] {
    tab.press("shift+tab")
    tab.press(key)
    expect chosen_coat(tab) == coat and squares_with(tab, "{coat.lower_ascii()} hare") == "b6"
  }

  for coat in ["Patchy", "White", "Brown"] {
    tab.tap(coat)
    expect chosen_coat(tab) == coat and squares_with(tab, "{coat.lower_ascii()} hare") == "b6"
    expect not tab.overflows_horizontally(css("html, aside > *, .coats"))
  }
}

test "a checkerboard of 14 days can be made by touch on a small phone, and a fifteenth can't be added" {
  set_time_limit(10m)
  tab = open_game(has_touch: true)
  tab.resize(640, 360)
  open_editor(tab)
  tab.tap("Boulder")
  for name in ["b3", "d5", "f2"] { tab.tap(square_named(name)) }
  for place in all_squares {
    tab.tap(if place % 2 == 0 { "Height 7" } else { "Height 1" })
    tab.tap(square_named(name_of(place)))
  }

  for _ in 6..14 { tab.tap("Add a day") }
  expect tab.is_disabled("Add a day")
  for day in 1..=14 {
    tab.tap(css(".day:nth-of-type({day})"))
    tab.tap("Snow line {day % 2 * 7}")
  }

  tab.type("Name", "Checkerboard")
  expect verdict(tab) == "The start favors the hare | 23 refuges on the first morning"
  tab.tap("Play")
  tab.tap("Copy link")
  expect copied_address(tab) == address_of(checkerboard())
}
