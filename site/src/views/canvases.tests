import test_tabs { BrowserTab, css, open_tab, wait }
import ../levels { Level }
import ../player { Probe, choose_hillside, color_on, heading, make_moves, open_game, painted_shade }
import ../rules/hill { Shade }
import ../rules/model { ground_of }
import ../rules/square { Square, all_squares, at }

with test_tabs

fn painted_ground(tab: BrowserTab, name: Str) -> Text {
  painted_shade(Probe(tab, "#land", Level.first_snow.hill()), at(name)).name
}

// A letter for each square's shade, a row at a time from the top.
fn painted_rows(tab: BrowserTab, level: Level) -> Text {
  land = Probe(tab, "#land", level.hill())
  rows_of(place => painted_shade(land, place))
}

fn rows_of(shade: fn(Square) -> Shade) -> Text {
  var letters = ""
  for place in all_squares {
    if place > 0 and place % 7 == 0 { letters.add(" ") }
    letters.add(shade(place).name.first_bytes(1))
  }

  letters
}

test "the canvas has the day's snow on it" {
  set_time_limit(120s)
  tab = open_game()
  expect ["a4", "a5", "g6"].map(name => painted_ground(tab, name)) == ["brown", "brown", "brown"]
  tab.hover("Day 3: snow line at height 5")
  expect ["a4", "a5", "g6"].map(name => painted_ground(tab, name)) == ["brown", "patchy", "white"]
}

test "every square of every hillside is painted as forecast, on every day" {
  set_time_limit(5m)
  level = Level.all[each(0..Level.all.size)]
  (slope, tab) = (level.hill(), open_game())
  choose_hillside(tab, level)
  for day in 0..slope.days() {
    tab.hover(css(".day:nth-of-type({day + 1})"))
    expect painted_rows(tab, level) == rows_of(place => ground_of(slope, day, place))
  }
}

// These were read off False Spring's map by hand.
const line_at_2 = "wwwwwww wwwwwww wwwwwww wwwwwwp wwwpppp pppbbbb"
const line_at_3 = "wwwwwww wwwwwww wwwwppp wwwpppb pppbbbb bbbbbbb"
const line_at_5 = "wwwwwpp wwpppbb pppbbbb bbbbbbb bbbbbbb bbbbbbb"
const line_at_6 = "wwwppbb ppbbbbb bbbbbbb bbbbbbb bbbbbbb bbbbbbb"

fn false_spring_in_motion() -> BrowserTab {
  tab = open_tab("/")
  tab.set_frame_rate(10)
  tab.click("Two players")
  choose_hillside(tab, :false_spring)
  tab
}

test "with motion on, the snow falls and thaws as a game is played, and Undo brings it back" {
  set_time_limit(5m)
  tab = false_spring_in_motion()
  for expected in [line_at_3, line_at_3, line_at_2, line_at_5, line_at_6] {
    for key in ["s", "s"] { tab.press(key) }
    wait(1s)
    expect painted_rows(tab, :false_spring) == expected
  }

  expect heading(tab) == "Morning of day 6"
  tab.click("Undo")
  wait(1s)
  expect heading(tab) == "Dusk of day 5" and painted_rows(tab, :false_spring) == line_at_5
}

test "with motion on, snow that's turned back halfway settles on the last day picked" {
  set_time_limit(120s)
  tab = false_spring_in_motion()
  tab.hover("Day 8: white everywhere")
  wait(800ms)
  midway = painted_rows(tab, :false_spring)
  expect midway.starts_with("wwwwwww wwwwwww") and midway.ends_with("bbbb")
  tab.hover("Day 5: snow line at height 5")
  wait(1s)
  expect painted_rows(tab, :false_spring) == line_at_5
}

test "each lynx is painted in its own color, on its own square" {
  set_time_limit(120s)
  tab = open_game()
  (rust, ash) = (color_on(tab, "#life", "d3", 0.5, 0.38), color_on(tab, "#life", "f5", 0.5, 0.38))
  expect rust.a == 255 and rust.r > rust.b
  expect ash.a == 255 and ash.r < ash.b
}

test "with motion on, the painted hare hops and turns white" {
  set_time_limit(120s)
  tab = open_tab("/")
  tab.set_frame_rate(10)
  wait(300ms)
  expect color_on(tab, "#life", "b6", 0.5, 0.5).a > 200
    and color_on(tab, "#life", "b6", 0.5, 0.5).b < 90
  tab.click("Two players")
  make_moves(tab, ["Molt patchy", "Lie in wait", "Molt white", "Lie in wait", "a6"])
  expect color_on(tab, "#life", "b6", 0.5, 0.5).a == 0
  expect color_on(tab, "#life", "a6", 0.5, 0.5).b > 220
}
