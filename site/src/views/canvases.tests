import test_tabs { BrowserTab, open_tab, wait }
import ../player { color_on, make_moves, open_game }

with test_tabs

// This looks at a corner of the square that no drift, tuft or number reaches.
fn painted_ground(tab: BrowserTab, name: Str) -> Text {
  match color_on(tab, "#land", name, 0.06, 0.32).b {
    0..=89 => "brown"
    90..=199 => "patchy"
    else => "white"
  }
}

test "the canvas has the day's snow on it" {
  set_time_limit(120s)
  tab = open_game()
  expect ["a4", "a5", "g6"].map(name => painted_ground(tab, name)) == ["brown", "brown", "brown"]
  tab.hover("Day 3: snow line at height 5")
  expect ["a4", "a5", "g6"].map(name => painted_ground(tab, name)) == ["brown", "patchy", "white"]
}

test "each lynx is painted in its own color, on its own square" {
  set_time_limit(120s)
  tab = open_game()
  (rust, ash) = (color_on(tab, "#life", "d3", 0.5, 0.38), color_on(tab, "#life", "f5", 0.5, 0.38))
  expect rust.a == 255 and rust.r > rust.b
  expect ash.a == 255 and ash.r < ash.b
}

test "with motion on, the painted hare hops and turns white" {
  set_time_limit(120s)
  tab = open_tab("/")
  tab.set_frame_rate(10)
  wait(300ms)
  expect color_on(tab, "#life", "b6", 0.5, 0.5).a > 200
    and color_on(tab, "#life", "b6", 0.5, 0.5).b < 90
  tab.click("Two players")
  make_moves(tab, ["Molt patchy", "Lie in wait", "Molt white", "Lie in wait", "a6"])
  expect color_on(tab, "#life", "b6", 0.5, 0.5).a == 0
  expect color_on(tab, "#life", "a6", 0.5, 0.5).b > 220
}
