// What's in sight in windows of different shapes.
import random
import test_tabs { BrowserTab, css }
import ./hillside { Own }
import ./own_samples { checkerboard }
import ./player {
  address_of, choose_hillside, make_moves, open_editor, open_game, read, visit, wait_for_reply,
}

with test_tabs

// Whether all that the selector matches is wholly inside a window of this size.
fn is_in_sight(tab: BrowserTab, size: (Int, Int), selector: Str) -> Bool {
  tab.bounding_boxes(css(selector)).all(box => {
    0.0 <= box.x <= F64(size.0) - box.width and 0.0 <= box.y <= F64(size.1) - box.height
  })
}

test "a phone held sideways shows the hill and the turn, and keeps the hill while a day is picked" {
  set_time_limit(120s)
  size = each((844, 390), (640, 360))
  tab = open_game()
  tab.resize(size.0, size.1)
  expect tab.count(css(".board button")) == 42
  expect read(tab, "aside h2, .moves button") == "Morning of day 1 | Sit still | Molt patchy"
  expect is_in_sight(tab, size, ".board button, aside h2, .moves button")
  tab.click("Day 4: snow line at height 2")
  expect read(tab, ".banner") == "Forecast for day 4"
  expect is_in_sight(tab, size, ".board button, .day:nth-of-type(4)")
}

// The extremes of the windows that are wider than they're tall, and some drawn from between them.
fn wide_windows() -> List<(Int, Int)> {
  var sizes: List<(Int, Int)> = [
    (640, 360), (640, 639), (864, 360), (865, 360), (865, 864), (2560, 360), (2560, 1440),
  ]
  var dice = random.new(1)
  for _ in 0..12 {
    width = 640 + dice.below(700)
    sizes.push((width, 360 + dice.below(width / 2 - 200)))
  }

  sizes
}

fn check_turn(tab: BrowserTab) {
  for size in wide_windows() {
    tab.resize(size.0, size.1)
    tab.scroll_by(css(".board"), 0.0, -9999.0)
    expect is_in_sight(tab, size, "#masthead, .board, .board button, aside h2, .moves button")
    expect not tab.overflows_horizontally(css("html"))
    expect not tab.overflows_horizontally(css(".moves"))
  }
}

test "any wide window shows the whole hill and the turn, even with the longest words" {
  set_time_limit(5m)

  // A touch screen gets larger controls.
  tab = open_game(has_touch: each(false, true))
  tab.click("Two players")
  choose_hillside(tab, :long_autumn)
  make_moves(tab, ["Molt patchy", "Lie in wait"])
  tab.press("h")
  expect tab.count(css(".moves button")) == 3 and tab.count(css(".moves small")) > 0
  check_turn(tab)
  tab.click("Lynxes")
  tab.click("Leave")
  wait_for_reply()
  tab.press("h")
  expect tab.count(css(".moves .hinted")) == 2
  check_turn(tab)
}

test "any wide window keeps the whole hill in sight while a day or a map is picked" {
  set_time_limit(5m)
  tab = open_game()
  tab.click("Two players")
  choose_hillside(tab, :long_autumn)
  for _ in 0..24 { tab.press("s") }
  for size in wide_windows() {
    tab.resize(size.0, size.1)
    for picked in [".day:last-child", ".morning:last-child", ".morning:first-child"] {
      tab.click(css(picked))
      expect is_in_sight(tab, size, ".board")
      expect not tab.bounding_box(css(picked)).overlaps(tab.bounding_box(css(".board")))
    }

    tab.scroll_by(css(".board"), 0.0, 9999.0)
    expect is_in_sight(tab, size, ".board, .tools") and not tab.overflows_horizontally(css("html"))
  }
}

test "any wide window fits an own hillside with the widest name, and its editor" {
  set_time_limit(10m)
  tab = open_game(has_touch: each(false, true))
  visit(tab, address_of(Own { ..checkerboard(), name: "W".repeat(30) }))
  tab.press("h")
  check_turn(tab)
  tab.resize(320, 568)
  expect not tab.overflows_horizontally(css("html"))
  open_editor(tab)
  expect not tab.overflows_horizontally(css("html, aside > *"))
  for size in wide_windows() {
    tab.resize(size.0, size.1)
    tab.scroll_by(css(".board"), 0.0, -9999.0)
    expect is_in_sight(tab, size, "#masthead, .board, [aria-label='The ground']")
    expect not tab.overflows_horizontally(css("html, aside > *"))
  }
}
