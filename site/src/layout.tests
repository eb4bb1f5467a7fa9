// What's in sight in windows of different shapes.
import test_tabs { BrowserTab, css }
import ./player { open_game, read }

with test_tabs

// Whether all that the selector matches is wholly inside a window of this size.
fn is_in_sight(tab: BrowserTab, size: (Int, Int), selector: Str) -> Bool {
  tab.bounding_boxes(css(selector)).all(box => {
    0.0 <= box.x <= F64(size.0) - box.width and 0.0 <= box.y <= F64(size.1) - box.height
  })
}

test "a phone held sideways shows the hill and the turn, and keeps the hill while a day is picked" {
  set_time_limit(120s)
  size = each((844, 390), (640, 360))
  tab = open_game()
  tab.resize(size.0, size.1)
  expect tab.count(css(".board button")) == 42
  expect read(tab, "aside h2, .moves button") == "Morning of day 1 | Sit still | Molt patchy"
  expect is_in_sight(tab, size, ".board button, aside h2, .moves button")
  tab.click("Day 4: snow line at height 2")
  expect read(tab, ".banner") == "Forecast for day 4"
  expect is_in_sight(tab, size, ".board button, .day:nth-of-type(4)")
}
