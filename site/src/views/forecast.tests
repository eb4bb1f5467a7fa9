import test_tabs { BrowserTab, css, wait }
import ../player { heading, label_of, make_moves, open_game, read, squares_with }

with test_tabs

// A day's column from the summit down, with a letter for each shade and a star for the hare.
fn column(tab: BrowserTab, day: Int) -> Text {
  var letters = ""
  for row in 1..=7 {
    cell = css(".day:nth-of-type({day}) span:nth-child({row})")
    classes = tab.attribute(cell, "class") else panic("every cell has a shade")
    for (word, letter) in [("brown", "b"), ("patchy", "p"), ("white", "w"), ("hare", "*")] {
      if classes.contains(word) { letters.add(letter) }
    }
  }

  letters
}

test "the chart has each day's ground, and the hare's path so far" {
  set_time_limit(120s)
  tab = open_game()
  make_moves(tab, ["b5"])
  expect [1, 2, 3, 4, 5, 6].map(day => column(tab, day))
    == ["pbb*bbbb", "pbb*bbbb", "wwpbbbb", "wwwwwpb", "wwwwpbb", "wwwwwww"]
  expect read(tab, ".today") == "2"
}

test "the snow that's previewed is the snow that falls" {
  set_time_limit(120s)
  tab = open_game()
  tab.hover("Day 3: snow line at height 5")
  expect read(tab, ".banner") == "Forecast for day 3"
  expect squares_with(tab, "patchy") == "a5 b5 c4 d4 f5 g5" and squares_with(tab, "in reach") == ""
  make_moves(tab, ["Sit still", "Sit still"])
  expect read(tab, ".banner") == "" and squares_with(tab, "patchy") == "a5 b5 c4 d4 f5 g5"
}

test "a press on a previewed hill goes back to today, and isn't a move" {
  set_time_limit(120s)
  tab = open_game()
  tab.click("Day 6: white everywhere")
  tab.hover(css("h1"))
  expect label_of(tab, "a1") == "a1, height 1, white"
  make_moves(tab, ["b5"])
  expect label_of(tab, "a1") == "a1, height 1, brown" and heading(tab) == "Morning of day 1"
}

test "a move ends the preview" {
  set_time_limit(120s)
  tab = open_game()
  tab.click("Day 6: white everywhere")
  make_moves(tab, ["Sit still"])
  expect label_of(tab, "a1") == "a1, height 1, brown"
}

test "a move by key is seen, though the pointer was left on the forecast" {
  set_time_limit(120s)
  tab = open_game()
  tab.hover("Day 4: snow line at height 2")
  tab.press("s")
  wait(1100ms)
  expect heading(tab) == "Morning of day 2"
  expect read(tab, ".banner") == "" and squares_with(tab, "white") == ""
}
