import test_tabs { BrowserTab, becomes_true, css, wait }
import ../player {
  heading, label_of, lost_moves, make_moves, open_game, read, squares_with, wait_for_reply,
}

with test_tabs

// A day's column from the summit down, with a letter for each shade and a star for the hare.
fn column(tab: BrowserTab, day: Int) -> Text {
  var letters = ""
  for row in 1..=7 {
    cell = css(".day:nth-of-type({day}) span:nth-child({row})")
    classes = tab.attribute(cell, "class") else panic("every cell has a shade")
    for (word, letter) in [("brown", "b"), ("patchy", "p"), ("white", "w"), ("hare", "*")] {
      if classes.contains(word) { letters.add(letter) }
    }
  }

  letters
}

test "the chart has each day's ground, and the hare's path so far" {
  set_time_limit(120s)
  tab = open_game()
  make_moves(tab, ["b5"])
  expect [1, 2, 3, 4, 5, 6].map(day => column(tab, day))
    == ["pbb*bbbb", "pbb*bbbb", "wwpbbbb", "wwwwwpb", "wwwwpbb", "wwwwwww"]
  expect read(tab, ".today") == "2"
}

test "the snow that's previewed is the snow that falls" {
  set_time_limit(120s)
  tab = open_game()
  tab.hover("Day 3: snow line at height 5")
  expect read(tab, ".banner") == "Forecast for day 3"
  expect squares_with(tab, "patchy") == "a5 b5 c4 d4 f5 g5" and squares_with(tab, "in reach") == ""
  make_moves(tab, ["Sit still", "Sit still"])
  expect read(tab, ".banner") == "" and squares_with(tab, "patchy") == "a5 b5 c4 d4 f5 g5"
}

test "a press on a previewed hill goes back to today, and isn't a move" {
  set_time_limit(120s)
  tab = open_game()
  tab.click("Day 6: white everywhere")
  tab.hover(css("h1"))
  expect label_of(tab, "a1") == "a1, height 1, white"
  make_moves(tab, ["b5"])
  expect label_of(tab, "a1") == "a1, height 1, brown" and heading(tab) == "Morning of day 1"
}

test "a move ends the preview" {
  set_time_limit(120s)
  tab = open_game()
  tab.click("Day 6: white everywhere")
  make_moves(tab, ["Sit still"])
  expect label_of(tab, "a1") == "a1, height 1, brown"
}

test "a move by key is seen, though the pointer was left on the forecast" {
  set_time_limit(120s)
  tab = open_game()
  tab.hover("Day 4: snow line at height 2")
  tab.press("s")
  wait_for_reply()
  expect heading(tab) == "Morning of day 2"
  expect read(tab, ".banner") == "" and squares_with(tab, "white") == ""
}

// Each step is a key, or else a control on which Enter is pressed. They start at dusk on day 3,
// when Rust can pounce on b6.
const keyboard_errands: List<List<Text>> = [
  ["s"],
  ["u"],
  ["h"],
  [".moves button:last-child"],
  [".tools button:first-child"],
  [".day:nth-of-type(2)"],
  ["#square-1", ".morning:first-child"],
  ["#square-1", ".morning:first-child", ".next button"],
]

fn hill_after(steps: [Text], pointer: Str) -> (Text, Text) {
  // A browser that's been used would bring back its last game.
  tab = open_game(browser: pointer)
  tab.click("Two players")
  make_moves(tab, lost_moves[..5])
  for index, step in steps {
    if index == steps.size - 1 { tab.hover(css(pointer)) }
    if step.size == 1 { tab.press(step) } else { tab.press_in(css(step), "enter") }
    wait(3s)
  }

  seen = (read(tab, ".banner"), squares_with(tab, "patchy"))
  tab.close()
  seen
}

test "the keyboard turns the hill to the same day, wherever the pointer was left" {
  set_time_limit(5m)
  steps = keyboard_errands[each(0..keyboard_errands.size)]
  expect hill_after(steps, ".day:nth-of-type(6)") == hill_after(steps, "h1")
}

test "a day that slides under a resting pointer, as the result appears, isn't previewed" {
  set_time_limit(120s)
  tab = open_game()
  tab.resize(1280, 800)
  make_moves(tab, ["Sit still", "Sit still"])
  tab.hover(css("summary", text: "How to play"))
  tab.press("s")
  wait(5s)
  expect becomes_true(60s, () => tab.count(css(".day:hover")) == 1)
  expect read(tab, ".banner").starts_with("Morning of day 2:")
}
