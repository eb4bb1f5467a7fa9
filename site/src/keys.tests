import random
import test_tabs { BrowserTab, css, wait }
import ./player {
  first_dusk, heading, make_moves, open_game, read, square_named, squares_with, two_players,
  wait_for_reply,
}
import ./rules/square { at }

with test_tabs

test "both sides can be played by keys alone" {
  set_time_limit(120s)
  tab = open_game()
  tab.click("Two players")
  for key in ["down", "enter", "l", "left", "up", "enter", "p", "s"] { tab.press(key) }
  expect heading(tab) == "Morning of day 3"
  expect squares_with(tab, "patchy hare") == "b5" and squares_with(tab, "lynx") == "d3 e6"
}

test "keys can't skip a shade, leave the hill or move for the page" {
  set_time_limit(120s)
  tab = open_game()
  for key in ["w", "b", "u", "up", "left", "left"] { tab.press(key) }
  expect heading(tab) == "Morning of day 1" and tab.is_focused(square_named("a6"))
  for key in ["s", "s", "s"] { tab.press(key) }
  wait(5s)
  expect heading(tab) == "Morning of day 2"
}

test "the key for a hint leaves a finished game's map on the hill" {
  set_time_limit(120s)
  tab = open_game()
  make_moves(tab, ["Sit still", "Sit still", "Sit still"])
  wait(3s)
  tab.press("h")
  expect read(tab, ".next button") == "Replay from day 2"
  expect read(tab, ".banner").starts_with("Morning of day 2:")
}

test "the key for the other lynx doesn't wipe the hare's hint" {
  set_time_limit(120s)
  tab = open_game()
  for key in ["h", "l"] { tab.press(key) }
  expect read(tab, ".prompt").starts_with("A green move is sure to win")
}

// The words on the button that does each key's job.
table button_for(shortcut: Shortcut) -> Str? {
  :up or :down or :left or :right => none
  :rest                           => "Sit still"
  :brown                          => "Molt brown"
  :patchy                         => "Molt patchy"
  :white                          => "Molt white"
  :other_lynx                     => "Ash"
  :hint                           => "Hint"
  :undo                           => "Undo"
}

type Stage = hares_turn | lynxes_turn | pages_turn | ended

fn game_at(stage: Stage) -> BrowserTab {
  tab = if stage == :lynxes_turn { first_dusk() } else { open_game() }
  match stage {
    :hares_turn | :lynxes_turn => tab.click("Hint")
    :pages_turn => tab.click("Lynxes")
    :ended => make_moves(tab, ["Sit still", "Sit still", "Sit still"])
  }

  tab.click(css(".day:nth-of-type(2)"))
  tab
}

test "no key does anything unless its button could be pressed" {
  set_time_limit(120s)
  tab = game_at(Stage.all[each(0..Stage.all.size)])
  before = tab.screen()
  offered = read(tab, ".moves span, .tools button:enabled").replace("Lie in wait", "Sit still")
  for shortcut in Shortcut.all {
    button = button_for(shortcut) else continue
    if offered.contains(button) { continue }
    tab.press(shortcut.keys)
    expect tab.screen() == before
  }
}

test "a hare that holds the key to sit still doesn't spend a friend's turn too" {
  set_time_limit(120s)
  tab = open_game()
  tab.click("Two players")
  tab.key_down("s")
  for _ in 0..3 { tab.key_repeat("s") }
  expect heading(tab) == "Dusk of day 1"
}

fn focused_square(tab: BrowserTab) -> Square? {
  if tab.count(css(".board :focus")) == 0 { return none }
  at(tab.name_of(css(".board :focus")).first_bytes(2))
}

test "a key that's held acts once, unless it's an arrow" {
  set_time_limit(120s)
  shortcut = Shortcut.all[each(0..Shortcut.all.size)]
  tab = two_players(["Sit still", "Lie in wait", "Sit still"])
  tab.key_down(shortcut.keys)
  before = (tab.screen(), focused_square(tab))
  tab.key_repeat(shortcut.keys)
  is_arrow = button_for(shortcut) is none
  expect ((tab.screen(), focused_square(tab)) != before) == is_arrow
}

test "the highlight goes to the lynx that's chosen, so Enter doesn't choose the first again" {
  set_time_limit(120s)
  tab = first_dusk()
  tab.focus(square_named("c2"))
  for key in ["l", "enter"] { tab.press(key) }
  expect squares_with(tab, "chosen") == "g5" and focused_square(tab) == at("g5")
}

test "after any keys, an arrow goes to the neighbor of the square that's highlighted" {
  set_time_limit(120s)
  tab = open_game()
  tab.click(each("Hare", "Lynxes", "Two players"))
  tab.press("down")
  var dice = random.new(1)
  for _ in 0..40 {
    tab.press(["enter", "enter", "s", "p", "l", "h", "u"][dice.below(7)])
    if dice.below(2) == 0 { wait_for_reply() }
    from = focused_square(tab) else panic("no key takes the focus off the hill")
    (arrow, stride, is_at_edge) = [
      ("up", -7, from < 7),
      ("down", 7, from >= 35),
      ("left", -1, from % 7 == 0),
      ("right", 1, from % 7 == 6),
    ][dice.below(4)]
    tab.press(arrow)
    expect focused_square(tab) == Square(if is_at_edge { from } else { from + stride })
  }
}

test "a new turn doesn't take the focus from a control beside the hill" {
  set_time_limit(120s)
  tab = open_game()
  tab.press_in("Day 6: white everywhere", "s")
  wait_for_reply()
  expect heading(tab) == "Morning of day 2" and tab.is_focused("Day 6: white everywhere")
}

test "a narrow window lists the keys" {
  set_time_limit(120s)
  tab = open_game()
  tab.resize(640, 400)
  expect tab.is_visible("Keys")
}

test "in a narrow window, going back to Replay brings it out from behind the hill" {
  set_time_limit(120s)
  tab = game_at(:ended)
  tab.resize(360, 640)
  tab.focus("Start over")
  for _ in 0..15 { tab.press("shift+tab") }
  expect tab.is_focused("Replay from day 2")
  board = tab.bounding_box(css(".board"))
  expect tab.bounding_box("Replay from day 2").y >= board.y + board.height
}

// Goes back through the page from its last control, and returns the name of each that it reaches.
fn tab_stops(tab: BrowserTab) -> List<Text> {
  tab.focus(
    css(if tab.is_visible("Keys") { "details:last-child summary" } else { ".day:last-child" })
  )
  var names = List<Text>()
  while focused_square(tab) is none {
    names.push(tab.name_of(css(":focus")))
    expect not tab.bounding_box(css(":focus")).overlaps(tab.bounding_box(css(".board")))
    tab.press("shift+tab")
  }

  names
}

test "the keyboard reaches the same controls in any window, and the hill hides none of them" {
  set_time_limit(5m)
  tab = game_at(each(Stage.lynxes_turn, Stage.ended))
  wide = tab_stops(tab)
  for (width, height) in [(360, 640), (480, 820), (640, 400), (900, 500)] {
    tab.resize(width, height)
    expect tab_stops(tab) == wide
  }
}
