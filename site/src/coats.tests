// Choosing the coat that the hare starts in, and playing from it.
import test_tabs { BrowserTab, css, wait }
import ./levels { Level }
import ./own_samples { one_day }
import ./player {
  Probe, address_of, animals, answer, chosen_coat, color_on, copied_address, edit_one_day, heading,
  label_of, make_moves, open_editor, open_game, open_hillsides, own_cards, paint, painted_shade,
  play_draft, read, reload, set_snow_line, setup, square_named, squares_with, verdict, visit,
  wait_for_reply,
}
import ./rules/model { ground_of }
import ./rules/square { at }

with test_tabs

test "the verdict, the refuges and the painted hare follow the coat, and Cancel drops it" {
  set_time_limit(120s)
  tab = open_game()
  open_editor(tab)
  expect chosen_coat(tab) == "Brown" and color_on(tab, "#life", "b6", 0.5, 0.5).b < 90
  expect verdict(tab) == "The start favors the hare | 18 refuges on the first morning"
  tab.click("Patchy")
  expect verdict(tab).ends_with("| 17 refuges on the first morning")
  tab.click("White")
  expect squares_with(tab, "refuge") == "a3 a4 a5 a6 b4 b5 b6 c5 c6 d6 e6"
  expect color_on(tab, "#life", "b6", 0.5, 0.5).b > 220
  paint(tab, "Move the hare", "c4")
  expect chosen_coat(tab) == "White" and squares_with(tab, "white hare") == "c4"
  expect verdict(tab) == "The start favors the lynxes | 11 refuges on the first morning"
  expect squares_with(tab, "refuge") == "a3 a4 a5 a6 b4 b5 b6 c5 c6 d6 e6"
  tab.click("Patchy")
  expect verdict(tab).starts_with("The start favors the hare")
  tab.click("Cancel")
  expect squares_with(tab, "brown hare") == "b6" and setup(tab) == "First Snow | Hare"
}

test "a game begins in the chosen coat, and the editor and Start over go back to it" {
  set_time_limit(120s)
  tab = open_game()
  open_editor(tab)
  for day, line in [0, 0, 3, 5, 7, 7] { set_snow_line(tab, day + 1, line) }
  paint(tab, "Move the hare", "d4")
  expect verdict(tab) == "The start favors the lynxes | 20 refuges on the first morning"
  tab.click("Patchy")
  expect verdict(tab) == "The start favors the hare | 33 refuges on the first morning"
  tab.click("Play")
  expect read(tab, ".cover") == "Exposed: patchy coat on white ground"
  tab.click("Hint")
  expect read(tab, ".moves .winning span") == "Molt white"
  expect squares_with(tab, "sure to win") == ""
  make_moves(tab, ["Molt white"])
  expect heading(tab) == "Morning of day 2" and squares_with(tab, "white hare") == "d4"
  open_editor(tab)
  expect chosen_coat(tab) == "Patchy" and squares_with(tab, "patchy hare") == "d4"
  tab.click("Cancel")
  tab.click("Start over")
  tab.click("Leave")
  expect heading(tab) == "Morning of day 1" and squares_with(tab, "patchy hare") == "d4"
}

test "two players begin in the chosen coat, and the maps, a reload and a replay keep to it" {
  set_time_limit(120s)
  tab = open_game()
  open_editor(tab)
  tab.click("White")
  play_draft(tab)
  tab.click("Two players")
  expect read(tab, ".moves span") == "Sit still | Molt patchy"
  make_moves(tab, ["Sit still", "c4", "Sit still", "b5", "Molt patchy", "b6"])
  wait(3s)
  expect heading(tab) == "Caught on day 3" and read(tab, ".next") == "Replay from day 3"
  expect read(tab, ".morning small") == "11 refuges | 9 refuges | 35 refuges"
  tab.click("If brown")
  expect read(tab, ".morning small") == "18 refuges | 17 refuges | 19 refuges"
  reload(tab)
  tab.click(css(".morning:first-child"))
  expect read(tab, ".banner") == "Morning of day 1: 11 refuges for a white hare"
  tab.click("Replay from day 1")
  expect heading(tab) == "Morning of day 1" and squares_with(tab, "white hare") == "b6"
}

// First Snow's ground is on the card.
fn picture_on(tab: BrowserTab, card: Str) -> Probe {
  tab.hover(css("{card} canvas"))
  wait(100ms)
  Probe(tab, "{card} canvas", Level.first_snow.hill())
}

test "a coat can give the person the lynxes, and its card names it and pictures the start" {
  set_time_limit(120s)
  tab = open_game()
  edit_one_day(tab)
  set_snow_line(tab, 1, 7)
  paint(tab, "Move the hare", "d4")
  tab.click("White")
  expect verdict(tab) == "The start favors the lynxes | 27 refuges on the first morning"
  tab.click("Play")
  wait_for_reply()
  expect setup(tab) == "My hillside | Lynxes"
  tab.click(square_named(animals(tab).first_bytes(2)))
  expect heading(tab) == "Caught on day 1"
  open_hillsides(tab)
  expect read(tab, ".own .caption")
    == "1 day. The hare starts white on d4, Rust on d3 and Ash on f5."
  card = picture_on(tab, ".own")
  expect painted_shade(card, at("c4")) == :brown and card.color(at("d4"), 0.5, 0.4).b > 220
  (rust, ash) = (card.color(at("d3"), 0.5, 0.38), card.color(at("f5"), 0.5, 0.38))
  expect rust.r > 200 and rust.b < 90 and ash.r < ash.b
}

test "an own card has day 1's snow, and one of the six keeps day 5's, with no animals" {
  set_time_limit(120s)
  tab = open_game()
  open_editor(tab)
  play_draft(tab)
  open_hillsides(tab)
  expect read(tab, ".own .caption")
    == "6 days. The hare starts brown on b6, Rust on d3 and Ash on f5."
  slope = Level.first_snow.hill()
  for (card, day, has_animals) in [(".own", 0, true), (".cards > :first-child", 4, false)] {
    picture = picture_on(tab, card)
    for name in ["a6", "g6", "a5", "a4", "g4", "a2"] {
      expect painted_shade(picture, at(name)) == ground_of(slope, day, at(name))
    }

    on_d3 = picture.color(at("d3"), 0.5, 0.38)
    expect (on_d3.r > 200 and on_d3.b < 90) == has_animals
    frame = picture.color(at("b6"), 0.04, 0.6)
    expect (frame.b > frame.r + 100) == has_animals
  }
}

test "each coat has its own card, win and link, and deleting one leaves the others" {
  set_time_limit(5m)
  tab = open_game()
  visit(tab, address_of(one_day("b6")))
  make_moves(tab, ["Sit still"])
  for coat in ["Patchy", "White"] {
    open_editor(tab)
    tab.click(coat)
    tab.type("Name", coat)
    play_draft(tab)
  }

  expect own_cards(tab) == "One day | Won as hare | Patchy | White"
  make_moves(tab, ["Sit still"])
  tab.click("Copy link")
  copied = copied_address(tab)
  open_hillsides(tab)
  tab.click("Delete One day")
  answer(tab, "Delete")
  tab.click(css(".own strong", text: "Patchy"))
  expect squares_with(tab, "patchy hare") == "b6"
  expect own_cards(tab) == "Patchy | White | Won as hare"

  friend = open_game(browser: "phone")
  visit(friend, copied)
  expect read(friend, ".cover") == "Hidden: white coat on white ground"
}

// Solving starts 200 ms after the forecast is changed, and a test's worker takes 10.
test "a coat that's chosen while the solver works gets its own refuges, and no other's" {
  set_time_limit(120s)
  tab = open_game()
  open_editor(tab)
  set_snow_line(tab, 3, 0)
  wait(204ms)
  for coat in ["Patchy", "White"] {
    tab.click(coat)
    expect chosen_coat(tab) == coat and heading(tab) == "Working it out…"
    expect squares_with(tab, "refuge") == "" and tab.is_disabled("Play")
  }

  always(() => tab.count(css(".board [aria-label*=refuge]")) is 0 | 14, () => wait(100ms))
  expect verdict(tab).ends_with("| 14 refuges on the first morning") and tab.is_enabled("Play")
  expect squares_with(tab, "refuge") == "a1 a2 a3 a4 a5 a6 b2 b4 b5 b6 c5 c6 d6 e6"
}

test "a surprise has a brown hare, whichever coat was chosen" {
  set_time_limit(5m)
  tab = open_game()
  open_editor(tab)
  tab.click("White")
  tab.click("Surprise me for the hare")
  tab.click("Replace")
  said = verdict(tab)
  marked = tab.count(css(".board [aria-label*=refuge]"))
  expect said == "The start favors the hare | {marked} refuges on the first morning"
  expect 10 <= marked <= 25 and chosen_coat(tab) == "Brown"
  expect label_of(tab, animals(tab).first_bytes(2)).contains("brown hare")
}

test "a coat ends a preview and a refusal, and calls off a surprise, but leaves the brush" {
  set_time_limit(5m)
  tab = open_game()
  open_editor(tab)
  paint(tab, "Move Rust", "f5")
  tab.click("Day 4: snow line at height 2")
  tab.click("Patchy")
  expect read(tab, ".banner") == "Favors the hare, with 17 refuges on day 1"
  expect read(tab, ".prompt") == "Press a square to move Rust there."
  tab.click("Surprise me for the lynxes")
  tab.click("Replace")
  tab.click("White")
  expect verdict(tab) == "The start favors the hare | 11 refuges on the first morning"
  expect chosen_coat(tab) == "White" and animals(tab) == "b6 d3 f5"
}

test "each coat can be chosen by a finger and by the keys, in large and small windows" {
  set_time_limit(5m)
  (width, height) = each((1280, 800), (390, 844), (640, 360))
  tab = open_game(has_touch: true)
  tab.resize(width, height)
  open_editor(tab)

  // The editor opens with the focus on Height 1, which comes after the coats.
  for (coat, key) in [("White", "enter"), ("Patchy", "space"), ("Brown", "enter")] {
    tab.press("shift+tab")
    tab.press(key)
    expect chosen_coat(tab) == coat and squares_with(tab, "{coat.lower_ascii()} hare") == "b6"
  }

  for coat in ["Patchy", "White", "Brown"] {
    tab.tap(coat)
    expect chosen_coat(tab) == coat and squares_with(tab, "{coat.lower_ascii()} hare") == "b6"
    expect not tab.overflows_horizontally(css("html, aside > *, .coats"))
  }
}
