import json
import random { Rng }
import test_tabs { BrowserTab, css, wait }
import ../hillside { Own }
import ../levels { Level }
import ../own_samples { aaa_address, one_address, one_day }
import ../player {
  Probe, address_of, animals, answer, choose_card, choose_hillside, edit_one_day, follow_hints,
  heading, lost_moves, make_moves, open_editor, open_game, open_hillsides, paint, painted_shade,
  play_draft, read, set_snow_line, setup, square_named, squares_with, verdict, visit,
  wait_for_reply,
}
import ../rules/model { ground_of }
import ../rules/moves { Side }
import ../rules/square { at }

with test_tabs

test "another hillside brings its own ground, forecast and solution" {
  set_time_limit(120s)
  tab = open_game()
  open_hillsides(tab)
  tab.click(css(".hillside strong", text: "The Gully"))
  expect tab.count(css(".day")) == 7 and squares_with(tab, "boulder") == "b4 e5 f2"
  expect tab.is_disabled("Hint")
  wait(100ms)
  follow_hints(tab, 7)
  expect heading(tab) == "The hare outlives the last dusk"
}

test "a late day that's picked on a long hillside doesn't outlast it" {
  set_time_limit(120s)
  tab = open_game()
  open_hillsides(tab)
  tab.click(css(".hillside strong", text: "The Long Autumn"))
  tab.click("Day 12: white everywhere")
  expect setup(tab) == "The Long Autumn | Hare"
  open_hillsides(tab)
  tab.click(css(".hillside strong", text: "First Snow"))
  expect read(tab, ".banner") == "" and squares_with(tab, "in reach") == "a6 b5 c6"
}

test "a win leads to the next challenge, and is remembered after a reload" {
  set_time_limit(120s)
  tab = open_game()
  follow_hints(tab, 6)
  tab.click("Next: First Snow, as the lynxes")
  expect squares_with(tab, "lynx") == "c2 g5"
  tab.reload()
  expect setup(tab) == "First Snow | Lynxes"
  open_hillsides(tab)
  expect read(tab, ".badge") == "Won as hare"
  expect read(tab, ".hillside:first-child .badge") == "Won as hare"
}

test "Next goes round to the last challenge that's left, and then there's none" {
  set_time_limit(5m)
  var won = List<Text>()
  for level in Level.all {
    for side in Side.all {
      if (level, side) is (:hogback, :hare) | (:gully, :lynxes) { continue }
      won.push(json.fill(`{"level":?,"side":?}`, level.name, side.name))
    }
  }

  tab = open_game()
  tab.store(:local, "hare-turns-white", `{"won":[` + won.join(",") + `]}`)
  choose_hillside(tab, :hogback)
  follow_hints(tab, 9)
  tab.click("Next: The Gully, as the lynxes")
  expect setup(tab) == "The Gully | Lynxes" and animals(tab) == "d2 c4 f5"
  wait_for_reply()
  follow_hints(tab, 7)
  expect heading(tab) == "Caught on day 7"
  expect read(tab, ".next p, .next .primary") == "You've won every hillside from both sides."
}

test "the card of the hillside that's being played only closes the dialog" {
  set_time_limit(120s)
  (name, tab) = (each("First Snow", "AAA"), open_game())
  if name == "AAA" { visit(tab, aaa_address) }
  make_moves(tab, ["b5"])
  choose_card(tab, name)
  expect tab.count(css("dialog")) == 0 and setup(tab) == "{name} | Hare"
  expect heading(tab) == "Morning of day 2" and squares_with(tab, "hare") == "b5"
}

test "a loss isn't a win, and nor is a game between two people" {
  set_time_limit(120s)
  tab = open_game()
  make_moves(tab, ["Sit still", "Sit still", "Sit still"])
  tab.click("Two players")
  make_moves(tab, lost_moves)
  open_hillsides(tab)
  expect read(tab, ".badge") == ""
}

test "each card is painted once it's in sight, even if it has a single day" {
  set_time_limit(120s)
  tab = open_game()
  visit(tab, address_of(one_day("b6")))
  tab.resize(640, 360)
  expect setup(tab) == "One day | Hare"
  open_hillsides(tab)
  wait(100ms)
  expect tab.color_at(css(".cards > :first-child canvas"), 50.0, 50.0).a == 255
  tab.hover(css(".own canvas"))
  wait(100ms)
  expect tab.color_at(css(".own canvas"), 100.0, 100.0).b > 200
}

// First Snow's ground is on the card.
fn picture_on(tab: BrowserTab, card: Str) -> Probe {
  tab.hover(css("{card} canvas"))
  wait(100ms)
  Probe(tab, "{card} canvas", Level.first_snow.hill())
}

test "a coat can give the person the lynxes, and its card names it and pictures the start" {
  set_time_limit(120s)
  tab = open_game()
  edit_one_day(tab)
  set_snow_line(tab, 1, 7)
  paint(tab, "Move the hare", "d4")
  tab.click("White")
  expect verdict(tab) == "The start favors the lynxes | 27 refuges on the first morning"
  tab.click("Play")
  wait_for_reply()
  expect setup(tab) == "My hillside | Lynxes"
  tab.click(square_named(animals(tab).first_bytes(2)))
  expect heading(tab) == "Caught on day 1"
  open_hillsides(tab)
  expect read(tab, ".own .caption")
    == "1 day. The hare starts white on d4, Rust on d3 and Ash on f5."
  card = picture_on(tab, ".own")
  expect painted_shade(card, at("c4")) == :brown and card.color(at("d4"), 0.5, 0.4).b > 220
  (rust, ash) = (card.color(at("d3"), 0.5, 0.38), card.color(at("f5"), 0.5, 0.38))
  expect rust.r > 200 and rust.b < 90 and ash.r < ash.b
}

test "an own card has day 1's snow, and one of the six keeps day 5's, with no animals" {
  set_time_limit(120s)
  tab = open_game()
  open_editor(tab)
  play_draft(tab)
  open_hillsides(tab)
  expect read(tab, ".own .caption")
    == "6 days. The hare starts brown on b6, Rust on d3 and Ash on f5."
  slope = Level.first_snow.hill()
  for (card, day, has_animals) in [(".own", 0, true), (".cards > :first-child", 4, false)] {
    picture = picture_on(tab, card)
    for name in ["a6", "g6", "a5", "a4", "g4", "a2"] {
      expect painted_shade(picture, at(name)) == ground_of(slope, day, at(name))
    }

    on_d3 = picture.color(at("d3"), 0.5, 0.38)
    expect (on_d3.r > 200 and on_d3.b < 90) == has_animals
    frame = picture.color(at("b6"), 0.04, 0.6)
    expect (frame.b > frame.r + 100) == has_animals
  }
}

test "the dialog stays open, and gains a card, when a link is pasted" {
  set_time_limit(120s)
  tab = open_game()
  open_hillsides(tab)
  visit(tab, aaa_address)
  expect setup(tab) == "AAA | Hare" and tab.count(css(".hillside")) == 7
  expect read(tab, ".cards > :last-child strong") == "AAA"
}

test "the open dialog shows a win that comes behind it" {
  set_time_limit(120s)
  tab = open_game()
  visit(tab, one_address)
  tab.click("Sit still")
  expect setup(tab) == "One | Hare"
  open_hillsides(tab)
  expect read(tab, ".own :is(strong, .badge)") == "One"
  wait_for_reply()
  expect read(tab, ".own :is(strong, .badge)") == "One | Won as hare"
}

const names_and_wins = ".hillside :is(strong, .badge)"

// Few hillsides and names are drawn, so that a link often renames one or brings back a deleted one.
test "whatever any tab lists, renames, wins or deletes, an open dialog is like a fresh one" {
  set_time_limit(10m)
  tabs = [open_game(), open_game()]
  var dice = random.new(1), seen = Set<Text>()
  follow_hints(tabs[0], 5)
  tabs[0].click("Hint")
  tabs[0].click(css(".moves .winning"))
  for tab in tabs { open_hillsides(tab) }
  for _ in 0..36 {
    wait_for_reply()
    shown = tabs.map(tab => read(tab, names_and_wins))
    for tab in tabs {
      tab.click("Close")
      open_hillsides(tab)
    }

    expect shown == tabs.map(tab => read(tab, names_and_wins))
    seen.add(shown[0])
    change_at_random(tabs[dice.below(2)], edit dice)
  }

  // The steps did get about, and won on both kinds of hillside.
  expect seen.keys().any(cards => cards.ends_with("Won as hare"))
  expect seen.size >= 10 and seen.keys().all(cards => cards.starts_with("First Snow | Won as hare"))
}

fn change_at_random(tab: BrowserTab, edit dice: Rng) {
  if dice.below(4) == 0 and tab.count(css(".own")) > 0 {
    tab.click(css(".own:last-child [aria-label^=Delete]"))
    answer(tab, "Delete")
  } else if dice.below(2) == 0
      and heading(tab) == "Morning of day 1"
      and setup(tab) != "First Snow | Hare" {
    // The page's reply ends the game once the dialog is open again.
    tab.click("Close")
    tab.click("Sit still")
    open_hillsides(tab)
  } else {
    drawn = one_day(if dice.below(2) == 0 { "a6" } else { "b6" })
    visit(tab, address_of(Own { ..drawn, name: if dice.below(2) == 0 { "Up" } else { "Down" } }))
  }
}
