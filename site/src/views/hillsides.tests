import json
import random { Rng }
import test_tabs { BrowserTab, css, wait }
import ../hillside { Own }
import ../levels { Level }
import ../own_samples { aaa_address, one_address, one_day }
import ../player {
  address_of, animals, answer, choose_card, choose_hillside, follow_hints, heading, lost_moves,
  make_moves, open_game, open_hillsides, read, setup, squares_with, visit, wait_for_reply,
}
import ../rules/moves { Side }

with test_tabs

test "another hillside brings its own ground, forecast and solution" {
  set_time_limit(120s)
  tab = open_game()
  open_hillsides(tab)
  tab.click(css(".hillside strong", text: "The Gully"))
  expect tab.count(css(".day")) == 7 and squares_with(tab, "boulder") == "b4 e5 f2"
  expect tab.is_disabled("Hint")
  wait(100ms)
  follow_hints(tab, 7)
  expect heading(tab) == "The hare outlives the last dusk"
}

test "a late day that's picked on a long hillside doesn't outlast it" {
  set_time_limit(120s)
  tab = open_game()
  open_hillsides(tab)
  tab.click(css(".hillside strong", text: "The Long Autumn"))
  tab.click("Day 12: white everywhere")
  expect setup(tab) == "The Long Autumn | Hare"
  open_hillsides(tab)
  tab.click(css(".hillside strong", text: "First Snow"))
  expect read(tab, ".banner") == "" and squares_with(tab, "in reach") == "a6 b5 c6"
}

test "a win leads to the next challenge, and is remembered after a reload" {
  set_time_limit(120s)
  tab = open_game()
  follow_hints(tab, 6)
  tab.click("Next: First Snow, as the lynxes")
  expect squares_with(tab, "lynx") == "c2 g5"
  tab.reload()
  expect setup(tab) == "First Snow | Lynxes"
  open_hillsides(tab)
  expect read(tab, ".badge") == "Won as hare"
  expect read(tab, ".hillside:first-child .badge") == "Won as hare"
}

test "Next goes round to the last challenge that's left, and then there's none" {
  set_time_limit(5m)
  var won = List<Text>()
  for level in Level.all {
    for side in Side.all {
      if (level, side) is (:hogback, :hare) | (:gully, :lynxes) { continue }
      won.push(json.fill(`{"level":?,"side":?}`, level.name, side.name))
    }
  }

  tab = open_game()
  tab.store(:local, "hare-turns-white", `{"won":[` + won.join(",") + `]}`)
  choose_hillside(tab, :hogback)
  follow_hints(tab, 9)
  tab.click("Next: The Gully, as the lynxes")
  expect setup(tab) == "The Gully | Lynxes" and animals(tab) == "d2 c4 f5"
  wait_for_reply()
  follow_hints(tab, 7)
  expect heading(tab) == "Caught on day 7"
  expect read(tab, ".next p, .next .primary") == "You've won every hillside from both sides."
}

test "the card of the hillside that's being played only closes the dialog" {
  set_time_limit(120s)
  (name, tab) = (each("First Snow", "AAA"), open_game())
  if name == "AAA" { visit(tab, aaa_address) }
  make_moves(tab, ["b5"])
  choose_card(tab, name)
  expect tab.count(css("dialog")) == 0 and setup(tab) == "{name} | Hare"
  expect heading(tab) == "Morning of day 2" and squares_with(tab, "hare") == "b5"
}

test "a loss isn't a win, and nor is a game between two people" {
  set_time_limit(120s)
  tab = open_game()
  make_moves(tab, ["Sit still", "Sit still", "Sit still"])
  tab.click("Two players")
  make_moves(tab, lost_moves)
  open_hillsides(tab)
  expect read(tab, ".badge") == ""
}

test "the dialog stays open, and gains a card, when a link is pasted" {
  set_time_limit(120s)
  tab = open_game()
  open_hillsides(tab)
  visit(tab, aaa_address)
  expect setup(tab) == "AAA | Hare" and tab.count(css(".hillside")) == 7
  expect read(tab, ".cards > :last-child strong") == "AAA"
}

test "the open dialog shows a win that comes behind it" {
  set_time_limit(120s)
  tab = open_game()
  visit(tab, one_address)
  tab.click("Sit still")
  expect setup(tab) == "One | Hare"
  open_hillsides(tab)
  expect read(tab, ".own :is(strong, .badge)") == "One"
  wait_for_reply()
  expect read(tab, ".own :is(strong, .badge)") == "One | Won as hare"
}

const names_and_wins = ".hillside :is(strong, .badge)"

// Few hillsides and names are drawn, so that a link often renames one or brings back a deleted one.
test "whatever any tab lists, renames, wins or deletes, an open dialog is like a fresh one" {
  set_time_limit(10m)
  tabs = [open_game(), open_game()]
  var dice = random.new(1), seen = Set<Text>()
  follow_hints(tabs[0], 5)
  tabs[0].click("Hint")
  tabs[0].click(css(".moves .winning"))
  for tab in tabs { open_hillsides(tab) }
  for _ in 0..36 {
    wait_for_reply()
    shown = tabs.map(tab => read(tab, names_and_wins))
    for tab in tabs {
      tab.click("Close")
      open_hillsides(tab)
    }

    expect shown == tabs.map(tab => read(tab, names_and_wins))
    seen.add(shown[0])
    change_at_random(tabs[dice.below(2)], edit dice)
  }

  // The steps did get about, and won on both kinds of hillside.
  expect seen.keys().any(cards => cards.ends_with("Won as hare"))
  expect seen.size >= 10 and seen.keys().all(cards => cards.starts_with("First Snow | Won as hare"))
}

fn change_at_random(tab: BrowserTab, edit dice: Rng) {
  if dice.below(4) == 0 and tab.count(css(".own")) > 0 {
    tab.click(css(".own:last-child [aria-label^=Delete]"))
    answer(tab, "Delete")
  } else if dice.below(2) == 0
      and heading(tab) == "Morning of day 1"
      and setup(tab) != "First Snow | Hare" {
    // The page's reply ends the game once the dialog is open again.
    tab.click("Close")
    tab.click("Sit still")
    open_hillsides(tab)
  } else {
    drawn = one_day(if dice.below(2) == 0 { "a6" } else { "b6" })
    visit(tab, address_of(Own { ..drawn, name: if dice.below(2) == 0 { "Up" } else { "Down" } }))
  }
}
