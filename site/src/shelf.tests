// Playing an own hillside, and keeping it.
import test_tabs { BrowserTab, css, wait }
import ./own_samples { aaa_address, one_address, one_day, thaw }
import ./player {
  address_of, animals, answer, choose_card, choose_hillside, chosen_coat, copied_address,
  edit_one_day, follow_hints, heading, lost_moves, make_moves, open_editor, open_game,
  open_hillsides, own_cards, paint, play_draft, read, reload, set_snow_line, setup, squares_with,
  verdict, visit, wait_for_reply,
}

with test_tabs

fn play_one_day(tab: BrowserTab, name: Str, hare: Str) {
  edit_one_day(tab)
  paint(tab, "Move the hare", hare)
  tab.type("Name", name)
  play_draft(tab)
}

fn delete_last(tab: BrowserTab, button: Str) {
  open_hillsides(tab)
  tab.click(css(".own:last-child [aria-label^=Delete]"))
  answer(tab, button)
  tab.click("Close")
}

test "an own hillside has hints, two players, maps, a replay and a reload, as the six do" {
  set_time_limit(120s)
  tab = open_game()
  open_editor(tab)
  set_snow_line(tab, 5, 7)
  tab.type("Name", thaw().name)
  play_draft(tab)
  expect setup(tab) == "Thaw & <b>50%</b> #2 é | Hare" and tab.is_disabled("Lynxes")
  expect tab.is_visible("Lynxes is off, since the only start favors the hare.")
  tab.click("Hint")
  expect squares_with(tab, "sure to win") == "c6"
    and read(tab, ".moves .winning span") == "Molt patchy"
  tab.click("Two players")
  expect tab.count(css("[aria-label='The start']")) == 0
  make_moves(tab, lost_moves)
  reload(tab)
  expect heading(tab) == "Caught on day 3"
  expect read(tab, ".morning small") == "5 refuges | 3 refuges | 10 refuges"
  wait(3s)
  expect read(tab, ".next") == "Replay from day 1" and own_cards(tab) == thaw().name
}

test "a game begins in the chosen coat, and the editor and Start over go back to it" {
  set_time_limit(120s)
  tab = open_game()
  open_editor(tab)
  for day, line in [0, 0, 3, 5, 7, 7] { set_snow_line(tab, day + 1, line) }
  paint(tab, "Move the hare", "d4")
  expect verdict(tab) == "The start favors the lynxes | 20 refuges on the first morning"
  tab.click("Patchy")
  expect verdict(tab) == "The start favors the hare | 33 refuges on the first morning"
  tab.click("Play")
  expect read(tab, ".cover") == "Exposed: patchy coat on white ground"
  tab.click("Hint")
  expect read(tab, ".moves .winning span") == "Molt white"
  expect squares_with(tab, "sure to win") == ""
  make_moves(tab, ["Molt white"])
  expect heading(tab) == "Morning of day 2" and squares_with(tab, "white hare") == "d4"
  open_editor(tab)
  expect chosen_coat(tab) == "Patchy" and squares_with(tab, "patchy hare") == "d4"
  tab.click("Cancel")
  tab.click("Start over")
  tab.click("Leave")
  expect heading(tab) == "Morning of day 1" and squares_with(tab, "patchy hare") == "d4"
}

test "two players begin in the chosen coat, and the maps, a reload and a replay keep to it" {
  set_time_limit(120s)
  tab = open_game()
  open_editor(tab)
  tab.click("White")
  play_draft(tab)
  tab.click("Two players")
  expect read(tab, ".moves span") == "Sit still | Molt patchy"
  make_moves(tab, ["Sit still", "c4", "Sit still", "b5", "Molt patchy", "b6"])
  wait(3s)
  expect heading(tab) == "Caught on day 3" and read(tab, ".next") == "Replay from day 3"
  expect read(tab, ".morning small") == "11 refuges | 9 refuges | 35 refuges"
  tab.click("If brown")
  expect read(tab, ".morning small") == "18 refuges | 17 refuges | 19 refuges"
  reload(tab)
  tab.click(css(".morning:first-child"))
  expect read(tab, ".banner") == "Morning of day 1: 11 refuges for a white hare"
  tab.click("Replay from day 1")
  expect heading(tab) == "Morning of day 1" and squares_with(tab, "white hare") == "b6"
}

test "a win is on its own card alone, and a game outlasts its deleted hillside" {
  set_time_limit(120s)
  tab = open_game()
  edit_one_day(tab)
  expect verdict(tab) == "The start favors the hare | 27 refuges on the first morning"
  expect tab.is_visible("Day 1: white everywhere") and tab.is_disabled("Remove day 1")
  tab.click("Play")
  make_moves(tab, ["Sit still"])
  expect heading(tab) == "The hare outlives the last dusk"
  expect read(tab, ".next") == "Next: First Snow, as the hare"
  expect own_cards(tab) == "My hillside | Won as hare"
  expect tab.stored(:local, "hare-turns-white") is none
  open_editor(tab)
  paint(tab, "Move the hare", "d4")
  expect verdict(tab).starts_with("The start favors the lynxes")
  tab.click("Play")
  expect setup(tab) == "My hillside | Lynxes" and tab.is_disabled("Hare")
  delete_last(tab, "Cancel")
  expect own_cards(tab) == "My hillside | Won as hare | My hillside"
  delete_last(tab, "Delete")
  reload(tab)
  expect setup(tab) == "My hillside | Lynxes" and animals(tab) == "d4 d3 f5"
  expect own_cards(tab) == "My hillside | Won as hare"
  wait_for_reply()
  follow_hints(tab, 1)
  expect heading(tab) == "Caught on day 1" and own_cards(tab) == "My hillside | Won as hare"
}

test "the same hillside is listed once, in its place, with its win and its latest name" {
  set_time_limit(120s)
  tab = open_game()
  play_one_day(tab, "Zenith", "b6")
  make_moves(tab, ["Sit still"])
  for (name, hare) in [("Another", "a6"), ("Renamed", "b6")] {
    choose_hillside(tab, :first_snow)
    play_one_day(tab, name, hare)
  }

  expect own_cards(tab) == "Renamed | Won as hare | Another"
}

test "each coat has its own card, win and link, and deleting one leaves the others" {
  set_time_limit(5m)
  tab = open_game()
  visit(tab, address_of(one_day("b6")))
  make_moves(tab, ["Sit still"])
  for coat in ["Patchy", "White"] {
    open_editor(tab)
    tab.click(coat)
    tab.type("Name", coat)
    play_draft(tab)
  }

  expect own_cards(tab) == "One day | Won as hare | Patchy | White"
  make_moves(tab, ["Sit still"])
  tab.click("Copy link")
  copied = copied_address(tab)
  open_hillsides(tab)
  tab.click("Delete One day")
  answer(tab, "Delete")
  tab.click(css(".own strong", text: "Patchy"))
  expect squares_with(tab, "patchy hare") == "b6"
  expect own_cards(tab) == "Patchy | White | Won as hare"

  friend = open_game(browser: "phone")
  visit(friend, copied)
  expect read(friend, ".cover") == "Hidden: white coat on white ground"
}

test "Play asks before it drops a game, and lists nothing if it's declined" {
  set_time_limit(120s)
  tab = open_game()
  make_moves(tab, ["b5"])
  play_one_day(tab, "Brief", "b6")
  tab.click("Keep editing")
  expect tab.value("Name") == "Brief"
  tab.click("Cancel")
  expect heading(tab) == "Morning of day 2" and own_cards(tab) == ""
  play_one_day(tab, "Brief", "b6")
  tab.click("Leave")
  expect heading(tab) == "Morning of day 1" and own_cards(tab) == "Brief"
}

test "a card gives the favored side, and two players keep their choice of start for the six" {
  set_time_limit(120s)
  tab = open_game()
  play_one_day(tab, "Trap", "d4")
  choose_hillside(tab, :gully)
  tab.click("Hare")
  open_hillsides(tab)
  tab.click(css(".own strong"))
  tab.press("s")
  wait(100ms)
  expect setup(tab) == "Trap | Lynxes" and heading(tab) == "Morning of day 1"
  tab.click("Two players")
  expect read(tab, "details li:last-child").contains("The lynxes start with a way to win")
  choose_hillside(tab, :gully)
  expect setup(tab) == "The Gully | Two players | the hare"
}

test "the side that a link or a card gave is kept for the next of the six" {
  set_time_limit(120s)
  tab = open_game()
  tab.click("Lynxes")
  visit(tab, aaa_address)
  expect setup(tab) == "AAA | Hare"
  choose_hillside(tab, :gully)
  expect setup(tab) == "The Gully | Hare" and animals(tab) == "d5 c3 f4"
  tab.click("Lynxes")
  choose_card(tab, "AAA")
  choose_hillside(tab, :first_snow)
  expect setup(tab) == "First Snow | Hare" and squares_with(tab, "hare") == "b6"
}

test "no tab loses what another lists or wins, and an open dialog follows them" {
  set_time_limit(120s)
  (first, second, watching) = (open_game(), open_game(), open_game())
  open_hillsides(watching)
  for tab in [first, second] { edit_one_day(tab) }
  paint(second, "Move the hare", "a6")
  second.type("Name", "Second")
  wait(300ms)
  for tab in [first, second] { tab.click("Play") }
  make_moves(first, ["Sit still"])
  expect read(watching, ".own strong") == "Second | My hillside"
  make_moves(second, ["Sit still"])
  expect own_cards(first) == "Second | Won as hare | My hillside | Won as hare"
}

test "if the browser won't store a hillside, the page says so and plays on" {
  set_time_limit(120s)
  tab = open_game()
  tab.set_storage_full(true)
  play_one_day(tab, "Brief", "b6")
  expect tab.is_visible("This browser wouldn't store the hillside, but you can play on.")
  make_moves(tab, ["Sit still"])
  expect heading(tab) == "The hare outlives the last dusk" and own_cards(tab) == ""
}

test "if the browser won't store a win, the page says so, and the card stays as it was" {
  set_time_limit(120s)
  tab = open_game()
  visit(tab, one_address)
  tab.set_storage_full(true)
  make_moves(tab, ["Sit still"])
  expect heading(tab) == "The hare outlives the last dusk"
  expect tab.is_visible("This browser wouldn't store your win.") and own_cards(tab) == "One"
}

test "a listing that's damaged, or under another's key, is passed over" {
  set_time_limit(120s)
  tab = open_game()
  play_one_day(tab, "Brief", "b6")
  tab.store(:local, key_prefix + "copy", tab.stored(:local, key_of(one_day("b6").design)))
  tab.store(:local, key_of(thaw().design), "nonsense")
  expect own_cards(tab) == "Brief"
}
