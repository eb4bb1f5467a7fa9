import test_tabs { BrowserTab, css }
import ../player {
  animals, choose_hillside, follow_hints, heading, make_moves, open_editor, open_game,
  open_hillsides, paint, read, reload, setup, squares_with, verdict,
}

with test_tabs

fn lynxes_start() -> BrowserTab {
  tab = open_game()
  tab.click("Two players")
  tab.click("Start favors the lynxes")
  tab
}

fn chosen_start(tab: BrowserTab) -> Text { read(tab, ".starts [aria-pressed=true]") }

test "only two players choose a start, and theirs is the hare's at first" {
  set_time_limit(120s)
  tab = lynxes_start()
  expect chosen_start(tab) == "the lynxes" and animals(tab) == "f3 c2 g5"
  tab.click("Hare")
  expect chosen_start(tab) == "" and animals(tab) == "b6 d3 f5"
  tab.click("Lynxes")
  expect chosen_start(tab) == "" and animals(tab) == "f3 c2 g5"
  tab.click("Two players")
  expect chosen_start(tab) == "the hare" and animals(tab) == "b6 d3 f5"
}

test "the help and the hints are true of the lynxes' start" {
  set_time_limit(120s)
  tab = lynxes_start()
  expect read(tab, "details li:last-child")
    == "The hare wins by outliving the last dusk. The lynxes start with a way to win, so the hare needs them to slip."
  tab.click("Hint")
  expect squares_with(tab, "sure to win") == "" and tab.count(css(".moves .winning")) == 0
  expect read(tab, ".prompt") == "No move is sure to win yet. The other side has to slip first."
  make_moves(tab, ["Sit still"])
  tab.click("Hint")
  expect read(tab, ".prompt").starts_with("A green move is sure to win")
}

test "changing the start asks before it drops a game, and pressing the present one does nothing" {
  set_time_limit(120s)
  tab = lynxes_start()
  make_moves(tab, ["Sit still"])
  tab.click("Start favors the lynxes")
  expect not tab.is_visible("Keep playing") and heading(tab) == "Dusk of day 1"
  tab.click("Start favors the hare")
  tab.click("Keep playing")
  expect chosen_start(tab) == "the lynxes" and heading(tab) == "Dusk of day 1"
  tab.click("Start favors the hare")
  tab.click("Leave")
  expect heading(tab) == "Morning of day 1" and animals(tab) == "b6 d3 f5"
}

test "the choice lasts through Start over and a change of hillside" {
  set_time_limit(120s)
  tab = lynxes_start()
  make_moves(tab, ["f4"])
  tab.click("Start over")
  tab.click("Leave")
  expect animals(tab) == "f3 c2 g5"
  choose_hillside(tab, :gully)
  expect chosen_start(tab) == "the lynxes" and animals(tab) == "d2 c4 f5"
}

test "a friend's lynxes can win from their start, and earn no saved win" {
  set_time_limit(120s)
  tab = lynxes_start()
  while heading(tab).starts_with("Morning") {
    make_moves(tab, ["Sit still"])
    follow_hints(tab, 1)
  }

  expect read(tab, ".verdict") == "The lynxes never let the hare wake in a refuge."
  open_hillsides(tab)
  expect read(tab, ".badge") == ""
}

test "the editor copies the lynxes' start, and the choice outlasts a hillside that favors the hare" {
  set_time_limit(120s)
  tab = lynxes_start()
  open_editor(tab)
  expect animals(tab) == "f3 c2 g5"
  expect verdict(tab) == "The start favors the lynxes | 22 refuges on the first morning"
  paint(tab, "Move the hare", "b6")
  expect verdict(tab).starts_with("The start favors the hare")
  tab.click("Play")
  reload(tab)
  expect setup(tab) == "My hillside | Two players"
  choose_hillside(tab, :gully)
  expect setup(tab) == "The Gully | Two players | the lynxes" and animals(tab) == "d2 c4 f5"
}
