// What the browser remembers, and what a reload brings back.
import random
import test_tabs { BrowserTab, css, wait }
import ./contest { Contest }
import ./own_samples { one_day }
import ./player {
  animals, choose_hillside, first_dusk, heading, lost_game, lost_moves, make_moves, open_game,
  open_hillsides, read, reload, setup, square_named, squares_with, two_players, wait_for_reply,
}
import ./players { Role }
import ./rules/square { all_squares }
import ./saved_game

with test_tabs

const game_key = "hare-turns-white-game"

test "a reload brings back the game, and Undo reaches as far back as it did" {
  set_time_limit(120s)
  tab = two_players(lost_moves[..3])
  reload(tab)
  expect heading(tab) == "Dusk of day 2" and setup(tab) == "First Snow | Two players | the hare"
  expect animals(tab) == "b6 c4 f5" and squares_with(tab, "brown hare") == "b6"
  for _ in 0..2 { tab.click("Undo") }
  reload(tab)
  expect heading(tab) == "Dusk of day 1" and animals(tab) == "b6 d3 f5"
}

test "a finished game comes back with its verdict and maps, and a replay is remembered" {
  set_time_limit(120s)
  tab = lost_game()
  reload(tab)
  expect heading(tab) == "Caught on day 3" and read(tab, ".verdict").contains("a refuge on day 2")
  expect read(tab, ".morning small") == "18 refuges | 17 refuges | 19 refuges"
  wait(3s)
  tab.click("Replay from day 2")
  reload(tab)
  expect heading(tab) == "Morning of day 2" and animals(tab) == "b6 c4 f5"
}

test "after a reload on its turn, the page makes the one move that it would have made" {
  set_time_limit(120s)
  tab = open_game()
  choose_hillside(tab, :gully)
  tab.click("Lynxes")
  wait(5s)
  without_reload = tab.screen()
  for role in ["Hare", "Lynxes"] { tab.click(role) }
  reload(tab)
  expect setup(tab) == "The Gully | Lynxes" and heading(tab) == "Morning of day 1"
  wait(5s)
  expect heading(tab) == "Dusk of day 1" and tab.screen() == without_reload
  reload(tab)
  expect tab.screen() == without_reload
}

const gully_molt =
  `{"level":"gully","role":"both","favored":"hare","played":[{"molt":"patchy"}],"chosen":"rust"}`

test "a saved game that's forbidden, nonsense or missing leaves First Snow and the saved wins" {
  set_time_limit(120s)
  tab = open_game()
  tab.store(:local, "hare-turns-white", `{"won":[{"level":"first_snow","side":"hare"}]}`)
  tab.store(:local, game_key, gully_molt)
  reload(tab)
  expect setup(tab) == "The Gully | Two players | the hare"
  texts: List<Text?> = [gully_molt.replace("patchy", "white"), "nonsense", none]
  for text in texts {
    tab.store(:local, game_key, text)
    reload(tab)
    expect setup(tab) == "First Snow | Hare" and heading(tab) == "Morning of day 1"
    expect squares_with(tab, "brown hare") == "b6"
    open_hillsides(tab)
    expect read(tab, ".hillside:first-child .badge") == "Won as hare"
  }
}

test "a saved game that the page never played gives way to First Snow, which can be played" {
  set_time_limit(120s)
  tab = open_game()

  // Rust waits beside a brown hare until the whole hill is white.
  played = `"rest",{"leap":["rust",16]}` + `,"rest"`.repeat(12)
  tab.store(
    :local,
    game_key,
    gully_molt.replace(`{"molt":"patchy"}`, played).replace("both", "hare"),
  )
  reload(tab)
  expect setup(tab) == "First Snow | Hare" and tab.stored(:local, "hare-turns-white") is none
  make_moves(tab, ["b5"])
  expect heading(tab) == "Morning of day 2"
}

// Rust lets the hare go by leaping to a2, and the page's hare then hops into reach on f4.
const blunder = `{"level":"first_snow","role":"lynxes","favored":"lynxes","played":[{"molt":"patchy"},{"leap":["rust",28]},{"hop":19}],"chosen":"rust"}`

// A test's worker takes 10 ms, so nothing is solved until the test waits.
fn reload_unsolved(game: Str) -> BrowserTab {
  tab = open_game()
  tab.store(:local, game_key, game)
  tab.reload()
  tab
}

test "a game in which the page blundered takes no move before it's dropped" {
  set_time_limit(120s)
  tab = reload_unsolved(blunder)
  tab.click(square_named("f4"))
  tab.press("s")
  expect heading(tab) == "Dusk of day 2" and animals(tab) == "f4 a2 g5"
  expect squares_with(tab, "pounce") == "" and tab.stored(:local, game_key) == blunder
  wait(100ms)
  expect setup(tab) == "First Snow | Hare" and heading(tab) == "Morning of day 1"
  expect tab.stored(:local, "hare-turns-white") is none
}

test "a finished game against the page shows no result until it's checked" {
  set_time_limit(120s)
  won = blunder.replace(`19}]`, `19},{"leap":["ash",19]}]`)
  tab = reload_unsolved(won)
  expect heading(tab) == "Dusk of day 2" and tab.count(css(".verdict, .next")) == 0
  wait(100ms)
  expect setup(tab) == "First Snow | Hare" and tab.stored(:local, "hare-turns-white") is none

  // Between two people, there's nothing to check.
  expect heading(reload_unsolved(won.replace(`"role":"lynxes"`, `"role":"both"`)))
    == "Caught on day 2"
}

test "a new game takes the hare's first move before it's solved" {
  set_time_limit(120s)
  tab = open_game()
  tab.reload()
  expect tab.is_disabled("Hint")
  tab.click(square_named("b5"))
  expect heading(tab) == "Dusk of day 1"
}

test "whom an own hillside favors is worked out after a reload, and not read from storage" {
  set_time_limit(120s)
  role = each(Role.hare, Role.both)
  tab = reload_unsolved(saved_game.encode(Contest(:own(one_day("d4")), role.players), :rust))
  expect read(tab, ".starts p") == "Working out which side the start favors…"
  expect tab.is_disabled("Hare") and tab.is_disabled("Lynxes")
  wait(100ms)
  expect read(tab, ".starts p") == "Hare is off, since the only start favors the lynxes."
  expect tab.is_disabled("Hare") and tab.is_enabled("Lynxes")
  expect setup(tab) == if role == :both { "One day | Two players" } else { "One day | Lynxes" }
  expect read(tab, ".prompt").starts_with("The hare has 1 day to get through.")
}

test "two players' start is remembered" {
  set_time_limit(120s)
  tab = two_players([])
  tab.click("Start favors the lynxes")
  choose_hillside(tab, :gully)
  reload(tab)
  expect setup(tab) == "The Gully | Two players | the lynxes" and animals(tab) == "d2 c4 f5"
}

test "a hint and a preview are forgotten, and asking again gives the same hint" {
  set_time_limit(120s)
  tab = first_dusk()
  make_moves(tab, ["Ash", "g4"])
  plain = tab.screen()
  tab.click("Hint")
  hinted = tab.screen()
  tab.press_in("Day 6: white everywhere", "enter")
  reload(tab)
  expect tab.screen() == plain
  tab.click("Hint")
  expect tab.screen() == hinted and hinted != plain
}

test "no tab changes another's game, and the game that changed last is remembered" {
  set_time_limit(120s)
  (first, second) = (open_game(), open_game())
  first.click("Two players")
  make_moves(first, ["Molt patchy"])
  expect heading(second) == "Morning of day 1" and squares_with(second, "brown hare") == "b6"

  // A hint and a refused move don't change the second tab's game.
  second.click("Hint")
  make_moves(second, ["g1"])
  reload(second)
  expect heading(second) == "Dusk of day 1" and squares_with(second, "patchy hare") == "b6"
  expect setup(second) == "First Snow | Two players | the hare"
  make_moves(second, ["c4", "b5"])
  make_moves(first, ["d4"])
  expect animals(second) == "b5 c4 f5" and animals(open_game()) == "b6 d4 f5"
}

test "play goes on quietly when storage is full, and an older game doesn't come back" {
  set_time_limit(120s)
  tab = two_players(["b5", "c4"])
  usual = tab.screen()
  tab.click("Undo")
  tab.set_storage_full(true)
  make_moves(tab, ["c4"])
  expect tab.screen() == usual
  reload(tab)
  expect setup(tab) == "First Snow | Hare" and heading(tab) == "Morning of day 1"
}

// All that's on the screen, and then all that a hint adds.
fn seen_with_hint(tab: BrowserTab) -> Text {
  plain = tab.screen()
  tab.press("h")
  plain + tab.screen()
}

test "a random game that's reloaded after every change looks like one that never is" {
  set_time_limit(5m)
  role = each("Hare", "Lynxes", "Two players")
  (steady, reloaded) = (open_game(), open_game(browser: "phone"))
  for tab in [steady, reloaded] { tab.click(role) }
  wait_for_reply()
  offered = ":is([aria-label*=reach], [aria-label*=caught], [aria-label*=win])"
  var dice = random.new(1)
  for _ in 0..14 {
    choices = steady.count(css(".board {offered}"))
    choice = dice.below(choices + 1)
    is_undo = steady.count(css(".moves")) == 0 or dice.below(5) == 0
    for tab in [steady, reloaded] {
      if is_undo and tab.is_enabled("Undo") {
        tab.press("u")
      } else if choice == 0 {
        tab.press("s")
      } else {
        tab.click(css(".board :nth-child({choice} of {offered})"))
      }
    }

    // The reload comes either before the page's reply or after it.
    if dice.below(2) == 0 { wait_for_reply() }
    reloaded.reload()
    wait(5s)
    expect seen_with_hint(reloaded) == seen_with_hint(steady)
  }
}
