import test_tabs { BrowserTab, css, wait }
import ./own_samples { aaa_address, one_day, thaw }
import ./player {
  address_of, animals, chosen_coat, copied_address, heading, hillside_button, make_moves,
  open_editor, open_game, open_hillsides, own_cards, play_draft, question, question_detail, reload,
  set_snow_line, setup, squares_with, two_players, visit,
}

with test_tabs

const refusal = "This link is cut short or doesn't hold a valid hillside, so it wasn't opened."

fn all_stored(tab: BrowserTab) -> List<(Text, Text?)> {
  tab.stored_keys(:local).map(key => (key, tab.stored(:local, key)))
}

test "a link asks first, opens the hillside that was copied, and isn't opened again by a reload" {
  set_time_limit(5m)
  maker = open_game()
  open_editor(maker)
  set_snow_line(maker, 5, 7)
  maker.type("Name", thaw().name)
  play_draft(maker)
  make_moves(maker, ["c6"])
  maker.click("Copy link")
  address = copied_address(maker)
  expect address == address_of(thaw()) and maker.is_visible("The link is copied.")

  tab = open_game(browser: "phone")
  make_moves(tab, ["b5"])
  (screen, stored) = (tab.screen(), all_stored(tab))
  visit(tab, address)
  tab.click("Keep playing")
  expect tab.screen() == screen and all_stored(tab) == stored and own_cards(tab) == ""
  visit(tab, address)
  tab.click("Leave")
  wait(100ms)
  expect heading(tab) == "Morning of day 1" and setup(tab) == "{thaw().name} | Hare"
  expect animals(tab) == "b6 d3 f5" and tab.is_visible("Day 5: snow line at height 7")
  make_moves(tab, ["Molt patchy"])
  reload(tab)
  expect heading(tab) == "Morning of day 2" and tab.count(css("dialog")) == 0
  expect own_cards(tab) == thaw().name
  visit(tab, address)
  tab.click("Leave")
  expect own_cards(tab) == thaw().name
}

test "a link that's cut short is refused, and changes nothing" {
  set_time_limit(5m)
  tab = two_players(["b5"])
  (screen, stored, address) = (tab.screen(), all_stored(tab), address_of(thaw()))
  for size in [address.size - 1, address.size - 9, 60, "/#hillside=".size, "/#h".size] {
    visit(tab, address[..size])
    expect tab.is_visible(refusal)
    tab.click("OK")
    expect tab.screen() == screen and all_stored(tab) == stored
  }
}

test "a link begins as the favored side, against the page, and a card has the same link" {
  set_time_limit(120s)
  tab = open_game()
  tab.click("Two players")
  tab.visit(address_of(one_day("d4")))
  tab.press("s")
  expect setup(tab) == "One day" and squares_with(tab, "in reach") == ""
  reload(tab)
  expect setup(tab) == "One day | Lynxes" and heading(tab) == "Morning of day 1"
  open_hillsides(tab)
  tab.click("Copy link to One day")
  expect copied_address(tab) == address_of(one_day("d4"))
}

test "a link asks about a game that another tab has since begun, and about an open editor" {
  set_time_limit(120s)
  (idle, busy) = (open_game(), open_game())
  open_editor(idle)
  visit(idle, address_of(one_day("b6")))
  idle.click("Keep editing")
  idle.click("Cancel")
  make_moves(busy, ["b5"])
  visit(idle, address_of(one_day("b6")))
  idle.click("Keep playing")
  reload(busy)
  expect heading(busy) == "Morning of day 2" and own_cards(busy) == ""
}

test "a link that's pasted over any question calls that off, and asks its own" {
  set_time_limit(5m)
  tab = open_game()
  visit(tab, address_of(thaw()))
  make_moves(tab, ["c6"])
  expect setup(tab) == "{thaw().name} | Hare"
  questions: List<(List<Text>, Text)> = [
    (["Start over"], "Leave this game?"),
    ([hillside_button(tab), "Delete {thaw().name}"], "Leave this game?"),
    (["Make a hillside", "White", "Play"], "Leave this game and the editor?"),
    (["Surprise me for the hare"], "Leave this game and the editor?"),
  ]
  for (buttons, asked) in questions {
    for button in buttons { tab.click(button) }
    expect tab.count(css("dialog.confirm")) == 1
    visit(tab, aaa_address)
    expect question(tab) == asked
    expect question_detail(tab).starts_with("This link opens “AAA”.")
    tab.press("escape")
    expect tab.count(css("dialog.confirm")) == 0
  }

  expect chosen_coat(tab) == "White"
}
